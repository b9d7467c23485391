// The command's output, as text for people.
import unicode
import ./archive { Archive, Refused }
import ./health
import ./lineage { Replica }
import ./mounts
import ./plan
import ./policy { Shortfall }

// Ranks the endangered titles, and lists the logged discards that broke the policy.
pub fn status(archive: Archive, ranking: [health.Endangered]) -> Text {
  var text = "Endangered on {archive.today}: {ranking.size} of {titles(archive.titles.size)}\n"
  if not ranking.is_empty() {
    var rows: List<List<Text>> = [["rank", "title", "trusted", "unproven", "lacks"]]
    for index, entry in ranking {
      rows.push([
        "{index + 1}",
        entry.title,
        "{entry.trusted}",
        "{entry.unproven}",
        lacks(entry.shortfall),
      ])
    }

    text += "\n" + unicode.format_table(rows, [:right, :left, :right, :right])
  }

  if not archive.breaches.is_empty() { text += "\nDiscards that left a title short:\n" }
  for breach in archive.breaches { text += "  {breach.date} {breach.title}\n" }
  text
}

// Lists the work that each endangered title needs.
pub fn plans(archive: Archive, ranking: [health.Endangered]) -> Text {
  if ranking.is_empty() { return "No checks or copies are needed on {archive.today}\n" }
  var text = ""
  for entry in ranking {
    text += "{entry.title}\n"
    for step in steps(archive, entry.title) { text += "  {step}\n" }
  }

  text
}

fn steps(archive: Archive, title: Str) -> List<Text> {
  work = plan.for_title(archive, title)
  var lines = List<Text>()
  for at in work.checks {
    name = archive.copy_name(title, at)
    lines.push("check {name} at {archive.media[name.medium].site}")
  }

  source = work.source.map(at => archive.copy_name(title, at).text())
    else "an outside source (no usable copy is left)"
  for site in work.copy_to_sites { lines.push("copy {source} to a medium at {site}") }
  if work.copies_anywhere > 0 {
    lines.push(
      "copy {source} to {count_of(work.copies_anywhere, "more medium", "more media")}, at any site"
    )
  }

  lines
}

// Lists the media to read, and says what they would and wouldn't mend.
pub fn media_to_read(archive: Archive, answer: mounts.Answer) -> Text {
  var text = "Media to read on {archive.today}: {answer.readings.size}\n"
  if not answer.readings.is_empty() {
    var rows: List<List<Text>> = [["order", "medium", "site", "rescues", "helps"]]
    for index, reading in answer.readings {
      rows.push([
        "{index + 1}",
        reading.medium,
        reading.site,
        "{reading.rescues}",
        "{reading.helps}",
      ])
    }

    text += "\n" + unicode.format_table(rows, [:right, :left, :left, :right, :right])
  }

  forecast = answer.forecast
  text += "\nTitles short on {answer.through}: {forecast.short_without.size} without these readings"
  text += ", {forecast.short_with.size} with them\n"
  if not forecast.unmendable.is_empty() { text += "\nReading alone can't mend:\n" }
  for entry in forecast.unmendable { text += would_lack(entry.title, entry.shortfall) }
  text
}

// Lists every copy that a title has had.
pub fn title(archive: Archive, name: Str) -> Text {
  found = archive.title(name)
  verdict = match found.shortfall(archive.media, archive.today) {
    some(shortfall) => "lacks {lacks(shortfall)}"
    none => "meets the policy"
  }

  var rows: List<List<Text>> = [["copy", "standing", "site", "check due", "made from"]]
  for at, replica in found.lineage.copies { rows.push(copy_row(archive, name, at, replica)) }
  "{name} ({found.class}) {verdict}\n\n" + unicode.format_table(rows, [])
}

fn copy_row(archive: Archive, title: Str, at: Size, replica: Replica) -> List<Text> {
  standing = replica.standing(archive.today)
  site: Text = if replica.fate is :held { archive.media[replica.medium].site } else { "-" }
  due: Text = match standing {
    :trusted | :lapsed => replica.trusted_through.text()
    :suspect => "now"
    :damaged | :lost | :discarded => "-"
  }

  source = replica.source.map(from => archive.copy_name(title, from).text()) else "-"
  [archive.copy_name(title, at).text(), standing.name, site, due, source]
}

pub fn refusal(refused: Refused) -> Text {
  var text = "Refused: {titles(refused.shortfalls.size)} would fall short\n"
  for name, shortfall in refused.shortfalls { text += would_lack(name, shortfall) }
  text
}

fn would_lack(name: Str, shortfall: Shortfall) -> Text {
  "  {name} would lack {lacks(shortfall)}\n"
}

fn lacks(shortfall: Shortfall) -> Text {
  var parts = List<Text>()
  if shortfall.copies > 0 { parts.push(count_of(shortfall.copies, "copy", "copies")) }
  if shortfall.sites > 0 { parts.push(count_of(shortfall.sites, "site", "sites")) }
  for site in shortfall.required_sites { parts.push("required site {site}") }
  parts.join(", ")
}

fn titles(count: Int) -> Text { count_of(count, "title", "titles") }

// `Int.with_noun` would put commas in a large count.
fn count_of(count: Int, singular: Str, plural: Str) -> Text {
  "{count} {if count == 1 { singular } else { plural }}"
}
