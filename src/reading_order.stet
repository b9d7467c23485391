// Puts media in the order that does the most good soonest. It keeps a score for each medium, and
// after a reading weighs again only the titles that it helped.
import ./archive { Archive, Title }
import ./outlook { Outlook }
import ./policy { Coverage, Rule }

// A medium to read, and the numbers of titles that it rescues and helps at its turn.
pub data Reading { medium: Text, site: Text, rescues: Int = 0, helps: Int = 0 }

// What a title gains from a trusted copy on one more medium. Each case includes those before it.
type Gain = extra_copy | new_site | required_site

// How much a title lacks.
data Need { has_no_copy: Bool, copies: Int, sites: Int, required_sites: Int }

fn Need.gap(self) -> Int { max(@copies, max(@sites, @required_sites)) }

fn Need.after(self, gain: Gain) -> Need {
  Need {
    has_no_copy: false,
    copies: max(@copies - 1, 0),
    sites: if gain is :extra_copy { @sites } else { max(@sites - 1, 0) },
    required_sites: if gain is :required_site { @required_sites - 1 } else { @required_sites },
  }
}

fn Need.is_helped_by(self, gain: Gain) -> Bool { @has_no_copy or @after(gain).gap() < @gap() }

// A medium that doesn't help a title won't help after another is read, whether or not that one
// takes its site. So a score can only fall.
pub proof fn help_never_starts(need: Need, taken: Gain, offered: Gain) {
  require need.copies >= 0, need.sites >= 0, need.required_sites >= 0
  require need.required_sites > 0 or (taken != :required_site and offered != :required_site)

  claim need.is_helped_by(offered)
    or not (need.after(taken).is_helped_by(offered) or need.after(taken).is_helped_by(:extra_copy))
}

// A reading that doesn't help a title has no bearing on whether the next one does, even at the same
// site. So that title's need and offers can stay as they are.
pub proof fn no_help_is_no_change(need: Need, taken: Gain, offered: Gain) {
  require need.copies >= 0, need.sites >= 0, need.required_sites >= 0
  require need.required_sites > 0 or (taken != :required_site and offered != :required_site)
  require not need.is_helped_by(taken)

  claim need.after(taken).is_helped_by(offered) == need.is_helped_by(offered)
  claim not need.after(taken).is_helped_by(:extra_copy)
}

fn gain_at(site: Str, rule: Rule, coverage: Coverage) -> Gain {
  if coverage.sites.has(site) { return :extra_copy }
  if rule.required_sites.has(site) { :required_site } else { :new_site }
}

// What reading a candidate, given by its position, would do for one title.
data Offer { candidate: Size, gain: Gain }

data ShortTitle { need: Need, offers: List<Offer> }

// A medium that may be listed, and where its offers are: the index of a title, and then of an
// offer.
data Candidate { reading: Reading, offers: List<(Size, Size)> = [] }

data Scores { candidates: Map<Text, Candidate>, titles: List<ShortTitle> = [] }

fn Scores.add_title(edit self, archive: Archive, outlook: Outlook, title: Title) {
  coverage = outlook.coverage(archive, title, Set())
  shortfall = title.rule.shortfall(coverage) else return
  index = @titles.size
  var offers = List<Offer>()
  for replica in title.lineage.copies {
    if not replica.is_unproven(outlook.through) or coverage.media.has(replica.medium) { continue }
    at = @candidates.position(replica.medium) else continue
    edit candidate = @candidates.value_at(at)
    if candidate.offers.last()?.0 == index { continue }  // Two copies on one tape count as one.
    candidate.offers.push((index, offers.size))
    gain = gain_at(candidate.reading.site, title.rule, coverage)
    offers.push(Offer { candidate: at, gain })
  }

  need = Need {
    has_no_copy: coverage.media.is_empty(),
    copies: shortfall.copies,
    sites: shortfall.sites,
    required_sites: shortfall.required_sites.size,
  }

  @titles.push(ShortTitle { need, offers })
  @tally(index, 1)
}

// Adds a title to the score of each candidate that helps it, or with -1 takes it off again.
fn Scores.tally(edit self, index: Size, change: Int) {
  title = @titles[index]
  for offer in title.offers {
    edit reading = @candidates.value_at(offer.candidate).reading
    if title.need.has_no_copy { reading.rescues += change }
    if title.need.is_helped_by(offer.gain) { reading.helps += change }
  }
}

// A title may be on every tape, so its offers are weighed again only if some may have changed.
fn Scores.suppose_pass(edit self, passed: Size) {
  site = copy @candidates.value_at(passed).reading.site
  for (index, at) in replace(edit @candidates.value_at(passed).offers, []) {
    gain = @titles[index].offers[at].gain
    if not @titles[index].need.is_helped_by(gain) { continue }
    need = @titles[index].need.after(gain)

    // No site is taken, and every offer still helps if even the least gain does.
    if gain is :extra_copy and need.is_helped_by(:extra_copy) {
      @titles[index].need = need
      continue
    }

    @tally(index, -1)
    edit title = @titles[index]
    title.need = need
    for edit offer in title.offers {
      if @candidates.value_at(offer.candidate).reading.site == site { offer.gain = :extra_copy }
    }

    @tally(index, 1)
  }
}

// The least comes first. The candidates are in order of name, so a position settles a tie.
fn Scores.rank(self, at: Size) -> (Int, Int, Size) {
  reading = @candidates.value_at(at).reading
  (-reading.rescues, -reading.helps, at)
}

// Lists some of these readable media, best first, until none helps a title or there are `limit`.
pub fn best_first(
  archive: Archive,
  outlook: Outlook,
  media: Set<Text>,
  limit: Int?,
) -> List<Reading> {
  claim every reading in result { media.has(reading.medium) }
  claim if limit is some(most) and most >= 0 { result.size <= most }

  var scores = Scores { candidates: Map() }
  for medium in media.keys().sorted() {
    scores.candidates[medium] = Candidate {
      reading: Reading { medium, site: archive.media[medium].site },
    }
  }

  for name, title in archive.titles {
    if outlook.judges(archive, name) { scores.add_title(archive, outlook, title) }
  }

  var queue = Heap.of(List.filled_by(media.size, at => scores.rank(at)), (a, b) => a < b)
  var readings = List<Reading>()
  while readings.size != limit {
    queued = queue.pop((a, b) => a < b) else break
    at = queued.2

    // A score can only fall, so the first in the queue is the best if its rank is up to date.
    if scores.rank(at) != queued {
      queue.push(scores.rank(at), (a, b) => a < b)
      continue
    }

    reading = scores.candidates.value_at(at).reading
    if reading.helps == 0 { break }
    readings.push(reading)
    scores.suppose_pass(at)
  }

  readings
}
