// How the titles would stand on some day, if certain media were read today and passed.
part proofs/outlook

import time { Date }
import ./archive {
  Archive, Medium, Title, holds_if_it_has_titles, is_safe, same_members_same_size, sites_of,
  trusted_media,
}
import ./lineage { Replica, has_copy_on }
import ./policy { Coverage, Rule, Shortfall }

// Which titles to judge, and on what day.
pub data Outlook {
  through: Date,
  free: Text? = none,  // only this medium's titles are judged, and its own copies count for nothing
}

// The judged titles that would be short.
pub data Forecast {
  short_without: List<Text> = [],     // if nothing is read
  short_with: List<Text> = [],        // if the chosen media are
  unmendable: List<Unmendable> = [],  // if every medium is. These are in order of name
}

pub data Unmendable { title: Text, shortfall: Shortfall }

// Whether a reading of this medium could be logged today, and would count on the `through` day.
pub spec fn Outlook.is_readable(self, archive: Archive, medium: Str) -> Bool {
  archive.accepts(archive.today, :passed(:all_on(medium)))
    and @free != medium
    and archive.due(medium, archive.today) is some(due)
    and due >= @through
}

pub spec fn Outlook.all_readable(self, archive: Archive) -> [Text] {
  opaque

  claim every medium: Text { result.has(medium) == @is_readable(archive, medium) }

  archive.media.keys().filter(medium => @is_readable(archive, medium))
}

// A title's copies as they would be on the `through` day, if these readable media had passed.
pub spec fn Outlook.supposing(self, copies: [Replica], passed: [Text]) -> [Replica] {
  copies.map(replica => if @free == replica.medium {
    Replica { ..replica, fate: :discarded }
  } else if passed.has(replica.medium) and replica.condition != :damaged {
    Replica { ..replica, condition: :sound, trusted_through: @through }
  } else {
    replica
  })
}

// Whether a title is judged, and would be short if these readable media passed.
pub spec fn Outlook.would_be_short(self, archive: Archive, name: Str, passed: [Text]) -> Bool {
  archive.titles.get(name) is some(title)
    and (if @free is some(medium) { has_copy_on(title.lineage.copies, medium) })
    and not is_safe(title.rule, @supposing(title.lineage.copies, passed), archive.media, @through)
}

// Whether a forecast has just the titles that would be short, once each.
pub spec fn Forecast.is_right(self, archive: Archive, outlook: Outlook, chosen: [Text]) -> Bool {
  everything = outlook.all_readable(archive)
  @short_without.all_distinct(name => name)
    and @short_with.all_distinct(name => name)
    and @unmendable.all_distinct(entry => entry.title)
    and every name: Text {
      @short_without.has(name) == outlook.would_be_short(archive, name, [])
        and @short_with.has(name) == outlook.would_be_short(archive, name, chosen)
        and (any entry in @unmendable { entry.title == name })
          == outlook.would_be_short(archive, name, everything)
    }
}

pub fn Outlook.judges(self, archive: Archive, title: Str) -> Bool {
  claim if archive.titles.has(title) {
    result == if @free is some(medium) { has_copy_on(archive.copies(title), medium) } else { true }
  }

  if @free is some(medium) { archive.media[medium].titles.has(title) } else { true }
}

pub fn Outlook.readable_media(self, archive: Archive) -> Set<Text> {
  claim every name: Text { result.has(name) == @is_readable(archive, name) }

  var readable = Set<Text>()
  for name, medium in archive.media {
    invariant every other: Text {
      readable.has(other) == (not _rest.has(other) and @is_readable(archive, other))
    }

    proof holds_if_it_has_titles(archive, name)
    if medium.titles.is_empty() or @free == name { continue }
    if archive.today.plus_days(medium.check_every) is some(due) and due >= @through {
      readable.add(name)
    }
  }

  readable
}

// Where a title's trusted copies would be, once these readable media have passed.
pub fn Outlook.coverage(self, archive: Archive, title: Title, passed: Set<Text>) -> Coverage {
  spec trusted = trusted_media(@supposing(title.lineage.copies, passed.keys()), @through)
  claim every name: Text { result.media.has(name) == trusted.has(name) }
  claim every site: Text {
    result.sites.has(site) == any name in result.media { archive.media.get(name)?.site == site }
  }

  var coverage = Coverage {}
  for replica in title.lineage.copies {
    if @free == replica.medium { continue }
    if replica.standing(@through) is :trusted
        or (replica.is_unproven(@through) and passed.has(replica.medium)) {
      coverage.media.add(replica.medium)
      coverage.sites.add(archive.media[replica.medium].site)
    }
  }

  coverage
}

fn Outlook.shortfall(self, archive: Archive, title: Title, passed: Set<Text>) -> Shortfall? {
  spec supposed = @supposing(title.lineage.copies, passed.keys())
  claim (result is none) == is_safe(title.rule, supposed, archive.media, @through)

  coverage = @coverage(archive, title, passed)
  spec trusted = trusted_media(supposed, @through)
  proof same_members_same_size(coverage.media, trusted)
  proof same_members_same_size(coverage.sites, sites_of(trusted, archive.media))
  title.rule.shortfall(coverage)
}

// What comes of reading these media.
pub fn Outlook.forecast(self, archive: Archive, media: [Text]) -> Forecast {
  proved require every medium in media { @is_readable(archive, medium) }
  claim result.is_right(archive, self, media)

  nothing = Set<Text>()
  chosen = Set.of(media)
  everything = @readable_media(archive)
  var forecast = Forecast {}

  // Each Set stands for its list, and a title that is safe with fewer readings is safe with more.
  spec all_media = @all_readable(archive)
  proof reading_more_is_no_worse(self, archive, [], nothing.keys())
  proof reading_more_is_no_worse(self, archive, nothing.keys(), [])
  proof reading_more_is_no_worse(self, archive, media, chosen.keys())
  proof reading_more_is_no_worse(self, archive, chosen.keys(), media)
  proof reading_more_is_no_worse(self, archive, all_media, everything.keys())
  proof reading_more_is_no_worse(self, archive, everything.keys(), all_media)
  proof reading_more_is_no_worse(self, archive, [], media)
  proof reading_more_is_no_worse(self, archive, media, all_media)
  for name, title in archive.titles {
    invariant forecast.short_without.all_distinct(other => other)
    invariant forecast.short_with.all_distinct(other => other)
    invariant forecast.unmendable.all_distinct(entry => entry.title)
    invariant every other: Text {
      forecast.short_without.has(other)
        == (not _rest.has(other) and @would_be_short(archive, other, []))
    }

    invariant every other: Text {
      forecast.short_with.has(other)
        == (not _rest.has(other) and @would_be_short(archive, other, media))
    }

    invariant every other: Text {
      (any entry in forecast.unmendable { entry.title == other })
        == (not _rest.has(other) and @would_be_short(archive, other, all_media))
    }

    if not @judges(archive, name) or @shortfall(archive, title, nothing) is none { continue }
    forecast.short_without.push(name)
    if @shortfall(archive, title, chosen) is none { continue }
    forecast.short_with.push(name)
    if @shortfall(archive, title, everything) is some(shortfall) {
      forecast.unmendable.push(Unmendable { title: name, shortfall })
    }
  }

  forecast.unmendable.sort_by(entry => entry.title[..])
  forecast
}
