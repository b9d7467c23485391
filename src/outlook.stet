// How the titles would stand on some day, if certain media were read today and passed.
import time { Date }
import ./archive { Archive, Title }
import ./policy { Coverage, Shortfall }

// Which titles to judge, and on what day.
pub data Outlook {
  through: Date,
  free: Text? = none,  // only this medium's titles are judged, and its own copies count for nothing
}

// The judged titles that would be short.
pub data Forecast {
  short_without: List<Text> = [],     // if nothing is read
  short_with: List<Text> = [],        // if the chosen media are
  unmendable: List<Unmendable> = [],  // if every medium is. These are in order of name
}

pub data Unmendable { title: Text, shortfall: Shortfall }

pub fn Outlook.judges(self, archive: Archive, title: Str) -> Bool {
  if @free is some(medium) { archive.media[medium].titles.has(title) } else { true }
}

// The media whose reading today could be logged, and would still count on the `through` day.
pub fn Outlook.readable_media(self, archive: Archive) -> Set<Text> {
  var readable = Set<Text>()
  for name, medium in archive.media {
    if medium.titles.is_empty() or @free == name { continue }
    if archive.today.plus_days(medium.check_every) is some(due) and due >= @through {
      readable.add(name)
    }
  }

  readable
}

// Where a title's trusted copies would be, once these readable media have passed.
pub fn Outlook.coverage(self, archive: Archive, title: Title, passed: Set<Text>) -> Coverage {
  var coverage = Coverage {}
  for replica in title.lineage.copies {
    if @free == replica.medium { continue }
    if replica.standing(@through) is :trusted
        or (replica.is_unproven(@through) and passed.has(replica.medium)) {
      coverage.media.add(replica.medium)
      coverage.sites.add(archive.media[replica.medium].site)
    }
  }

  coverage
}

fn Outlook.shortfall(self, archive: Archive, title: Title, passed: Set<Text>) -> Shortfall? {
  title.rule.shortfall(@coverage(archive, title, passed))
}

// What comes of reading the chosen media, which have to be readable.
pub fn Outlook.forecast(self, archive: Archive, chosen: Set<Text>) -> Forecast {
  nothing = Set<Text>()
  everything = @readable_media(archive)
  var forecast = Forecast {}
  for name, title in archive.titles {
    if not @judges(archive, name) or @shortfall(archive, title, nothing) is none { continue }
    forecast.short_without.push(name)
    if @shortfall(archive, title, chosen) is none { continue }
    forecast.short_with.push(name)
    if @shortfall(archive, title, everything) is some(shortfall) {
      forecast.unmendable.push(Unmendable { title: name, shortfall })
    }
  }

  forecast.unmendable.sort_by(entry => entry.title[..])
  forecast
}
