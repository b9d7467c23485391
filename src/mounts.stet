// Says which media to read first, and what that would leave short.
import time { Date }
import ./archive { Archive }
import ./events { Problem }
import ./outlook { Forecast, Outlook }
import ./reading_order { Reading }

pub type Limit = Int where it >= 1

pub data Request {
  through: Date? = none,  // the day to judge the titles on, if not the archive's own
  site: Text? = none,     // list only media that are now at this site
  limit: Limit? = none,   // list at most this many
  free: Text? = none,     // prepare to discard this medium
}

// The readings are for the archive's own day, and the forecast is for `through`.
pub data Answer { through: Date, readings: List<Reading>, forecast: Forecast }

pub data ThroughTooEarly { through: Date, today: Date }

pub ThroughTooEarly is Shown {
  fn text(self) -> Text { "{@through} is before the report's day, {@today}" }
}

pub fn choose(archive: Archive, request: Request) -> Answer {
  through = request.through else archive.today
  if through < archive.today { fail ThroughTooEarly { through, today: archive.today } }
  if request.site is some(site) { archive.check_site(site) }
  if request.free is some(name) and archive.medium(name).titles.is_empty() {
    fail Problem.medium_is_empty(name)
  }

  outlook = Outlook { through, free: request.free }
  var media = outlook.readable_media(archive)
  if request.site is some(site) { media.retain(name => archive.media[name].site == site) }
  readings = reading_order.best_first(archive, outlook, media, request.limit)
  chosen = Set.of(readings.map(reading => reading.medium))
  Answer { through, readings, forecast: outlook.forecast(archive, chosen) }
}
