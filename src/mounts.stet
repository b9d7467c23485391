// Says which media to read first, and what that would leave short.
part proofs/logging_readings

import time { Date }
import ./archive { Archive, is_safe }
import ./events { Target }
import ./lineage { has_copy_on }
import ./outlook { Forecast, Outlook, stays_safe }
import ./reading_order { Reading }

pub type Limit = Int where it >= 1

pub data Request {
  through: Date? = none,  // the day to judge the titles on, if not the archive's own
  site: Text? = none,     // list only media that are now at this site
  limit: Limit? = none,   // list at most this many
  free: Text? = none,     // prepare to discard this medium
}

// The readings are for the archive's own day, and the forecast is for `through`.
pub data Answer { through: Date, readings: List<Reading>, forecast: Forecast }

pub data ThroughTooEarly { through: Date, today: Date }

pub ThroughTooEarly is Shown {
  fn text(self) -> Text { "{@through} is before the report's day, {@today}" }
}

pub fn choose(archive: Archive, request: Request) -> Answer {
  spec day = request.through else archive.today
  spec asked = Outlook { through: day, free: request.free }
  claim succeeds
    == (day >= archive.today
      and (if request.site is some(site) { archive.policy.sites.has(site) })
      and if request.free is some(medium) { archive.holds(:all_on(medium)) })

  claim if succeeds {
    every reading in result.readings {
      asked.is_readable(archive, reading.medium)
        and if request.site is some(site) { archive.media.get(reading.medium)?.site == site }
    }
  }

  claim if succeeds and request.limit is some(limit) { result.readings.size <= limit }
  claim if succeeds {
    result.through == day
      and result.forecast.is_right(archive, asked, result.readings.map(reading => reading.medium))
  }

  through = request.through else archive.today
  if through < archive.today { fail ThroughTooEarly { through, today: archive.today } }
  if request.site is some(site) { archive.check_site(site) }
  if request.free is some(name) { archive.check_not_empty(name) }

  outlook = Outlook { through, free: request.free }
  var media = outlook.readable_media(archive)
  if request.site is some(site) { media.retain(name => archive.media[name].site == site) }
  readings = reading_order.best_first(archive, outlook, media, request.limit)
  chosen = readings.map(reading => reading.medium)
  Answer { through, readings, forecast: outlook.forecast(archive, chosen) }
}
