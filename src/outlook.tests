import ./fixtures { archive_after, today }

fn days_ahead(days: Int) -> Outlook {
  Outlook { through: today.plus_days(days) else panic("the day is near") }
}

fn readable(outlook: Outlook, events: Str) -> List<Text> {
  outlook.readable_media(archive_after(events)).keys()
}

fn unmendable(forecast: Forecast) -> List<Text> { forecast.unmendable.map(entry => entry.title) }

test "a medium is readable if it holds a copy, and its next check wouldn't be due too soon" {
  events =
    "ingested moon to A; migrated A to B; migrated A to C; migrated A to D; lost B; discarded C"
  expect readable(days_ahead(30), events) == ["A", "D"]
  expect readable(days_ahead(31), events) == ["A"]
  expect readable(Outlook { through: today, free: "A" }, events) == ["D"]
}

test "a medium isn't readable if its next check would be due after the year 9999" {
  var archive = archive_after("ingested moon to A; migrated A to D")
  archive.advance_to(Date { year: 9999, month: 12, day: 1 })
  expect Outlook { through: archive.today }.readable_media(archive).keys() == ["D"]
}

test "a reading mends a lapsed or suspect copy, and not a damaged one" {
  archive = archive_after(
    "ingested storm to A; ingested storm to D; ingested play to A; ingested play to C; failed C; "
      + "ingested moon to A; ingested moon to V; ingested moon to C"
  )
  forecast = days_ahead(0).forecast(archive, ["C"])
  expect forecast.short_without == ["moon", "storm", "play"]
  expect forecast.short_with == ["storm", "play"]
  expect forecast.unmendable == [
    Unmendable {
      title: "play",
      shortfall: Shortfall { copies: 1, sites: 1, required_sites: Set() },
    },
  ]
}

test "titles are judged on the through day, and those beyond mending are in order of name" {
  archive = archive_after("ingested storm to A; migrated A to B")
  expect days_ahead(214).forecast(archive, []).short_without == ["moon", "play"]
  expect days_ahead(215).forecast(archive, []).short_without == ["moon", "storm", "play"]
  expect unmendable(days_ahead(365).forecast(archive, [])) == ["moon", "play"]
  expect unmendable(days_ahead(366).forecast(archive, [])) == ["moon", "play", "storm"]
}

test "to free a medium, just the titles now on it are judged, and without its copies" {
  archive = archive_after(
    "ingested storm to A; migrated A to B; migrated A to D; "
      + "ingested play to A; failed play@A; ingested moon to A; discarded moon@A"
  )
  forecast = Outlook { through: today, free: "A" }.forecast(archive, ["D"])
  expect forecast.short_without == ["storm", "play"]
  expect forecast.short_with == ["play"]
}
