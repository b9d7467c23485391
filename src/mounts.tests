import ./events { Problem }
import ./fixtures { archive_after, today }

// Each listed medium, with the titles that it rescues and helps. By `today` the disks have lapsed.
fn order(events: Str, request: Request = Request {}) -> Text {
  disks = "medium F disk at leeds; medium G9 disk at london; medium G10 disk at london"
  readings = choose(archive_after("{disks}; {events}"), request).readings
  readings.map(reading => "{reading.medium} {reading.rescues}/{reading.helps}").join(", ")
}

test "rescues come before helps, and helps before names" {
  trusted = "ingested moon to A; ingested play to A"
  expect order("{trusted}; migrated A to E; ingested storm to F") == "F 1/1, E 0/2"
  expect order("{trusted}; migrated A to F; copied moon@A to E") == "F 0/2, E 0/1"
  expect order("ingested play to G9; ingested play to G10") == "G10 1/1"
}

test "the rest are weighed afresh after each reading" {
  events = "ingested play to D; ingested storm to D; migrated D to G9; ingested moon to F"
  expect order(events) == "D 2/2, F 1/1, G9 0/1"
}

test "a reading that adds a copy doesn't help unless it narrows the gap" {
  expect order("ingested play to A; ingested play to D") == ""
  expect order("ingested moon to A; ingested moon to C; ingested moon to D") == ""
  expect order("ingested moon to A; ingested moon to D; ingested moon to G9") == "D 0/1"
}

test "a medium counts once for a title, and not at all if it counts already" {
  expect order("ingested storm to D; ingested storm to D") == "D 1/1"
  expect order("ingested storm to D; ingested storm to A; migrated D to A") == "D 0/1"
}

test "a site and a limit shorten the list" {
  events = "ingested moon to D; migrated D to E; migrated D to F; moved D to leeds"
  expect order(events) == "D 1/1, E 0/1, F 0/1"
  expect order(events, Request { site: "leeds" }) == "D 1/1, F 0/1"
  expect order(events, Request { site: "london" }) == ""
  expect order(events, Request { limit: 2 }) == "D 1/1, E 0/1"
}

test "a request is rejected for a past day, an unknown site or a medium with nothing to free" {
  archive = archive_after("ingested moon to A; migrated A to B; lost B")
  yesterday = Date { year: 2025, month: 5, day: 31 }
  expect choose(archive, Request { through: yesterday }) fails ThroughTooEarly {
    through: yesterday,
    today,
  }

  expect choose(archive, Request { site: "mars" }) fails Problem.unknown(:site, "mars")
  expect choose(archive, Request { free: "Z" }) fails Problem.unknown(:medium, "Z")
  expect choose(archive, Request { free: "B" }) fails Problem.medium_is_lost("B")
  expect choose(archive, Request { free: "C" }) fails Problem.medium_is_empty("C")
}
