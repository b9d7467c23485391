import ./fixtures { archive_after }

// Each endangered title, with its numbers of trusted and unproven copies.
fn ranking(events: Str) -> Text {
  endangered(archive_after(events)).map(e => "{e.title} {e.trusted}+{e.unproven}").join(", ")
}

test "a title that meets the policy isn't listed, and one with no copies is" {
  expect ranking("ingested storm to A; copied storm@A to B") == "moon 0+0, play 0+0"
}

test "two copies on one tape count as one" {
  expect ranking("ingested storm to A; copied storm@A to A") == "moon 0+0, play 0+0, storm 1+0"
  expect ranking("ingested storm to D; copied storm@D to D") == "moon 0+0, play 0+0, storm 0+1"
  expect ranking("ingested storm to A; ingested storm to D; copied storm@D to A")
    == "moon 0+0, play 0+0, storm 1+1"
}

test "a move can break a location rule" {
  events = "ingested play to A; copied play@A to C"
  expect ranking(events) == "moon 0+0, storm 0+0"
  expect ranking("{events}; moved C to london") == "moon 0+0, storm 0+0, play 2+0"
}

test "ties go to the title with less to fall back on, then to the wider gap, then by name" {
  events = "title zoo master; ingested zoo to A; ingested moon to A; ingested storm to A; ingested play to A"
  expect ranking(events) == "moon 1+0, zoo 1+0, play 1+0, storm 1+0"
  expect ranking("{events}; ingested moon to D") == "zoo 1+0, play 1+0, storm 1+0, moon 1+1"
}
