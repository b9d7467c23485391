import ./fixtures { archive_after, today }

const day_one = Date { year: 2025, month: 1, day: 1 }

test "events can be recorded directly, and time then lapses them" {
  var archive = Archive(Policy {
    sites: Set.of(["london"]),
    check_every_days: Map.of_pairs([("tape", 30)]),
    classes: Map.of_pairs([("news", Rule { copies: 1 })]),
  })

  original = CopyName { title: "moon", medium: "A" }
  archive.record(day_one, :title("moon", "news"))
  archive.record(day_one, :medium("A", "tape", "london"))
  archive.record(day_one, :medium("B", "tape", "london"))
  archive.record(day_one, :ingested("moon", "A"))
  archive.record(day_one, :copied(original, "B"))
  expect archive.standings() == [:trusted, :trusted]
  archive.record(day_one, :failed(:one(original)))
  expect archive.standings() == [:damaged, :suspect]
  archive.record(day_one, :passed(:all_on("B")))
  expect archive.standings() == [:damaged, :trusted]
  archive.advance_to(Date { year: 2025, month: 2, day: 1 })
  expect archive.standings() == [:damaged, :lapsed]
  expect archive.advance_to(day_one) fails :out_of_order(_, _)
}

fn Archive.standings(self, title: Str = "moon") -> List<lineage.Standing> {
  @titles[title].lineage.copies.map(replica => replica.standing(@today))
}

test "a reading with a bad file is one event" {
  var archive = archive_after("ingested moon to D; ingested storm to D; copied moon@D to A")
  archive.record(today, :passed_except("D", [CopyName { title: "moon", medium: "D" }]))
  expect archive.standings() == [:damaged, :suspect]
  expect archive.standings("storm") == [:trusted]
}

test "a reading with bad files changes nothing if it's rejected" {
  moon = CopyName { title: "moon", medium: "D" }
  storm = CopyName { title: "storm", medium: "D" }
  play = CopyName { title: "play", medium: "D" }
  elsewhere = CopyName { title: "moon", medium: "A" }
  later = Date { year: 2026, month: 1, day: 1 }
  last = Date { year: 9999, month: 12, day: 31 }

  before = archive_after("ingested moon to D; ingested storm to D; copied moon@D to A")
  var archive = copy before
  expect archive.record(later, :passed_except("D", [])) fails :no_copy_excepted
  expect archive.record(later, :passed_except("D", [moon, play])) fails :no_such_copy(_)
  expect archive.record(later, :passed_except("D", [moon, elsewhere])) fails :copy_is_not_on(_, "D")
  expect archive.record(later, :passed_except("D", [moon, storm])) fails :every_copy_excepted("D")
  expect archive.record(day_one, :passed_except("D", [moon])) fails :out_of_order(_, _)
  expect archive.record(last, :passed_except("D", [moon])) fails :due_beyond_calendar
  expect archive == before
}
