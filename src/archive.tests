const day_one = Date { year: 2025, month: 1, day: 1 }

test "events can be recorded directly, and time then lapses them" {
  var archive = Archive(Policy {
    sites: Set.of(["london"]),
    check_every_days: Map.of_pairs([("tape", 30)]),
    classes: Map.of_pairs([("news", Rule { copies: 1 })]),
  })

  original = CopyName { title: "moon", medium: "A" }
  archive.record(day_one, :title("moon", "news"))
  archive.record(day_one, :medium("A", "tape", "london"))
  archive.record(day_one, :medium("B", "tape", "london"))
  archive.record(day_one, :ingested("moon", "A"))
  archive.record(day_one, :copied(original, "B"))
  expect archive.standings() == [:trusted, :trusted]
  archive.record(day_one, :failed(:one(original)))
  expect archive.standings() == [:damaged, :suspect]
  archive.record(day_one, :passed(:all_on("B")))
  expect archive.standings() == [:damaged, :trusted]
  archive.advance_to(Date { year: 2025, month: 2, day: 1 })
  expect archive.standings() == [:damaged, :lapsed]
  expect archive.advance_to(day_one) fails :out_of_order(_, _)
}

fn Archive.standings(self, title: Str = "moon") -> List<lineage.Standing> {
  @titles[title].lineage.copies.map(replica => replica.standing(@today))
}
