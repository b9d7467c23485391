const today = Date { year: 2025, month: 1, day: 1 }
const soon = Date { year: 2025, month: 1, day: 31 }
const later = Date { year: 2026, month: 1, day: 1 }

// Copy 0 is the original, and each further copy is made from the one that `sources` gives.
fn family(sources: [Size]) -> Lineage {
  var lineage = Lineage()
  lineage.ingest("tape", soon, medium_has_failed: false)
  for source in sources {
    lineage.duplicate(source, "tape", later, medium_has_failed: false)
  }

  lineage
}

fn Lineage.standings(self, day: Date = today) -> List<Standing> {
  @copies.map(replica => replica.standing(day))
}

test "trust lasts through the due date, and only a check renews it" {
  var lineage = family([0])
  overdue = Date { year: 2025, month: 2, day: 1 }
  expect lineage.standings(soon) == [:trusted, :trusted]
  expect lineage.standings(overdue) == [:lapsed, :lapsed]
  lineage.record_pass(1, later)
  expect lineage.standings(overdue) == [:lapsed, :trusted]
}

test "a copy is due by its own medium's interval if that is shorter" {
  var lineage = family([])
  lineage.duplicate(0, "disk", today, medium_has_failed: false)
  expect lineage.standings(soon) == [:trusted, :lapsed]
}

test "only copies made since the source last passed become suspect" {
  var lineage = family([0])
  lineage.record_pass(0, soon)
  lineage.duplicate(0, "tape", later, medium_has_failed: false)
  lineage.record_failure(0)
  expect lineage.standings() == [:damaged, :trusted, :suspect]
}

test "doubt reaches copies of copies, even through one that was discarded" {
  var lineage = family([0, 1, 2])
  lineage.set_fate(1, :discarded)
  lineage.record_failure(0)
  expect lineage.standings() == [:damaged, :discarded, :suspect, :suspect]
}

test "doubt stops at a copy that passed its own check" {
  var lineage = family([0, 1])
  lineage.record_pass(1, later)
  lineage.record_failure(0)
  expect lineage.standings() == [:damaged, :trusted, :trusted]
}

test "doubt doesn't reach a damaged copy's source or siblings" {
  var lineage = family([0, 0])
  lineage.record_failure(1)
  expect lineage.standings() == [:trusted, :damaged, :trusted]
}

test "a suspect copy is cleared only by its own check" {
  var lineage = family([0, 1])
  lineage.record_failure(0)
  lineage.record_pass(0, later)
  expect lineage.standings() == [:trusted, :suspect, :suspect]
  lineage.record_pass(1, later)
  expect lineage.standings() == [:trusted, :trusted, :suspect]
}

test "a copy of a damaged or suspect copy starts out suspect" {
  var lineage = family([])
  lineage.record_failure(0)
  lineage.duplicate(0, "tape", later, medium_has_failed: false)
  lineage.duplicate(1, "tape", later, medium_has_failed: false)
  expect lineage.standings() == [:damaged, :suspect, :suspect]
}
