import ./event_log
import ./fixtures { archive_after, today }

// Tries a discard, and returns the titles that stood in its way.
fn Archive.try_discard(edit self, targets: Str, date: Date = today) -> List<Text> {
  @discard(date, targets.words().map(event_log.parse_target)) catch Refused(refused) {
    return refused.shortfalls.keys()
  }

  []
}

const three_storms = "ingested storm to A; copied storm@A to B; copied storm@A to C"

test "a spare copy may be discarded once, and the next one may not" {
  var archive = archive_after(three_storms)
  expect archive.try_discard("storm@A") == []
  expect archive.try_discard("storm@A") fails Problem.copy_is_gone(_)
  expect archive.try_discard("storm@B") == ["storm"]
  expect archive.standings("storm") == [:discarded, :trusted, :trusted]
}

test "copies are judged together, and naming one twice does no harm" {
  var archive = archive_after(three_storms)
  expect archive.try_discard("storm@A storm@B") == ["storm"]
  expect archive.try_discard("storm@A A") == []
}

test "one title that needs a tape keeps all of it" {
  var archive = archive_after("{three_storms}; ingested play to A; copied play@A to C")
  expect archive.try_discard("A") == ["play"]
  expect archive.standings("storm") == [:trusted, :trusted, :trusted]
}

test "a second copy on a tape is no spare for another tape, but can itself be spared" {
  var archive = archive_after("ingested storm to A; copied storm@A to B; copied storm@A to B")
  expect archive.try_discard("storm@A") == ["storm"]
  expect archive.try_discard("storm@B:1") == []
}

test "location rules refuse a discard that leaves enough copies" {
  var archive = archive_after(
    "ingested moon to A; ingested play to A; migrated A to B; migrated A to C; copied moon@A to V"
  )
  expect archive.try_discard("play@C") == ["play"]
  expect archive.try_discard("moon@V") == ["moon"]
  expect archive.try_discard("moon@C play@B") == []
}

test "an overdue medium can go only once its migration has been checked" {
  var archive = archive_after("ingested storm to D; ingested storm to C; migrated D to A")
  expect archive.try_discard("D") == ["storm"]
  archive.record(today, :passed(:all_on("A")))
  expect archive.try_discard("D") == []
}

test "even a damaged copy is kept while its title is short" {
  var archive = archive_after("{three_storms}; failed A")
  expect archive.try_discard("A") == ["storm"]
}

test "a discard is judged on its own date, and can't be backdated" {
  var archive = archive_after(three_storms)
  expect archive.try_discard("A", Date { year: 2026, month: 1, day: 2 }) == ["storm"]
  expect archive.try_discard("A", day_one) fails Problem.out_of_order(_, _)
  expect archive.try_discard("A", Date { year: 2026, month: 1, day: 1 }) == []
}

test "a logged discard that broke the policy still loses the copy" {
  archive = archive_after("{three_storms}; discarded A; discarded storm@B")
  expect archive.standings("storm") == [:discarded, :discarded, :trusted]
  expect archive.breaches == [Breach { date: day_one, title: "storm" }]
}

test "a logged discard is judged on its own date, not the last event's or the report's" {
  (date, is_breach) = each(("2026-01-01", false), ("2026-01-02", true))
  archive = event_log.replay(
    Policy.parse(fixtures.policy_json),
    "{fixtures.log_of(three_storms)}{date} discarded A\n",
    Date { year: 2030, month: 1, day: 1 },
  )
  expected: List<Text> = if is_breach { ["2026-01-02 storm"] } else { [] }
  expect archive.breaches.map(breach => "{breach.date} {breach.title}") == expected
}
