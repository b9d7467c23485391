// These tests run the real main on a simulated machine.
import json
import sim
import server/scenarios { CommandResult, read_file, run_command, write_file }

const example_policy: [u8] = embed "../example/policy.json"
const example_log: [u8] = embed "../example/log.txt"
const files = "-p policy.json -l log.txt"

const one_copy_policy = `{"sites": ["london", "leeds"], "check_every_days": {"tape": 36500},`
  + ` "classes": {"news": {"copies": 1}}}`

const two_site_policy =
  `{"sites": ["london", "leeds"], "check_every_days": {"disk": 30, "tape": 365},`
    + ` "classes": {"news": {"copies": 2, "sites": 2}}}`

const four_class_policy = `{"sites": ["london", "leeds", "vault"],`
  + ` "check_every_days": {"disk": 90, "tape": 730},`
  + ` "classes": {"master": {"copies": 3, "sites": 2, "required_sites": ["vault"]},`
  + ` "news": {"copies": 2, "sites": 2}, "clip": {"copies": 1},`
  + ` "deposit": {"copies": 1, "required_sites": ["vault"]}}}`

const yearly_tape_policy = four_class_policy.replace(`"tape": 730`, `"tape": 365`)
const lasting_tape_policy = four_class_policy.replace(`"tape": 730`, `"tape": 36500`)

// The machine has these two files, and its date is 2027-01-08.
fn with_files(policy: [u8], log: [u8], scene: fn()) {
  scenarios.run(main, autostart: false, files: [("policy.json", policy), ("log.txt", log)], () => {
    scenarios.move_clock(Date { year: 2027, month: 1, day: 8 }.start_of_day() + 12h - Clock.now())
    scene()
  })
}

fn with_example(scene: fn()) { with_files(example_policy, example_log, scene) }

fn tool(arguments: Str) -> CommandResult { run_command("{files} {arguments}") }

fn error(message: Str) -> CommandResult {
  CommandResult { exit_code: 2, stderr: "archive-health: {message}\n" }
}

// A log in which storm came in on the first of these tapes, and was migrated to each of the others.
fn storm_on(tapes: [Str]) -> Text {
  var log = "2020-01-01 title storm news\n"
  for tape in tapes { log += "2020-01-01 medium {tape} tape at london\n" }
  log += "2020-01-01 ingested storm to {tapes[0]}\n"
  for tape in tapes[1..] { log += "2020-01-02 migrated {tapes[0]} to {tape}\n" }
  log
}

const storm_and_derby = """
  2020-01-01 title storm news
  2020-01-01 title derby news
  2020-01-01 medium A tape at london
  2020-01-01 medium B tape at leeds
  2020-01-01 ingested storm to A
  2020-01-01 ingested derby to A
  2020-01-02 migrated A to B

  """

const storm_at_three_sites = """
  2020-01-01 title storm news
  2020-01-01 medium A tape at london
  2020-01-01 medium B tape at leeds
  2020-01-01 medium V tape at vault
  2020-01-01 ingested storm to A
  2020-01-01 migrated A to B
  2020-01-01 migrated A to V

  """

const logged = CommandResult { stdout: "Allowed, and logged\n" }
const not_logged = CommandResult { stdout: "Allowed, but not logged\n" }

const storm_refused = CommandResult {
  exit_code: 1,
  stdout: "Refused: 1 title would fall short\n  storm would lack 1 copy, 1 site\n",
}

const log_changed = error("the log changed meanwhile, so nothing was added to it: try again")

const policy_changed =
  error("the policy changed meanwhile, so nothing was added to the log: try again")

fn cut_short(line: Int) -> CommandResult {
  error("line {line}: this line has no line end, so it may have been cut short")
}

test "status ranks the endangered titles" with scenarios {
  stdout = """
    Endangered on 2027-01-08: 3 of 4 titles

    rank  title         trusted  unproven  lacks
       1  coronation          0         2  3 copies, 2 sites, required site vault
       2  cup-final           1         1  2 copies, 1 site, required site vault
       3  moon-landing        1         2  2 copies, 1 site, required site vault

    """
  with_example(() => {
    expect tool("status") == CommandResult { exit_code: 1, stdout }
  })
}

test "plan lists the work in the same order" with scenarios {
  stdout = """
    coronation
      check coronation@T3 at vault
      check coronation@N1 at london
      copy coronation@T3 to 1 more medium, at any site
    cup-final
      check cup-final@T1 at london
      copy cup-final@N1:1 to a medium at vault
    moon-landing
      check moon-landing@T3 at vault
      check moon-landing@T1 at london

    """
  with_example(() => {
    expect tool("plan") == CommandResult { exit_code: 1, stdout }
  })
}

test "show lists a title's copies" with scenarios {
  stdout = """
    cup-final (master) lacks 2 copies, 1 site, required site vault

    copy            standing  site    check due   made from
    cup-final@T1    lapsed    london  2022-02-09  -
    cup-final@N1:1  trusted   london  2029-09-01  cup-final@T1
    cup-final@N1:2  trusted   london  2029-09-01  cup-final@N1:1

    """
  with_example(() => {
    expect tool("show cup-final") == CommandResult { exit_code: 1, stdout }
  })
}

test "show gives no site for a copy that is gone, and wants a suspect one checked now"
    with scenarios {
  stdout = """
    coronation (master) lacks 3 copies, 2 sites, required site vault

    copy           standing  site    check due  made from
    coronation@T1  damaged   london  -          -
    coronation@T3  lost      -       -          coronation@T1
    coronation@N1  suspect   london  now        coronation@T1

    """
  with_files(example_policy, concat([example_log, "2027-01-01 lost T3\n"]), () => {
    expect tool("show coronation") == CommandResult { exit_code: 1, stdout }
  })
}

test "--on looks ahead to when trust will lapse" with scenarios {
  with_example(() => {
    expect tool("show great-storm --on 2028-10-11").exit_code == 0
    expect tool("show great-storm --on 2028-10-12").exit_code == 1
  })
}

test "a breach is reported, and so is a title with nothing left to copy" with scenarios {
  with_files(
    example_policy,
    concat([example_log, "2027-01-01 discarded coronation@T3 coronation@N1\n"]),
    () => {
      expect tool("status").stdout
        .ends_with("\nDiscards that left a title short:\n  2027-01-01 coronation\n")
      expect tool("plan").stdout.starts_with(
        "coronation\n  copy an outside source (no usable copy is left) to a medium at vault\n"
      )
    },
  )
}

test "an empty archive is healthy" with scenarios {
  with_files(example_policy, "", () => {
    expect tool("status") == CommandResult { stdout: "Endangered on 2027-01-08: 0 of 0 titles\n" }
    expect tool("plan")
      == CommandResult { stdout: "No checks or copies are needed on 2027-01-08\n" }
  })
}

test "bad input exits with 2" with scenarios {
  with_example(() => {
    expect tool("show mars") == error("there is no title called mars")
    expect tool("status --on 2020-01-01")
      == error("line 15: 2020-02-10 is in the future, as of 2020-01-01")
    expect run_command("-p policy.json -l x status") == error(`"x": no such file or folder`)
    expect run_command("-p log.txt -l log.txt status")
      == error("policy: must be JSON, but has a syntax error at byte 0")
  })
}

test "a policy is refused if a log couldn't name one of its sites" with scenarios {
  policy = example_policy.utf8_lossy().replace(`"leeds"`, `"leeds", "New York"`)
  with_files(policy, example_log, () => {
    expect tool(each("plan", "discard great-storm@T1"))
      == error(`policy: a log can't name "New York": use one word that doesn't begin with #`)
  })
}

test "a policy is accepted just if a log can use each of its names" with scenarios {
  role = each("SITE", "KIND", "CLASS")
  names = ["x", "été", "bay#2", "a@b:c", "a\u{a0}b", "", "#2", "a b", " a", "a\t", "a #b", "a\nb"]
  policy =
    `{"sites": ["SITE"], "check_every_days": {"KIND": 9}, "classes": {"CLASS": {"copies": 1}}}`
  log = "2027-01-08 medium A KIND at SITE\n2027-01-08 title t CLASS\n2027-01-08 ingested t to A\n"
  with_example(() => {
    var accepted = List<Text>()
    for name in names {
      write_file("policy.json", policy.replace("\"{role}\"", json.encode(name)))
      write_file("log.txt", "")
      if tool("status").exit_code == 2 { continue }
      accepted.push(name)
      write_file("log.txt", log.replace(role, name))
      expect tool("status") == CommandResult { stdout: "Endangered on 2027-01-08: 0 of 1 title\n" }
    }

    expect accepted == ["x", "été", "bay#2", "a@b:c", "a\u{a0}b"]
  })
}

test "a refused discard says why, and leaves the log alone" with scenarios {
  stdout = """
    Refused: 3 titles would fall short
      coronation would lack 3 copies, 2 sites, required site vault
      cup-final would lack 2 copies, 1 site, required site vault
      moon-landing would lack 2 copies, 1 site, required site vault

    """
  with_example(() => {
    expect tool("discard T1") == CommandResult { exit_code: 1, stdout }
    expect tool("discard T1 --dry-run") == CommandResult { exit_code: 1, stdout }
    expect read_file("log.txt") == example_log.utf8_lossy()
  })
}

test "a new copy on a failed tape doesn't let the last good one go" with scenarios {
  with_files(
    one_copy_policy,
    storm_on(["A", "B"]) + "2020-02-01 failed B\n2020-02-02 migrated A to B\n",
    () => { expect tool("discard A") == storm_refused },
  )
}

// What `show` says of storm, if these lines follow its migration from A to B.
fn expect_shown(lines: Str, stdout: Str) {
  with_files(one_copy_policy, storm_on(["A", "B"]) + lines, () => {
    expect tool("show storm --on 2100-01-01") == CommandResult { stdout }
  })
}

test "neither emptying a failed tape nor passing one copy makes it good for new copies"
    with scenarios {
  lines = """
    2020-01-02 medium C tape at london
    2020-01-02 medium D tape at london
    2020-02-01 failed B
    2020-02-02 discarded B
    2020-02-03 ingested storm to B
    2020-02-04 copied storm@B:2 to C
    2020-02-05 passed storm@B:2
    2020-02-06 copied storm@B:2 to D
    2020-02-07 copied storm@A to B

    """
  stdout = """
    storm (news) meets the policy

    copy       standing   site    check due   made from
    storm@A    trusted    london  2119-12-08  -
    storm@B:1  discarded  -       -           storm@A
    storm@B:2  trusted    london  2120-01-12  -
    storm@C    suspect    london  now         storm@B:2
    storm@D    trusted    london  2120-01-12  storm@B:2
    storm@B:3  suspect    london  now         storm@A

    """
  expect_shown(lines, stdout)
}

test "a failed tape's pass clears the new copies on it, and those that follow" with scenarios {
  lines = """
    2020-02-01 failed B
    2020-02-02 migrated A to B
    2020-02-03 passed B
    2020-02-04 ingested storm to B

    """
  stdout = """
    storm (news) meets the policy

    copy       standing  site    check due   made from
    storm@A    trusted   london  2119-12-08  -
    storm@B:1  damaged   london  -           storm@A
    storm@B:2  trusted   london  2120-01-10  storm@A
    storm@B:3  trusted   london  2120-01-11  -

    """
  expect_shown(lines, stdout)
}

test "one copy's failure says nothing about later copies on its tape" with scenarios {
  lines = """
    2020-02-01 failed storm@B
    2020-02-02 migrated A to B

    """
  stdout = """
    storm (news) meets the policy

    copy       standing  site    check due   made from
    storm@A    trusted   london  2119-12-08  -
    storm@B:1  damaged   london  -           storm@A
    storm@B:2  trusted   london  2119-12-08  storm@A

    """
  expect_shown(lines, stdout)
}

test "an allowed discard is logged on a line of its own, unless it's a dry run" with scenarios {
  log = example_log.utf8_lossy()
  with_example(() => {
    expect tool("discard -n great-storm@T1") == not_logged
    expect tool("discard great-storm@T1") == logged
    expect read_file("log.txt") == "{log}2027-01-08 discarded great-storm@T1\n"
    expect tool("discard great-storm@T1") == error("great-storm@T1 has been lost or discarded")
  })
}

test "a discard doesn't create a missing log" with scenarios {
  with_example(() => {
    expect run_command("-p policy.json -l x discard T1") == error(`"x": no such file or folder`)
    expect read_file("x") is none
  })
}

test "a log that isn't UTF-8 is rejected, and left as it is" with scenarios {
  var log = concat([example_log, "# caf"])
  log.push(0xe9)
  not_utf8 = error(`"log.txt": it isn't UTF-8 text`)
  (rest, answer) = each(("\n", not_utf8), ("\n# more", not_utf8), (" noir", cut_short(27)))
  log.extend(rest)
  with_files(example_policy, log, () => {
    expect tool("discard great-storm@T1") == answer
    expect scenarios.read_file_bytes("log.txt") == log
  })
}

test "a discard of T12 that was cut short isn't taken for one of T1" with scenarios {
  log = storm_on(["T1", "T12"]) + "2020-03-01 discarded T1"
  command = each("discard T12", "discard -n T12", "status --on 2100-01-01", "plan", "show storm")
  with_files(one_copy_policy, log, () => {
    expect tool(command) == cut_short(6)
    expect read_file("log.txt") == log
  })
}

test "a log that ends at any byte inside a discard's line is rejected, and left as it is"
    with scenarios {
  before = storm_on(["A", "T1", "T12", "T1é", "T1€"])
  targets = each("T12", "T1é T1€", "storm@T12:1 T1", "T12 # déjà")
  line = "2020-03-01 discarded {targets}{each("\n", "\r\n")}"
  with_files(one_copy_policy, before + line, () => {
    expect tool("status").exit_code == 0
    for size in 1..line.size {
      log = concat([before, line.bytes[..size]])
      write_file("log.txt", log)
      for command in ["status", "discard A"] { expect tool(command) == cut_short(12) }

      expect scenarios.read_file_bytes("log.txt") == log
    }
  })
}

test "two discards at once can't both take the one spare copy" with scenarios {
  with_files(example_policy, concat([example_log, "2027-01-01 passed great-storm@T1\n"]), () => {
    expect tool("discard -n great-storm@T1").exit_code == 0
    expect tool("discard -n great-storm@N1").exit_code == 0
    expect tool("discard -n great-storm@T1 great-storm@N1").exit_code == 1
    scenarios.check_concurrent("{files} discard great-storm@T1", "{files} discard great-storm@N1")
  })
}

fn saved_log() -> Text { read_file("log.txt") else panic("there's a log") }

// Runs a command once for each of its file operations, and has another program act just before that
// one. Returns each run's answer, and the log that it left.
fn outcomes_of_race(command: Str, other: concurrent fn()) -> List<(CommandResult, Text?)> {
  log = saved_log()
  policy = read_file("policy.json") else panic("there's a policy")
  var outcomes = List<(CommandResult, Text?)>()
  loop {
    write_file("log.txt", log)
    write_file("policy.json", policy)
    (answer, acted) =
      sim.pause_at_file_operation(outcomes.size + 1, 1m, () => tool(command), _ => other())
    if acted is none { break }
    outcomes.push((answer, read_file("log.txt")))
  }

  outcomes
}

// Adds to the log as another program would, with no lock.
fn add_to_log(line: Str) { write_file("log.txt", "{saved_log()}{line}") }

test "whenever another program adds a line, it's kept, and the answer says what was logged"
    with scenarios {
  log = storm_on(["A", "B"])
  (theirs, ours) = ("2027-01-08 failed B\n", "2027-01-08 discarded A\n")
  with_files(one_copy_policy, log, () => {
    var outcomes = outcomes_of_race("discard A", () => add_to_log(theirs))

    // Their line goes unweighed only if it comes just before the write itself.
    expect outcomes.count(outcome => outcome.1 == log + theirs + ours) == 1
    outcomes.dedup()
    expect outcomes == [
      (storm_refused, log + theirs),
      (log_changed, log + theirs),
      (logged, log + theirs + ours),
      (logged, log + ours + theirs),
    ]
  })
}

test "neither a refusal nor a dry run's answer stands if the log grew meanwhile" with scenarios {
  log = storm_on(["A", "B", "C"]) + "2020-02-01 failed C\n"
  (command, theirs, answer) = each(
    ("discard -n A", "2027-01-08 failed B\n", storm_refused),
    ("discard -n A B", "2027-01-08 passed storm@C\n", not_logged),
    ("discard A B", "# a note\n", storm_refused),
  )
  with_files(one_copy_policy, log, () => {
    var outcomes = outcomes_of_race(command, () => add_to_log(theirs))
    outcomes.dedup()
    expect outcomes == [(answer, log + theirs), (log_changed, log + theirs)]
  })
}

test "whenever the policy changes, a discard goes by the new one or gives up, until the last instant"
    with scenarios {
  log = storm_on(["A", "B"])
  two_copy_policy = one_copy_policy.replace(`"copies": 1`, `"copies": 2`)
  refused = (
    CommandResult {
      exit_code: 1,
      stdout: "Refused: 1 title would fall short\n  storm would lack 1 copy\n",
    },
    log,
  )
  (command, allowed) = each(
    ("discard A", (logged, "{log}2027-01-08 discarded A\n")),
    ("discard -n A", (not_logged, log)),
  )
  (old_policy, new_policy, by_old, by_new) = each(
    (one_copy_policy, two_copy_policy, allowed, refused),
    (two_copy_policy, one_copy_policy, refused, allowed),
  )
  with_files(old_policy, log, () => {
    var outcomes = outcomes_of_race(command, () => write_file("policy.json", new_policy))
      .map(((answer, left)) => (answer, left else panic("there's a log")))
    outcomes.dedup()
    expect outcomes == [by_new, (policy_changed, log), by_old]
  })
}

test "a discard can't follow a line that has no end" with scenarios {
  with_files(one_copy_policy, storm_on(["A", "B"]).trim_end(), () => {
    expect tool("discard A") == cut_short(5)
    expect tool("show storm --on 2100-01-01") == cut_short(5)
  })
}

test "a discard that can't be synced isn't reported as logged, and removes nothing" with scenarios {
  log = storm_on(["A", "B"])
  with_files(one_copy_policy, log, () => {
    scenarios.main_host().edit_disk(disk => { disk.failing_syncs = 1 })
    answer = tool("discard A")
    expect answer.exit_code == 2 and answer.stdout == ""
    expect answer.stderr.ends_with("isn't safely logged, but its line may be in the log\n")
    expect saved_log() == "{log}2027-01-08 discarded A\n"
  })
}

test "whatever fails, the old lines stay, a logged discard lasts, and part of one is rejected"
    with scenarios {
  before = storm_on(["T1", "T12"])
  after = "{before}2027-01-08 discarded T12\n"
  with_files(one_copy_policy, before, () => {
    answer = simulate(() => tool("discard T12"))
    scenarios.power_loss()
    log = scenarios.read_file_bytes("log.txt") else panic("there's a log")
    expect log.starts_with(before)
    if answer.exit_code == 0 or answer.stdout != "" { expect log == after.bytes }
    if log == after.bytes { return }
    if log != before.bytes {
      expect tool("status").exit_code == 2 and tool("discard T12").exit_code == 2
      expect scenarios.read_file_bytes("log.txt") == log
      write_file("log.txt", before)  // README.md says to delete the partial line.
    }

    expect tool("discard T12") == logged
    scenarios.power_loss()
    expect saved_log() == after
  })
}

test "mounts lists the best medium first, from all of them or from one site's" with scenarios {
  log = """
    2020-01-01 title a news
    2020-01-01 title b news
    2020-01-01 title c news
    2020-01-01 title d news
    2020-01-01 title e clip
    2020-01-01 medium K tape at london
    2020-01-01 medium T9 tape at leeds
    2020-01-01 medium T10 tape at leeds
    2020-01-01 medium V tape at vault
    2020-01-01 medium Z tape at london
    2020-01-01 medium Y tape at vault
    2020-01-01 ingested a to K
    2020-01-01 ingested b to K
    2020-01-01 ingested c to K
    2020-01-01 migrated K to T9
    2020-01-01 migrated K to T10
    2020-01-01 copied a@K to V
    2020-01-01 ingested d to V
    2020-01-01 ingested d to Z
    2020-01-01 ingested d to Z
    2020-01-01 ingested e to Z
    2020-01-01 copied a@K to Y
    2026-06-01 passed K

    """
  stdout = """
    Media to read on 2027-01-08: 3

    order  medium  site    rescues  helps
        1  Z       london        2      2
        2  T10     leeds         0      3
        3  V       vault         0      1

    Titles short on 2027-01-08: 5 without these readings, 0 with them

    """
  at_vault = """
    Media to read on 2027-01-08: 1

    order  medium  site   rescues  helps
        1  V       vault        1      2

    Titles short on 2027-01-08: 5 without these readings, 4 with them

    """
  with_files(four_class_policy, log, () => {
    expect tool("mounts --on 2027-01-08") == CommandResult { exit_code: 1, stdout }
    expect tool("mounts --on 2027-01-08 --site vault --limit 1")
      == CommandResult { exit_code: 1, stdout: at_vault }
    expect saved_log() == log
  })
}

test "mounts clears a failed tape's suspect copy, and lists what it can't mend" with scenarios {
  log = """
    2020-01-01 title a news
    2020-01-01 title b news
    2020-01-01 title c deposit
    2020-01-01 title m master
    2020-01-01 medium A tape at london
    2020-01-01 medium B tape at leeds
    2020-01-01 medium C tape at london
    2020-01-01 medium D tape at london
    2020-01-01 medium X tape at vault
    2020-01-01 ingested a to A
    2020-01-01 ingested b to A
    2020-01-01 ingested c to C
    2020-01-01 ingested m to A
    2020-01-01 copied m@A to D
    2020-01-01 copied m@A to X
    2020-01-01 copied a@A to B
    2020-01-01 copied b@A to B
    2026-06-01 passed A
    2026-06-01 failed B
    2026-06-01 copied a@A to B
    2026-06-01 lost X

    """
  stdout = """
    Media to read on 2027-01-08: 3

    order  medium  site    rescues  helps
        1  C       london        1      1
        2  B       leeds         0      1
        3  D       london        0      1

    Titles short on 2027-01-08: 4 without these readings, 3 with them

    Reading alone can't mend:
      b would lack 1 copy, 1 site
      c would lack required site vault
      m would lack 1 copy, 1 site, required site vault

    """
  with_files(four_class_policy, log, () => {
    expect tool("mounts --on 2027-01-08") == CommandResult { exit_code: 1, stdout }
    expect saved_log() == log
  })
}

// T is due on 2027-04-08, and so would D be if it were read on 2027-01-08.
const due_in_april = """
  2025-01-01 title a news
  2025-01-01 title b clip
  2025-01-01 medium T tape at london
  2025-01-01 medium U tape at leeds
  2025-01-01 medium D disk at leeds
  2025-01-01 ingested a to T
  2025-01-01 ingested b to U
  2025-04-08 passed T
  2026-12-01 copied a@T to D
  2026-12-01 passed D

  """

test "mounts has no table if there's nothing to read" with scenarios {
  stdout = """
    Media to read on 2027-01-08: 0

    Titles short on 2027-01-08: 0 without these readings, 0 with them

    """
  log = due_in_april + "2026-12-02 passed U\n"
  with_files(four_class_policy, log, () => {
    expect tool("mounts --on 2027-01-08") == CommandResult { stdout }
    expect saved_log() == log
  })
}

test "mounts --through counts a copy or a reading up to the day that it's due" with scenarios {
  on_the_day = """
    Media to read on 2027-01-08: 2

    order  medium  site   rescues  helps
        1  U       leeds        1      1
        2  D       leeds        0      1

    Titles short on 2027-04-08: 2 without these readings, 0 with them

    """
  a_day_later = """
    Media to read on 2027-01-08: 2

    order  medium  site    rescues  helps
        1  T       london        1      1
        2  U       leeds         1      1

    Titles short on 2027-04-09: 2 without these readings, 1 with them

    Reading alone can't mend:
      a would lack 1 copy, 1 site

    """
  with_files(four_class_policy, due_in_april, () => {
    expect tool("mounts --on 2027-01-08 --through 2027-04-08")
      == CommandResult { exit_code: 1, stdout: on_the_day }
    expect tool("mounts --on 2027-01-08 --through 2027-04-09")
      == CommandResult { exit_code: 1, stdout: a_day_later }
    expect saved_log() == due_in_april
  })
}

test "mounts --free lists the readings that let a tape go" with scenarios {
  log = """
    2020-01-01 title a news
    2020-01-01 title b news
    2020-01-01 title c clip
    2020-01-01 medium OLD tape at london
    2020-01-01 medium N tape at leeds
    2020-01-01 medium V tape at vault
    2020-01-01 medium W tape at vault
    2020-01-01 ingested a to OLD
    2020-01-01 ingested b to OLD
    2020-01-01 ingested c to W
    2020-01-01 migrated OLD to N
    2020-01-01 migrated OLD to V
    2026-06-01 passed OLD
    2026-06-01 passed a@N
    2026-06-01 moved V to london

    """
  stdout = """
    Media to read on 2027-01-08: 2

    order  medium  site    rescues  helps
        1  V       london        1      2
        2  N       leeds         0      1

    Titles short on 2027-01-08: 2 without these readings, 0 with them

    """
  with_files(four_class_policy, log, () => {
    expect tool("mounts --on 2027-01-08 --free OLD") == CommandResult { exit_code: 1, stdout }
    expect tool("mounts --on 2027-01-08 --through 2027-01-07")
      == error("2027-01-07 is before the report's day, 2027-01-08")
    expect saved_log() == log
  })
}

test "mounts goes by today, and its options combine" with scenarios {
  stdout = """
    Media to read on 2027-01-08: 1

    order  medium  site    rescues  helps
        1  N1      london        1      1

    Titles short on 2027-04-01: 3 without these readings, 3 with them

    Reading alone can't mend:
      coronation would lack 1 copy
      cup-final would lack 2 copies, 1 site, required site vault
      moon-landing would lack 1 copy

    """
  with_example(() => {
    expect tool("mounts --free T1 --through 2027-04-01 --site london --limit 5")
      == CommandResult { exit_code: 1, stdout }
  })
}

test "mounts exits with 2 for a bad option or a bad file" with scenarios {
  with_example(() => {
    expect tool("mounts --through 2027-01-07")
      == error("2027-01-07 is before the report's day, 2027-01-08")
    expect tool("mounts --site mars") == error("there is no site called mars")
    expect tool("mounts --limit 0") == error("--limit must be at least 1 (see --help)")
    expect tool("mounts --limit -1") == error("--limit must be at least 1 (see --help)")
    expect tool("mounts --limit 1.5") == error("--limit has to be an integer (see --help)")
    expect tool("mounts --free cup-final@T1") == error("there is no medium called cup-final@T1")
    expect run_command("-p policy.json -l x mounts") == error(`"x": no such file or folder`)
    write_file("log.txt", concat([example_log, "2027-01-01 discarded T1"]))
    expect tool("mounts") == cut_short(27)
  })
}

const three_titles_on_two_tapes = """
  2020-01-01 title storm news
  2020-01-01 title derby news
  2020-01-01 title gala news
  2020-01-01 medium A tape at london
  2020-01-01 medium B tape at leeds
  2020-01-01 ingested storm to A
  2020-01-01 ingested derby to A
  2020-01-01 ingested gala to A
  2020-01-02 migrated A to B

  """

test "status counts no copy that a reading excepts" with scenarios {
  lines = """
    2022-05-01 passed A
    2022-06-01 passed B except storm@B derby@B storm@B  # two bad files

    """
  stdout = """
    Endangered on 2022-07-01: 2 of 3 titles

    rank  title  trusted  unproven  lacks
       1  derby        1         0  1 copy, 1 site
       2  storm        1         0  1 copy, 1 site

    """
  with_files(two_site_policy, three_titles_on_two_tapes + lines, () => {
    expect tool("status --on 2022-07-01") == CommandResult { exit_code: 1, stdout }
  })
}

test "a reading excepts one of a title's copies on a tape by its number" with scenarios {
  lines = """
    2020-01-03 copied storm@A to B
    2020-01-04 copied storm@A to B
    2022-04-01 failed storm@B:3
    2022-05-01 passed A
    2022-06-01 passed B except storm@B:1

    """
  stdout = """
    storm (news) meets the policy

    copy       standing  site    check due   made from
    storm@A    trusted   london  2023-05-01  -
    storm@B:1  damaged   leeds   -           storm@A
    storm@B:2  trusted   leeds   2023-06-01  storm@A
    storm@B:3  damaged   leeds   -           storm@A

    """
  with_files(two_site_policy, three_titles_on_two_tapes + lines, () => {
    expect tool("show storm --on 2022-07-01") == CommandResult { stdout }
  })
}

test "a tape is no longer failed after a reading with bad files" with scenarios {
  lines = """
    2022-05-01 passed A
    2022-05-02 failed B
    2022-05-03 migrated A to B
    2022-06-01 passed B except derby@B:2 derby@B:1
    2022-06-02 copied storm@A to B

    """
  stdout = """
    storm (news) meets the policy

    copy       standing  site    check due   made from
    storm@A    trusted   london  2023-05-01  -
    storm@B:1  damaged   leeds   -           storm@A
    storm@B:2  trusted   leeds   2023-06-01  storm@A
    storm@B:3  trusted   leeds   2023-05-01  storm@A

    """
  with_files(two_site_policy, three_titles_on_two_tapes + lines, () => {
    expect tool("show storm --on 2022-07-01") == CommandResult { stdout }
  })
}

test "mounts doesn't count on reading to mend an excepted copy" with scenarios {
  lines = """
    2022-06-01 passed B except storm@B derby@B
    2022-06-02 passed B
    2022-06-03 passed derby@B

    """
  stdout = """
    Media to read on 2022-07-01: 1

    order  medium  site    rescues  helps
        1  A       london        1      3

    Titles short on 2022-07-01: 3 without these readings, 1 with them

    Reading alone can't mend:
      storm would lack 1 copy, 1 site

    """
  with_files(two_site_policy, three_titles_on_two_tapes + lines, () => {
    expect tool("mounts --on 2022-07-01") == CommandResult { exit_code: 1, stdout }
  })
}

test "a discard can't rely on an excepted copy" with scenarios {
  stdout = "Refused: 1 title would fall short\n  gala would lack 1 copy, 1 site\n"
  log = three_titles_on_two_tapes + "2022-06-01 passed B except gala@B\n"
  with_files(one_copy_policy, log, () => {
    expect tool("discard A") == CommandResult { exit_code: 1, stdout }
  })
}

test "a reading has to except some of the tape's own copies, and not all" with scenarios {
  gone = "2022-05-01 discarded gala@B\n"
  (earlier, copies, message) = each(
    ("", "storm@B derby@A", "line 10: derby@A isn't a copy on B"),
    (gone, "storm@B derby@B", "line 11: that is every copy on B: write failed B"),
    (gone, "gala@B", "line 11: gala@B has been lost or discarded"),
  )
  lines = "{earlier}2022-06-01 passed B except {copies}\n"
  with_files(two_site_policy, three_titles_on_two_tapes + lines, () => {
    expect tool("status --on 2022-07-01") == error(message)
  })
}

test "half of a job's line doesn't let the only undamaged copy go" with scenarios {
  log = storm_and_derby + "2022-06-01 passed A"
  with_files(one_copy_policy, log, () => {
    expect tool("discard storm@B") == cut_short(8)
    expect tool("status --on 2022-07-01") == cut_short(8)
    expect saved_log() == log
    add_to_log(" except storm@A\n")
    expect tool("discard storm@B") == storm_refused
  })
}

test "a last comment needs its line end, since it would swallow the next line" with scenarios {
  stdout = """
    storm (news) meets the policy

    copy     standing   site   check due   made from
    storm@A  discarded  -      -           -
    storm@B  trusted    leeds  2119-12-08  storm@A

    """
  with_files(one_copy_policy, storm_and_derby + "\n# checked by hand", () => {
    expect tool("mounts --on 2022-07-01") == cut_short(9)
    write_file("log.txt", "{storm_and_derby}# checked by hand\n".replace("\n", "\r\n"))
    expect tool("discard A") == logged
    expect tool("show storm --on 2100-01-01") == CommandResult { stdout }
  })
}

test "a log that stops at any byte inside any line is rejected by every command, and left as it is"
    with scenarios {
  lines = """
    \u{feff}# déjà vu
    2020-01-01 title é€ news
    2020-01-01 medium T1 tape at london
    2020-01-01 medium T12 tape at london
    2020-01-01 ingested é€ to T12
    2020-01-01 copied é€@T12 to T1
    2020-01-01 migrated T1 to T12
    \t
    2020-01-02 passed T12 except é€@T12:1
    2020-01-02 passed T12 # €
    2020-01-02 moved T1 to london
    2020-01-02 failed T12
    2020-01-02 discarded é€@T12:1 T12
    2020-01-02 lost T12

    """
  whole = lines.replace("\n", each("\n", "\r\n"))
  command = each("status", "plan", "mounts", "show é€", "discard T1", "discard -n T1")
  with_files(one_copy_policy, whole, () => {
    expect tool(command).stderr == ""
    for size in 0..whole.size {
      log = whole.bytes[..size]
      write_file("log.txt", log)
      if log.is_empty() or log == "\u{feff}".bytes or log.ends_with("\n") {
        expect tool("status").stderr == ""
      } else {
        expect tool(command) == cut_short(log.split('\n').count())
        expect scenarios.read_file_bytes("log.txt") == log
      }
    }
  })
}

test "a routine check reaches just the copies that were undamaged and on the disk by then"
    with scenarios {
  log = """
    2020-01-01 title storm news
    2020-01-01 medium A disk at london
    2020-01-01 medium B tape at leeds
    2020-01-01 medium C tape at leeds
    2020-01-01 ingested storm to A
    2020-01-08 passed A
    2020-01-09 copied storm@A to B
    2020-01-15 passed A
    2020-01-22 passed A
    2020-01-22 copied storm@A to C
    2020-01-23 failed storm@A
    2020-01-29 passed A
    2020-01-30 ingested storm to A
    2020-02-05 passed A
    2020-02-06 ingested storm to A

    """
  stdout = """
    storm (news) meets the policy

    copy       standing  site    check due   made from
    storm@A:1  damaged   london  -           -
    storm@B    trusted   leeds   2020-02-07  storm@A:1
    storm@C    suspect   leeds   now         storm@A:1
    storm@A:2  trusted   london  2020-03-06  -
    storm@A:3  trusted   london  2020-03-07  -

    """
  with_files(two_site_policy, log, () => {
    expect tool("show storm --on 2020-02-07") == CommandResult { stdout }
  })
}

test "a plan's count of media has no comma" with scenarios {
  stdout = """
    derby
      copy derby@A to 1200 more media, at any site
    storm
      copy storm@A to 1200 more media, at any site

    """
  policy = two_site_policy.replace(`"copies": 2, "sites": 2`, `"copies": 1202`)
  with_files(policy, storm_and_derby, () => {
    expect tool("plan --on 2020-02-01") == CommandResult { exit_code: 1, stdout }
  })
}

test "every command gives its counts in plain digits, however large they are" with scenarios {
  var log = "2020-01-01 medium A tape at s0\n"
  for n in 0..1000 {
    log += "2020-01-01 title v{n} news\n2020-01-01 ingested v{n} to A\n"
  }

  sites = json.encode(List.filled_by(1002, n => "s{n}"))
  policy = `{"sites": SITES, "check_every_days": {"tape": 30},`.replace("SITES", sites)
    + ` "classes": {"news": {"copies": 1000002, "sites": LEAST}}}`
  (command, least, counts) = each(
    ("status", 1002, "1000 of 1000 titles"),
    ("plan", 1, "1000001 more media"),
    ("mounts", 1002, "lack 1000001 copies, 1001 sites"),
    ("show v0", 1002, "lacks 1000002 copies, 1002 sites"),
    ("discard A", 1002, "Refused: 1000 titles"),
  )
  with_files(policy.replace("LEAST", "{least}"), log, () => {
    stdout = tool(command).stdout
    expect stdout.count(",") == stdout.count(", ")
    expect stdout.contains(counts)
  })
}

test "status breaks ties by the gap and then by name, and counts no lost or repeated copy"
    with scenarios {
  log = """
    2022-01-01 title zoo master
    2022-01-01 title storm news
    2022-01-01 title derby news
    2022-01-01 title gala news
    2022-01-01 title quiz news
    2022-01-01 medium A tape at london
    2022-01-01 medium B tape at leeds
    2022-01-01 medium V tape at vault
    2022-01-01 medium D disk at leeds
    2022-01-01 ingested zoo to A
    2022-01-01 ingested storm to A
    2022-01-01 ingested derby to A
    2022-01-01 ingested gala to A
    2022-01-01 copied derby@A to D
    2022-01-01 copied storm@A to A
    2022-01-01 copied gala@A to B
    2022-02-01 moved B to london
    2022-02-01 lost B

    """
  stdout = """
    Endangered on 2022-07-01: 5 of 5 titles

    rank  title  trusted  unproven  lacks
       1  quiz         0         0  2 copies, 2 sites
       2  zoo          1         0  2 copies, 1 site, required site vault
       3  gala         1         0  1 copy, 1 site
       4  storm        1         0  1 copy, 1 site
       5  derby        1         1  1 copy, 1 site

    """
  with_files(yearly_tape_policy, log, () => {
    expect tool("status --on 2022-07-01") == CommandResult { exit_code: 1, stdout }
  })
}

test "a breach is still listed once its title is mended, and doesn't affect the exit code"
    with scenarios {
  log = """
    2022-01-01 title gala news
    2022-01-01 medium A tape at london
    2022-01-01 medium B tape at leeds
    2022-01-01 medium V tape at vault
    2022-01-01 ingested gala to A
    2022-01-01 migrated A to B
    2022-02-01 discarded B
    2022-02-02 migrated A to V

    """
  stdout = """
    Endangered on 2022-07-01: 0 of 1 title

    Discards that left a title short:
      2022-02-01 gala

    """
  with_files(yearly_tape_policy, log, () => {
    expect tool("status --on 2022-07-01") == CommandResult { stdout }
  })
}

test "plan copies from a lapsed copy before a suspect one, and from outside if it has neither"
    with scenarios {
  log = """
    2022-01-01 title zoo master
    2022-01-01 title quiz news
    2022-01-01 medium A tape at london
    2022-01-01 medium B tape at leeds
    2022-01-01 medium V tape at vault
    2022-01-01 medium D disk at london
    2022-01-01 ingested zoo to A
    2022-01-01 ingested quiz to A
    2022-01-01 copied zoo@A to B
    2022-01-01 ingested zoo to D
    2022-02-01 failed A

    """
  stdout = """
    quiz
      copy an outside source (no usable copy is left) to a medium at london
      copy an outside source (no usable copy is left) to a medium at leeds
    zoo
      check zoo@D at london
      check zoo@B at leeds
      copy zoo@D to a medium at vault

    """
  with_files(yearly_tape_policy, log, () => {
    expect tool("plan --on 2022-07-01") == CommandResult { exit_code: 1, stdout }
  })
}

test "a lost tape's failure casts doubt through a discarded copy, back to the tape's last pass"
    with scenarios {
  log = """
    2022-01-01 title storm news
    2022-01-01 medium A tape at london
    2022-01-01 medium B tape at leeds
    2022-01-01 medium V tape at vault
    2022-01-01 medium D disk at leeds
    2022-01-01 ingested storm to A
    2022-01-01 migrated A to D
    2022-01-02 passed A
    2022-01-02 migrated A to B
    2022-01-02 migrated B to V
    2022-01-02 discarded B
    2022-02-01 moved D to london
    2022-02-01 lost A
    2022-02-01 failed A

    """
  stdout = """
    storm (news) lacks 2 copies, 2 sites

    copy     standing   site    check due   made from
    storm@A  lost       -       -           -
    storm@D  lapsed     london  2022-04-01  storm@A
    storm@B  discarded  -       -           storm@A
    storm@V  suspect    vault   now         storm@B

    """
  with_files(yearly_tape_policy, log, () => {
    expect tool("show storm --on 2022-07-01") == CommandResult { exit_code: 1, stdout }
  })
}

test "copies that are named together are judged together" with scenarios {
  with_files(lasting_tape_policy, storm_at_three_sites, () => {
    expect tool("discard --dry-run A") == not_logged
    expect saved_log() == storm_at_three_sites
    expect tool("discard A storm@B") == storm_refused
    expect saved_log() == storm_at_three_sites
  })
}

test "a policy with a misspelled rule is refused" with scenarios {
  with_files(lasting_tape_policy.replace(`"sites": 2`, `"site": 2`), storm_at_three_sites, () => {
    expect tool("status --on 2022-07-01")
      == error(`policy: "classes.*": line 1: site isn't allowed here. Did you mean sites?`)
  })
}

test "a result that comes late rejects the log" with scenarios {
  log = storm_at_three_sites + "2021-06-02 passed A\n2021-06-01 failed B\n"
  with_files(lasting_tape_policy, log, () => {
    expect tool("plan --on 2022-07-01")
      == error("line 9: 2021-06-01 is before 2021-06-02, which the log has already reached")
  })
}
