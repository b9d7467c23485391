// What `discard` answers and writes, even with other programs at work or a failing disk.

import sim
import server/scenarios { CommandResult, read_file, run_command, write_file }

const log_changed = error("the log changed meanwhile, so nothing was added to it: try again")

const policy_changed =
  error("the policy changed meanwhile, so nothing was added to the log: try again")

test "a refused discard says why, and leaves the log alone" with scenarios {
  stdout = """
    Refused: 3 titles would fall short
      coronation would lack 3 copies, 2 sites, required site vault
      cup-final would lack 2 copies, 1 site, required site vault
      moon-landing would lack 2 copies, 1 site, required site vault

    """
  with_example(() => {
    expect tool("discard T1") == CommandResult { exit_code: 1, stdout }
    expect tool("discard T1 --dry-run") == CommandResult { exit_code: 1, stdout }
    expect read_file("log.txt") == example_log.utf8_lossy()
  })
}

test "an allowed discard is logged on a line of its own, unless it's a dry run" with scenarios {
  log = example_log.utf8_lossy()
  with_example(() => {
    expect tool("discard -n great-storm@T1") == not_logged
    expect tool("discard great-storm@T1") == logged
    expect read_file("log.txt") == "{log}2027-01-08 discarded great-storm@T1\n"
    expect tool("discard great-storm@T1") == error("great-storm@T1 has been lost or discarded")
  })
}

test "copies that are named together are judged together" with scenarios {
  with_files(lasting_tape_policy, storm_at_three_sites, () => {
    expect tool("discard --dry-run A") == not_logged
    expect saved_log() == storm_at_three_sites
    expect tool("discard A storm@B") == storm_refused
    expect saved_log() == storm_at_three_sites
  })
}

test "a discard doesn't create a missing log" with scenarios {
  with_example(() => {
    expect run_command("-p policy.json -l x discard T1") == error(`"x": no such file or folder`)
    expect read_file("x") is none
  })
}

test "two discards at once can't both take the one spare copy" with scenarios {
  with_files(example_policy, concat([example_log, "2027-01-01 passed great-storm@T1\n"]), () => {
    expect tool("discard -n great-storm@T1").exit_code == 0
    expect tool("discard -n great-storm@N1").exit_code == 0
    expect tool("discard -n great-storm@T1 great-storm@N1").exit_code == 1
    scenarios.check_concurrent("{files} discard great-storm@T1", "{files} discard great-storm@N1")
  })
}

// Runs a command once for each of its file operations, and has another program act just before that
// one. Returns each run's answer, and the log that it left.
fn outcomes_of_race(command: Str, other: concurrent fn()) -> List<(CommandResult, Text?)> {
  log = saved_log()
  policy = read_file("policy.json") else panic("there's a policy")
  var outcomes = List<(CommandResult, Text?)>()
  loop {
    write_file("log.txt", log)
    write_file("policy.json", policy)
    (answer, acted) =
      sim.pause_at_file_operation(outcomes.size + 1, 1m, () => tool(command), _ => other())
    if acted is none { break }
    outcomes.push((answer, read_file("log.txt")))
  }

  outcomes
}

test "whenever another program adds a line, it's kept, and the answer says what was logged"
    with scenarios {
  log = storm_on(["A", "B"])
  (theirs, ours) = ("2027-01-08 failed B\n", "2027-01-08 discarded A\n")
  with_files(one_copy_policy, log, () => {
    var outcomes = outcomes_of_race("discard A", () => add_to_log(theirs))

    // Their line goes unweighed only if it comes just before the write itself.
    expect outcomes.count(outcome => outcome.1 == log + theirs + ours) == 1
    outcomes.dedup()
    expect outcomes == [
      (storm_refused, log + theirs),
      (log_changed, log + theirs),
      (logged, log + theirs + ours),
      (logged, log + ours + theirs),
    ]
  })
}

test "neither a refusal nor a dry run's answer stands if the log grew meanwhile" with scenarios {
  log = storm_on(["A", "B", "C"]) + "2020-02-01 failed C\n"
  (command, theirs, answer) = each(
    ("discard -n A", "2027-01-08 failed B\n", storm_refused),
    ("discard -n A B", "2027-01-08 passed storm@C\n", not_logged),
    ("discard A B", "# a note\n", storm_refused),
  )
  with_files(one_copy_policy, log, () => {
    var outcomes = outcomes_of_race(command, () => add_to_log(theirs))
    outcomes.dedup()
    expect outcomes == [(answer, log + theirs), (log_changed, log + theirs)]
  })
}

test "whenever the policy changes, a discard goes by the new one or gives up, until the last instant"
    with scenarios {
  log = storm_on(["A", "B"])
  two_copy_policy = one_copy_policy.replace(`"copies": 1`, `"copies": 2`)
  refused = (
    CommandResult {
      exit_code: 1,
      stdout: "Refused: 1 title would fall short\n  storm would lack 1 copy\n",
    },
    log,
  )
  (command, allowed) = each(
    ("discard A", (logged, "{log}2027-01-08 discarded A\n")),
    ("discard -n A", (not_logged, log)),
  )
  (old_policy, new_policy, by_old, by_new) = each(
    (one_copy_policy, two_copy_policy, allowed, refused),
    (two_copy_policy, one_copy_policy, refused, allowed),
  )
  with_files(old_policy, log, () => {
    var outcomes = outcomes_of_race(command, () => write_file("policy.json", new_policy))
      .map(((answer, left)) => (answer, left else panic("there's a log")))
    outcomes.dedup()
    expect outcomes == [by_new, (policy_changed, log), by_old]
  })
}

test "a discard that can't be synced isn't reported as logged, and removes nothing" with scenarios {
  log = storm_on(["A", "B"])
  with_files(one_copy_policy, log, () => {
    scenarios.main_host().edit_disk(disk => { disk.failing_syncs = 1 })
    answer = tool("discard A")
    expect answer.exit_code == 2 and answer.stdout == ""
    expect answer.stderr.ends_with("isn't safely logged, but its line may be in the log\n")
    expect saved_log() == "{log}2027-01-08 discarded A\n"
  })
}

test "whatever fails, the old lines stay, a logged discard lasts, and part of one is rejected"
    with scenarios {
  before = storm_on(["T1", "T12"])
  after = "{before}2027-01-08 discarded T12\n"
  with_files(one_copy_policy, before, () => {
    answer = simulate(() => tool("discard T12"))
    scenarios.power_loss()
    log = scenarios.read_file_bytes("log.txt") else panic("there's a log")
    expect log.starts_with(before)
    if answer.exit_code == 0 or answer.stdout != "" { expect log == after.bytes }
    if log == after.bytes { return }
    if log != before.bytes {
      expect tool("status").exit_code == 2 and tool("discard T12").exit_code == 2
      expect scenarios.read_file_bytes("log.txt") == log
      write_file("log.txt", before)  // README.md says to delete the partial line.
    }

    expect tool("discard T12") == logged
    scenarios.power_loss()
    expect saved_log() == after
  })
}
