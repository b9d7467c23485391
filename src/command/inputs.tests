// The policies and logs that the commands reject.

import json
import server/scenarios { CommandResult, read_file, write_file }

test "a policy with a misspelled rule is refused" with scenarios {
  with_files(lasting_tape_policy.replace(`"sites": 2`, `"site": 2`), storm_at_three_sites, () => {
    expect tool("status --on 2022-07-01")
      == error(`policy: "classes.*": line 1: site isn't allowed here. Did you mean sites?`)
  })
}

test "a policy is refused if a log couldn't name one of its sites" with scenarios {
  policy = example_policy.utf8_lossy().replace(`"leeds"`, `"leeds", "New York"`)
  with_files(policy, example_log, () => {
    expect tool(each("plan", "discard great-storm@T1"))
      == error(`policy: a log can't name "New York": use one word that doesn't begin with #`)
  })
}

test "a policy is accepted just if a log can use each of its names" with scenarios {
  role = each("SITE", "KIND", "CLASS")
  names = ["x", "été", "bay#2", "a@b:c", "a\u{a0}b", "", "#2", "a b", " a", "a\t", "a #b", "a\nb"]
  policy =
    `{"sites": ["SITE"], "check_every_days": {"KIND": 9}, "classes": {"CLASS": {"copies": 1}}}`
  log = "2027-01-08 medium A KIND at SITE\n2027-01-08 title t CLASS\n2027-01-08 ingested t to A\n"
  with_example(() => {
    var accepted = List<Text>()
    for name in names {
      write_file("policy.json", policy.replace("\"{role}\"", json.encode(name)))
      write_file("log.txt", "")
      if tool("status").exit_code == 2 { continue }
      accepted.push(name)
      write_file("log.txt", log.replace(role, name))
      expect tool("status") == CommandResult { stdout: "Endangered on 2027-01-08: 0 of 1 title\n" }
    }

    expect accepted == ["x", "été", "bay#2", "a@b:c", "a\u{a0}b"]
  })
}

test "a result that comes late rejects the log" with scenarios {
  log = storm_at_three_sites + "2021-06-02 passed A\n2021-06-01 failed B\n"
  with_files(lasting_tape_policy, log, () => {
    expect tool("plan --on 2022-07-01")
      == error("line 9: 2021-06-01 is before 2021-06-02, which the log has already reached")
  })
}

fn cut_short(line: Int) -> CommandResult {
  error("line {line}: this line has no line end, so it may have been cut short")
}

test "a log that isn't UTF-8 is rejected, and left as it is" with scenarios {
  var log = concat([example_log, "# caf"])
  log.push(0xe9)
  not_utf8 = error(`"log.txt": it isn't UTF-8 text`)
  (rest, answer) = each(("\n", not_utf8), ("\n# more", not_utf8), (" noir", cut_short(27)))
  log.extend(rest)
  with_files(example_policy, log, () => {
    expect tool("discard great-storm@T1") == answer
    expect scenarios.read_file_bytes("log.txt") == log
  })
}

// Many of these lines would read as another event if they were cut, as T12 would be taken for T1.
test "a log that stops at any byte inside any line is rejected by every command, and left as it is"
    with scenarios {
  lines = """
    \u{feff}# déjà vu
    2020-01-01 title é€ news
    2020-01-01 medium T1 tape at london
    2020-01-01 medium T12 tape at london
    2020-01-01 ingested é€ to T12
    2020-01-01 copied é€@T12 to T1
    2020-01-01 migrated T1 to T12
    \t
    2020-01-02 passed T12 except é€@T12:1
    2020-01-02 passed T12 # €
    2020-01-02 moved T1 to london
    2020-01-02 failed T12
    2020-01-02 discarded é€@T12:1 T12
    2020-01-03 passed T1
    2020-01-03 medium T1é tape at london
    2020-01-03 medium T1€ tape at london
    2020-01-03 migrated T1 to T1é
    2020-01-03 migrated T1 to T1€
    2020-01-03 discarded T1é T1€
    2020-01-04 migrated T1 to T12
    2020-01-04 discarded T12
    2020-01-05 migrated T1 to T12
    2020-01-05 discarded T12 # déjà
    2020-01-06 lost T12

    """
  whole = lines.replace("\n", each("\n", "\r\n"))
  command = each("status", "plan", "mounts", "show é€", "discard T1", "discard -n T1")
  with_files(one_copy_policy, whole, () => {
    expect tool("status").exit_code == 0 and tool(command).stderr == ""
    for size in 0..whole.size {
      log = whole.bytes[..size]
      write_file("log.txt", log)
      if log.is_empty() or log == "\u{feff}".bytes or log.ends_with("\n") {
        expect tool("status").stderr == ""
      } else {
        expect tool(command) == cut_short(log.split('\n').count())
        expect scenarios.read_file_bytes("log.txt") == log
      }
    }
  })
}

test "a last line with no end is rejected, even if it reads as a whole event or is a comment"
    with scenarios {
  (log, line) = each(
    (storm_on(["T1", "T12"]) + "2020-03-01 discarded T1", 6),
    (storm_on(["A", "B"]).trim_end(), 5),
    (storm_and_derby + "2022-06-01 passed A", 8),
    (storm_and_derby + "\n# checked by hand", 9),
  )
  commands = [
    "status --on 2022-07-01",
    "plan",
    "mounts --on 2022-07-01",
    "show storm --on 2100-01-01",
    "discard T12",
    "discard -n T12",
    "discard A",
    "discard storm@B",
  ]
  with_files(one_copy_policy, log, () => {
    for command in commands { expect tool(command) == cut_short(line) }
    expect saved_log() == log
  })
}

test "once a job has ended its line, all of that line is weighed" with scenarios {
  with_files(one_copy_policy, storm_and_derby + "2022-06-01 passed A", () => {
    expect tool("discard storm@B") == cut_short(8)
    add_to_log(" except storm@A\n")
    expect tool("discard storm@B") == storm_refused
  })
}

test "a discard may follow a comment that ends with CR LF" with scenarios {
  stdout = """
    storm (news) meets the policy

    copy     standing   site   check due   made from
    storm@A  discarded  -      -           -
    storm@B  trusted    leeds  2119-12-08  storm@A

    """
  with_files(one_copy_policy, "{storm_and_derby}# checked by hand\n".replace("\n", "\r\n"), () => {
    expect tool("discard A") == logged
    expect tool("show storm --on 2100-01-01") == CommandResult { stdout }
  })
}
