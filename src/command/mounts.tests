// What `mounts` prints.
import server/scenarios { CommandResult, run_command }
import ../main { error, four_class_policy, saved_log, tool, with_example, with_files }

test "mounts lists the best medium first, from all of them or from one site's" with scenarios {
  log = """
    2020-01-01 title a news
    2020-01-01 title b news
    2020-01-01 title c news
    2020-01-01 title d news
    2020-01-01 title e clip
    2020-01-01 medium K tape at london
    2020-01-01 medium T9 tape at leeds
    2020-01-01 medium T10 tape at leeds
    2020-01-01 medium V tape at vault
    2020-01-01 medium Z tape at london
    2020-01-01 medium Y tape at vault
    2020-01-01 ingested a to K
    2020-01-01 ingested b to K
    2020-01-01 ingested c to K
    2020-01-01 migrated K to T9
    2020-01-01 migrated K to T10
    2020-01-01 copied a@K to V
    2020-01-01 ingested d to V
    2020-01-01 ingested d to Z
    2020-01-01 ingested d to Z
    2020-01-01 ingested e to Z
    2020-01-01 copied a@K to Y
    2026-06-01 passed K

    """
  stdout = """
    Media to read on 2027-01-08: 3

    order  medium  site    rescues  helps
        1  Z       london        2      2
        2  T10     leeds         0      3
        3  V       vault         0      1

    Titles short on 2027-01-08: 5 without these readings, 0 with them

    """
  at_vault = """
    Media to read on 2027-01-08: 1

    order  medium  site   rescues  helps
        1  V       vault        1      2

    Titles short on 2027-01-08: 5 without these readings, 4 with them

    """
  with_files(four_class_policy, log, () => {
    expect tool("mounts --on 2027-01-08") == CommandResult { exit_code: 1, stdout }
    expect tool("mounts --on 2027-01-08 --site vault --limit 1")
      == CommandResult { exit_code: 1, stdout: at_vault }
    expect saved_log() == log
  })
}

test "mounts clears a failed tape's suspect copy, and lists what it can't mend" with scenarios {
  log = """
    2020-01-01 title a news
    2020-01-01 title b news
    2020-01-01 title c deposit
    2020-01-01 title m master
    2020-01-01 medium A tape at london
    2020-01-01 medium B tape at leeds
    2020-01-01 medium C tape at london
    2020-01-01 medium D tape at london
    2020-01-01 medium X tape at vault
    2020-01-01 ingested a to A
    2020-01-01 ingested b to A
    2020-01-01 ingested c to C
    2020-01-01 ingested m to A
    2020-01-01 copied m@A to D
    2020-01-01 copied m@A to X
    2020-01-01 copied a@A to B
    2020-01-01 copied b@A to B
    2026-06-01 passed A
    2026-06-01 failed B
    2026-06-01 copied a@A to B
    2026-06-01 lost X

    """
  stdout = """
    Media to read on 2027-01-08: 3

    order  medium  site    rescues  helps
        1  C       london        1      1
        2  B       leeds         0      1
        3  D       london        0      1

    Titles short on 2027-01-08: 4 without these readings, 3 with them

    Reading alone can't mend:
      b would lack 1 copy, 1 site
      c would lack required site vault
      m would lack 1 copy, 1 site, required site vault

    """
  with_files(four_class_policy, log, () => {
    expect tool("mounts --on 2027-01-08") == CommandResult { exit_code: 1, stdout }
    expect saved_log() == log
  })
}

// T is due on 2027-04-08, and so would D be if it were read on 2027-01-08.
const due_in_april = """
  2025-01-01 title a news
  2025-01-01 title b clip
  2025-01-01 medium T tape at london
  2025-01-01 medium U tape at leeds
  2025-01-01 medium D disk at leeds
  2025-01-01 ingested a to T
  2025-01-01 ingested b to U
  2025-04-08 passed T
  2026-12-01 copied a@T to D
  2026-12-01 passed D

  """

test "mounts has no table if there's nothing to read" with scenarios {
  stdout = """
    Media to read on 2027-01-08: 0

    Titles short on 2027-01-08: 0 without these readings, 0 with them

    """
  log = due_in_april + "2026-12-02 passed U\n"
  with_files(four_class_policy, log, () => {
    expect tool("mounts --on 2027-01-08") == CommandResult { stdout }
    expect saved_log() == log
  })
}

test "mounts --through counts a copy or a reading up to the day that it's due" with scenarios {
  on_the_day = """
    Media to read on 2027-01-08: 2

    order  medium  site   rescues  helps
        1  U       leeds        1      1
        2  D       leeds        0      1

    Titles short on 2027-04-08: 2 without these readings, 0 with them

    """
  a_day_later = """
    Media to read on 2027-01-08: 2

    order  medium  site    rescues  helps
        1  T       london        1      1
        2  U       leeds         1      1

    Titles short on 2027-04-09: 2 without these readings, 1 with them

    Reading alone can't mend:
      a would lack 1 copy, 1 site

    """
  with_files(four_class_policy, due_in_april, () => {
    expect tool("mounts --on 2027-01-08 --through 2027-04-08")
      == CommandResult { exit_code: 1, stdout: on_the_day }
    expect tool("mounts --on 2027-01-08 --through 2027-04-09")
      == CommandResult { exit_code: 1, stdout: a_day_later }
    expect saved_log() == due_in_april
  })
}

test "mounts --free lists the readings that let a tape go" with scenarios {
  log = """
    2020-01-01 title a news
    2020-01-01 title b news
    2020-01-01 title c clip
    2020-01-01 medium OLD tape at london
    2020-01-01 medium N tape at leeds
    2020-01-01 medium V tape at vault
    2020-01-01 medium W tape at vault
    2020-01-01 ingested a to OLD
    2020-01-01 ingested b to OLD
    2020-01-01 ingested c to W
    2020-01-01 migrated OLD to N
    2020-01-01 migrated OLD to V
    2026-06-01 passed OLD
    2026-06-01 passed a@N
    2026-06-01 moved V to london

    """
  stdout = """
    Media to read on 2027-01-08: 2

    order  medium  site    rescues  helps
        1  V       london        1      2
        2  N       leeds         0      1

    Titles short on 2027-01-08: 2 without these readings, 0 with them

    """
  with_files(four_class_policy, log, () => {
    expect tool("mounts --on 2027-01-08 --free OLD") == CommandResult { exit_code: 1, stdout }
    expect tool("mounts --on 2027-01-08 --through 2027-01-07")
      == error("2027-01-07 is before the report's day, 2027-01-08")
    expect saved_log() == log
  })
}

test "mounts goes by today, and its options combine" with scenarios {
  stdout = """
    Media to read on 2027-01-08: 1

    order  medium  site    rescues  helps
        1  N1      london        1      1

    Titles short on 2027-04-01: 3 without these readings, 3 with them

    Reading alone can't mend:
      coronation would lack 1 copy
      cup-final would lack 2 copies, 1 site, required site vault
      moon-landing would lack 1 copy

    """
  with_example(() => {
    expect tool("mounts --free T1 --through 2027-04-01 --site london --limit 5")
      == CommandResult { exit_code: 1, stdout }
  })
}

test "mounts exits with 2 for a bad option or a bad file" with scenarios {
  with_example(() => {
    expect tool("mounts --through 2027-01-07")
      == error("2027-01-07 is before the report's day, 2027-01-08")
    expect tool("mounts --site mars") == error("there is no site called mars")
    expect tool("mounts --limit 0") == error("--limit must be at least 1 (see --help)")
    expect tool("mounts --limit -1") == error("--limit must be at least 1 (see --help)")
    expect tool("mounts --limit 1.5") == error("--limit has to be an integer (see --help)")
    expect tool("mounts --free cup-final@T1") == error("there is no medium called cup-final@T1")
    expect run_command("-p policy.json -l x mounts") == error(`"x": no such file or folder`)
  })
}
