// What the commands make of failed checks.
import server/scenarios { CommandResult }
import ../main {
  one_copy_policy, storm_on, storm_refused, tool, two_site_policy, with_files, yearly_tape_policy,
}

test "a new copy on a failed tape doesn't let the last good one go" with scenarios {
  with_files(
    one_copy_policy,
    storm_on(["A", "B"]) + "2020-02-01 failed B\n2020-02-02 migrated A to B\n",
    () => { expect tool("discard A") == storm_refused },
  )
}

// What `show` says of storm, if these lines follow its migration from A to B.
fn expect_shown(lines: Str, stdout: Str) {
  with_files(one_copy_policy, storm_on(["A", "B"]) + lines, () => {
    expect tool("show storm --on 2100-01-01") == CommandResult { stdout }
  })
}

test "neither emptying a failed tape nor passing one copy makes it good for new copies"
    with scenarios {
  lines = """
    2020-01-02 medium C tape at london
    2020-01-02 medium D tape at london
    2020-02-01 failed B
    2020-02-02 discarded B
    2020-02-03 ingested storm to B
    2020-02-04 copied storm@B:2 to C
    2020-02-05 passed storm@B:2
    2020-02-06 copied storm@B:2 to D
    2020-02-07 copied storm@A to B

    """
  stdout = """
    storm (news) meets the policy

    copy       standing   site    check due   made from
    storm@A    trusted    london  2119-12-08  -
    storm@B:1  discarded  -       -           storm@A
    storm@B:2  trusted    london  2120-01-12  -
    storm@C    suspect    london  now         storm@B:2
    storm@D    trusted    london  2120-01-12  storm@B:2
    storm@B:3  suspect    london  now         storm@A

    """
  expect_shown(lines, stdout)
}

test "a failed tape's pass clears the new copies on it, and those that follow" with scenarios {
  lines = """
    2020-02-01 failed B
    2020-02-02 migrated A to B
    2020-02-03 passed B
    2020-02-04 ingested storm to B

    """
  stdout = """
    storm (news) meets the policy

    copy       standing  site    check due   made from
    storm@A    trusted   london  2119-12-08  -
    storm@B:1  damaged   london  -           storm@A
    storm@B:2  trusted   london  2120-01-10  storm@A
    storm@B:3  trusted   london  2120-01-11  -

    """
  expect_shown(lines, stdout)
}

test "one copy's failure says nothing about later copies on its tape" with scenarios {
  lines = """
    2020-02-01 failed storm@B
    2020-02-02 migrated A to B

    """
  stdout = """
    storm (news) meets the policy

    copy       standing  site    check due   made from
    storm@A    trusted   london  2119-12-08  -
    storm@B:1  damaged   london  -           storm@A
    storm@B:2  trusted   london  2119-12-08  storm@A

    """
  expect_shown(lines, stdout)
}

test "a lost tape's failure casts doubt through a discarded copy, back to the tape's last pass"
    with scenarios {
  log = """
    2022-01-01 title storm news
    2022-01-01 medium A tape at london
    2022-01-01 medium B tape at leeds
    2022-01-01 medium V tape at vault
    2022-01-01 medium D disk at leeds
    2022-01-01 ingested storm to A
    2022-01-01 migrated A to D
    2022-01-02 passed A
    2022-01-02 migrated A to B
    2022-01-02 migrated B to V
    2022-01-02 discarded B
    2022-02-01 moved D to london
    2022-02-01 lost A
    2022-02-01 failed A

    """
  stdout = """
    storm (news) lacks 2 copies, 2 sites

    copy     standing   site    check due   made from
    storm@A  lost       -       -           -
    storm@D  lapsed     london  2022-04-01  storm@A
    storm@B  discarded  -       -           storm@A
    storm@V  suspect    vault   now         storm@B

    """
  with_files(yearly_tape_policy, log, () => {
    expect tool("show storm --on 2022-07-01") == CommandResult { exit_code: 1, stdout }
  })
}

test "a routine check reaches just the copies that were undamaged and on the disk by then"
    with scenarios {
  log = """
    2020-01-01 title storm news
    2020-01-01 medium A disk at london
    2020-01-01 medium B tape at leeds
    2020-01-01 medium C tape at leeds
    2020-01-01 ingested storm to A
    2020-01-08 passed A
    2020-01-09 copied storm@A to B
    2020-01-15 passed A
    2020-01-22 passed A
    2020-01-22 copied storm@A to C
    2020-01-23 failed storm@A
    2020-01-29 passed A
    2020-01-30 ingested storm to A
    2020-02-05 passed A
    2020-02-06 ingested storm to A

    """
  stdout = """
    storm (news) meets the policy

    copy       standing  site    check due   made from
    storm@A:1  damaged   london  -           -
    storm@B    trusted   leeds   2020-02-07  storm@A:1
    storm@C    suspect   leeds   now         storm@A:1
    storm@A:2  trusted   london  2020-03-06  -
    storm@A:3  trusted   london  2020-03-07  -

    """
  with_files(two_site_policy, log, () => {
    expect tool("show storm --on 2020-02-07") == CommandResult { stdout }
  })
}
