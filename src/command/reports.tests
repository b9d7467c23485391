// What `status`, `plan` and `show` print.
import server/scenarios { CommandResult }
import ../main {
  example_log, example_policy, storm_and_derby, tool, two_site_policy, with_example, with_files,
  yearly_tape_policy,
}

test "status ranks the endangered titles" with scenarios {
  stdout = """
    Endangered on 2027-01-08: 3 of 4 titles

    rank  title         trusted  unproven  lacks
       1  coronation          0         2  3 copies, 2 sites, required site vault
       2  cup-final           1         1  2 copies, 1 site, required site vault
       3  moon-landing        1         2  2 copies, 1 site, required site vault

    """
  with_example(() => {
    expect tool("status") == CommandResult { exit_code: 1, stdout }
  })
}

test "status breaks ties by the gap and then by name, and counts no lost or repeated copy"
    with scenarios {
  log = """
    2022-01-01 title zoo master
    2022-01-01 title storm news
    2022-01-01 title derby news
    2022-01-01 title gala news
    2022-01-01 title quiz news
    2022-01-01 medium A tape at london
    2022-01-01 medium B tape at leeds
    2022-01-01 medium V tape at vault
    2022-01-01 medium D disk at leeds
    2022-01-01 ingested zoo to A
    2022-01-01 ingested storm to A
    2022-01-01 ingested derby to A
    2022-01-01 ingested gala to A
    2022-01-01 copied derby@A to D
    2022-01-01 copied storm@A to A
    2022-01-01 copied gala@A to B
    2022-02-01 moved B to london
    2022-02-01 lost B

    """
  stdout = """
    Endangered on 2022-07-01: 5 of 5 titles

    rank  title  trusted  unproven  lacks
       1  quiz         0         0  2 copies, 2 sites
       2  zoo          1         0  2 copies, 1 site, required site vault
       3  gala         1         0  1 copy, 1 site
       4  storm        1         0  1 copy, 1 site
       5  derby        1         1  1 copy, 1 site

    """
  with_files(yearly_tape_policy, log, () => {
    expect tool("status --on 2022-07-01") == CommandResult { exit_code: 1, stdout }
  })
}

test "a breach is reported, and so is a title with nothing left to copy" with scenarios {
  with_files(
    example_policy,
    concat([example_log, "2027-01-01 discarded coronation@T3 coronation@N1\n"]),
    () => {
      expect tool("status").stdout
        .ends_with("\nDiscards that left a title short:\n  2027-01-01 coronation\n")
      expect tool("plan").stdout.starts_with(
        "coronation\n  copy an outside source (no usable copy is left) to a medium at vault\n"
      )
    },
  )
}

test "a breach is still listed once its title is mended, and doesn't affect the exit code"
    with scenarios {
  log = """
    2022-01-01 title gala news
    2022-01-01 medium A tape at london
    2022-01-01 medium B tape at leeds
    2022-01-01 medium V tape at vault
    2022-01-01 ingested gala to A
    2022-01-01 migrated A to B
    2022-02-01 discarded B
    2022-02-02 migrated A to V

    """
  stdout = """
    Endangered on 2022-07-01: 0 of 1 title

    Discards that left a title short:
      2022-02-01 gala

    """
  with_files(yearly_tape_policy, log, () => {
    expect tool("status --on 2022-07-01") == CommandResult { stdout }
  })
}

test "an empty archive is healthy" with scenarios {
  with_files(example_policy, "", () => {
    expect tool("status") == CommandResult { stdout: "Endangered on 2027-01-08: 0 of 0 titles\n" }
    expect tool("plan")
      == CommandResult { stdout: "No checks or copies are needed on 2027-01-08\n" }
  })
}

test "plan lists the work in the same order" with scenarios {
  stdout = """
    coronation
      check coronation@T3 at vault
      check coronation@N1 at london
      copy coronation@T3 to 1 more medium, at any site
    cup-final
      check cup-final@T1 at london
      copy cup-final@N1:1 to a medium at vault
    moon-landing
      check moon-landing@T3 at vault
      check moon-landing@T1 at london

    """
  with_example(() => {
    expect tool("plan") == CommandResult { exit_code: 1, stdout }
  })
}

test "plan copies from a lapsed copy before a suspect one, and from outside if it has neither"
    with scenarios {
  log = """
    2022-01-01 title zoo master
    2022-01-01 title quiz news
    2022-01-01 medium A tape at london
    2022-01-01 medium B tape at leeds
    2022-01-01 medium V tape at vault
    2022-01-01 medium D disk at london
    2022-01-01 ingested zoo to A
    2022-01-01 ingested quiz to A
    2022-01-01 copied zoo@A to B
    2022-01-01 ingested zoo to D
    2022-02-01 failed A

    """
  stdout = """
    quiz
      copy an outside source (no usable copy is left) to a medium at london
      copy an outside source (no usable copy is left) to a medium at leeds
    zoo
      check zoo@D at london
      check zoo@B at leeds
      copy zoo@D to a medium at vault

    """
  with_files(yearly_tape_policy, log, () => {
    expect tool("plan --on 2022-07-01") == CommandResult { exit_code: 1, stdout }
  })
}

test "a plan's count of media has no comma" with scenarios {
  stdout = """
    derby
      copy derby@A to 1200 more media, at any site
    storm
      copy storm@A to 1200 more media, at any site

    """
  policy = two_site_policy.replace(`"copies": 2, "sites": 2`, `"copies": 1202`)
  with_files(policy, storm_and_derby, () => {
    expect tool("plan --on 2020-02-01") == CommandResult { exit_code: 1, stdout }
  })
}

test "show lists a title's copies" with scenarios {
  stdout = """
    cup-final (master) lacks 2 copies, 1 site, required site vault

    copy            standing  site    check due   made from
    cup-final@T1    lapsed    london  2022-02-09  -
    cup-final@N1:1  trusted   london  2029-09-01  cup-final@T1
    cup-final@N1:2  trusted   london  2029-09-01  cup-final@N1:1

    """
  with_example(() => {
    expect tool("show cup-final") == CommandResult { exit_code: 1, stdout }
  })
}

test "show gives no site for a copy that is gone, and wants a suspect one checked now"
    with scenarios {
  stdout = """
    coronation (master) lacks 3 copies, 2 sites, required site vault

    copy           standing  site    check due  made from
    coronation@T1  damaged   london  -          -
    coronation@T3  lost      -       -          coronation@T1
    coronation@N1  suspect   london  now        coronation@T1

    """
  with_files(example_policy, concat([example_log, "2027-01-01 lost T3\n"]), () => {
    expect tool("show coronation") == CommandResult { exit_code: 1, stdout }
  })
}

test "--on looks ahead to when trust will lapse" with scenarios {
  with_example(() => {
    expect tool("show great-storm --on 2028-10-11").exit_code == 0
    expect tool("show great-storm --on 2028-10-12").exit_code == 1
  })
}
