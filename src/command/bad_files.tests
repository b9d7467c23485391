// What the commands make of `passed MEDIUM except COPY...`.
import server/scenarios { CommandResult }
import ../main { error, files, one_copy_policy, tool, two_site_policy, with_files }

const three_titles_on_two_tapes = """
  2020-01-01 title storm news
  2020-01-01 title derby news
  2020-01-01 title gala news
  2020-01-01 medium A tape at london
  2020-01-01 medium B tape at leeds
  2020-01-01 ingested storm to A
  2020-01-01 ingested derby to A
  2020-01-01 ingested gala to A
  2020-01-02 migrated A to B

  """

test "status counts no copy that a reading excepts" with scenarios {
  lines = """
    2022-05-01 passed A
    2022-06-01 passed B except storm@B derby@B storm@B  # two bad files

    """
  stdout = """
    Endangered on 2022-07-01: 2 of 3 titles

    rank  title  trusted  unproven  lacks
       1  derby        1         0  1 copy, 1 site
       2  storm        1         0  1 copy, 1 site

    """
  with_files(two_site_policy, three_titles_on_two_tapes + lines, () => {
    expect tool("status --on 2022-07-01") == CommandResult { exit_code: 1, stdout }
  })
}

test "a reading excepts one of a title's copies on a tape by its number" with scenarios {
  lines = """
    2020-01-03 copied storm@A to B
    2020-01-04 copied storm@A to B
    2022-04-01 failed storm@B:3
    2022-05-01 passed A
    2022-06-01 passed B except storm@B:1

    """
  stdout = """
    storm (news) meets the policy

    copy       standing  site    check due   made from
    storm@A    trusted   london  2023-05-01  -
    storm@B:1  damaged   leeds   -           storm@A
    storm@B:2  trusted   leeds   2023-06-01  storm@A
    storm@B:3  damaged   leeds   -           storm@A

    """
  with_files(two_site_policy, three_titles_on_two_tapes + lines, () => {
    expect tool("show storm --on 2022-07-01") == CommandResult { stdout }
  })
}

test "a tape is no longer failed after a reading with bad files" with scenarios {
  lines = """
    2022-05-01 passed A
    2022-05-02 failed B
    2022-05-03 migrated A to B
    2022-06-01 passed B except derby@B:2 derby@B:1
    2022-06-02 copied storm@A to B

    """
  stdout = """
    storm (news) meets the policy

    copy       standing  site    check due   made from
    storm@A    trusted   london  2023-05-01  -
    storm@B:1  damaged   leeds   -           storm@A
    storm@B:2  trusted   leeds   2023-06-01  storm@A
    storm@B:3  trusted   leeds   2023-05-01  storm@A

    """
  with_files(two_site_policy, three_titles_on_two_tapes + lines, () => {
    expect tool("show storm --on 2022-07-01") == CommandResult { stdout }
  })
}

test "mounts doesn't count on reading to mend an excepted copy" with scenarios {
  lines = """
    2022-06-01 passed B except storm@B derby@B
    2022-06-02 passed B
    2022-06-03 passed derby@B

    """
  stdout = """
    Media to read on 2022-07-01: 1

    order  medium  site    rescues  helps
        1  A       london        1      3

    Titles short on 2022-07-01: 3 without these readings, 1 with them

    Reading alone can't mend:
      storm would lack 1 copy, 1 site

    """
  with_files(two_site_policy, three_titles_on_two_tapes + lines, () => {
    expect tool("mounts --on 2022-07-01") == CommandResult { exit_code: 1, stdout }
  })
}

test "a discard can't rely on an excepted copy" with scenarios {
  stdout = "Refused: 1 title would fall short\n  gala would lack 1 copy, 1 site\n"
  log = three_titles_on_two_tapes + "2022-06-01 passed B except gala@B\n"
  with_files(one_copy_policy, log, () => {
    expect tool("discard A") == CommandResult { exit_code: 1, stdout }
  })
}

test "a reading has to except some of the tape's own copies, and not all" with scenarios {
  gone = "2022-05-01 discarded gala@B\n"
  (earlier, copies, message) = each(
    ("", "storm@B derby@A", "line 10: derby@A isn't a copy on B"),
    (gone, "storm@B derby@B", "line 11: that is every copy on B: write failed B"),
    (gone, "gala@B", "line 11: gala@B has been lost or discarded"),
  )
  lines = "{earlier}2022-06-01 passed B except {copies}\n"
  with_files(two_site_policy, three_titles_on_two_tapes + lines, () => {
    expect tool("status --on 2022-07-01") == error(message)
  })
}
