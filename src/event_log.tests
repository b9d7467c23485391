import ./fixtures { log_of, opening, replayed }
import ./lineage { Standing }

fn standings(events: Str, title: Str = "moon") -> List<Standing> {
  archive = fixtures.archive_after(events)
  archive.title(title).lineage.copies.map(replica => replica.standing(archive.today))
}

fn complaint(log: Str) -> Text {
  _ = replayed(log) catch BadLine(e) { return e.reason }
  "accepted"
}

const cut_short = "this line has no line end, so it may have been cut short"

test "comments, blank lines, CR LF and a byte-order mark are skipped" {
  archive = replayed("\u{feff}# The log\r\n\r\n2025-01-01\ttitle  ep#2 news # a repeat\r\n")
  expect archive.titles.keys() == ["ep#2"]
  expect replayed(each("", "\u{feff}")).today == fixtures.today
}

test "a log whose lines end with CR alone isn't taken for one long comment" {
  log = "# The log\n{log_of("ingested moon to A; failed A")}".replace("\n", "\r")
  expect complaint(log) == cut_short
  expect complaint("{log}\n")
    == "expected LF or CR LF at the end of a comment, and no other line break"
}

test "whatever line break comes before a failure, it's read or the log is rejected" {
  before = each("", "#", "# a note", "2025-01-01 passed A", "2025-01-01 passed A # a note ")
  line_break = each("\n", "\r\n", "\n\r", "\r", "\u{b}", "\u{c}", "\u{85}", "\u{2028}", "\u{2029}")
  ending = each("", "\n", "\r\n")
  log = log_of("ingested moon to A") + "{before}{line_break}2025-01-02 failed A{ending}"
  archive = replayed(log) catch BadLine(bad) {
    if line_break.has('\n') {
      expect ending == "" and bad == BadLine { number: 12, reason: cut_short }
    } else {
      expect bad.number == 11
    }

    return
  }

  expect archive.title("moon").lineage.copies[0].condition == :damaged
}

test "copies of one title on one medium are told apart by number" {
  twice = "ingested moon to A; copied moon@A to A"
  expect standings("{twice}; failed moon@A:2") == [:trusted, :damaged]
  expect standings("{twice}; failed moon@A:1") == [:damaged, :suspect]
  expect complaint(log_of("{twice}; passed moon@A"))
    == "moon@A could be several copies: add a number, as in moon@A:2"
}

test "a failed medium damages every title on it" {
  events = "ingested moon to A; ingested storm to A; copied storm@A to B; failed A"
  expect standings(events) == [:damaged]
  expect standings(events, "storm") == [:damaged, :suspect]
}

test "a damaged copy recovers only by a check that names it" {
  expect standings("ingested moon to A; failed A; passed A") == [:damaged]
  expect standings("ingested moon to A; failed A; passed moon@A") == [:trusted]
}

test "a move changes a medium's site" {
  expect fixtures.archive_after("moved A to vault").media["A"].site == "vault"
}

test "a migration copies every title, and carries over lapses and doubt" {
  events = "ingested moon to D; ingested storm to D; failed storm@D; migrated D to A"
  expect standings(events) == [:lapsed, :lapsed]
  expect standings(events, "storm") == [:damaged, :suspect]
  expect standings("{events}; passed A") == [:lapsed, :trusted]
  expect standings("ingested moon to A; migrated A to B; failed A") == [:damaged, :suspect]
}

test "a lost medium casts no doubt, unless a failure is reported for it later" {
  events = "ingested moon to A; copied moon@A to B; lost A"
  expect standings(events) == [:lost, :trusted]
  expect standings("{events}; failed moon@A") == [:lost, :suspect]
}

test "a medium's failure casts doubt even if the copy was discarded or lost first" {
  going = each("discarded moon@A", "discarded A", "lost A")
  events = "ingested moon to A; ingested storm to A; migrated A to B; {going}; failed A"
  expect standings(events)[1] == :suspect
}

test "a medium's failure doesn't reach a copy that was gone when the medium last passed" {
  events = "ingested moon to A; migrated A to B; discarded A; ingested storm to A; passed A"
  expect standings("{events}; failed A") == [:discarded, :trusted]
}

test "a lost medium can't be used" {
  events = "ingested moon to A; copied moon@A to B; lost A"
  event = each("passed moon@A", "moved A to vault", "copied moon@B to A", "lost A")
  expect complaint(log_of("{events}; {event}")) == "A has been lost"
  expect complaint(log_of("{events}; copied moon@A to C")) == "moon@A has been lost or discarded"
}

test "a mistake is reported with its line" {
  (event, reason) = each(
    ("title moon news", "there is already a title called moon"),
    ("title mars epic", "there is no class called epic"),
    ("title a@b news", "expected a name with no @, colon, space or control character"),
    ("medium A tape at leeds", "there is already a medium called A"),
    ("medium Z film at leeds", "there is no kind called film"),
    ("medium Z tape at paris", "there is no site called paris"),
    ("medium Z tape", "expected medium NAME KIND at SITE"),
    ("ingested mars to A", "there is no title called mars"),
    ("ingested moon to Z", "there is no medium called Z"),
    ("copied moon to B", "expected a copy, as TITLE@MEDIUM"),
    ("copied moon@B to A", "there is no copy moon@B"),
    ("passed moon@A:0", "there is no copy moon@A:0"),
    ("passed moon@A:2", "there is no copy moon@A:2"),
    ("passed moon@A:x", "expected a copy's number after the colon"),
    ("failed B", "B holds no copies"),
    ("moved A to paris", "there is no site called paris"),
    ("migrated A to A", "A can't be migrated to itself"),
    ("migrated B to A", "B holds no copies"),
    ("lost Z", "there is no medium called Z"),
  )
  expect replayed(log_of("ingested moon to A; {event}")) fails BadLine { number: 11, .. }
  expect complaint(log_of("ingested moon to A; {event}")) == reason
}

test "dates have to be real, in order and not in the future" {
  expect complaint("{opening}2025-02-30 title mars news\n") == "expected a date, such as 2027-01-31"
  expect complaint("{opening}2024-12-31 title mars news\n")
    == "2024-12-31 is before 2025-01-01, which the log has already reached"
  expect complaint("{opening}2025-06-01 title mars news\n") == "accepted"
  expect complaint("{opening}2025-06-02 title mars news\n")
    == "2025-06-02 is in the future, as of 2025-06-01"
}

test "the ends of the calendar" {
  policy = Policy.parse(fixtures.policy_json)
  last = Date { year: 9999, month: 12, day: 31 }
  expect replay(policy, "{opening}9999-12-31 ingested moon to A\n", last) fails BadLine {
    number: 10,
    reason: "the next check would be due after the year 9999",
  }
}

test "an empty log can be replayed on any day" (day: Date) {
  expect replay(Policy.parse(fixtures.policy_json), "", day).today == day
}

test "a damaged log is read or rejected, without a panic" (position: u16, new_byte: u8?) {
  var log = log_of("ingested moon to A; copied moon@A to A; failed moon@A:1; passed A").into_bytes()
  at = Int(position) % log.size
  if new_byte is some(byte) { log[at] = byte } else { log.truncate(at) }
  _ = complaint(log.utf8_lossy())
}

test "a discard is read back, whatever the names are and however the log starts and ends" {
  name = each("ep#2", "été", "discarded", "2025-01-01", `"a\b"`)
  start = each("", "\u{feff}")
  ending = each("\n", "\r\n", " # a comment\n", "\n\n")
  events = "title {name} news; medium {name} tape at leeds; ingested {name} to A; migrated A to B"
    + "; migrated A to B; migrated A to {name}"
  log = start + log_of(events).trim_end() + ending
  targets = [parse_target(name), parse_target("{name}@B:2")]
  archive = replayed(with_discard(Policy.parse(fixtures.policy_json), log, fixtures.today, targets))
  expect archive.title(name).lineage.copies.map(replica => replica.fate)
    == [:held, :held, :discarded, :discarded]
  expect archive.breaches.is_empty()
}

test "no last line may lack its line end" {
  last = each(
    "2025-01-02 failed A",
    "2025-01-02 title discarded news",
    "2025-01-02 passed A # discarded next week",
    "# discarded A",
    "#2025-01-02 discarded A",
    "2025-01-02 discarded A\n ",
    "\r",
  )
  expect complaint(log_of("ingested moon to A") + last) == cut_short
  expect complaint(log_of("ingested moon to A") + last + "\n") == "accepted"
  expect complaint(each("\u{feff}# discarded A", "\u{feff}\u{feff}", "\n\u{feff}")) == cut_short
}

test "a bad line is reported before a later discard that was cut short" {
  expect complaint(log_of("lost Z") + "2025-01-02 discarded A") == "there is no medium called Z"
}

test "blank lines and comments count toward a bad line's number" {
  expect replayed("\u{feff}# The log\r\n\r\n\n2025-01-01 lost A\r\n") fails BadLine {
    number: 4,
    ..,
  }
}

test "an excepted copy stays damaged until its own check, and the medium's others pass" {
  events = "ingested moon to A; ingested storm to A; ingested play to B; failed B; migrated B to A"
    + "; failed storm@A; passed A except moon@A"
  expect standings(events) == [:damaged]
  expect standings(events, "storm") == [:damaged]
  expect standings(events, "play") == [:damaged, :trusted]
  expect standings("{events}; passed A; passed A except storm@A") == [:damaged]
  expect standings("{events}; passed moon@A") == [:trusted]
}

test "an excepted copy casts doubt back to its last pass before that reading" {
  events = "ingested moon to A; ingested storm to A; copied moon@A to B; passed A"
    + "; copied moon@A to C; copied moon@C to V; passed A except moon@A"
  expect standings(events) == [:damaged, :trusted, :suspect, :suspect]
}

test "doubt stops at a copy that passed in the same reading" {
  events = "ingested storm to A; ingested moon to A; copied moon@A to A; copied moon@A:2 to B"
  expect standings("{events}; passed A except moon@A:1") == [:damaged, :trusted, :trusted]
  both = each("moon@A:1 moon@A:2", "moon@A:2 moon@A:1")
  expect standings("{events}; passed A except {both}") == [:damaged, :damaged, :suspect]
}

test "a reading with bad files is a pass of the medium as a whole" {
  reading = "ingested storm to A; ingested play to A; passed A except play@A"
  expect standings("ingested moon to A; failed A; {reading}; ingested moon to A")
    == [:damaged, :trusted]
  expect standings("ingested moon to A; migrated A to B; discarded A; {reading}; failed A")
    == [:discarded, :trusted]
}

test "except is still a name for a title or a medium" {
  events = "title except news; medium except tape at leeds; ingested except to except"
    + "; ingested moon to except; passed except; passed except@except"
  expect standings(events, "except") == [:trusted]
  expect standings("{events}; passed except except except@except", "except") == [:damaged]
}

test "a mistake in a reading with bad files is reported with its line" {
  forms = "expected passed [TITLE@]MEDIUM, or passed MEDIUM except TITLE@MEDIUM..."
  (event, reason) = each(
    ("passed A except", forms),
    ("passed A except # moon@A", forms),
    ("passed A but moon@A", forms),
    ("passed storm@A:2 except moon@A", forms),
    ("passed A except A", "expected a copy, as TITLE@MEDIUM"),
    ("passed A except moon@A moon", "expected a copy, as TITLE@MEDIUM"),
    ("passed A except mars@A", "there is no title called mars"),
    ("passed A except play@A", "there is no copy play@A"),
    ("passed A except moon@A moon@B", "moon@B isn't a copy on A"),
    ("passed A except storm@A:1", "storm@A:1 has been lost or discarded"),
    ("passed A except storm@A", "storm@A could be several copies: add a number, as in storm@A:2"),
    ("passed A except storm@A:2 moon@A", "that is every copy on A: write failed A"),
    ("passed B except moon@B moon@B:1", "that is every copy on B: write failed B"),
    ("passed C except moon@C", "C has been lost"),
    ("passed V except moon@V", "V holds no copies"),
    ("passed Z except moon@Z", "there is no medium called Z"),
  )
  events = "ingested moon to A; migrated A to B; migrated A to C; lost C"
    + "; ingested storm to A; discarded storm@A; ingested storm to A"
  expect replayed(log_of("{events}; {event}")) fails BadLine { number: 17, .. }
  expect complaint(log_of("{events}; {event}")) == reason
}

test "a reading needs just one copy that it doesn't name, even a damaged one" {
  events = "ingested moon to A; ingested storm to A; failed storm@A"
  expect standings("{events}; passed A except moon@A moon@A:1") == [:damaged]
}
