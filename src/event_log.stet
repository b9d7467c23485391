// The archivist's log: a text with a date and an event on each line.
part proofs/reading_back

import time { Date }
import ./archive { Archive }
import ./events { CopyName, Event, Target }
import ./policy { Policy }

pub data BadSyntax { expected: Text }
pub data BadLine { number: Int, reason: Text }

pub BadSyntax is Shown {
  fn text(self) -> Text { "expected {@expected}" }
}

pub BadLine is Shown {
  fn text(self) -> Text { "line {@number}: {@reason}" }
}

// Returns the archive as it stands on `today`. One bad line rejects the whole log, because the line
// that was skipped could be the failure that matters.
pub fn replay(take policy: Policy, log: Str, today: Date) -> Archive {
  var archive = Archive(policy)
  for index, line in log.trim_prefix("\u{feff}").lines() {
    number = index + 1
    entry = parse_line(line) catch e { fail BadLine { number, reason: e.text() } }
    (date, event) = entry else continue
    if date > today {
      fail BadLine { number, reason: "{date} is in the future, as of {today}" }
    }

    archive.record(date, event) catch e { fail BadLine { number, reason: e.text() } }
  }

  archive.advance_to(today) catch _ { panic("no entry is later than today") }
  archive
}

// Returns the log with a line added that discards these copies. It fails with `archive.Refused` if
// that would leave a title short.
pub fn with_discard(policy: Policy, log: Str, today: Date, targets: [Target]) -> Text {
  require not targets.is_empty()

  claim if succeeds { Archive.discard(date: today, targets: targets) returned _ }

  var archive = replay(policy, log, today)
  archive.discard(today, targets)
  line_break = if log.ends_with("\n") { "" } else { "\n" }
  "{log}{line_break}{discard_line(today, targets)}\n"
}

fn discard_line(date: Date, targets: [Target]) -> Text {
  claim if can_be_logged(targets) { says_discarded(result, date, targets) }

  names = targets.map(target => target.text())
  line = "{date} discarded {names.join(" ")}"
  prove if can_be_logged(targets) { says_discarded(line, date, targets) } by {
    line_says_discarded(line, date, targets, names)
  }

  line
}

// Returns none for a line that is blank or only a comment.
fn parse_line(line: Str) -> (Date, Event)? {
  claim if succeeds and result is some((_, event)) { declares_a_good_name(event) }
  claim every day: Date {
    every targets: List<Target> {
      if says_discarded(line, day, targets) {
        succeeds
          and result is some((read_day, :discarded(read_targets)))
          and read_day == day
          and read_targets == targets
      }
    }
  }

  var words = line.words().list()
  if words.find_where(word => word.starts_with("#")) is some(comment) { words.truncate(comment) }
  first = try words.first()
  date = Date.parse(first) else fail BadSyntax { expected: "a date, such as 2027-01-31" }
  (date, parse_event(words[1..]))
}

fn parse_event(words: [Str]) -> Event {
  claim if succeeds and every word in words { is_word(word) } { declares_a_good_name(result) }
  claim every targets: List<Target> {
    if words.first() == "discarded" and spell(words[1..], targets) {
      succeeds and result is :discarded(found) and found == targets
    }
  }

  match words {
    ["title", name, class] => :title(parse_name(name), class)
    ["medium", name, kind, "at", site] => :medium(parse_name(name), kind, site)
    ["ingested", title, "to", medium] => :ingested(title, medium)
    ["copied", source, "to", medium] => :copied(parse_copy(source), medium)
    ["passed", target] => :passed(parse_target(target))
    ["failed", target] => :failed(parse_target(target))
    ["moved", medium, "to", site] => :moved(medium, site)
    ["migrated", from, "to", to] => :migrated(from, to)
    ["lost", medium] => :lost(medium)
    ["discarded", _, ..] => :discarded(words[1..].map(parse_target))
    else => fail BadSyntax { expected: expected_form(words) }
  }
}

table Verb  | operands: Str {
  title     | "NAME CLASS"
  medium    | "NAME KIND at SITE"
  ingested  | "TITLE to MEDIUM"
  copied    | "TITLE@MEDIUM to MEDIUM"
  passed    | "[TITLE@]MEDIUM"
  failed    | "[TITLE@]MEDIUM"
  moved     | "MEDIUM to SITE"
  migrated  | "MEDIUM to MEDIUM"
  lost      | "MEDIUM"
  discarded | "[TITLE@]MEDIUM..."
}

fn expected_form(words: [Str]) -> Text {
  if words is [word, ..] and Verb.from_name(word) is some(verb) { return "{word} {verb.operands}" }
  "one of: " + Verb.all.map(verb => verb.name).join(", ")
}

// Reads MEDIUM, TITLE@MEDIUM or TITLE@MEDIUM:NUMBER.
pub fn parse_target(word: Str) -> Target {
  claim every target: Target {
    if spells(word, target) { succeeds and result == target }
  }

  if word.has('@') { :one(parse_copy(word)) } else { :all_on(parse_name(word)) }
}

fn parse_copy(word: Str) -> CopyName {
  claim every meant: CopyName {
    if spells(word, :one(meant)) { succeeds and result == meant }
  }

  (title, some(place)) = word.cut('@') else fail BadSyntax { expected: "a copy, as TITLE@MEDIUM" }
  (medium, suffix) = place.cut(':')
  var name = CopyName { title: parse_name(title), medium: parse_name(medium) }
  if suffix is some(digits) {
    name.number = digits.to_int()
      else fail BadSyntax { expected: "a copy's number after the colon" }
  }

  name
}

fn parse_name(word: Str) -> Text {
  claim succeeds == is_name(word)
  claim if succeeds { result == word }

  if word.is_empty()
      or word.chars.any(c => c is '@' | ':' or c.is_space() or c.is_unsafe_to_print()) {
    fail BadSyntax { expected: "a name with no @, colon, space or control character" }
  }

  word
}
