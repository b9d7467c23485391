// The archivist's log: a text with a date and an event on each line.
part proofs/reading_back, proofs/replaying

import time { Date }
import unicode
import ./archive { Archive, Batch }
import ./events { CopyName, Event, Target }
import ./policy { Policy }

const byte_order_mark = "\u{feff}"

pub data BadSyntax { expected: Text }
pub data BadLine { number: Int, reason: Text }
pub data NotUtf8 {}
pub data UnusableName { name: Text }
data InFuture { date: Date, today: Date }

pub BadSyntax is Shown {
  fn text(self) -> Text { "expected {@expected}" }
}

pub BadLine is Shown {
  fn text(self) -> Text { "line {@number}: {@reason}" }
}

pub NotUtf8 is Shown {
  fn text(self) -> Text { "it isn't UTF-8 text" }
}

pub UnusableName is Shown {
  fn text(self) -> Text {
    "a log can't name \"{@name}\": use one word that doesn't begin with #"
  }
}

InFuture is Shown {
  fn text(self) -> Text { "{@date} is in the future, as of {@today}" }
}

// Fails if a policy has a site, kind or class that no line could mention. A plan might otherwise
// ask for work that can never be logged.
pub fn check_names(policy: Policy) {
  for name in policy.sites.keys() + policy.check_every_days.keys() + policy.classes.keys() {
    if name.words().first() != name or name.starts_with("#") { fail UnusableName { name } }
  }
}

// Returns the archive as it stands on `today`. One bad line rejects the whole log, because the line
// that was skipped could be the failure that matters. The log may be a text or a file's bytes.
pub fn replay(take policy: Policy, log: [u8], today: Date) -> Archive {
  spec start = Batch(Archive(old policy))
  spec outcome = after_lines(start, lines_of(log), today)
  claim if fails {
    outcome is some(:rejected) or not is_ended(log) or log.utf8() is none
  }

  claim if succeeds {
    outcome is some(:read(found)) and found.stands_for(result) and result.today == today
  }

  // What follows the last line end may be part of a longer line, so nothing is accepted there.
  claim if succeeds { is_ended(log) and log.utf8() is not none }

  ended = ended_lines(log)
  spec lines = lines_of(ended)
  var batch = Batch(Archive(policy))
  for index, line in ended.trim_prefix(byte_order_mark).split('\n') {
    invariant index <= lines.size and _rest.remaining() == lines[index..]
    invariant after_lines(start, lines[..index], today) is some(:read(found))
      and identical(found, batch)

    replay_line(edit batch, line, today) catch e {
      proof stays_rejected(start, lines, index + 1, today)
      fail BadLine { number: index + 1, reason: "{e}" }
    }
  }

  if ended.size < log.size {
    fail BadLine {
      number: ended.count("\n") + 1,
      reason: "this line has no line end, so it may have been cut short",
    }
  }

  var archive = batch.finish()
  archive.advance_to(today) catch _ { panic("no entry is later than today") }
  archive
}

// A log without its last line, if that has no end. Such a line may stop inside a character, so it
// isn't decoded.
fn ended_lines(log: [u8]) -> Str {
  claim if is_ended(log) { succeeds == (log.utf8() is not none) }
  claim if succeeds {
    if is_ended(log) { result.bytes == log } else { result.size < log.size }
  }

  if log == byte_order_mark.bytes { return byte_order_mark }
  size = if log.find_last('\n') is some(end) { end + 1 } else { 0 }
  log[..size].utf8() else fail NotUtf8 {}
}

fn replay_line(edit batch: Batch, line: Str, today: Date) {
  (date, event) = parse_line(line) else return
  if date > today { fail InFuture { date, today } }
  batch.record(date, event)
}

// Returns the log with a line added that discards these copies. It fails with `archive.Refused` if
// that would leave a title short.
pub fn with_discard(policy: Policy, log: [u8], today: Date, targets: [Target]) -> Text {
  require not targets.is_empty()

  claim if succeeds { Archive.discard(date: today, targets: targets) returned _ }
  claim if replay(policy, log, today) returns was { succeeds == allows(was, targets, today) }

  // The old log is kept. The new one replays to the same copies without the targets, and no new
  // breach.
  claim if succeeds { log.is_prefix_of(result.bytes) }
  claim if succeeds and is_readable(policy, result, today) returns answer { answer }
  claim if succeeds
      and replay(policy, log, today) returns was
      and replay(policy, result, today) returns now {
    is_discard_of(was, targets, today, now)
  }

  var archive = replay(policy, log, today)
  spec judged = archive
  archive.discard(today, targets)
  line = discard_line(today, targets)
  longer = "{ended_lines(log)}{line}\n"
  spec start = Batch(Archive(policy))
  proof held_targets_can_be_logged(start, lines_of(log), today, judged, targets)
  proof added_line_is_read_last(start, log, line, longer, today)
  proof discard_is_replayed(start, lines_of(log), line, today, judged, targets)
  longer
}

spec fn is_discard_of(was: Archive, targets: [Target], today: Date, now: Archive) -> Bool {
  now.breaches == was.breaches and every title: Text {
    now.copies(title) == was.copies_without(targets, title)
      and not was.would_be_short(targets, title, today)
  }
}

fn discard_line(date: Date, targets: [Target]) -> Text {
  claim if can_be_logged(targets) { says_discarded(result, date, targets) }

  names = targets.map(target => target.text())
  line = "{date} discarded {names.join(" ")}"
  prove if can_be_logged(targets) { says_discarded(line, date, targets) } by {
    line_says_discarded(line, date, targets, names)
  }

  line
}

// Returns none for a line that is blank or only a comment.
fn parse_line(line: Str) -> (Date, Event)? {
  claim if line.is_empty() { succeeds and result is none }
  claim if succeeds and result is some((_, event)) { declares_a_good_name(event) }
  claim every day: Date {
    every targets: List<Target> {
      if says_discarded(line, day, targets) {
        succeeds
          and result is some((read_day, :discarded(read_targets)))
          and read_day == day
          and read_targets == targets
      }
    }
  }

  var words = line.words().list()
  if words.find_where(word => word.starts_with("#")) is some(comment) {
    // What follows a line break looks like a line of its own, and mustn't be dropped unread.
    if unicode.trim(line).chars.any(is_line_break) {
      fail BadSyntax { expected: "LF or CR LF at the end of a comment, and no other line break" }
    }

    words.truncate(comment)
  }

  first = try words.first()
  date = Date.parse(first) else fail BadSyntax { expected: "a date, such as 2027-01-31" }
  (date, parse_event(words[1..]))
}

fn is_line_break(c: Char) -> Bool { c is '\n'..='\r' | '\u{85}' | '\u{2028}' | '\u{2029}' }

fn parse_event(words: [Str]) -> Event {
  claim if succeeds and every word in words { is_word(word) } { declares_a_good_name(result) }
  claim every targets: List<Target> {
    if words.first() == "discarded" and spell(words[1..], targets) {
      succeeds and result is :discarded(found) and found == targets
    }
  }

  match words {
    ["title", name, class] => :title(parse_name(name), class)
    ["medium", name, kind, "at", site] => :medium(parse_name(name), kind, site)
    ["ingested", title, "to", medium] => :ingested(title, medium)
    ["copied", source, "to", medium] => :copied(parse_copy(source), medium)
    ["passed", target] => :passed(parse_target(target))
    ["passed", medium, "except", _, ..] if not medium.has('@') =>
      :passed_except(parse_name(medium), words[3..].map(parse_copy))
    ["failed", target] => :failed(parse_target(target))
    ["moved", medium, "to", site] => :moved(medium, site)
    ["migrated", from, "to", to] => :migrated(from, to)
    ["lost", medium] => :lost(medium)
    ["discarded", _, ..] => :discarded(words[1..].map(parse_target))
    else => fail BadSyntax { expected: expected_form(words) }
  }
}

table Verb  | operands: Str {
  title     | "NAME CLASS"
  medium    | "NAME KIND at SITE"
  ingested  | "TITLE to MEDIUM"
  copied    | "TITLE@MEDIUM to MEDIUM"
  passed    | "[TITLE@]MEDIUM, or passed MEDIUM except TITLE@MEDIUM..."
  failed    | "[TITLE@]MEDIUM"
  moved     | "MEDIUM to SITE"
  migrated  | "MEDIUM to MEDIUM"
  lost      | "MEDIUM"
  discarded | "[TITLE@]MEDIUM..."
}

fn expected_form(words: [Str]) -> Text {
  if words is [word, ..] and Verb.from_name(word) is some(verb) { return "{word} {verb.operands}" }
  "one of: " + Verb.all.map(verb => verb.name).join(", ")
}

// Reads MEDIUM, TITLE@MEDIUM or TITLE@MEDIUM:NUMBER.
pub fn parse_target(word: Str) -> Target {
  claim every target: Target {
    if spells(word, target) { succeeds and result == target }
  }

  if word.has('@') { :one(parse_copy(word)) } else { :all_on(parse_name(word)) }
}

fn parse_copy(word: Str) -> CopyName {
  claim every meant: CopyName {
    if spells(word, :one(meant)) { succeeds and result == meant }
  }

  (title, some(place)) = word.cut('@') else fail BadSyntax { expected: "a copy, as TITLE@MEDIUM" }
  (medium, suffix) = place.cut(':')
  var name = CopyName { title: parse_name(title), medium: parse_name(medium) }
  if suffix is some(digits) {
    name.number = digits.to_int()
      else fail BadSyntax { expected: "a copy's number after the colon" }
  }

  name
}

fn parse_name(word: Str) -> Text {
  claim succeeds == is_name(word)
  claim if succeeds { result == word }

  if word.is_empty()
      or word.chars.any(c => c is '@' | ':' or c.is_space() or c.is_unsafe_to_print()) {
    fail BadSyntax { expected: "a name with no @, colon, space or control character" }
  }

  word
}
