// Why a log with a line added replays as it did before, and then takes in that line.
part of event_log

type Outcome = read(Batch) | rejected

fn is_readable(policy: Policy, log: Str, today: Date) -> Bool {
  _ = replay(policy, log, today) catch _ { return false }
  true
}

// This lets a proof call `replay_line`. It's none only if that doesn't return.
fn after_line(batch: Batch, line: [u8], today: Date) -> Outcome? {
  claim if line.is_empty() and result is some(outcome) {
    outcome is :read(now) and identical(now, batch)
  }

  claim if is_from_a_log(batch, today) and result is some(:read(now)) { is_from_a_log(now, today) }

  claim every was: Archive {
    every targets: List<Target> {
      if result is some(outcome)
          and batch.stands_for(was)
          and says_discarded(line, today, targets)
          and allows(was, targets, today) {
        outcome is :read(now) and has_discarded(now, was, targets, today)
      }
    }
  }

  var next = copy batch
  replay_line(edit next, try line.utf8(), today) catch _ { return :rejected }
  prove every was: Archive {
    every now: Archive {
      every targets: List<Target> {
        if allows(was, targets, today) and was.adds_breaches(today, targets, now.breaches) {
          now.breaches == was.breaches
        }
      }
    }
  } by {
    if now.breaches[was.breaches.size..].first() is some(breach) {
      prove was.would_be_short(targets, breach.title, today)
    }
  }

  :read(next)
}

spec fn has_discarded(batch: Batch, was: Archive, targets: [Target], today: Date) -> Bool {
  every now: Archive {
    if batch.stands_for(now) and now.today == today {
      now.breaches == was.breaches
        and every title: Text { now.copies(title) == was.copies_without(targets, title) }
    }
  }
}

spec fn after_lines(start: Batch, lines: [[u8]], today: Date) -> Outcome? {
  claim if is_from_a_log(start, today) and result is some(:read(now)) { is_from_a_log(now, today) }

  last = lines.last() else return :read(start)
  then_line(after_lines(start, lines[..lines.size - 1], today), last, today)
}

spec fn then_line(so_far: Outcome?, line: [u8], today: Date) -> Outcome? {
  some(:read(batch)) = so_far else return so_far
  if line.size > 1 << 48 { return none }  // Code can't hold a longer one.
  if line.size == 0 { so_far } else { after_line(batch, line, today) }
}

spec fn lines_of(log: [u8]) -> [[u8]] { without_mark(log).parts('\n') }

spec fn without_mark(log: [u8]) -> [u8] {
  if log.starts_with(byte_order_mark) { log[byte_order_mark.size..] } else { log }
}

// Whether nothing comes after a log's last line end, or its byte-order mark if it has no lines.
pub spec fn is_ended(log: [u8]) -> Bool {
  log.size == 0 or log == byte_order_mark.bytes or log[log.size - 1] == '\n'
}

// What's true of a Batch that has only been given a log's lines.
spec fn is_from_a_log(batch: Batch, today: Date) -> Bool {
  archive = batch.so_far()
  archive.today <= today and every name: Text {
    if archive.titles.has(name) or archive.media.has(name) { is_good_name(name) }
  }
}

spec fn allows(archive: Archive, targets: [Target], today: Date) -> Bool {
  archive.today <= today
    and (every target in targets { archive.holds(target) })
    and every title: Text { not archive.would_be_short(targets, title, today) }
}

proof fn stays_rejected(start: Batch, lines: [[u8]], count: Int, today: Date) {
  require 0 <= count <= lines.size, after_lines(start, lines[..count], today) is some(:rejected)
  claim after_lines(start, lines, today) is some(:rejected)

  if count < lines.size { stays_rejected(start, lines[..lines.size - 1], count, today) }
}

proof fn held_targets_can_be_logged(
  start: Batch,
  lines: [[u8]],
  today: Date,
  judged: Archive,
  targets: [Target],
) {
  require is_from_a_log(start, today), targets.size > 0, allows(judged, targets, today)
  require after_lines(start, lines, today) is some(:read(found)) and found.stands_for(judged)
  claim can_be_logged(targets)
}

proof fn added_line_is_read_last(start: Batch, log: [u8], line: [u8], longer: [u8], today: Date) {
  require not line.has('\n'), log.ends_with("\n"), longer == log + line + ['\n']
  claim identical(
    after_lines(start, lines_of(longer), today),
    then_line(after_lines(start, lines_of(log), today), line, today),
  )

  text = without_mark(log)
  body = text[..text.size - 1]
  prove without_mark(longer) == body + ['\n'] + (line + ['\n'])
  parts_join(line, '\n', [])

  // The longer log splits into the old lines, and then the new one.
  parts_join(body, '\n', line + ['\n'])
  old_lines = body.parts('\n')
  prove identical(after_lines(start, lines_of(log), today), after_lines(start, old_lines, today))
  prove identical(
    after_lines(start, lines_of(longer), today),
    after_lines(start, old_lines + [line], today),
  )
}

proof fn discard_is_replayed(
  start: Batch,
  lines: [[u8]],
  line: [u8],
  today: Date,
  judged: Archive,
  targets: [Target],
) {
  require is_from_a_log(start, today),
    says_discarded(line, today, targets),
    allows(judged, targets, today)
  require after_lines(start, lines, today) is some(:read(found)) and found.stands_for(judged)
  claim if then_line(after_lines(start, lines, today), line, today) is some(outcome) {
    outcome is :read(now) and has_discarded(now, judged, targets, today)
  }
}
