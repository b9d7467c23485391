// Compares the archive with a slow model, on generated histories. The model keeps no standings. It
// keeps only what happened, and works each answer out from that, in the words of the spec.
import time { Date }
import ./archive { Archive, Breach, Refused }
import ./event_log { BadLine }
import ./events { CopyName, Event, Target }
import ./fixtures { Site }
import ./health
import ./lineage { Standing }

// These repeat the fixtures' policy and opening lines.
table Film | copies: Int | sites: Int | needs_vault: Bool {
  moon     | 3           | 2          | true
  storm    | 2           | 1          | false
  play     | 2           | 2          | false
}

table Tape | label: Str | interval: Int | first_site: Site {
  a        | "A"        | 365           | :london
  b        | "B"        | 365           | :london
  c        | "C"        | 365           | :leeds
  v        | "V"        | 365           | :vault
  d        | "D"        | 30            | :london
  e        | "E"        | 30            | :vault
}

table Wait | days: Int {
  day      | 1
  month    | 30
  year     | 365
}

// Whether the archivist asks before a discard, or only logs it afterward.
type Manner = asked | logged

// A u8 picks one of the copies made so far.
pub type Step =
  | ingest(Film, Tape)
  | duplicate(u8, Tape)
  | check(u8, passes: Bool)
  | check_tape(Tape, passes: Bool)
  // a copy's tape passes, but for it and one that the tape has held
  | pass_except(u8, neighbor: u8)
  | move(Tape, Site)
  | migrate(Tape, Tape)
  | lose(Tape)
  | discard(u8, u8, Manner)
  | discard_tape(Tape, Manner)
  | wait(Wait)

// The model searches the whole history for each answer, which is too slow for a long one.
pub type Steps = List<Step> where it.size <= 40

data Made { film: Film, tape: Tape, source: Int?, tick: Int, day: Int }
data Check { id: Int, passed: Bool, tick: Int, day: Int }
data TapeCheck { tape: Tape, passed: Bool, tick: Int }

data History {
  tick: Int = 0,
  day: Int = 0,
  made: List<Made> = [],
  checks: List<Check> = [],
  tape_checks: List<TapeCheck> = [],
  moves: List<(Tape, Site)> = [],
  lost: List<Tape> = [],
  discarded: List<Int> = [],
  outlived: List<Int> = [],  // copies whose tape passed a check after they were gone
  breaches: List<Breach> = [],
}

fn History.date(self) -> Date {
  fixtures.today.plus_days(@day) else panic("histories are short")
}

fn History.ids(self) -> List<Int> { List.filled_by(@made.size, id => id) }

fn History.is_held(self, id: Int) -> Bool {
  not @discarded.has(id) and not @lost.has(@made[id].tape)
}

fn History.held_on(self, tape: Tape) -> List<Int> {
  @ids().filter(id => @made[id].tape == tape and @is_held(id))
}

// The copies that a tape has held at any time since it last passed as a whole.
fn History.recently_on(self, tape: Tape) -> List<Int> {
  @ids().filter(id => @made[id].tape == tape and not @outlived.has(id))
}

fn History.was_damaged(self, id: Int, tick: Int) -> Bool {
  @checks.last_where(check => check.id == id and check.tick <= tick)?.passed == false
}

fn History.passes(self, id: Int) -> List<Check> {
  @checks.filter(check => check.id == id and check.passed)
}

// Whether this tape's last check as a whole, by that tick, was a failure.
fn History.had_failed(self, tape: Tape, tick: Int) -> Bool {
  @tape_checks.last_where(check => check.tape == tape and check.tick <= tick)?.passed == false
}

// Whether this copy was written to a failed tape or, by that tick, its source was damaged or
// suspect with no pass since the copying.
fn History.had_bad_start(self, id: Int, tick: Int) -> Bool {
  made = @made[id]
  if @had_failed(made.tape, made.tick) { return true }
  source = made.source else return false
  passes = @passes(source)
  next_pass = passes.first_where(pass => pass.tick > made.tick)
  end = if next_pass is some(pass) { min(tick, pass.tick - 1) } else { tick }
  for moment in made.tick..=end {
    if @was_damaged(source, moment) { return true }
  }

  passes.all(pass => pass.tick > made.tick) and @had_bad_start(source, end)
}

fn History.last_trusted_day(self, id: Int, tick: Int) -> Int {
  made = @made[id]
  if @passes(id).last_where(pass => pass.tick <= tick) is some(pass) {
    return pass.day + made.tape.interval
  }

  own = made.day + made.tape.interval
  if made.source is some(source) { min(own, @last_trusted_day(source, made.tick)) } else { own }
}

fn History.standing(self, id: Int) -> Standing {
  if @discarded.has(id) { return :discarded }
  if not @is_held(id) { return :lost }
  if @was_damaged(id, @tick) { return :damaged }
  if @passes(id).is_empty() and @had_bad_start(id, @tick) { return :suspect }
  if @day > @last_trusted_day(id, @tick) { :lapsed } else { :trusted }
}

fn History.is_safe(self, film: Film, without: [Int]) -> Bool {
  trusted = @ids()
    .filter(id => @made[id].film == film and not without.has(id) and @standing(id) is :trusted)
  tapes = Tape.all.filter(tape => trusted.any(id => @made[id].tape == tape))
  sites = tapes.map(
    tape => @moves.last_where(move => move.0 == tape).map(move => move.1) else tape.first_site
  )
  tapes.size >= film.copies
    and Site.all.count(site => sites.has(site)) >= film.sites
    and (sites.has(:vault) or not film.needs_vault)
}

// The films that would be short after losing some of these copies.
fn History.left_short(self, ids: [Int]) -> List<Text> {
  Film.all
    .filter(film => ids.any(id => @made[id].film == film) and not @is_safe(film, ids))
    .map(film => "{film.name}")
}

fn History.name(self, id: Int) -> CopyName {
  made = @made[id]
  number = @made[..id + 1].count(other => other.film == made.film and other.tape == made.tape)
  CopyName { title: made.film.name, medium: made.tape.label, number }
}

fn History.add_copy(edit self, film: Film, tape: Tape, source: Int?) {
  @made.push(Made { film, tape, source, tick: @tick, day: @day })
}

fn History.add_check(edit self, id: Int, passed: Bool) {
  @checks.push(Check { id, passed, tick: @tick, day: @day })
}

// The real archive, the log of all that it has accepted, and the model beside them. The archive
// stays at the date of its last event, so that an event which went by that date would be noticed.
data Trial { archive: Archive, log: Text = fixtures.opening, history: History = History {} }

fn spell(event: Event) -> Text {
  match event {
    :title(name, class) => "title {name} {class}"
    :medium(name, kind, site) => "medium {name} {kind} at {site}"
    :ingested(title, medium) => "ingested {title} to {medium}"
    :copied(source, to) => "copied {source} to {to}"
    :passed(target) => "passed {target}"
    :passed_except(medium, failed) =>
      "passed {medium} except " + failed.map(name => name.text()).join(" ")
    :failed(target) => "failed {target}"
    :moved(medium, site) => "moved {medium} to {site}"
    :migrated(from, to) => "migrated {from} to {to}"
    :lost(medium) => "lost {medium}"
    :discarded(targets) => "discarded " + targets.map(target => target.text()).join(" ")
  }
}

// Expects the event to be accepted exactly if it's possible, and returns whether it was.
fn Trial.offer(edit self, event: Event, is_possible: Bool) -> Bool {
  date = @history.date()
  log = "{@log}{date} {spell(event)}\n"
  if is_possible {
    @archive.record(date, event)
    @log = log
  } else {
    var reason = "accepted"
    @archive.record(date, event) catch events.Problem(problem) { reason = "{problem}" }
    expect event_log.replay(@archive.policy, log, date) fails BadLine {
      number: log.count("\n"),
      reason,
    }
  }

  is_possible
}

fn Trial.discard(edit self, targets: [Target], ids: [Int], manner: Manner) {
  date = @history.date()
  is_possible = not ids.is_empty() and ids.all(id => @history.is_held(id))
  short = @history.left_short(ids)
  if manner is :logged {
    if not @offer(:discarded(targets), is_possible) { return }
    @history.breaches.extend(short.map(title => Breach { date, title }))
    @history.discarded.extend(ids)
  } else if not is_possible {
    expect @archive.discard(date, targets) fails events.Problem(_)
    expect event_log.with_discard(@archive.policy, @log, date, targets) fails events.Problem(_)
  } else if short.is_empty() {
    @archive.discard(date, targets)
    @log = event_log.with_discard(@archive.policy, @log, date, targets)
    @history.discarded.extend(ids)
  } else {
    var blamed = List<Text>()
    @archive.discard(date, targets) catch Refused(refused) { blamed = refused.shortfalls.keys() }
    expect blamed.sorted() == short.sorted()
    expect event_log.with_discard(@archive.policy, @log, date, targets) fails Refused { .. }
  }
}

// It's one reading, so all of its checks have the same tick.
fn Trial.pass_except(edit self, tape: Tape, bad: [Int]) {
  past = @history
  held = past.held_on(tape)
  is_possible = bad.all(id => held.has(id)) and held.any(id => not bad.has(id))
  if not @offer(:passed_except(tape.label, bad.map(id => past.name(id))), is_possible) { return }
  @history.tape_checks.push(TapeCheck { tape, passed: true, tick: past.tick })
  for id in held {
    if not past.was_damaged(id, past.tick) { @history.add_check(id, not bad.has(id)) }
  }

  @history.outlived.extend(past.recently_on(tape).filter(id => not past.is_held(id)))
}

fn Trial.take_step(edit self, step: Step) {
  @history.tick += 1
  past = @history
  match step {
    :ingest(film, tape) => if @offer(:ingested(film.name, tape.label), not past.lost.has(tape)) {
      @history.add_copy(film, tape, none)
    }
    :duplicate(pick, tape) => {
      id = past.pick(pick)
      if @offer(:copied(past.name(id), tape.label), past.is_held(id) and not past.lost.has(tape)) {
        @history.add_copy(past.made[id].film, tape, id)
      }
    }
    :check(pick, passes) => {
      id = past.pick(pick)
      if @offer(check_event(:one(past.name(id)), passes), past.is_held(id) or not passes) {
        @history.add_check(id, passes)
      }
    }
    :check_tape(tape, passes) => {
      recent = past.recently_on(tape)
      reached = if passes { past.held_on(tape) } else { recent }
      if not @offer(check_event(:all_on(tape.label), passes), not reached.is_empty()) { return }
      @history.tape_checks.push(TapeCheck { tape, passed: passes, tick: past.tick })
      for id in reached {
        if not past.was_damaged(id, past.tick) { @history.add_check(id, passes) }
      }

      if passes {
        @history.outlived.extend(recent.filter(id => not past.is_held(id)))
      }
    }
    :pass_except(pick, neighbor) => {
      id = past.pick(pick)
      tape = past.made[id].tape
      neighbors = past.ids().filter(other => past.made[other].tape == tape)
      @pass_except(tape, [id, neighbors[Int(neighbor) % neighbors.size]])
    }
    :move(tape, site) => if @offer(:moved(tape.label, site.name), not past.lost.has(tape)) {
      @history.moves.push((tape, site))
    }
    :migrate(from, to) => {
      held = past.held_on(from)
      is_possible = from != to and not held.is_empty() and not past.lost.has(to)
      if not @offer(:migrated(from.label, to.label), is_possible) { return }
      for id in held { @history.add_copy(past.made[id].film, to, id) }
    }
    :lose(tape) => if @offer(:lost(tape.label), not past.lost.has(tape)) {
      @history.lost.push(tape)
    }
    :discard(first, second, manner) => {
      ids = [past.pick(first), past.pick(second)]
      @discard(ids.map(id => Target.one(past.name(id))), ids, manner)
    }
    :discard_tape(tape, manner) => @discard([:all_on(tape.label)], past.held_on(tape), manner)
    :wait(wait) => @history.day += wait.days
  }
}

fn History.pick(self, pick: u8) -> Int { Int(pick) % @made.size }

fn check_event(take target: Target, passes: Bool) -> Event {
  if passes { :passed(target) } else { :failed(target) }
}

// Three generations of one title, with a copy to spare, so that even short histories reach doubt
// and allowed discards.
const first_steps: List<Step> = [
  :ingest(:moon, :a),
  :duplicate(0, :b),
  :duplicate(1, :c),
  :duplicate(0, :v),
  :duplicate(2, :e),
  :ingest(:storm, :a),
  :ingest(:play, :d),
]

// The archive as it stands on the model's date.
fn Trial.current(self) -> Archive {
  var archive = copy @archive
  archive.advance_to(@history.date())
  archive
}

fn History.expect_to_match(self, archive: Archive) {
  endangered = health.endangered(archive)
  for film in Film.all {
    copies = archive.title(film.name).lineage.copies
    ids = @ids().filter(id => @made[id].film == film)
    expect copies.map(replica => replica.standing(archive.today)) == ids.map(id => @standing(id))
    expect copies.map(replica => replica.trusted_through.day_number() - fixtures.today.day_number())
      == ids.map(id => @last_trusted_day(id, @tick))
    expect endangered.count(entry => entry.title == film.name)
      == if @is_safe(film, []) { 0 } else { 1 }
    expect archive.breaches.filter(breach => breach.title == film.name)
      == @breaches.filter(breach => breach.title == film.name)
  }
}

// Takes the steps, compares the archive with the model after each one, and then replays the log.
fn trial_after(steps: [Step]) -> Trial {
  var trial = Trial { archive: fixtures.replayed(fixtures.opening) }
  for step in first_steps + steps {
    trial.take_step(step)
    trial.history.expect_to_match(trial.current())
  }

  archive = trial.current()
  expect event_log.replay(archive.policy, trial.log, archive.today) == archive
  trial
}

fn expect_match_after(steps: [Step]) { _ = trial_after(steps) }

// The log of these steps, and the day that they end on.
pub fn log_after(steps: [Step]) -> (Text, Date) {
  trial = trial_after(steps)
  (trial.log, trial.history.date())
}

test "standings, endangered titles, discards and breaches match the model" (steps: Steps) {
  expect_match_after(steps)
}

// Every copy's condition, if this tape is now found damaged.
fn conditions_after_failure(take archive: Archive, tape: Tape) -> List<lineage.Condition> {
  archive.record(archive.today, :failed(:all_on(tape.label)))
  archive.titles.values().flat_map(title => title.lineage.copies.map(replica => replica.condition))
}

// This doesn't ask the model, so it holds even where the model shares a mistake with the code.
test "getting rid of copies first never hides the doubt that a tape's failure casts" (
  steps: Steps,
) {
  trial = trial_after(steps)
  archive = trial.current()
  for tape in Tape.all {
    held = trial.history.held_on(tape)
    if held.is_empty() { continue }
    var ways: List<Event> = [:lost(tape.label), :discarded([:all_on(tape.label)])]
    for id in held { ways.push(:discarded([:one(trial.history.name(id))])) }
    for way in ways {
      var without = copy archive
      without.record(archive.today, way)
      expect conditions_after_failure(without, tape) == conditions_after_failure(archive, tape)
    }
  }
}

test "a step goes by its own date, on either side of each due date" {
  waits: List<Step> =
    each([:wait(:month)], [:wait(:month), :wait(:day)], [:wait(:year)], [:wait(:year), :wait(:day)])
  var steps = List<Step>()
  for tape in Tape.all {
    steps.extend([:discard_tape(tape, :asked), :discard_tape(tape, :logged), :ingest(:play, tape)])
    steps.extend([:check_tape(tape, true), :duplicate(0, tape), :migrate(:a, tape)])
  }

  for step in steps { expect_match_after(waits + [step, :wait(:year)]) }
}

test "every order of four checks or copyings along a chain matches the model" {
  var choices: List<Step> = [:duplicate(0, :d), :duplicate(1, :d)]
  for pick in [u8(0), 1, 2] { choices.extend([:check(pick, true), :check(pick, false)]) }
  for a in choices {
    for b in choices {
      for c in choices {
        for d in choices { expect_match_after([a, b, c, d]) }
      }
    }
  }
}

test "every order of three steps after a tape's failure matches the model" {
  new = u8(first_steps.size)
  choices: List<Step> = [
    :ingest(:moon, :v),
    :duplicate(0, :v),
    :migrate(:a, :v),
    :duplicate(new, :c),
    :check(new, true),
    :check_tape(:v, true),
    :check_tape(:v, false),
    :discard_tape(:v, :logged),
    :move(:v, :leeds),
  ]

  for a in choices {
    for b in choices {
      for c in choices { expect_match_after([:check_tape(:v, false), a, b, c]) }
    }
  }
}

test "every order of three steps around a reading with bad files matches the model" {
  // A gets a second copy of moon, which is made from its first, and then copied to C.
  second = u8(first_steps.size)
  chain: List<Step> = [:duplicate(0, :a), :duplicate(second, :c)]
  choices: List<Step> = [
    :pass_except(0, 0),
    :pass_except(second, 0),
    :pass_except(second, 1),
    :check(0, true),
    :check_tape(:a, true),
    :check_tape(:a, false),
    :duplicate(0, :d),
    :duplicate(1, :a),
    :discard(0, 0, :logged),
    :wait(:year),
  ]

  for a in choices {
    for b in choices {
      for c in choices { expect_match_after(chain + [a, b, c]) }
    }
  }
}

// A log's replay puts passes off, and a title with few copies finds those that it has missed in
// another way than one with many.
test "every order of three steps between rounds of routine checks matches the model" {
  round: List<Step> = each(
    [:wait(:day), :check_tape(:a, true)],
    [:wait(:day)] + Tape.all.map(tape => Step.check_tape(tape, true)),
  )
  choices: List<Step> = [
    :ingest(:storm, :a),
    :duplicate(0, :d),
    :migrate(:a, :c),
    :check(0, false),
    :check_tape(:b, false),
    :pass_except(0, 0),
    :discard_tape(:b, :logged),
    :lose(:a),
  ]

  for a in choices {
    for b in choices {
      for c in choices { expect_match_after(round + [a] + round + [b, c] + round) }
    }
  }
}
