// Compares the archive with a slow model, on generated histories. The model keeps no standings. It
// keeps only what happened, and works each answer out from that, in the words of the spec.
import ./archive { Archive, Refused }
import ./events { CopyName, Event }
import ./fixtures
import ./health
import ./lineage { Standing }

type Site = london | leeds | vault

// These repeat the fixtures' policy and opening lines.
table Film | copies: Int | sites: Int | needs_vault: Bool {
  moon     | 3           | 2          | true
  storm    | 2           | 1          | false
  play     | 2           | 2          | false
}

table Tape | label: Str | interval: Int | first_site: Site {
  a        | "A"        | 365           | :london
  b        | "B"        | 365           | :london
  c        | "C"        | 365           | :leeds
  v        | "V"        | 365           | :vault
  d        | "D"        | 30            | :london
  e        | "E"        | 30            | :vault
}

table Wait | days: Int {
  day      | 1
  month    | 30
  year     | 365
}

// A u8 picks one of the copies made so far.
pub type Step =
  | ingest(Film, Tape)
  | duplicate(u8, Tape)
  | check(u8, passes: Bool)
  | check_tape(Tape, passes: Bool)
  | move(Tape, Site)
  | migrate(Tape, Tape)
  | lose(Tape)
  | discard(u8, u8)
  | discard_tape(Tape)
  | wait(Wait)

// The model searches the whole history for each answer, which is too slow for a long one.
pub type Steps = List<Step> where it.size <= 40

data Made { film: Film, tape: Tape, source: Int?, tick: Int, day: Int }
data Check { id: Int, passed: Bool, tick: Int, day: Int }

data History {
  tick: Int = 0,
  day: Int = 0,
  made: List<Made> = [],
  checks: List<Check> = [],
  moves: List<(Tape, Site)> = [],
  lost: List<Tape> = [],
  discarded: List<Int> = [],
}

fn History.ids(self) -> List<Int> { List.filled_by(@made.size, id => id) }

fn History.is_held(self, id: Int) -> Bool {
  not @discarded.has(id) and not @lost.has(@made[id].tape)
}

fn History.held_on(self, tape: Tape) -> List<Int> {
  @ids().filter(id => @made[id].tape == tape and @is_held(id))
}

fn History.was_damaged(self, id: Int, tick: Int) -> Bool {
  @checks.last_where(check => check.id == id and check.tick <= tick)?.passed == false
}

fn History.passes(self, id: Int) -> List<Check> {
  @checks.filter(check => check.id == id and check.passed)
}

// Whether, by that tick, this copy's source was damaged or suspect with no pass since the copying.
fn History.had_bad_source(self, id: Int, tick: Int) -> Bool {
  made = @made[id]
  source = made.source else return false
  passes = @passes(source)
  next_pass = passes.first_where(pass => pass.tick > made.tick)
  end = if next_pass is some(pass) { min(tick, pass.tick - 1) } else { tick }
  for moment in made.tick..=end {
    if @was_damaged(source, moment) { return true }
  }

  passes.all(pass => pass.tick > made.tick) and @had_bad_source(source, end)
}

fn History.last_trusted_day(self, id: Int, tick: Int) -> Int {
  made = @made[id]
  if @passes(id).last_where(pass => pass.tick <= tick) is some(pass) {
    return pass.day + made.tape.interval
  }

  own = made.day + made.tape.interval
  if made.source is some(source) { min(own, @last_trusted_day(source, made.tick)) } else { own }
}

fn History.standing(self, id: Int) -> Standing {
  if @discarded.has(id) { return :discarded }
  if not @is_held(id) { return :lost }
  if @was_damaged(id, @tick) { return :damaged }
  if @passes(id).is_empty() and @had_bad_source(id, @tick) { return :suspect }
  if @day > @last_trusted_day(id, @tick) { :lapsed } else { :trusted }
}

fn History.is_safe(self, film: Film, without: [Int]) -> Bool {
  trusted = @ids()
    .filter(id => @made[id].film == film and not without.has(id) and @standing(id) is :trusted)
  tapes = Tape.all.filter(tape => trusted.any(id => @made[id].tape == tape))
  sites = tapes.map(
    tape => @moves.last_where(move => move.0 == tape).map(move => move.1) else tape.first_site
  )
  tapes.size >= film.copies
    and Site.all.count(site => sites.has(site)) >= film.sites
    and (sites.has(:vault) or not film.needs_vault)
}

fn History.name(self, id: Int) -> CopyName {
  made = @made[id]
  number = @made[..id + 1].count(other => other.film == made.film and other.tape == made.tape)
  CopyName { title: made.film.name, medium: made.tape.label, number }
}

fn History.add_copy(edit self, film: Film, tape: Tape, source: Int?) {
  @made.push(Made { film, tape, source, tick: @tick, day: @day })
}

fn History.add_check(edit self, id: Int, passed: Bool) {
  @checks.push(Check { id, passed, tick: @tick, day: @day })
}

// The real archive, and the model beside it.
data Trial { archive: Archive, history: History = History {} }

// Expects the archive to accept the event exactly if it's possible, and returns whether it did.
fn Trial.offer(edit self, event: Event, is_possible: Bool) -> Bool {
  var is_accepted = true
  @archive.record(@archive.today, event) catch _ { is_accepted = false }
  expect is_accepted == is_possible
  is_accepted
}

fn Trial.discard(edit self, targets: [events.Target], ids: [Int]) {
  if ids.is_empty() or ids.any(id => not @history.is_held(id)) {
    expect @archive.discard(@archive.today, targets) fails events.Problem(_)
  } else if ids.all(id => @history.is_safe(@history.made[id].film, ids)) {
    @archive.discard(@archive.today, targets)
    @history.discarded.extend(ids)
  } else {
    expect @archive.discard(@archive.today, targets) fails Refused { .. }
  }
}

fn Trial.take_step(edit self, step: Step) {
  @history.tick += 1
  past = @history
  match step {
    :ingest(film, tape) => if @offer(:ingested(film.name, tape.label), not past.lost.has(tape)) {
      @history.add_copy(film, tape, none)
    }
    :duplicate(pick, tape) => {
      id = past.pick(pick)
      if @offer(:copied(past.name(id), tape.label), past.is_held(id) and not past.lost.has(tape)) {
        @history.add_copy(past.made[id].film, tape, id)
      }
    }
    :check(pick, passes) => {
      id = past.pick(pick)
      if @offer(check_event(:one(past.name(id)), passes), past.is_held(id) or not passes) {
        @history.add_check(id, passes)
      }
    }
    :check_tape(tape, passes) => {
      held = past.held_on(tape)
      if not @offer(check_event(:all_on(tape.label), passes), not held.is_empty()) { return }
      for id in held {
        if not past.was_damaged(id, past.tick) { @history.add_check(id, passes) }
      }
    }
    :move(tape, site) => if @offer(:moved(tape.label, site.name), not past.lost.has(tape)) {
      @history.moves.push((tape, site))
    }
    :migrate(from, to) => {
      held = past.held_on(from)
      is_possible = from != to and not held.is_empty() and not past.lost.has(to)
      if not @offer(:migrated(from.label, to.label), is_possible) { return }
      for id in held { @history.add_copy(past.made[id].film, to, id) }
    }
    :lose(tape) => if @offer(:lost(tape.label), not past.lost.has(tape)) {
      @history.lost.push(tape)
    }
    :discard(first, second) => {
      ids = [past.pick(first), past.pick(second)]
      @discard(ids.map(id => events.Target.one(past.name(id))), ids)
    }
    :discard_tape(tape) => @discard([:all_on(tape.label)], past.held_on(tape))
    :wait(wait) => {
      @history.day += wait.days
      @archive.advance_to(fixtures.today.plus_days(@history.day) else panic("histories are short"))
    }
  }
}

fn History.pick(self, pick: u8) -> Int { Int(pick) % @made.size }

fn check_event(take target: events.Target, passes: Bool) -> Event {
  if passes { :passed(target) } else { :failed(target) }
}

// Three generations of one title, with a copy to spare, so that even short histories reach doubt
// and allowed discards.
const first_steps: List<Step> = [
  :ingest(:moon, :a),
  :duplicate(0, :b),
  :duplicate(1, :c),
  :duplicate(0, :v),
  :duplicate(2, :e),
  :ingest(:storm, :a),
  :ingest(:play, :d),
]

// Takes the steps, compares the archive with the model after each one, and returns the archive.
pub fn archive_after(steps: [Step]) -> Archive {
  var trial = Trial { archive: fixtures.replayed(fixtures.opening) }
  for step in first_steps + steps {
    trial.take_step(step)
    history = trial.history
    endangered = health.endangered(trial.archive)
    for film in Film.all {
      copies = trial.archive.title(film.name).lineage.copies
      expect copies.map(replica => replica.standing(trial.archive.today))
        == history.ids().filter(id => history.made[id].film == film).map(id => history.standing(id))
      expect endangered.any(entry => entry.title == film.name) == not history.is_safe(film, [])
    }
  }

  trial.archive
}

test "standings, endangered titles and discards match the model" (steps: Steps) {
  _ = archive_after(steps)
}

test "every order of four checks or copyings along a chain matches the model" {
  var choices: List<Step> = [:duplicate(0, :d), :duplicate(1, :d)]
  for pick in [u8(0), 1, 2] { choices.extend([:check(pick, true), :check(pick, false)]) }
  for a in choices {
    for b in choices {
      for c in choices {
        for d in choices { _ = archive_after([a, b, c, d]) }
      }
    }
  }
}
