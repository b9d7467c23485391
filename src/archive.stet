// The state of a whole archive, which is built by recording events in the order that they happened.
part archive_spec, batch, event_spec, proofs/batch

import time { Date }
import ./events { CopyName, Event, Problem, Target }
import ./lineage { Condition, Fate, Lineage, Replica, has_copy_on, inherits_doubt, keeps_history }
import ./policy { Coverage, Days, Policy, Rule, Shortfall }

pub data Title { class: Text, rule: Rule, lineage: Lineage }

// A tape, a disk or anything else whose copies can all be lost at once.
pub data Medium {
  site: Text,
  check_every: Days,
  is_lost: Bool = false,
  has_failed: Bool = false,     // whether its last check as a whole was a failure
  titles: Set<Text> = Set(),    // the titles that it holds a copy of
  departed: List<CopyId> = [],  // the copies discarded or lost since it last passed as a whole
}

pub type Archive {
  pub readonly policy: Policy,
  pub readonly today: Date = Date { year: 0, month: 1, day: 1 },
  pub readonly media: Map<Text, Medium> = Map(),
  pub readonly titles: Map<Text, Title> = Map(),
  pub readonly breaches: List<Breach> = [],
}
  // A title is judged by the rule that the policy gives its class.
  claim every _, title in @titles {
    identical(@policy.classes.get(title.class), some(title.rule))
  }
  // A medium knows of every title on it, and one that is lost holds nothing.
  claim every name, title in @titles {
    every replica in title.lineage.copies {
      @media.get(replica.medium) is some(medium)
        and if replica.fate is :held { medium.titles.has(name) and not medium.is_lost }
    }
  }
  // It lists no others, so that using a medium doesn't get slower with each title that has left it.
  claim every name, medium in @media {
    every title in medium.titles {
      @titles.get(title) is some(found) and has_copy_on(found.lineage.copies, name)
    }
  }
  // Nothing on a failed medium counts, however it got there, unless it has passed a check.
  claim every _, title in @titles {
    every replica in title.lineage.copies {
      if replica.fate is :held
          and replica.condition is :sound
          and replica.copies_at_last_pass is none {
        @media.get(replica.medium)?.has_failed == false
      }
    }
  }
  // Whatever is recorded or asked, a lost or discarded copy stays gone.
  claim every method {
    every title: Text { keeps_history((old self).copies(title), @copies(title)) }
  }

// A recorded discard that left this title short, and so should have been refused.
pub data Breach { date: Date, title: Text }

// Why a discard is refused: what each title would then lack.
pub data Refused { shortfalls: Map<Text, Shortfall> }

// A copy's title, and its index in that title's lineage.
pub data CopyId { title: Text, at: Size }

// The copies that a discard would take, and their titles as it would leave them.
data Removal { ids: List<CopyId>, remaining: Map<Text, Title> }

pub fn Archive.new(take policy: Policy) -> Archive { Archive { policy } }

// Lets time pass, so that trust lapses. Time never goes back, since that would revive lapsed trust.
pub fn Archive.advance_to(edit self, date: Date) {
  claim fails == (date < old @today)
  claim identical(self, if succeeds { Archive { ..old self, today: date } } else { old self })

  @check_order(date)
  @today = date
}

// Records something that has happened. If it's rejected, the archive stays as it was.
pub fn Archive.record(edit self, date: Date, event: Event) {
  claim if succeeds { @today == date } else { identical(self, old self) }

  spec before = old self
  claim succeeds == before.accepts(date, event)
  claim if succeeds {
    every title: Text { before.is_outcome(date, event, title, @copies(title)) }
  }

  claim if succeeds {
    every name: Text {
      @titles.get(name)?.class == before.class_after(event, name)
        and before.is_medium_after(event, name, @media.get(name))
    }
  }

  claim if succeeds { before.adds_departures(passed_medium(event), self) }
  claim identical(@policy, before.policy) and @keeps_order_of(before)
  claim if succeeds and event is :discarded(targets) {
    before.adds_breaches(date, targets, @breaches)
  } else {
    @breaches == before.breaches
  }

  // Trust never comes from nowhere. A copy that has it had it already, has just passed its own
  // check, has just come from outside, or has just been made from a copy that has it.
  claim every title: Text {
    every at, replica in @copies(title) {
      if replica.is_trusted(date) { before.explains_trust(date, event, title, at, replica) }
    }
  }

  // After a reading, its bad files don't count, and nor does an unchecked copy that was made from
  // one since it last passed. The medium's other undamaged copies do.
  claim if succeeds and event is :passed_except(medium, names) {
    every title: Text {
      before.trusts_just_good_files(medium, names, date, title, @copies(title))
    }
  }

  @check_order(date)
  match event {
    :title(name, class) => @add_title(name, class)
    :medium(name, kind, site) => @add_medium(name, kind, site)
    :ingested(title, medium) => @ingest(date, title, medium)
    :copied(source, to) => @duplicate(date, :one(source), to)
    :passed(target) => @record_pass(date, target, skipped: Set())
    :passed_except(medium, failed) => @record_pass_except(date, medium, failed)
    :failed(target) => @record_failure(target)
    :moved(medium, site) => @move(medium, site)
    :migrated(from, to) => @migrate(date, from, to)
    :lost(medium) => @lose(medium)
    :discarded(targets) => @record_discard(date, targets)
  }

  @today = date
}

// Discards all of these copies, or none of them. They are judged together, since two copies that
// can each be spared may not both be. It fails with `Refused` if any of their titles would fall
// short.
pub fn Archive.discard(edit self, date: Date, targets: [Target]) {
  claim if fails { identical(self, old self) }

  spec before = old self
  spec is_valid = date >= before.today and every target in targets { before.holds(target) }

  // It's refused just when a title would fall short, and the refusal names just those titles.
  claim (fails Problem) == not is_valid
  claim succeeds
    == (is_valid and every title: Text { not before.would_be_short(targets, title, date) })
  claim if fails Refused(refused) {
    every title: Text {
      refused.shortfalls.has(title) == before.would_be_short(targets, title, date)
    }
  }

  // The named copies go, and no other copy changes.
  claim if succeeds {
    every title: Text { @copies(title) == before.copies_without(targets, title) }
  }

  claim identical(@policy, before.policy) and @breaches == before.breaches
  claim if succeeds { @today == date and date >= old @today }
  claim @has_media_of(before) and before.adds_departures(none, self)

  // No title disappears, and any that has changed still meets its rule on that day.
  claim every name, was in old @titles {
    @titles.get(name) is some(title)
      and (identical(title, was) or is_safe(was.rule, title.lineage.copies, before.media, date))
  }

  @check_order(date)
  Removal { ids, remaining } = @removal_of(targets)
  shortfalls = @shortfalls(remaining, date)
  if not shortfalls.is_empty() { fail Refused { shortfalls } }
  @remove_copies(ids, :discarded)
  @today = date
}

fn Archive.check_order(self, date: Date) {
  if date < @today { fail Problem.out_of_order(date, @today) }
}

pub fn Archive.check_site(self, site: Str) {
  if not @policy.sites.has(site) { fail Problem.unknown(:site, site) }
}

pub fn Archive.check_not_empty(self, medium: Str) {
  claim succeeds == @holds(:all_on(medium))

  proof holds_if_it_has_titles(self, medium)
  if @medium(medium).titles.is_empty() { fail Problem.medium_is_empty(medium) }
}

fn Archive.add_title(edit self, name: Str, class: Str) {
  if @titles.has(name) { fail Problem.duplicate(:title, name) }
  rule = @policy.classes.get(class) else fail Problem.unknown(:class, class)
  @titles[name] = Title { class, rule, lineage: Lineage() }
}

fn Archive.add_medium(edit self, name: Str, kind: Str, site: Str) {
  if @media.has(name) { fail Problem.duplicate(:medium, name) }
  check_every = @policy.check_every_days.get(kind) else fail Problem.unknown(:kind, kind)
  @check_site(site)
  @media[name] = Medium { site, check_every }
}

fn Archive.ingest(edit self, date: Date, title: Str, medium: Str) {
  _ = @title(title)
  due = @medium(medium).next_check(date)
  @titles[title].lineage.ingest(medium, due, @media[medium].has_failed)
  @media[medium].titles.add(title)
}

fn Archive.duplicate(edit self, date: Date, sources: Target, to: Str) {
  spec before = old self
  claim succeeds == (before.holds(sources) and before.due(to, date) is not none)
  claim if succeeds { @has_titles_of(before) } else { identical(self, before) }
  claim if succeeds { before.adds_departures(none, self) }
  claim if succeeds and before.due(to, date) is some(day) {
    every title: Text {
      before.is_after_copying(sources, to, day, title, @copies(title))
    }
  }

  due = @medium(to).next_check(date)
  ids = @find_held(sources)
  for done, source in ids {
    invariant every title: Text { before.copies(title).is_prefix_of(@copies(title)) }
    invariant every title: Text {
      every new in before.copies(title).size..@copies(title).size {
        @copies(title)[new].source is some(from)
          and ids[..done].has(CopyId { title, at: from })
          and from < before.copies(title).size
          and @copies(title)[new]
            .is_new_copy_of(before.copies(title)[from], to, due, before.has_failed(to))
      }
    }

    invariant every title: Text {
      every new in before.copies(title).size..@copies(title).size {
        every other in before.copies(title).size..new {
          @copies(title)[other].source != @copies(title)[new].source
        }
      }
    }

    invariant every id in ids[..done] {
      any new in before.copies(id.title).size..@copies(id.title).size {
        @copies(id.title)[new].source == id.at
      }
    }

    @titles[source.title].lineage.duplicate(source.at, to, due, @media[to].has_failed)
    @media[to].titles.add(source.title)
  }
}

fn Archive.record_pass(edit self, date: Date, target: Target, skipped: Set<CopyId>) {
  spec before = old self
  claim succeeds == (before.holds(target) and before.due(target.medium(), date) is not none)
  claim if succeeds { @has_titles_of(before) } else { identical(self, before) }
  claim if succeeds { before.adds_departures(passed_medium(:passed(target)), self) }
  claim if succeeds and before.due(target.medium(), date) is some(day) {
    every title: Text {
      before.is_after_pass(target, skipped.keys(), day, title, @copies(title))
    }
  }

  due = @medium(target.medium()).next_check(date)
  ids = @find_held(target)
  for done, id in ids {
    invariant every title: Text {
      was = before.copies(title)
      @copies(title).size == was.size and every at, replica in was {
        if ids[..done].has(CopyId { title, at })
            and not skipped.has(CopyId { title, at })
            and (target is :one(_) or replica.condition != :damaged) {
          @copies(title)[at].is_renewal_of(replica, due, was.size)
        } else {
          @copies(title)[at] == replica
        }
      }
    }

    if skipped.has(id) { continue }
    edit lineage = @titles[id.title].lineage

    // A routine check of a whole tape mustn't quietly overrule a known failure.
    if target is :all_on(_) and lineage.copies[id.at].condition is :damaged { continue }
    lineage.record_pass(id.at, due)
  }

  if target is :all_on(medium) { @media[medium].record_pass() }
}

fn Medium.record_pass(edit self) {
  @departed.clear()
  @has_failed = false
}

fn Archive.record_pass_except(edit self, date: Date, medium: Str, names: [CopyName]) {
  spec before = old self
  claim succeeds == (before.can_except(medium, names) and before.due(medium, date) is not none)
  claim if succeeds { @has_titles_of(before) } else { identical(self, before) }
  claim if succeeds { before.adds_departures(medium, self) }
  claim if succeeds and before.due(medium, date) is some(day) {
    every title: Text {
      before.is_after_pass_except(medium, names, day, title, @copies(title))
    }
  }

  failed = @find_excepted(medium, names)

  // The bad copies get no pass, since that would vouch for the copies already made from them. The
  // good ones get theirs first, so that doubt stops at them.
  @record_pass(date, :all_on(medium), skipped: failed)
  @damage_copies(failed.keys())
}

fn Archive.record_failure(edit self, target: Target) {
  spec before = old self
  claim succeeds == any id: CopyId { before.is_blamed(target, id.title, id.at) }
  claim if succeeds { @has_titles_of(before) } else { identical(self, before) }
  claim if succeeds { before.adds_departures(none, self) }
  claim if succeeds {
    every title: Text { before.is_after_failure(target, title, @copies(title)) }
  }

  failed = @find_blamed(target)
  @damage_copies(failed)
  if target is :all_on(medium) {
    prove every title: Text {
      every at, replica in @copies(title) {
        if replica.medium == medium and replica.fate is :held {
          failed.has(CopyId { title, at }) and replica.condition is :damaged
        }
      }
    }

    @media[medium].has_failed = true
  }
}

// Marks these copies as damaged, and casts doubt on those that may share their damage.
fn Archive.damage_copies(edit self, failed: [CopyId]) {
  spec before = old self
  claim before.is_after_damaging(failed, self) and @has_titles_of(before)

  for done, id in failed {
    invariant before.is_after_damaging(failed[..done], self)

    @titles[id.title].lineage.record_failure(id.at)
  }
}

// Whether just these copies have become damaged, and just those in doubt have become suspect.
spec fn Archive.is_after_damaging(self, failed: [CopyId], after: Archive) -> Bool {
  every title: Text {
    now = after.copies(title)
    now.size == @copies(title).size and every at, replica in @copies(title) {
      now[at] == after_failure(replica, failed.has(CopyId { title, at }), inherits_doubt(now, at))
    }
  }
}

fn Archive.move(edit self, medium: Str, site: Str) {
  _ = @medium(medium)
  @check_site(site)
  @media[medium].site = site
}

fn Archive.migrate(edit self, date: Date, from: Str, to: Str) {
  if from == to { fail Problem.migrated_to_itself(from) }
  @duplicate(date, :all_on(from), to)
}

fn Archive.lose(edit self, medium: Str) {
  spec before = old self
  claim succeeds == before.has_medium(medium)
  claim if succeeds { @has_titles_of(before) } else { identical(self, before) }
  claim if succeeds { before.adds_departures(none, self) }
  claim if succeeds {
    every title: Text { before.is_after_loss(medium, title, @copies(title)) }
  }

  @remove_copies(@held_on(medium), :lost)
  @media[medium].is_lost = true
}

// Every copy that is lost or discarded goes through here, so that its medium hears of it too.
fn Archive.remove_copies(edit self, ids: [CopyId], fate: Fate) {
  proved require fate != :held
  proved require every id in ids { @copies(id.title).get(id.at)?.fate == :held }

  spec before = old self
  claim before.is_after_removing(ids, fate, self)

  for done, id in ids {
    invariant before.is_after_removing(ids[..done], fate, self)

    edit lineage = @titles[id.title].lineage
    lineage.set_fate(id.at, fate)
    name = lineage.copies[id.at].medium
    edit medium = @media[name]
    medium.departed.push(id)
    if not lineage.is_on(name) { medium.titles.swap_remove(id.title) }
  }
}

// Whether just these copies have met that fate, and their media remember them.
spec fn Archive.is_after_removing(self, ids: [CopyId], fate: Fate, after: Archive) -> Bool {
  after.has_titles_of(self)
    and after.has_media_of(self)
    and (every title: Text {
      after.copies(title).size == @copies(title).size and every at, replica in @copies(title) {
        after.copies(title)[at]
          == if ids.has(CopyId { title, at }) { Replica { ..replica, fate } } else { replica }
      }
    })
    and every name: Text {
      every id: CopyId {
        after.has_departed(name, id)
          == (@has_departed(name, id)
            or (ids.has(id) and @copies(id.title).get(id.at)?.medium == name))
      }
    }
}

// The copies are gone whether or not that was allowed, and counting them would hide the loss.
fn Archive.record_discard(edit self, date: Date, targets: [Target]) {
  spec before = old self
  claim succeeds == every target in targets { before.holds(target) }
  claim if succeeds { @has_titles_of(before) } else { identical(self, before) }
  claim if succeeds { before.adds_departures(none, self) }
  claim if succeeds {
    every title: Text { @copies(title) == before.copies_without(targets, title) }
  }

  claim if succeeds { before.adds_breaches(date, targets, @breaches) }

  Removal { ids, remaining } = @removal_of(targets)
  shortfalls = @shortfalls(remaining, date)
  prove every title: Text {
    shortfalls.has(title) == before.would_be_short(targets, title, date)
  }

  added = shortfalls.keys().map(title => Breach { date, title })
  prove added.all_distinct(breach => breach.title)
  prove every title: Text {
    shortfalls.has(title) == any breach in added { breach.title == title }
  }

  @breaches.append(added)
  @remove_copies(ids, :discarded)
}

fn Archive.removal_of(self, targets: [Target]) -> Removal {
  claim succeeds == every target in targets { @holds(target) }
  claim if succeeds {
    every id: CopyId {
      result.ids.has(id) == @is_named_by_any(targets, id.title, id.at)
    }
  }

  claim if succeeds {
    every id in result.ids { @copies(id.title).get(id.at)?.fate == :held }
  }

  claim if succeeds {
    every name: Text { result.remaining.has(name) == @is_touched(targets, name) }
  }

  claim if succeeds {
    every name, title in result.remaining {
      @titles.get(name) is some(was)
        and identical(title.rule, was.rule)
        and title.class == was.class
        and title.lineage.copies == @copies_without(targets, name)
        and keeps_history(was.lineage.copies, title.lineage.copies)
    }
  }

  ids = @find_all_held(targets)
  var remaining = Map<Text, Title>()
  for done, id in ids {
    invariant every name: Text {
      remaining.has(name) == any earlier in ids[..done] { earlier.title == name }
    }

    invariant every name, title in remaining {
      @titles.get(name) is some(was)
        and identical(title.rule, was.rule)
        and title.class == was.class
        and title.lineage.copies.size == was.lineage.copies.size
        and every at, replica in was.lineage.copies {
          title.lineage.copies[at]
            == if ids[..done].has(CopyId { title: name, at }) {
              Replica { ..replica, fate: :discarded }
            } else {
              replica
            }
        }
    }

    edit title = remaining.get_or_insert_by(id.title, () => @titles[id.title])
    title.lineage.set_fate(id.at, :discarded)
  }

  Removal { ids, remaining }
}

fn Archive.shortfalls(self, titles: Map<Text, Title>, date: Date) -> Map<Text, Shortfall> {
  claim every name: Text {
    result.has(name)
      == (titles.get(name) is some(title)
        and not is_safe(title.rule, title.lineage.copies, @media, date))
  }

  var shortfalls = Map<Text, Shortfall>()
  for name, title in titles {
    if title.shortfall(@media, date) is some(shortfall) { shortfalls[name] = shortfall }
  }

  shortfalls
}

pub fn Archive.title(self, name: Str) -> read Title {
  @titles.get(name) else fail Problem.unknown(:title, name)
}

pub fn Archive.medium(self, name: Str) -> read Medium {
  medium = @media.get(name) else fail Problem.unknown(:medium, name)
  if medium.is_lost { fail Problem.medium_is_lost(name) }
  medium
}

fn Medium.next_check(self, date: Date) -> Date {
  date.plus_days(@check_every) else fail Problem.due_beyond_calendar
}

// The indexes of the copies that a medium has ever held, oldest first.
fn Title.copies_on(self, medium: Str) -> List<Size> {
  spec copies = @lineage.copies
  claim result.size == events.count_on(copies, medium)
  claim every earlier, at in result {
    at < copies.size
      and copies[at].medium == medium
      and events.count_on(copies[..at], medium) == earlier
  }

  claim every at, replica in copies { replica.medium != medium or result.has(at) }

  var found = List<Size>()
  for at, replica in @lineage.copies {
    if replica.medium == medium { found.push(at) }
  }

  found
}

// The name by which events refer to the copy at this index in a title's lineage.
pub fn Archive.copy_name(self, title: Str, at: Size) -> CopyName {
  // It names that copy, and no other.
  claim result.title == title
  claim every other: Size { @is_named(:one(result), title, other) == (other == at) }

  medium = @titles[title].lineage.copies[at].medium
  neighbors = @titles[title].copies_on(medium)
  number: Int? = if neighbors.size > 1 { neighbors.find(at).map(index => index + 1) } else { none }
  CopyName { title, medium, number }
}

fn Archive.find(self, name: CopyName) -> CopyId {
  claim if succeeds { @is_named(:one(name), result.title, result.at) }
  claim every id: CopyId {
    if @is_named(:one(name), id.title, id.at) { succeeds and id == result }
  }

  found = @title(name.title).copies_on(name.medium)
  if name.number is none and found.size > 1 { fail Problem.ambiguous_copy(name) }
  number = name.number else 1
  if not 1 <= number <= found.size { fail Problem.no_such_copy(name) }
  CopyId { title: name.title, at: found[number - 1] }
}

// Whether these are exactly the copies that a target names, once each.
spec fn Archive.lists(self, ids: [CopyId], target: Target) -> Bool {
  ids.all_distinct(id => id)
    and (every id in ids { @is_named(target, id.title, id.at) })
    and every id: CopyId {
      if @is_named(target, id.title, id.at) { ids.has(id) }
    }
}

// The copies that a target names and the archive still has. It fails if there are none.
fn Archive.find_held(self, target: Target) -> List<CopyId> {
  claim succeeds == @holds(target)
  claim if succeeds { @lists(result, target) }
  claim if succeeds {
    every id in result { @copies(id.title)[id.at].fate is :held }
  }

  match target {
    :one(name) => {
      id = @find(name)
      if not @is_held(id) { fail Problem.copy_is_gone(name) }
      [id]
    }
    :all_on(medium) => {
      held = @held_on(medium)
      if held.is_empty() { fail Problem.medium_is_empty(medium) }
      held
    }
  }
}

// The copies that are damaged if this target fails a check. Damage may come to light after a copy
// is gone, and it still matters to the copies made from it.
fn Archive.find_blamed(self, target: Target) -> List<CopyId> {
  claim succeeds == any id: CopyId { @is_blamed(target, id.title, id.at) }
  claim if succeeds {
    every id: CopyId { result.has(id) == @is_blamed(target, id.title, id.at) }
  }

  match target {
    :one(name) => [@find(name)]
    :all_on(name) => {
      medium = @media.get(name) else fail Problem.unknown(:medium, name)
      blamed = if medium.is_lost { copy medium.departed } else { @held_on(name) + medium.departed }
      if blamed.is_empty() { fail Problem.medium_is_empty(name) }
      prove @is_blamed(target, blamed[0].title, blamed[0].at)
      blamed
    }
  }
}

// The copies that these names stand for. They have to be some, but not all, of those on the medium.
fn Archive.find_excepted(self, medium: Str, names: [CopyName]) -> Set<CopyId> {
  claim succeeds == @can_except(medium, names)
  claim if succeeds {
    every id: CopyId { result.has(id) == @is_excepted(names, id.title, id.at) }
  }

  @check_not_empty(medium)
  if names.is_empty() { fail Problem.no_copy_excepted }
  var excepted = Set<CopyId>()
  for name in names {
    if name.medium != medium { fail Problem.copy_is_not_on(name, medium) }
    excepted.extend(@find_held(:one(name)))
  }

  if not @holds_others(medium, excepted) { fail Problem.every_copy_excepted(medium) }
  excepted
}

// Whether a medium holds any copy but these. It stops at the first, however many there are.
fn Archive.holds_others(self, medium: Str, ids: Set<CopyId>) -> Bool {
  claim result == any id: CopyId {
    @is_named(:all_on(medium), id.title, id.at) and not ids.has(id)
  }

  titles = @media[medium].titles
  for title in titles {
    invariant every id: CopyId {
      if @is_named(:all_on(medium), id.title, id.at) { _rest.has(id.title) or ids.has(id) }
    }

    for at, replica in @titles[title].lineage.copies {
      invariant every id: CopyId {
        if id.title == title and id.at < at and @is_named(:all_on(medium), title, id.at) {
          ids.has(id)
        }
      }

      if replica.medium == medium and replica.fate is :held and not ids.has(CopyId { title, at }) {
        return true
      }
    }
  }

  false
}

fn Archive.find_all_held(self, targets: [Target]) -> List<CopyId> {
  claim succeeds == every target in targets { @holds(target) }
  claim if succeeds {
    every id: CopyId { result.has(id) == @is_named_by_any(targets, id.title, id.at) }
  }

  claim if succeeds {
    every id in result { @copies(id.title).get(id.at)?.fate == :held }
  }

  var ids = List<CopyId>()
  for target in targets { ids.append(@find_held(target)) }

  ids
}

fn Archive.held_on(self, medium: Str) -> List<CopyId> {
  claim succeeds == (@media.get(medium) is some(found) and not found.is_lost)
  claim if succeeds { @lists(result, :all_on(medium)) }

  var held = List<CopyId>()
  titles = @medium(medium).titles
  for title in titles {
    invariant held.all_distinct(id => id)
    invariant every id in held {
      @is_named(:all_on(medium), id.title, id.at) and not _rest.has(id.title)
    }

    invariant every id: CopyId {
      if @is_named(:all_on(medium), id.title, id.at) { _rest.has(id.title) or held.has(id) }
    }

    spec before = held
    for at, replica in @titles[title].lineage.copies {
      invariant held.all_distinct(id => id)
      invariant every id in before { held.has(id) }
      invariant every id in held {
        before.has(id)
          or (id.title == title and id.at < at and @is_named(:all_on(medium), title, id.at))
      }

      invariant every id: CopyId {
        if id.title == title and id.at < at and @is_named(:all_on(medium), title, id.at) {
          held.has(id)
        }
      }

      if replica.medium == medium and replica.fate is :held { held.push(CopyId { title, at }) }
    }
  }

  held
}

fn Archive.is_held(self, id: CopyId) -> Bool {
  @titles[id.title].lineage.copies[id.at].fate is :held
}

// Where this title's trusted copies are.
pub fn Title.coverage(self, media: Map<Text, Medium>, today: Date) -> Coverage {
  // A medium counts once if it holds a trusted copy, however many it holds, and otherwise not at
  // all.
  claim every name: Text {
    result.media.has(name)
      == any replica in @lineage.copies { replica.medium == name and replica.is_trusted(today) }
  }

  claim every site: Text {
    result.sites.has(site) == any name in result.media { media.get(name)?.site == site }
  }

  spec trusted = trusted_media(@lineage.copies, today)
  claim result.media.size == trusted.size() and result.sites.size == sites_of(trusted, media).size()
  claim @rule.is_met_by(result) == is_safe(@rule, @lineage.copies, media, today)

  var coverage = Coverage {}
  for replica in @lineage.copies {
    if replica.standing(today) is :trusted {
      coverage.media.add(replica.medium)
      coverage.sites.add(media[replica.medium].site)
    }
  }

  prove every name: Text { coverage.media.has(name) == trusted.has(name) }
  prove every site: Text {
    coverage.sites.has(site) == any name in coverage.media { media.get(name)?.site == site }
  }

  proof same_members_same_size(coverage.media, trusted)
  proof same_members_same_size(coverage.sites, sites_of(trusted, media))
  coverage
}

// What this title lacks, or none if it meets the policy.
pub fn Title.shortfall(self, media: Map<Text, Medium>, today: Date) -> Shortfall? {
  claim (result is none) == is_safe(@rule, @lineage.copies, media, today)

  @rule.shortfall(@coverage(media, today))
}
