// Why a Batch ends with the same copies as if each pass had been recorded at once. The program
// never runs this.
part of archive

// All that a Batch has recorded, but for the passes that titles have missed.
pub spec fn Batch.so_far(self) -> Archive { @archive }

// When a medium is next due, if it has passed since there were `seen` passes.
spec fn Batch.due_since(self, seen: Int, medium: Str) -> Date? {
  pass = @last_passes.get(medium) else return none
  if pass.at >= seen { pass.due } else { none }
}

spec fn Batch.seen(self, title: Str) -> Int {
  position = @archive.titles.position(title) else return @passed.size
  @passes_seen.get(position) else 0
}

spec fn Batch.missed(self, title: Str, medium: Str) -> Date? { @due_since(@seen(title), medium) }

spec fn Batch.is_caught_up(self, title: Str) -> Bool { @seen(title) == @passed.size }

// A title's copies, as they'll be once it has caught up.
pub spec fn Batch.copies(self, title: Str) -> [Replica] {
  copies = @archive.copies(title)
  copies.map(replica => after_pass(replica, @missed(title, replica.medium), @archive.count(title)))
}

spec fn Archive.count(self, title: Str) -> Size { @titles.get(title)?.lineage.copies.size else 0 }

spec fn after_pass(replica: Replica, due: Date?, count: Size) -> Replica {
  trusted_through = due else return replica
  if replica.fate is not :held or replica.condition is :damaged { return replica }
  Replica { ..replica, condition: :sound, trusted_through, copies_at_last_pass: count }
}

// Whether this archive has just what the Batch has recorded. More time may have passed in it.
pub spec fn Batch.stands_for(self, archive: Archive) -> Bool {
  @archive.today <= archive.today
    and identical(archive.policy, @archive.policy)
    and identical(archive.media, @archive.media)
    and archive.breaches == @archive.breaches
    and archive.has_titles_of(@archive)
    and @archive.has_same_places(archive)
    and every title: Text { archive.copies(title) == @copies(title) }
}

// Whether a Batch has the copies and the breaches that `Archive.record` claims to make of `was`.
pub spec fn Batch.follows(self, was: Archive, date: Date, event: Event) -> Bool {
  (every title: Text { was.is_outcome(date, event, title, @copies(title)) })
    and if event is :discarded(targets) {
      was.adds_breaches(date, targets, @archive.breaches)
    } else {
      @archive.breaches == was.breaches
    }
}

// The rest of what it claims, on which a missed pass has no bearing.
pub spec fn Archive.has_records_after(self, date: Date, event: Event, now: Archive) -> Bool {
  now.today == date
    and identical(now.policy, @policy)
    and @adds_departures(passed_medium(event), now)
    and every name: Text {
      now.titles.get(name)?.class == @class_after(event, name)
        and @is_medium_after(event, name, now.media.get(name))
    }
}

spec fn Batch.is_followed_by(self, date: Date, event: Event, now: Batch) -> Bool {
  every was: Archive {
    if @stands_for(was) and was.today <= date { now.follows(was, date, event) }
  }
}

// Whether all that differs is what checks have shown of the copies.
spec fn Archive.differs_only_in_copies(self, now: Archive) -> Bool {
  now.today == @today
    and identical(now.policy, @policy)
    and identical(now.media, @media)
    and now.breaches == @breaches
    and now.has_titles_of(self)
    and @has_same_places(now)
}

spec fn Archive.has_same_places(self, now: Archive) -> Bool {
  every title: Text {
    now.copies(title).size == @copies(title).size and every at, replica in @copies(title) {
      now.copies(title)[at].medium == replica.medium and now.copies(title)[at].fate == replica.fate
    }
  }
}

spec fn Batch.has_same_passes(self, now: Batch) -> Bool {
  identical(now.passed, @passed)
    and identical(now.last_passes, @last_passes)
    and @archive.differs_only_in_copies(now.archive)
}

spec fn Batch.means_the_same(self, now: Batch) -> Bool {
  @has_same_passes(now) and every title: Text { now.copies(title) == @copies(title) }
}

spec fn Batch.has_caught_up(self, title: Str, skipped: Set<CopyId>, now: Batch) -> Bool {
  now.is_caught_up(title) and every at, replica in @archive.copies(title) {
    now.archive.copies(title).get(at)
      == if skipped.has(CopyId { title, at }) { replica } else { @copies(title)[at] }
  }
}

spec fn Batch.has_left_alone(self, title: Str, now: Batch) -> Bool {
  now.archive.copies(title) == @archive.copies(title) and now.seen(title) == @seen(title)
}

spec fn Batch.has_noted_pass(self, date: Date, medium: Str, now: Batch) -> Bool {
  identical(now.archive.titles, @archive.titles)
    and now.archive.breaches == @archive.breaches
    and every title, _ in @archive.titles {
      every name: Text {
        now.missed(title, name)
          == if name == medium { @archive.due(medium, date) } else { @missed(title, name) }
      }
    }
}

// Whether a target may name a copy of this title.
spec fn Archive.reaches(self, target: Target, title: Str) -> Bool {
  match target {
    :one(name) => name.title == title
    :all_on(medium) => @media.get(medium) is some(found) and found.titles.has(title)
  }
}

// Whether an event may read or change this title's copies, other than by passing a whole medium.
spec fn Archive.involves(self, event: Event, title: Str) -> Bool {
  match event {
    :title(_, _) | :medium(_, _, _) | :moved(_, _) | :passed(:all_on(_)) => false
    :ingested(name, _) => name == title
    :copied(name, _) | :passed(:one(name)) | :failed(:one(name)) => name.title == title
    :passed_except(_, names) => any name in names { name.title == title }
    :migrated(medium, _) | :lost(medium) => @reaches(:all_on(medium), title)
    :failed(:all_on(medium)) => @reaches(:all_on(medium), title)
      or (@media.get(medium) is some(found) and any id in found.departed { id.title == title })
    :discarded(targets) => any target in targets { @reaches(target, title) }
  }
}

spec fn Batch.is_ready_for(self, event: Event) -> Bool {
  every title: Text {
    if @archive.involves(event, title) { @is_caught_up(title) }
  }
}

// A check changes no copy's medium or fate, and so no copy's name.
proof fn names_the_same(a: Archive, b: Archive) {
  require a.has_same_places(b)
  claim every target: Target {
    every title: Text {
      every at: Int {
        b.is_named(target, title, at) == a.is_named(target, title, at)
      }
    }
  }
}

proof fn accepts_the_same(a: Archive, b: Archive, date: Date, event: Event) {
  require a.has_same_places(b), b.has_titles_of(a), (a.today <= date) == (b.today <= date)
  require identical(a.policy, b.policy), identical(a.media, b.media)
  claim b.accepts(date, event) == a.accepts(date, event)

  names_the_same(a, b)
}

// Catching up doesn't change which events are accepted.
proof fn gets_ready(batch: Batch, ready: Batch, date: Date, event: Event) {
  require batch.means_the_same(ready)
  claim ready.archive.accepts(date, event) == batch.archive.accepts(date, event)
  claim every was: Archive {
    if batch.stands_for(was) and was.today <= date {
      ready.stands_for(was) and was.accepts(date, event) == batch.archive.accepts(date, event)
    }
  } by {
    accepts_the_same(batch.archive, was, date, event)
  }
}

proof fn keeps_records(a: Archive, b: Archive, date: Date, event: Event, now: Archive) {
  require a.differs_only_in_copies(b), b.has_records_after(date, event, now)
  claim a.has_records_after(date, event, now)
}

// The titles that the event involves have caught up, and it does nothing to the others.
proof fn follows_at_once(batch: Batch, date: Date, event: Event, now: Batch) {
  spec archive = batch.archive

  require batch.is_ready_for(event), passed_medium(event) is none, archive.accepts(date, event)
  require identical(now.last_passes, batch.last_passes), identical(now.passed, batch.passed)
  require identical(now.passes_seen, batch.passes_seen), now.archive.keeps_order_of(archive)
  require every title: Text {
    archive.is_outcome(date, event, title, now.archive.copies(title))
  }

  require if event is :discarded(targets) {
    archive.adds_breaches(date, targets, now.archive.breaches)
  } else {
    now.archive.breaches == archive.breaches
  }

  claim batch.is_followed_by(date, event, now)

  prove every was: Archive {
    if batch.stands_for(was) and was.today <= date { now.follows(was, date, event) }
  } by {
    accepts_the_same(archive, was, date, event)
    prove every title: Text { was.is_outcome(date, event, title, now.copies(title)) } by {
      if archive.involves(event, title) {
        prove was.copies(title) == archive.copies(title)
        prove now.copies(title) == now.archive.copies(title)
        has_same_outcome(archive, was, date, event, title, now.copies(title))
      } else {
        // The event leaves this title alone, whether or not it has had its passes.
        is_left_alone(archive, date, event, title, now.archive.copies(title))
        is_left_alone(was, date, event, title, now.copies(title))
      }
    }

    if event is :discarded(targets) { has_same_breaches(batch, was, date, targets) }
  }
}

proof fn has_same_breaches(batch: Batch, was: Archive, date: Date, targets: [Target]) {
  require batch.stands_for(was), batch.is_ready_for(:discarded(targets))
  claim every title: Text {
    was.would_be_short(targets, title, date) == batch.archive.would_be_short(targets, title, date)
  } by {
    if batch.archive.involves(:discarded(targets), title) {
      prove was.copies(title) == batch.archive.copies(title)
      prove was.copies_without(targets, title) == batch.archive.copies_without(targets, title)
    } else {
      prove not was.is_touched(targets, title) and not batch.archive.is_touched(targets, title)
    }
  }
}

proof fn has_same_outcome(
  a: Archive,
  b: Archive,
  date: Date,
  event: Event,
  title: Str,
  now: [Replica],
) {
  require identical(a.media, b.media), a.copies(title) == b.copies(title)
  claim a.is_outcome(date, event, title, now) == b.is_outcome(date, event, title, now)
}

proof fn is_left_alone(archive: Archive, date: Date, event: Event, title: Str, now: [Replica]) {
  require archive.accepts(date, event),
    passed_medium(event) is none,
    not archive.involves(event, title)
  claim archive.is_outcome(date, event, title, now) == (now == archive.copies(title))

  was = archive.copies(title)
  if event is :failed(target) {
    prove every at in 0..was.size { not archive.is_blamed(target, title, at) }
    casts_no_doubt(was, now)
  }

  if event is :migrated(from, _) {
    prove every at: Int { not archive.is_named(:all_on(from), title, at) }
    prove if now.size > was.size and now[was.size].source is some(at) {
      not archive.is_named(:all_on(from), title, at)
    }
  }
}

// Whether each of these copies that inherits doubt is already suspect or damaged.
spec fn has_spread_doubt(copies: [Replica]) -> Bool {
  every at, replica in copies {
    (if replica.source is some(source) { source < at })
      and if inherits_doubt(copies, at) { replica.condition != :sound }
  }
}

// If none of a title's copies fails, none becomes suspect, since doubt has to start somewhere.
proof fn casts_no_doubt(was: [Replica], now: [Replica]) {
  require has_spread_doubt(was)
  claim (now == was)
    == (now.size == was.size and every at, replica in was {
      now[at] == after_failure(replica, false, inherits_doubt(now, at))
    })

  if now.size == was.size and every at, replica in was {
    now[at] == after_failure(replica, false, inherits_doubt(now, at))
  } {
    starts_the_same(was, now, was.size)
  }
}

proof fn starts_the_same(was: [Replica], now: [Replica], count: Int) {
  require has_spread_doubt(was), 0 <= count <= was.size, now.size == was.size
  require every at, replica in was {
    now[at] == after_failure(replica, false, inherits_doubt(now, at))
  }

  claim every at in 0..count { now[at] == was[at] }

  if count > 0 { starts_the_same(was, now, count - 1) }
}

// A medium's later pass overrides an earlier one.
proof fn follows_pass(batch: Batch, date: Date, medium: Str, now: Batch) {
  require batch.has_noted_pass(date, medium, now), batch.archive.due(medium, date) is not none
  claim batch.is_followed_by(date, :passed(:all_on(medium)), now)
}

// The pass is `noted`, the named titles have then `passed`, and `now` their bad files are damaged.
proof fn follows_pass_except(
  batch: Batch,
  date: Date,
  medium: Str,
  names: [CopyName],
  failed: Set<CopyId>,
  noted: Batch,
  passed: Batch,
  now: Batch,
) {
  spec event = Event.passed_except(medium, names)

  require batch.is_ready_for(event), batch.archive.accepts(date, event)
  require every id: CopyId {
    failed.has(id) == batch.archive.is_excepted(names, id.title, id.at)
  }

  require batch.has_noted_pass(date, medium, noted), noted.has_same_passes(passed)
  require every title: Text {
    if batch.archive.involves(event, title) {
      noted.has_caught_up(title, failed, passed)
    } else {
      noted.has_left_alone(title, passed)
    }
  }

  require passed.archive.is_after_damaging(failed.keys(), now.archive)
  require passed.has_same_passes(now), identical(now.passes_seen, passed.passes_seen)

  claim batch.is_followed_by(date, event, now)

  due = batch.archive.due(medium, date) else return
  follows_pass(batch, date, medium, noted)
  prove every was: Archive {
    if batch.stands_for(was) and was.today <= date { now.follows(was, date, event) }
  } by {
    names_the_same(batch.archive, was)
    prove was.due(medium, date) == due
    prove every id: CopyId { failed.has(id) == was.is_excepted(names, id.title, id.at) }
    prove every title: Text {
      was.is_after_pass_except(medium, names, due, title, now.copies(title))
    } by {
      prove was.is_after_pass(:all_on(medium), [], due, title, noted.copies(title))
      if batch.archive.involves(event, title) {
        prove was.copies(title) == batch.archive.copies(title)
        prove now.copies(title) == now.archive.copies(title)
        has_bad_files(was, medium, names, failed, due, title, noted, passed, now.archive)
      } else {
        prove every at: Int { not was.is_excepted(names, title, at) }
        keeps_other_title(passed.archive, failed.keys(), title, now.archive)
        prove now.archive.copies(title) == noted.archive.copies(title)
        prove now.copies(title) == noted.copies(title)
        has_no_bad_file(was, medium, names, due, title, now.copies(title))
      }
    }
  }
}

proof fn has_bad_files(
  was: Archive,
  medium: Str,
  names: [CopyName],
  failed: Set<CopyId>,
  due: Date,
  title: Str,
  noted: Batch,
  passed: Batch,
  now: Archive,
) {
  require every id: CopyId { failed.has(id) == was.is_excepted(names, id.title, id.at) }
  require was.is_after_pass(:all_on(medium), [], due, title, noted.copies(title))
  require was.copies(title) == noted.archive.copies(title),
    noted.has_caught_up(title, failed, passed)
  require passed.archive.copies(title).size == was.copies(title).size
  require passed.archive.is_after_damaging(failed.keys(), now)
  claim was.is_after_pass_except(medium, names, due, title, now.copies(title))

  prove was.is_after_pass(:all_on(medium), failed.keys(), due, title, passed.archive.copies(title))
}

proof fn keeps_other_title(was: Archive, failed: [CopyId], title: Str, now: Archive) {
  require was.is_after_damaging(failed, now), every id in failed { id.title != title }
  claim now.copies(title) == was.copies(title)

  casts_no_doubt(was.copies(title), now.copies(title))
}

proof fn has_no_bad_file(
  was: Archive,
  medium: Str,
  names: [CopyName],
  due: Date,
  title: Str,
  now: [Replica],
) {
  require every at: Int { not was.is_excepted(names, title, at) }
  require was.is_after_pass(:all_on(medium), [], due, title, now)
  claim was.is_after_pass_except(medium, names, due, title, now)
}
