// Why a Batch ends with the same copies as if each pass had been recorded at once. The program
// never runs this.
part of archive

// Whether this Batch will have the copies and the breaches that the event makes of `was`.
spec fn Batch.has_outcome_of(self, was: Archive, date: Date, event: Event) -> Bool {
  (every title: Text { was.is_outcome(date, event, title, @copies(title)) })
    and was.are_breaches_after(date, event, @archive.breaches)
}

// Whether `now` has the event's outcome, for any archive that this Batch stands for.
spec fn Batch.gives_right_outcome(self, date: Date, event: Event, now: Batch) -> Bool {
  every was: Archive {
    if @stands_for(was) and was.today <= date { now.has_outcome_of(was, date, event) }
  }
}

// Whether all that differs is what checks have shown of the copies.
spec fn Archive.differs_only_in_copies(self, now: Archive) -> Bool {
  now.today == @today
    and identical(now.policy, @policy)
    and identical(now.media, @media)
    and now.breaches == @breaches
    and now.has_titles_of(self)
    and @has_same_places(now)
}

spec fn Batch.has_same_passes(self, now: Batch) -> Bool {
  identical(now.passed, @passed)
    and identical(now.last_passes, @last_passes)
    and @archive.differs_only_in_copies(now.archive)
}

spec fn Batch.means_the_same(self, now: Batch) -> Bool {
  @has_same_passes(now) and every title: Text { now.copies(title) == @copies(title) }
}

spec fn Batch.has_caught_up(self, title: Str, skipped: Set<CopyId>, now: Batch) -> Bool {
  now.is_caught_up(title) and every at, replica in @archive.copies(title) {
    now.archive.copies(title).get(at)
      == if skipped.has(CopyId { title, at }) { replica } else { @copies(title)[at] }
  }
}

spec fn Batch.has_left_alone(self, title: Str, now: Batch) -> Bool {
  now.archive.copies(title) == @archive.copies(title) and now.seen(title) == @seen(title)
}

spec fn Batch.has_noted_pass(self, date: Date, medium: Str, now: Batch) -> Bool {
  identical(now.archive.titles, @archive.titles)
    and now.archive.breaches == @archive.breaches
    and every title, _ in @archive.titles {
      every name: Text {
        now.missed(title, name)
          == if name == medium { @archive.due(medium, date) } else { @missed(title, name) }
      }
    }
}

// Whether a target may name a copy of this title.
spec fn Archive.reaches(self, target: Target, title: Str) -> Bool {
  match target {
    :one(name) => name.title == title
    :all_on(medium) => @media.get(medium) is some(found) and found.titles.has(title)
  }
}

// Whether an event may read or change this title's copies, other than by passing a whole medium.
spec fn Archive.involves(self, event: Event, title: Str) -> Bool {
  match event {
    :title(_, _) | :medium(_, _, _) | :moved(_, _) | :passed(:all_on(_)) => false
    :ingested(name, _) => name == title
    :copied(name, _) | :passed(:one(name)) | :failed(:one(name)) => name.title == title
    :passed_except(_, names) => any name in names { name.title == title }
    :migrated(medium, _) | :lost(medium) => @reaches(:all_on(medium), title)
    :failed(:all_on(medium)) => @reaches(:all_on(medium), title)
      or (@media.get(medium) is some(found) and any id in found.departed { id.title == title })
    :discarded(targets) => any target in targets { @reaches(target, title) }
  }
}

spec fn Batch.is_ready_for(self, event: Event) -> Bool {
  every title: Text {
    if @archive.involves(event, title) { @is_caught_up(title) }
  }
}

// A check changes no copy's medium or fate, and so no copy's name.
proof fn names_the_same(a: Archive, b: Archive) {
  require a.has_same_places(b)
  claim every target: Target {
    every title: Text {
      every at: Int {
        b.is_named(target, title, at) == a.is_named(target, title, at)
      }
    }
  }
}

proof fn accepts_the_same(a: Archive, b: Archive, date: Date, event: Event) {
  require a.has_same_places(b), b.has_titles_of(a), (a.today <= date) == (b.today <= date)
  require identical(a.policy, b.policy), identical(a.media, b.media)
  claim b.accepts(date, event) == a.accepts(date, event)

  names_the_same(a, b)
}

// Catching up doesn't change which events are accepted.
proof fn gets_ready(batch: Batch, ready: Batch, date: Date, event: Event) {
  require batch.means_the_same(ready)
  claim ready.archive.accepts(date, event) == batch.archive.accepts(date, event)
  claim every was: Archive {
    if batch.stands_for(was) and was.today <= date {
      ready.stands_for(was) and was.accepts(date, event) == batch.archive.accepts(date, event)
    }
  } by {
    accepts_the_same(batch.archive, was, date, event)
  }
}

proof fn catalog_ignores_missed_passes(
  a: Archive,
  b: Archive,
  date: Date,
  event: Event,
  now: Archive,
) {
  require a.differs_only_in_copies(b), b.is_catalog_after(date, event, now)
  claim a.is_catalog_after(date, event, now)
}

// With the right catalog and the right outcome, a Batch has all that `leads_to` asks.
proof fn keeps_the_promise(batch: Batch, date: Date, event: Event, after: Batch) {
  require batch.archive.accepts(date, event), batch.gives_right_outcome(date, event, after)
  require batch.archive.is_catalog_after(date, event, after.archive)
  claim every was: Archive {
    every now: Archive {
      if batch.stands_for(was)
          and was.today <= date
          and after.stands_for(now)
          and now.today == date {
        was.leads_to(date, event, now)
      }
    }
  } by {
    accepts_the_same(batch.archive, was, date, event)
    names_the_same(batch.archive, was)
    names_the_same(after.archive, now)
    prove was.is_catalog_after(date, event, now)
    prove every title: Text { was.is_outcome(date, event, title, now.copies(title)) }
    outcome_trusts_rightly(was, date, event, now)
  }
}

// The titles that the event involves have caught up, and it does nothing to the others.
proof fn is_right_at_once(batch: Batch, date: Date, event: Event, now: Batch) {
  spec archive = batch.archive

  require batch.is_ready_for(event), passed_medium(event) is none, archive.accepts(date, event)
  require identical(now.last_passes, batch.last_passes), identical(now.passed, batch.passed)
  require identical(now.passes_seen, batch.passes_seen), now.archive.keeps_title_positions(archive)
  require every title: Text {
    archive.is_outcome(date, event, title, now.archive.copies(title))
  }

  require archive.are_breaches_after(date, event, now.archive.breaches)

  claim batch.gives_right_outcome(date, event, now)

  prove every was: Archive {
    if batch.stands_for(was) and was.today <= date { now.has_outcome_of(was, date, event) }
  } by {
    accepts_the_same(archive, was, date, event)
    prove every title: Text { was.is_outcome(date, event, title, now.copies(title)) } by {
      if archive.involves(event, title) {
        prove was.copies(title) == archive.copies(title)
        prove now.copies(title) == now.archive.copies(title)
        has_same_outcome(archive, was, date, event, title, now.copies(title))
      } else {
        // The event leaves this title alone, whether or not it has had its passes.
        is_left_alone(archive, date, event, title, now.archive.copies(title))
        is_left_alone(was, date, event, title, now.copies(title))
      }
    }

    if event is :discarded(targets) { has_same_breaches(batch, was, date, targets) }
  }
}

proof fn has_same_breaches(batch: Batch, was: Archive, date: Date, targets: [Target]) {
  require batch.stands_for(was), batch.is_ready_for(:discarded(targets))
  claim every title: Text {
    was.would_be_short(targets, title, date) == batch.archive.would_be_short(targets, title, date)
  } by {
    if batch.archive.involves(:discarded(targets), title) {
      prove was.copies(title) == batch.archive.copies(title)
      prove was.copies_without(targets, title) == batch.archive.copies_without(targets, title)
    } else {
      prove not was.is_touched(targets, title) and not batch.archive.is_touched(targets, title)
    }
  }
}

proof fn has_same_outcome(
  a: Archive,
  b: Archive,
  date: Date,
  event: Event,
  title: Str,
  now: [Replica],
) {
  require identical(a.media, b.media), a.copies(title) == b.copies(title)
  claim a.is_outcome(date, event, title, now) == b.is_outcome(date, event, title, now)
}

proof fn is_left_alone(archive: Archive, date: Date, event: Event, title: Str, now: [Replica]) {
  require archive.accepts(date, event),
    passed_medium(event) is none,
    not archive.involves(event, title)
  claim archive.is_outcome(date, event, title, now) == (now == archive.copies(title))

  was = archive.copies(title)
  if event is :failed(target) {
    prove every at in 0..was.size { not archive.is_blamed(target, title, at) }
    casts_no_doubt(was, now)
  }

  if event is :migrated(from, _) {
    prove every at: Int { not archive.is_named(:all_on(from), title, at) }
    prove if now.size > was.size and now[was.size].source is some(at) {
      not archive.is_named(:all_on(from), title, at)
    }
  }
}

// Whether each of these copies that inherits doubt is already suspect or damaged.
spec fn has_spread_doubt(copies: [Replica]) -> Bool {
  every at, replica in copies {
    (if replica.source is some(source) { source < at })
      and if inherits_doubt(copies, at) { replica.condition != :sound }
  }
}

// If none of a title's copies fails, none becomes suspect, since doubt has to start somewhere.
proof fn casts_no_doubt(was: [Replica], now: [Replica]) {
  require has_spread_doubt(was)
  claim (now == was)
    == (now.size == was.size and every at, replica in was {
      now[at] == after_failure(replica, false, inherits_doubt(now, at))
    })

  if now.size == was.size and every at, replica in was {
    now[at] == after_failure(replica, false, inherits_doubt(now, at))
  } {
    starts_the_same(was, now, was.size)
  }
}

proof fn starts_the_same(was: [Replica], now: [Replica], count: Int) {
  require has_spread_doubt(was), 0 <= count <= was.size, now.size == was.size
  require every at, replica in was {
    now[at] == after_failure(replica, false, inherits_doubt(now, at))
  }

  claim every at in 0..count { now[at] == was[at] }

  if count > 0 { starts_the_same(was, now, count - 1) }
}

// A medium's later pass overrides an earlier one.
proof fn is_right_after_pass(batch: Batch, date: Date, medium: Str, now: Batch) {
  require batch.has_noted_pass(date, medium, now), batch.archive.due(medium, date) is not none
  claim batch.gives_right_outcome(date, :passed(:all_on(medium)), now)
}

// The pass is `noted`, the named titles have then `passed`, and `now` their bad files are damaged.
proof fn is_right_after_pass_except(
  batch: Batch,
  date: Date,
  medium: Str,
  names: [CopyName],
  failed: Set<CopyId>,
  noted: Batch,
  passed: Batch,
  now: Batch,
) {
  spec event = Event.passed_except(medium, names)

  require batch.is_ready_for(event), batch.archive.accepts(date, event)
  require every id: CopyId {
    failed.has(id) == batch.archive.is_excepted(names, id.title, id.at)
  }

  require batch.has_noted_pass(date, medium, noted), noted.has_same_passes(passed)
  require every title: Text {
    if batch.archive.involves(event, title) {
      noted.has_caught_up(title, failed, passed)
    } else {
      noted.has_left_alone(title, passed)
    }
  }

  require passed.archive.is_after_damaging(failed.keys(), now.archive)
  require passed.has_same_passes(now), identical(now.passes_seen, passed.passes_seen)

  claim batch.gives_right_outcome(date, event, now)

  due = batch.archive.due(medium, date) else return
  is_right_after_pass(batch, date, medium, noted)
  prove every was: Archive {
    if batch.stands_for(was) and was.today <= date { now.has_outcome_of(was, date, event) }
  } by {
    names_the_same(batch.archive, was)
    prove was.due(medium, date) == due
    prove every id: CopyId { failed.has(id) == was.is_excepted(names, id.title, id.at) }
    prove every title: Text {
      was.is_after_pass_except(medium, names, due, title, now.copies(title))
    } by {
      prove was.is_after_pass(:all_on(medium), [], due, title, noted.copies(title))
      if batch.archive.involves(event, title) {
        prove was.copies(title) == batch.archive.copies(title)
        prove now.copies(title) == now.archive.copies(title)
        has_bad_files(was, medium, names, failed, due, title, noted, passed, now.archive)
      } else {
        prove every at: Int { not was.is_excepted(names, title, at) }
        keeps_other_title(passed.archive, failed.keys(), title, now.archive)
        prove now.archive.copies(title) == noted.archive.copies(title)
        prove now.copies(title) == noted.copies(title)
        has_no_bad_file(was, medium, names, due, title, now.copies(title))
      }
    }
  }
}

proof fn has_bad_files(
  was: Archive,
  medium: Str,
  names: [CopyName],
  failed: Set<CopyId>,
  due: Date,
  title: Str,
  noted: Batch,
  passed: Batch,
  now: Archive,
) {
  require every id: CopyId { failed.has(id) == was.is_excepted(names, id.title, id.at) }
  require was.is_after_pass(:all_on(medium), [], due, title, noted.copies(title))
  require was.copies(title) == noted.archive.copies(title),
    noted.has_caught_up(title, failed, passed)
  require passed.archive.copies(title).size == was.copies(title).size
  require passed.archive.is_after_damaging(failed.keys(), now)
  claim was.is_after_pass_except(medium, names, due, title, now.copies(title))

  prove was.is_after_pass(:all_on(medium), failed.keys(), due, title, passed.archive.copies(title))
}

proof fn keeps_other_title(was: Archive, failed: [CopyId], title: Str, now: Archive) {
  require was.is_after_damaging(failed, now), every id in failed { id.title != title }
  claim now.copies(title) == was.copies(title)

  casts_no_doubt(was.copies(title), now.copies(title))
}

proof fn has_no_bad_file(
  was: Archive,
  medium: Str,
  names: [CopyName],
  due: Date,
  title: Str,
  now: [Replica],
) {
  require every at: Int { not was.is_excepted(names, title, at) }
  require was.is_after_pass(:all_on(medium), [], due, title, now)
  claim was.is_after_pass_except(medium, names, due, title, now)
}
