// What is promised of an event. `Archive.record` and `Batch.record` both claim that they take just
// the events that an archive `accepts`, and that each `leads_to` the archive that they then hold.
// `self` is always the archive before the event, and `now` is what there is after it.
part of archive

pub spec fn Archive.accepts(self, date: Date, event: Event) -> Bool {
  date >= @today and match event {
    :title(name, class) => not @titles.has(name) and @policy.classes.has(class)
    :medium(name, kind, site) =>
      not @media.has(name) and @policy.check_every_days.has(kind) and @policy.sites.has(site)
    :ingested(title, medium) => @titles.has(title) and @due(medium, date) is not none
    :copied(source, to) => @holds(:one(source)) and @due(to, date) is not none
    :passed(target) => @holds(target) and @due(target.medium(), date) is not none
    :passed_except(medium, names) => @can_except(medium, names) and @due(medium, date) is not none
    :failed(target) => any id: CopyId { @is_blamed(target, id.title, id.at) }
    :moved(medium, site) => @has_medium(medium) and @policy.sites.has(site)
    :migrated(from, to) => from != to and @holds(:all_on(from)) and @due(to, date) is not none
    :lost(medium) => @has_medium(medium)
    :discarded(targets) => every target in targets { @holds(target) }
  }
}

// Whether `now` is this archive after an event that it accepts.
pub spec fn Archive.leads_to(self, date: Date, event: Event, now: Archive) -> Bool {
  @is_catalog_after(date, event, now)
    and @are_breaches_after(date, event, now.breaches)
    and (every title: Text { @is_outcome(date, event, title, now.copies(title)) })
    and every title: Text { @trusts_rightly(date, event, title, now.copies(title)) }
}

// The catalog is all that doesn't depend on which copies are trusted: the date, the policy, each
// title's class, and the media.
pub spec fn Archive.is_catalog_after(self, date: Date, event: Event, now: Archive) -> Bool {
  now.today == date
    and identical(now.policy, @policy)
    and @adds_departures(passed_medium(event), now)
    and every name: Text {
      now.titles.get(name)?.class == @class_after(event, name)
        and @is_medium_after(event, name, now.media.get(name))
    }
}

pub spec fn Archive.are_breaches_after(self, date: Date, event: Event, now: [Breach]) -> Bool {
  if event is :discarded(targets) { @adds_breaches(date, targets, now) } else { now == @breaches }
}

// Whether these name some of the copies that a medium holds, but not all of them, and nothing else.
pub spec fn Archive.can_except(self, medium: Str, names: [CopyName]) -> Bool {
  names.size > 0
    and (every name in names { name.medium == medium and @holds(:one(name)) })
    and any id: CopyId {
      @is_named(:all_on(medium), id.title, id.at) and not @is_excepted(names, id.title, id.at)
    }
}

pub spec fn Archive.has_medium(self, name: Str) -> Bool {
  @media.get(name) is some(medium) and not medium.is_lost
}

pub spec fn Archive.has_failed(self, name: Str) -> Bool {
  @media.get(name) is some(medium) and medium.has_failed
}

// When a copy on this medium is due, if it's written or checked on that date. It's none if the
// medium can't be used.
pub spec fn Archive.due(self, name: Str, date: Date) -> Date? {
  claim if result is some(day) { date < day }

  medium = @media.get(name) else return none
  if medium.is_lost { none } else { date.plus_days(medium.check_every) }
}

// Whether `now` is just what the event makes of this title's copies.
pub spec fn Archive.is_outcome(self, date: Date, event: Event, title: Str, now: [Replica]) -> Bool {
  match event {
    :title(_, _) | :medium(_, _, _) | :moved(_, _) => now == @copies(title)
    :ingested(name, medium) => if name == title {
      condition: Condition = if @has_failed(medium) { :suspect } else { :sound }
      @due(medium, date) is some(due)
        and now == @copies(title) + [Replica { medium, trusted_through: due, condition }]
    } else {
      now == @copies(title)
    }
    :copied(source, to) =>
      @due(to, date) is some(due) and @is_after_copying(:one(source), to, due, title, now)
    :migrated(from, to) =>
      @due(to, date) is some(due) and @is_after_copying(:all_on(from), to, due, title, now)
    :passed(target) =>
      @due(target.medium(), date) is some(due) and @is_after_pass(target, [], due, title, now)
    :passed_except(medium, names) =>
      @due(medium, date) is some(due) and @is_after_pass_except(medium, names, due, title, now)
    :failed(target) => @is_after_failure(target, title, now)
    :lost(medium) => @is_after_loss(medium, title, now)
    :discarded(targets) => now == @copies_without(targets, title)
  }
}

// The old copies stay as they were, and each one that's named is copied just once.
pub spec fn Archive.is_after_copying(
  self,
  sources: Target,
  to: Str,
  due: Date,
  title: Str,
  now: [Replica],
) -> Bool {
  was = @copies(title)
  was.is_prefix_of(now)
    and (every new in was.size..now.size {
      now[new].source is some(from)
        and @is_named(sources, title, from)
        and now[new].is_new_copy_of(was[from], to, due, @has_failed(to))
        and every other in was.size..new { now[other].source != from }
    })
    and every from in 0..was.size {
      if @is_named(sources, title, from) {
        any new in was.size..now.size { now[new].source == from }
      }
    }
}

// The named copies that aren't skipped are trusted until they're due, except that a whole medium's
// pass leaves a damaged copy alone.
pub spec fn Archive.is_after_pass(
  self,
  target: Target,
  skipped: [CopyId],
  due: Date,
  title: Str,
  now: [Replica],
) -> Bool {
  was = @copies(title)
  now.size == was.size and every at, replica in was {
    if @is_named(target, title, at)
        and not skipped.has(CopyId { title, at })
        and (target is :one(_) or replica.condition != :damaged) {
      now[at].is_renewal_of(replica, due, was.size)
    } else {
      now[at] == replica
    }
  }
}

// The medium's other undamaged copies pass. The excepted ones are damaged, with no new pass, and
// those that may share their damage are suspect.
pub spec fn Archive.is_after_pass_except(
  self,
  medium: Str,
  names: [CopyName],
  due: Date,
  title: Str,
  now: [Replica],
) -> Bool {
  was = @copies(title)
  now.size == was.size and every at, replica in was {
    has_failed = @is_excepted(names, title, at)
    if @is_named(:all_on(medium), title, at) and not has_failed and replica.condition != :damaged {
      now[at].is_renewal_of(replica, due, was.size)
    } else {
      now[at] == after_failure(replica, has_failed, inherits_doubt(now, at))
    }
  }
}

// The blamed copies are damaged, and those that may share their damage are suspect.
pub spec fn Archive.is_after_failure(self, target: Target, title: Str, now: [Replica]) -> Bool {
  was = @copies(title)
  now.size == was.size and every at, replica in was {
    now[at] == after_failure(replica, @is_blamed(target, title, at), inherits_doubt(now, at))
  }
}

// Whether just these copies have become damaged, and just those in doubt have become suspect.
spec fn Archive.is_after_damaging(self, failed: [CopyId], after: Archive) -> Bool {
  every title: Text {
    now = after.copies(title)
    now.size == @copies(title).size and every at, replica in @copies(title) {
      now[at] == after_failure(replica, failed.has(CopyId { title, at }), inherits_doubt(now, at))
    }
  }
}

pub spec fn after_failure(replica: Replica, has_failed: Bool, is_in_doubt: Bool) -> Replica {
  if has_failed { return Replica { ..replica, condition: :damaged } }
  if is_in_doubt and replica.condition is :sound {
    Replica { ..replica, condition: :suspect }
  } else {
    replica
  }
}

pub spec fn Archive.is_after_loss(self, medium: Str, title: Str, now: [Replica]) -> Bool {
  was = @copies(title)
  now.size == was.size and every at, replica in was {
    now[at]
      == if replica.medium == medium and replica.fate is :held {
        Replica { ..replica, fate: :lost }
      } else {
        replica
      }
  }
}

// Whether just these copies have met that fate, and their media remember them.
spec fn Archive.is_after_removing(self, ids: [CopyId], fate: Fate, after: Archive) -> Bool {
  after.has_titles_of(self)
    and after.has_media_of(self)
    and (every title: Text {
      after.copies(title).size == @copies(title).size and every at, replica in @copies(title) {
        after.copies(title)[at]
          == if ids.has(CopyId { title, at }) { Replica { ..replica, fate } } else { replica }
      }
    })
    and every name: Text {
      every id: CopyId {
        after.has_departed(name, id)
          == (@has_departed(name, id)
            or (ids.has(id) and @copies(id.title).get(id.at)?.medium == name))
      }
    }
}

// The class of a title that has been declared.
pub spec fn Archive.class_after(self, event: Event, title: Str) -> Text? {
  if event is :title(name, class) and name == title { return class }
  @titles.get(title)?.class
}

// Whether the same titles are there, each with the same class and position.
spec fn Archive.has_titles_of(self, other: Archive) -> Bool {
  @keeps_title_positions(other)
    and every name: Text { @titles.get(name)?.class == other.titles.get(name)?.class }
}

// Whether each of the other's titles has the same position here. No answer depends on that, but a
// Batch finds a title in `passes_seen` by its position, so no step of an event may move one.
pub spec fn Archive.keeps_title_positions(self, other: Archive) -> Bool {
  every name: Text {
    if other.titles.has(name) { @titles.position(name) == other.titles.position(name) }
  }
}

// Whether the same media are at the same sites, with the same intervals, and the same ones lost
// or failed.
pub spec fn Archive.has_media_of(self, other: Archive) -> Bool {
  every name: Text {
    @media.get(name)?.site == other.media.get(name)?.site
      and @media.get(name)?.check_every == other.media.get(name)?.check_every
      and @media.get(name)?.is_lost == other.media.get(name)?.is_lost
      and @media.get(name)?.has_failed == other.media.get(name)?.has_failed
  }
}

// Whether each medium remembers the copies that have left it, and forgets them only if it `passed`.
pub spec fn Archive.adds_departures(self, passed: Str?, after: Archive) -> Bool {
  every name: Text {
    every id: CopyId {
      has_just_left = @is_named(:all_on(name), id.title, id.at)
        and not after.is_named(:all_on(name), id.title, id.at)
      after.has_departed(name, id)
        == (has_just_left or (@has_departed(name, id) and passed != name))
    }
  }
}

pub spec fn passed_medium(event: Event) -> Str? {
  if event is :passed(:all_on(medium)) | :passed_except(medium, _) { medium } else { none }
}

// Whether `now` is this medium after the event. Only a move changes its site, only a loss loses it,
// only a check of all of it fails or clears it, and it keeps the interval that the policy gives its
// kind.
pub spec fn Archive.is_medium_after(self, event: Event, name: Str, now: Medium?) -> Bool {
  if event is :medium(declared, kind, site) and declared == name {
    return now is some(medium)
      and medium.site == site
      and not medium.is_lost
      and not medium.has_failed
      and @policy.check_every_days.get(kind) == medium.check_every
  }

  was = @media.get(name) else return now is none
  now is some(medium)
    and medium.check_every == was.check_every
    and medium.site
      == (if event is :moved(moved, site) and moved == name { site } else { was.site })
    and medium.is_lost == (was.is_lost or (event is :lost(lost) and lost == name))
    and medium.has_failed == match event {
      :failed(:all_on(checked)) if checked == name => true
      :passed(:all_on(checked)) | :passed_except(checked, _) if checked == name => false
      else => was.has_failed
    }
}

// Whether `breaches` adds just one for each title that a logged discard left short on its own date.
pub spec fn Archive.adds_breaches(self, date: Date, targets: [Target], breaches: [Breach]) -> Bool {
  if not @breaches.is_prefix_of(breaches) { return false }
  added = breaches[@breaches.size..]
  added.all_distinct(breach => breach.title)
    and (every breach in added { breach.date == date })
    and every title: Text {
      @would_be_short(targets, title, date) == any breach in added { breach.title == title }
    }
}

// The harm that no event may do. This is worded apart from `is_outcome`, so that a mistake there
// can't hide it.
pub spec fn Archive.trusts_rightly(
  self,
  date: Date,
  event: Event,
  title: Str,
  now: [Replica],
) -> Bool {
  (every at, replica in now {
    if replica.is_trusted(date) { @explains_trust(date, event, title, at, replica) }
  })
    and if event is :passed_except(medium, names) {
      @trusts_just_good_files(medium, names, date, title, now)
    }
}

// Trust never comes from nowhere. A copy that has it after the event had it already, has just
// passed its own check, has just come from outside, or has just been made from a copy that has it.
pub spec fn Archive.explains_trust(
  self,
  date: Date,
  event: Event,
  title: Str,
  at: Int,
  replica: Replica,
) -> Bool {
  if @copies(title).get(at) is some(was) {
    return was.is_trusted(date) or match event {
      :passed(target) => @is_named(target, title, at)
      :passed_except(medium, names) =>
        @is_named(:all_on(medium), title, at) and not @is_excepted(names, title, at)
      else => false
    }
  }

  from = replica.source else return event is :ingested(_, _)
  @copies(title).get(from) is some(source) and source.is_trusted(date)
}

// After a reading, its bad files don't count, and nor does an unchecked copy that was made from one
// since it last passed. The medium's other undamaged copies do.
pub spec fn Archive.trusts_just_good_files(
  self,
  medium: Str,
  names: [CopyName],
  date: Date,
  title: Str,
  now: [Replica],
) -> Bool {
  was = @copies(title)
  now.size == was.size and every at, replica in was {
    if @is_excepted(names, title, at) {
      not now[at].is_trusted(date)
    } else if replica.medium == medium {
      now[at].is_trusted(date) == (replica.fate is :held and replica.condition != :damaged)
    } else if replica.source is some(from) and @is_excepted(names, title, from) {
      not now[at].is_trusted(date)
        or replica.copies_at_last_pass is not none
        or (was[from].copies_at_last_pass is some(count) and at < count)
    } else {
      true
    }
  }
}
