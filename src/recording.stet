// Records events, one at a time. event_spec.stet says what each has to do.
part of archive

// Records something that has happened. If it's rejected, the archive stays as it was.
pub fn Archive.record(edit self, date: Date, event: Event) {
  spec before = old self
  claim succeeds == before.accepts(date, event)
  claim if succeeds { before.leads_to(date, event, self) } else { identical(self, before) }
  claim @keeps_title_positions(before)

  @check_order(date)
  match event {
    :title(name, class) => @add_title(name, class)
    :medium(name, kind, site) => @add_medium(name, kind, site)
    :ingested(title, medium) => @ingest(date, title, medium)
    :copied(source, to) => @duplicate(date, :one(source), to)
    :passed(target) => @record_pass(date, target, skipped: Set())
    :passed_except(medium, failed) => @record_pass_except(date, medium, failed)
    :failed(target) => @record_failure(target)
    :moved(medium, site) => @move(medium, site)
    :migrated(from, to) => @migrate(date, from, to)
    :lost(medium) => @lose(medium)
    :discarded(targets) => @record_discard(date, targets)
  }

  @today = date

  // The parts of `leads_to` are proved one at a time, as that's much quicker than all at once.
  prove every name: Text { @titles.get(name)?.class == before.class_after(event, name) }
  prove every name: Text { before.is_medium_after(event, name, @media.get(name)) }
  prove before.adds_departures(passed_medium(event), self)
  prove before.is_catalog_after(date, event, self)
  prove before.are_breaches_after(date, event, @breaches)
  prove every title: Text { before.is_outcome(date, event, title, @copies(title)) }
  proof outcome_trusts_rightly(before, date, event, self)
}

fn Archive.add_title(edit self, name: Str, class: Str) {
  if @titles.has(name) { fail Problem.duplicate(:title, name) }
  rule = @policy.classes.get(class) else fail Problem.unknown(:class, class)
  @titles[name] = Title { class, rule, lineage: Lineage() }
}

fn Archive.add_medium(edit self, name: Str, kind: Str, site: Str) {
  if @media.has(name) { fail Problem.duplicate(:medium, name) }
  check_every = @policy.check_every_days.get(kind) else fail Problem.unknown(:kind, kind)
  @check_site(site)
  @media[name] = Medium { site, check_every }
}

fn Archive.ingest(edit self, date: Date, title: Str, medium: Str) {
  _ = @title(title)
  due = @medium(medium).next_check(date)
  @titles[title].lineage.ingest(medium, due, @media[medium].has_failed)
  @media[medium].titles.add(title)
}

fn Archive.duplicate(edit self, date: Date, sources: Target, to: Str) {
  spec before = old self
  claim succeeds == (before.holds(sources) and before.due(to, date) is not none)
  claim if succeeds { @has_titles_of(before) } else { identical(self, before) }
  claim if succeeds { before.adds_departures(none, self) }
  claim if succeeds and before.due(to, date) is some(day) {
    every title: Text {
      before.is_after_copying(sources, to, day, title, @copies(title))
    }
  }

  due = @medium(to).next_check(date)
  ids = @find_held(sources)
  for done, source in ids {
    invariant every title: Text { before.copies(title).is_prefix_of(@copies(title)) }
    invariant every title: Text {
      every new in before.copies(title).size..@copies(title).size {
        @copies(title)[new].source is some(from)
          and ids[..done].has(CopyId { title, at: from })
          and from < before.copies(title).size
          and @copies(title)[new]
            .is_new_copy_of(before.copies(title)[from], to, due, before.has_failed(to))
      }
    }

    invariant every title: Text {
      every new in before.copies(title).size..@copies(title).size {
        every other in before.copies(title).size..new {
          @copies(title)[other].source != @copies(title)[new].source
        }
      }
    }

    invariant every id in ids[..done] {
      any new in before.copies(id.title).size..@copies(id.title).size {
        @copies(id.title)[new].source == id.at
      }
    }

    @titles[source.title].lineage.duplicate(source.at, to, due, @media[to].has_failed)
    @media[to].titles.add(source.title)
  }
}

fn Archive.record_pass(edit self, date: Date, target: Target, skipped: Set<CopyId>) {
  spec before = old self
  claim succeeds == (before.holds(target) and before.due(target.medium(), date) is not none)
  claim if succeeds { @has_titles_of(before) } else { identical(self, before) }
  claim if succeeds { before.adds_departures(passed_medium(:passed(target)), self) }
  claim if succeeds {
    every name: Text {
      before.is_medium_after(:passed(target), name, @media.get(name))
    }
  }

  claim if succeeds and before.due(target.medium(), date) is some(day) {
    every title: Text {
      before.is_after_pass(target, skipped.keys(), day, title, @copies(title))
    }
  }

  due = @medium(target.medium()).next_check(date)
  ids = @find_held(target)
  for done, id in ids {
    invariant every title: Text {
      was = before.copies(title)
      @copies(title).size == was.size and every at, replica in was {
        if ids[..done].has(CopyId { title, at })
            and not skipped.has(CopyId { title, at })
            and (target is :one(_) or replica.condition != :damaged) {
          @copies(title)[at].is_renewal_of(replica, due, was.size)
        } else {
          @copies(title)[at] == replica
        }
      }
    }

    if skipped.has(id) { continue }
    edit lineage = @titles[id.title].lineage

    // A routine check of a whole tape mustn't quietly overrule a known failure.
    if target is :all_on(_) and lineage.copies[id.at].condition is :damaged { continue }
    lineage.record_pass(id.at, due)
  }

  if target is :all_on(medium) { @media[medium].record_pass() }
}

fn Medium.record_pass(edit self) {
  @departed.clear()
  @has_failed = false
}

fn Archive.record_pass_except(edit self, date: Date, medium: Str, names: [CopyName]) {
  spec before = old self
  claim succeeds == (before.can_except(medium, names) and before.due(medium, date) is not none)
  claim if succeeds { @has_titles_of(before) } else { identical(self, before) }
  claim if succeeds { before.adds_departures(medium, self) }
  claim if succeeds {
    every name: Text {
      before.is_medium_after(:passed_except(medium, names), name, @media.get(name))
    }
  }

  claim if succeeds and before.due(medium, date) is some(day) {
    every title: Text {
      before.is_after_pass_except(medium, names, day, title, @copies(title))
    }
  }

  failed = @find_excepted(medium, names)

  // The bad copies get no pass, since that would vouch for the copies already made from them. The
  // good ones get theirs first, so that doubt stops at them.
  @record_pass(date, :all_on(medium), skipped: failed)

  // Saying this in terms of the names spares the prover its longer search.
  prove every title: Text {
    every at, replica in before.copies(title) {
      if before.is_named(:all_on(medium), title, at)
          and not before.is_excepted(names, title, at)
          and replica.condition != :damaged {
        before.due(medium, date) is some(due)
          and @copies(title)[at].is_renewal_of(replica, due, before.copies(title).size)
      } else {
        @copies(title)[at] == replica
      }
    }
  }

  @damage_copies(failed.keys())
}

fn Archive.record_failure(edit self, target: Target) {
  spec before = old self
  claim succeeds == any id: CopyId { before.is_blamed(target, id.title, id.at) }
  claim if succeeds { @has_titles_of(before) } else { identical(self, before) }
  claim if succeeds { before.adds_departures(none, self) }
  claim if succeeds {
    every title: Text { before.is_after_failure(target, title, @copies(title)) }
  }

  failed = @find_blamed(target)
  @damage_copies(failed)
  if target is :all_on(medium) {
    prove every title: Text {
      every at, replica in @copies(title) {
        if replica.medium == medium and replica.fate is :held {
          failed.has(CopyId { title, at }) and replica.condition is :damaged
        }
      }
    }

    @media[medium].has_failed = true
  }
}

// Marks these copies as damaged, and casts doubt on those that may share their damage.
fn Archive.damage_copies(edit self, failed: [CopyId]) {
  spec before = old self
  claim before.is_after_damaging(failed, self) and @has_titles_of(before)

  for done, id in failed {
    invariant before.is_after_damaging(failed[..done], self)

    @titles[id.title].lineage.record_failure(id.at)
  }
}

fn Archive.move(edit self, medium: Str, site: Str) {
  _ = @medium(medium)
  @check_site(site)
  @media[medium].site = site
}

fn Archive.migrate(edit self, date: Date, from: Str, to: Str) {
  if from == to { fail Problem.migrated_to_itself(from) }
  @duplicate(date, :all_on(from), to)
}

fn Archive.lose(edit self, medium: Str) {
  spec before = old self
  claim succeeds == before.has_medium(medium)
  claim if succeeds { @has_titles_of(before) } else { identical(self, before) }
  claim if succeeds { before.adds_departures(none, self) }
  claim if succeeds {
    every title: Text { before.is_after_loss(medium, title, @copies(title)) }
  }

  @remove_copies(@held_on(medium), :lost)
  @media[medium].is_lost = true
}

// Every copy that is lost or discarded goes through here, so that its medium hears of it too.
fn Archive.remove_copies(edit self, ids: [CopyId], fate: Fate) {
  proved require fate != :held
  proved require every id in ids { @copies(id.title).get(id.at)?.fate == :held }

  spec before = old self
  claim before.is_after_removing(ids, fate, self)

  for done, id in ids {
    invariant before.is_after_removing(ids[..done], fate, self)

    edit lineage = @titles[id.title].lineage
    lineage.set_fate(id.at, fate)
    name = lineage.copies[id.at].medium
    edit medium = @media[name]
    medium.departed.push(id)
    if not lineage.is_on(name) { medium.titles.swap_remove(id.title) }
  }
}
