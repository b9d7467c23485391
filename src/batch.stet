// Records a long run of events, such as a whole log. `Archive.record` renews every copy on a medium
// each time that passes, which is too slow for years of routine checks. A Batch only notes the
// pass. A title catches up with the passes that it has missed just before an event involves it, or
// at the end, and then only each medium's last pass matters.
part of archive

// A pass of a whole medium: its index among all of them, and when the next check is due.
data Pass { at: Size, due: Date }

pub type Batch {
  archive: Archive,                      // up to date, but for the passes that titles have missed
  passed: List<Text> = [],               // the medium of each pass
  last_passes: Map<Text, Pass> = Map(),  // by medium
  // How many passes there were when each title last caught up. It goes by the title's position, as
  // a second map of all the titles would slow down every event. See `keeps_title_positions`.
  passes_seen: List<Size> = [],
}
  claim every medium, pass in @last_passes { @passed.get(pass.at) == medium }
  claim every at, medium in @passed {
    @archive.media.has(medium) and @last_passes.get(medium) is some(pass) and pass.at >= at
  }
  claim every seen in @passes_seen { seen <= @passed.size }

pub fn Batch.new(take archive: Archive) -> Batch {
  claim result.stands_for(old archive)

  Batch { archive }
}

// Makes the same promise as `Archive.record`, of the archives that it stands for before and after.
// `finish` shows that it always stands for one.
pub fn Batch.record(edit self, date: Date, event: Event) {
  spec before = old self
  claim every was: Archive {
    if before.stands_for(was) and was.today <= date {
      succeeds == was.accepts(date, event) and every now: Archive {
        if succeeds and @stands_for(now) and now.today == date { was.leads_to(date, event, now) }
      }
    }
  }

  claim if fails { before.means_the_same(self) }

  // A missed pass has no bearing on these parts of the promise, so they hold before catching up.
  claim succeeds == before.so_far().accepts(date, event)
  claim if succeeds { before.so_far().is_catalog_after(date, event, @so_far()) }

  if not @passed.is_empty() { @catch_up_all(@archive.titles_in(event), skipped: Set()) }
  spec ready = self
  proof gets_ready(before, ready, date, event)
  match event {
    :passed(:all_on(medium)) => @record_pass(date, medium)
    :passed_except(medium, names) => @record_pass_except(date, medium, names)
    else => @record_at_once(date, event)
  }

  proof catalog_ignores_missed_passes(before.archive, ready.archive, date, event, @archive)
  proof keeps_the_promise(before, date, event, self)
}

// The archive, with every event's effects.
pub fn Batch.finish(take self) -> Archive {
  spec before = old self
  claim before.stands_for(result) and result.today == before.so_far().today

  media = @last_passes.keys()
  for done, medium in media {
    invariant before.means_the_same(self)
    invariant every earlier in media[..done] {
      every title: Text {
        if before.archive.reaches(:all_on(earlier), title) { @is_caught_up(title) }
      }
    }

    @catch_up_all(@archive.titles_on(medium), skipped: Set())
  }

  prove every title: Text { @archive.copies(title) == @copies(title) }

  @archive
}

fn Batch.record_at_once(edit self, date: Date, event: Event) {
  spec before = old self
  proved require passed_medium(event) is none and before.is_ready_for(event)
  claim succeeds == before.archive.accepts(date, event)
  claim if fails { identical(self, before) }
  claim if succeeds { before.archive.is_catalog_after(date, event, @archive) }
  claim if succeeds { before.gives_right_outcome(date, event, self) }

  @archive.record(date, event)
  proof is_right_at_once(before, date, event, self)
}

fn Batch.record_pass(edit self, date: Date, medium: Str) {
  spec before = old self
  spec event = Event.passed(:all_on(medium))
  claim succeeds == before.archive.accepts(date, event)
  claim if fails { identical(self, before) }
  claim if succeeds { before.archive.is_catalog_after(date, event, @archive) }
  claim if succeeds { before.has_noted_pass(date, medium, self) }
  claim if succeeds { before.gives_right_outcome(date, event, self) }

  @archive.check_order(date)
  due = @archive.medium(medium).next_check(date)
  @archive.check_not_empty(medium)
  @archive.media[medium].record_pass()
  @archive.today = date
  @last_passes[medium] = Pass { at: @passed.size, due }
  @passed.push(medium)
  proof is_right_after_pass(before, date, medium, self)
}

// As in `Archive.record_pass_except`, the good copies get their pass before any doubt is cast.
fn Batch.record_pass_except(edit self, date: Date, medium: Str, names: [CopyName]) {
  spec before = old self
  spec event = Event.passed_except(medium, names)
  proved require before.is_ready_for(event)
  claim succeeds == before.archive.accepts(date, event)
  claim if fails { identical(self, before) }
  claim if succeeds { before.archive.is_catalog_after(date, event, @archive) }
  claim if succeeds { before.gives_right_outcome(date, event, self) }

  @archive.check_order(date)
  failed = @archive.find_excepted(medium, names)
  @record_pass(date, medium)
  spec noted = self
  @catch_up_all(names.map(name => name.title), skipped: failed)
  spec passed = self
  @archive.damage_copies(failed.keys())
  prove every title: Text {
    if before.archive.involves(event, title) {
      noted.has_caught_up(title, failed, passed)
    } else {
      noted.has_left_alone(title, passed)
    }
  }

  prove noted.archive.differs_only_in_copies(@archive)
  proof is_right_after_pass_except(before, date, medium, names, failed, noted, passed, self)
}

fn Batch.catch_up_all(edit self, titles: [Text], skipped: Set<CopyId>) {
  spec before = old self
  claim before.has_same_passes(self)
  claim every title: Text {
    if titles.has(title) {
      before.has_caught_up(title, skipped, self)
    } else {
      before.has_left_alone(title, self)
    }
  }

  // A skipped copy loses its passes for good, but otherwise catching up changes no answer.
  claim if skipped.is_empty() { before.means_the_same(self) }

  for done, title in titles {
    invariant before.has_same_passes(self)
    invariant every other: Text {
      if titles[..done].has(other) {
        before.has_caught_up(other, skipped, self)
      } else {
        before.has_left_alone(other, self)
      }
    }

    @catch_up(title, skipped)
  }
}

// Gives a title's copies the passes that they've missed, apart from the `skipped` copies.
fn Batch.catch_up(edit self, title: Str, skipped: Set<CopyId>) {
  spec before = old self
  spec was = before.archive.copies(title)
  claim before.has_same_passes(self) and before.has_caught_up(title, skipped, self)
  claim every other: Text { other == title or before.has_left_alone(other, self) }

  position = @archive.titles.position(title) else return
  @passes_seen.grow_to(position + 1, 0)
  seen = replace(edit @passes_seen[position], @passed.size)
  if seen == @passed.size { return }
  missed = @passes_since(seen, title, @archive.titles.value_at(position).lineage.copies)
  if missed.is_empty() { return }
  edit lineage = @archive.titles.value_at(position).lineage
  for at in 0..lineage.copies.size {
    invariant lineage.copies.size == was.size and every other, replica in was {
      lineage.copies[other]
        == if other >= at or skipped.has(CopyId { title, at: other }) {
          replica
        } else {
          before.copies(title)[other]
        }
    }

    invariant every name: Text { has_copy_on(lineage.copies, name) == has_copy_on(was, name) }

    replica = lineage.copies[at]
    due = missed.get(replica.medium) else continue
    if replica.fate is not :held or replica.condition is :damaged { continue }

    // `is_empty` is only for speed. It's nearly always true, and a CopyId copies the title's name.
    if skipped.is_empty() or not skipped.has(CopyId { title, at }) { lineage.record_pass(at, due) }
  }
}

// When each of a title's media is next due, if it has passed since there were `seen` passes. A
// title may be on every tape, or have missed years of checks, so this searches the shorter list.
fn Batch.passes_since(self, seen: Size, title: Str, copies: [Replica]) -> Map<Text, Date> {
  proved require seen <= @passed.size and copies == @archive.copies(title)
  claim every replica in copies {
    if replica.fate is :held {
      result.get(replica.medium) == @due_since(seen, replica.medium)
    }
  }

  var found = Map<Text, Date>()
  if @passed.size - seen < copies.size {
    media = @passed[seen..]
    for done, medium in media {
      invariant every name: Text {
        found.get(name)
          == if media[..done].has(name) and @archive.reaches(:all_on(name), title) {
            @due_since(seen, name)
          } else {
            none
          }
      }

      if @archive.media[medium].titles.has(title) { found[medium] = @last_passes[medium].due }
    }
  } else {
    for replica in copies {
      if @last_passes.get(replica.medium) is some(pass) and pass.at >= seen {
        found[replica.medium] = pass.due
      }
    }
  }

  found
}

// The titles whose copies an event may read or change, other than by passing a whole medium.
fn Archive.titles_in(self, event: Event) -> List<Text> {
  claim every title: Text {
    if @involves(event, title) { result.has(title) }
  }

  match event {
    :title(_, _) | :medium(_, _, _) | :moved(_, _) | :passed(:all_on(_)) => []
    :ingested(title, _) => [title]
    :copied(name, _) | :passed(:one(name)) | :failed(:one(name)) => [name.title]
    :passed_except(_, names) => names.map(name => name.title)
    :migrated(medium, _) | :lost(medium) => @titles_on(medium)
    :failed(:all_on(medium)) =>
      @titles_on(medium) + (@media.get(medium)?.departed.map(id => id.title) else [])
    :discarded(targets) => targets.flat_map(target => match target {
      :one(name) => [name.title]
      :all_on(medium) => @titles_on(medium)
    })
  }
}

fn Archive.titles_on(self, medium: Str) -> List<Text> {
  claim every title: Text { result.has(title) == @reaches(:all_on(medium), title) }

  @media.get(medium)?.titles.keys() else []
}
