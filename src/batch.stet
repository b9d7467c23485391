// Records a long run of events, such as a whole log. `Archive.record` renews every copy on a medium
// each time that passes, which is too slow for years of routine checks. A Batch only notes the
// pass. A title catches up with the passes that it has missed just before an event involves it, or
// at the end, and then only each medium's last pass matters.
part of archive

// A pass of a whole medium: its index among all of them, and when the next check is due.
data Pass { at: Size, due: Date }

pub type Batch {
  archive: Archive,                      // up to date, but for the passes that titles have missed
  passed: List<Text> = [],               // the medium of each pass
  last_passes: Map<Text, Pass> = Map(),  // by medium
  passes_seen: Map<Text, Size> = Map(),  // how many there were when each title last caught up
}

pub fn Batch.new(take archive: Archive) -> Batch { Batch { archive } }

// Accepts the same events as `Archive.record`, to the same effect.
pub fn Batch.record(edit self, date: Date, event: Event) {
  if not @passed.is_empty() {
    for title in @archive.titles_in(event) { @catch_up(title, skipped: Set()) }
  }

  match event {
    :passed(:all_on(medium)) => @record_pass(date, medium)
    :passed_except(medium, names) => @record_pass_except(date, medium, names)
    else => @archive.record(date, event)
  }
}

// The archive, with every event's effects.
pub fn Batch.finish(take self) -> Archive {
  for medium in @last_passes.keys() {
    for title in @archive.media[medium].titles.keys() { @catch_up(title, skipped: Set()) }
  }

  @archive
}

fn Batch.record_pass(edit self, date: Date, medium: Str) {
  @archive.check_order(date)
  due = @archive.medium(medium).next_check(date)
  @archive.check_not_empty(medium)
  @archive.media[medium].record_pass()
  @archive.today = date
  @last_passes[medium] = Pass { at: @passed.size, due }
  @passed.push(medium)
}

fn Batch.record_pass_except(edit self, date: Date, medium: Str, names: [CopyName]) {
  @archive.check_order(date)
  failed = @archive.find_excepted(medium, names)
  @record_pass(date, medium)
  for name in names { @catch_up(name.title, skipped: failed) }

  @archive.damage_copies(failed.keys())
}

// Gives a title's copies the passes that they've missed, apart from the `skipped` copies.
fn Batch.catch_up(edit self, title: Str, skipped: Set<CopyId>) {
  seen = replace(edit @passes_seen.get_or_insert(title, 0), @passed.size)
  if seen == @passed.size { return }
  missed = @passes_since(seen, title)
  if missed.is_empty() { return }
  edit lineage = @archive.titles[title].lineage
  for at in 0..lineage.copies.size {
    replica = lineage.copies[at]
    due = missed.get(replica.medium) else continue
    if replica.fate is not :held or replica.condition is :damaged { continue }
    if skipped.is_empty() or not skipped.has(CopyId { title, at }) { lineage.record_pass(at, due) }
  }
}

// When each of a title's media is next due, if it has passed since there were `seen` passes. A
// title may be on every tape, or have missed years of checks, so this searches the shorter list.
fn Batch.passes_since(self, seen: Size, title: Str) -> Map<Text, Date> {
  var found = Map<Text, Date>()
  copies = (@archive.titles.get(title) else return found).lineage.copies
  if @passed.size - seen < copies.size {
    for medium in @passed[seen..] {
      if @archive.media[medium].titles.has(title) { found[medium] = @last_passes[medium].due }
    }
  } else {
    for replica in copies {
      if @last_passes.get(replica.medium) is some(pass) and pass.at >= seen {
        found[replica.medium] = pass.due
      }
    }
  }

  found
}

// The titles whose copies an event may read or change, other than by passing a whole medium.
fn Archive.titles_in(self, event: Event) -> List<Text> {
  match event {
    :title(_, _) | :medium(_, _, _) | :moved(_, _) | :passed(:all_on(_)) => []
    :ingested(title, _) => [title]
    :copied(name, _) | :passed(:one(name)) | :failed(:one(name)) => [name.title]
    :passed_except(_, names) => names.map(name => name.title)
    :migrated(medium, _) | :lost(medium) => @titles_on(medium)
    :failed(:all_on(medium)) =>
      @titles_on(medium) + (@media.get(medium)?.departed.map(id => id.title) else [])
    :discarded(targets) => targets.flat_map(target => match target {
      :one(name) => [name.title]
      :all_on(medium) => @titles_on(medium)
    })
  }
}

fn Archive.titles_on(self, medium: Str) -> List<Text> { @media.get(medium)?.titles.keys() else [] }
