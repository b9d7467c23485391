// Which archive a Batch stands for, in the terms of its claims. The program never runs this.
part of archive

// All that a Batch has recorded, but for the passes that titles have missed.
pub spec fn Batch.so_far(self) -> Archive { @archive }

// When a medium is next due, if it has passed since there were `seen` passes.
spec fn Batch.due_since(self, seen: Int, medium: Str) -> Date? {
  pass = @last_passes.get(medium) else return none
  if pass.at >= seen { pass.due } else { none }
}

spec fn Batch.seen(self, title: Str) -> Int {
  position = @archive.titles.position(title) else return @passed.size
  @passes_seen.get(position) else 0
}

spec fn Batch.missed(self, title: Str, medium: Str) -> Date? { @due_since(@seen(title), medium) }

spec fn Batch.is_caught_up(self, title: Str) -> Bool { @seen(title) == @passed.size }

// A title's copies, as they'll be once it has caught up.
pub spec fn Batch.copies(self, title: Str) -> [Replica] {
  copies = @archive.copies(title)
  copies.map(replica => after_pass(replica, @missed(title, replica.medium), @archive.count(title)))
}

spec fn Archive.count(self, title: Str) -> Size { @titles.get(title)?.lineage.copies.size else 0 }

spec fn after_pass(replica: Replica, due: Date?, count: Size) -> Replica {
  trusted_through = due else return replica
  if replica.fate is not :held or replica.condition is :damaged { return replica }
  Replica { ..replica, condition: :sound, trusted_through, copies_at_last_pass: count }
}

// Whether this archive has just what the Batch has recorded. More time may have passed in it.
pub spec fn Batch.stands_for(self, archive: Archive) -> Bool {
  @archive.today <= archive.today
    and identical(archive.policy, @archive.policy)
    and identical(archive.media, @archive.media)
    and archive.breaches == @archive.breaches
    and archive.has_titles_of(@archive)
    and @archive.has_same_places(archive)
    and every title: Text { archive.copies(title) == @copies(title) }
}

spec fn Archive.has_same_places(self, now: Archive) -> Bool {
  every title: Text {
    now.copies(title).size == @copies(title).size and every at, replica in @copies(title) {
      now.copies(title)[at].medium == replica.medium and now.copies(title)[at].fate == replica.fate
    }
  }
}
