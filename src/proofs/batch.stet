// Why a Batch ends with the same copies as if each pass had been recorded at once. The program
// never runs this.
part of archive

// All that a Batch has recorded, but for the passes that titles have missed.
pub spec fn Batch.so_far(self) -> Archive { @archive }

// When a title's copies on this medium are next due, if it has missed a pass of that medium.
spec fn Batch.missed(self, title: Str, medium: Str) -> Date? {
  pass = @last_passes.get(medium) else return none
  if pass.at >= (@passes_seen.get(title) else 0) { pass.due } else { none }
}

// A title's copies, as they'll be once it has caught up.
pub spec fn Batch.copies(self, title: Str) -> [Replica] {
  copies = @archive.copies(title)
  copies.map(replica => after_pass(replica, @missed(title, replica.medium), @archive.count(title)))
}

spec fn Archive.count(self, title: Str) -> Size { @titles.get(title)?.lineage.copies.size else 0 }

spec fn after_pass(replica: Replica, due: Date?, count: Size) -> Replica {
  trusted_through = due else return replica
  if replica.fate is not :held or replica.condition is :damaged { return replica }
  Replica { ..replica, condition: :sound, trusted_through, copies_at_last_pass: count }
}

// Whether this archive has just what the Batch has recorded. More time may have passed in it.
pub spec fn Batch.stands_for(self, archive: Archive) -> Bool {
  @archive.today <= archive.today
    and identical(archive.policy, @archive.policy)
    and identical(archive.media, @archive.media)
    and archive.breaches == @archive.breaches
    and archive.has_titles_of(@archive)
    and every title: Text { archive.copies(title) == @copies(title) }
}
