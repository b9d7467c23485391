// The terms that the archive's claims are written in. None of this is ever run.
part of archive

// Every copy that a title has had.
pub spec fn Archive.copies(self, title: Str) -> [Replica] {
  if @titles.get(title) is some(found) { found.lineage.copies } else { [] }
}

pub spec fn Archive.is_named(self, target: Target, title: Str, at: Int) -> Bool {
  target.names(title, @copies(title), at)
}

// Whether a target names a copy that the archive still has.
pub spec fn Archive.holds(self, target: Target) -> Bool {
  any id: CopyId {
    @is_named(target, id.title, id.at) and @copies(id.title)[id.at].fate is :held
  }
}

pub spec fn Archive.is_named_by_any(self, targets: [Target], title: Str, at: Int) -> Bool {
  any target in targets { @is_named(target, title, at) }
}

// Whether some copy of this title is among the targets.
pub spec fn Archive.is_touched(self, targets: [Target], title: Str) -> Bool {
  any at in 0..@copies(title).size { @is_named_by_any(targets, title, at) }
}

// A title's copies as they would be if the targets, and nothing else, were discarded.
pub spec fn Archive.copies_without(self, targets: [Target], title: Str) -> [Replica] {
  range_list(0, @copies(title).size).map(at => {
    replica = @copies(title)[at]
    if @is_named_by_any(targets, title, at) {
      Replica { ..replica, fate: :discarded }
    } else {
      replica
    }
  })
}
