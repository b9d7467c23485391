// Why an event that has the right outcome never trusts a copy that it shouldn't. The program never
// runs this.
part of archive

proof fn outcome_trusts_rightly(was: Archive, date: Date, event: Event, now: Archive) {
  require was.accepts(date, event)
  require every title: Text { was.is_outcome(date, event, title, now.copies(title)) }
  claim every title: Text { was.trusts_rightly(date, event, title, now.copies(title)) } by {
    trust_is_explained(was, date, event, title, now.copies(title))
  }
}

proof fn trust_is_explained(was: Archive, date: Date, event: Event, title: Str, now: [Replica]) {
  require was.accepts(date, event), was.is_outcome(date, event, title, now)
  claim every at, replica in now {
    if replica.is_trusted(date) { was.explains_trust(date, event, title, at, replica) }
  }

  if event is :copied(source, _) { named_copy_is_held(was, source, title) }
}

// A name stands for at most one copy, so a held copy's name never stands for one that is gone.
proof fn named_copy_is_held(archive: Archive, name: CopyName, title: Str) {
  require archive.holds(:one(name))
  claim every at, replica in archive.copies(title) {
    if archive.is_named(:one(name), title, at) { replica.fate is :held }
  }

  names_one_copy(name, title, archive.copies(title))
}

proof fn names_one_copy(name: CopyName, title: Str, copies: [Replica]) {
  spec target = Target.one(name)
  claim every later in 0..copies.size {
    every earlier in 0..later {
      not (target.names(title, copies, earlier) and target.names(title, copies, later))
    }
  }
}
