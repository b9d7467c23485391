// The copies of one title: which was made from which, and how far each can be trusted.
import time { Date }

// What the checks have shown about a copy's contents.
pub type Condition = sound | suspect | damaged

// Whether the archive still has a copy.
pub type Fate = held | lost | discarded

// What a copy is worth on a given day. Only a trusted copy counts toward the policy.
pub type Standing = trusted | lapsed | suspect | damaged | lost | discarded

// One copy of a title. It's identified by its index in its Lineage.
pub data Replica {
  medium: Text,
  trusted_through: Date,
  source: Size? = none,  // none if it came from outside the archive
  condition: Condition = :sound,
  fate: Fate = :held,
  // How many copies had been made when this one last passed a check. Unlike a date, that orders a
  // check and a copy that were made on the same day.
  copies_at_last_pass: Size? = none,
}

pub spec fn Replica.is_trusted(self, today: Date) -> Bool {
  @fate is :held and @condition is :sound and today <= @trusted_through
}

pub fn Replica.standing(self, today: Date) -> Standing {
  claim (result is :trusted) == @is_trusted(today)

  match (@fate, @condition) {
    (:lost, _) => :lost
    (:discarded, _) => :discarded
    (:held, :damaged) => :damaged
    (:held, :suspect) => :suspect
    (:held, :sound) => if today <= @trusted_through { :trusted } else { :lapsed }
  }
}

// Whether this copy isn't trusted, but may well pass a check.
pub fn Replica.is_unproven(self, today: Date) -> Bool { @standing(today) is :lapsed | :suspect }

// The copies are in the order that they were made. Those that are gone stay in the list, because
// doubt still passes through them to the copies that were made from them.
pub type Lineage { pub readonly copies: List<Replica> }
  claim is_well_formed(@copies)
  claim every at, replica in @copies {
    if inherits_doubt(@copies, at) { replica.condition != :sound }
  }
  claim every method { keeps_history(old @copies, @copies) }

// No copy is forgotten or changes its medium or its source, and one that is gone stays gone.
pub spec fn keeps_history(was: [Replica], now: [Replica]) -> Bool {
  was.size <= now.size and every at, replica in was {
    now[at].medium == replica.medium
      and now[at].source == replica.source
      and (replica.fate is :held or now[at].fate == replica.fate)
  }
}

spec fn is_well_formed(copies: [Replica]) -> Bool {
  every at, replica in copies {
    (if replica.source is some(source) { source < at })
      and (if replica.copies_at_last_pass is some(count) {
        count <= copies.size and replica.condition != :suspect
      })
  }
}

// Whether a copy has never passed a check, and was made since its suspect or damaged source did.
pub spec fn inherits_doubt(copies: [Replica], at: Int) -> Bool {
  replica = copies.get(at) else return false
  from = replica.source else return false
  source = copies.get(from) else return false
  replica.copies_at_last_pass is none
    and source.condition is :suspect | :damaged
    and not (source.copies_at_last_pass is some(count) and at < count)
}

// Whether this medium still holds one of these copies.
pub spec fn has_copy_on(copies: [Replica], medium: Str) -> Bool {
  opaque
  any replica in copies { replica.medium == medium and replica.fate is :held }
}

pub fn Lineage.new() -> Lineage { Lineage { copies: [] } }

pub fn Lineage.is_on(self, medium: Str) -> Bool {
  claim result == has_copy_on(@copies, medium)

  @copies.any(replica => replica.fate is :held and replica.medium == medium)
}

// Adds a copy that came from outside the archive, and is `due` for its first check on that day.
pub fn Lineage.ingest(edit self, medium: Str, due: Date, medium_has_failed: Bool) {
  spec start = if medium_has_failed { Condition.suspect } else { Condition.sound }
  claim @copies == old @copies + [Replica { medium, trusted_through: due, condition: start }]
  claim every name: Text {
    has_copy_on(@copies, name) == (has_copy_on(old @copies, name) or name == medium)
  }

  condition: Condition = if medium_has_failed { :suspect } else { :sound }
  @copies.push(Replica { medium, trusted_through: due, condition })
}

// Whether this is how a copy of `source` starts out on a medium whose own check is `due` then.
pub spec fn Replica.is_new_copy_of(
  self,
  source: Replica,
  medium: Str,
  due: Date,
  medium_has_failed: Bool,
) -> Bool {
  @medium == medium
    and @fate is :held
    and @copies_at_last_pass is none
    and @trusted_through == min(due, source.trusted_through)
    and if source.condition is :sound and not medium_has_failed {
      @condition is :sound
    } else {
      @condition is :suspect
    }
}

// Copying isn't a check, so the new copy is trusted no further than its source or its medium is.
pub fn Lineage.duplicate(edit self, from: Size, medium: Str, due: Date, medium_has_failed: Bool) {
  require from < @copies.size

  spec new = old @copies.size
  claim @copies.size == new + 1 and @copies[..new] == old @copies
  claim @copies[new].source == from
    and @copies[new].is_new_copy_of(@copies[from], medium, due, medium_has_failed)
  claim every day: Date {
    if @copies[new].is_trusted(day) {
      @copies[from].condition is :sound and day <= @copies[from].trusted_through and day <= due
    }
  }

  claim every name: Text {
    has_copy_on(@copies, name) == (has_copy_on(old @copies, name) or name == medium)
  }

  source = @copies[from]
  condition: Condition = if source.condition is :sound and not medium_has_failed {
    :sound
  } else {
    :suspect
  }

  trusted_through = min(due, source.trusted_through)
  @copies.push(Replica { medium, trusted_through, source: from, condition })
}

// Whether this is `was` just after it passed a check, when its title had had `count` copies.
pub spec fn Replica.is_renewal_of(self, was: Replica, due: Date, count: Int) -> Bool {
  @condition is :sound
    and @trusted_through == due
    and @copies_at_last_pass == count
    and (@medium, @source, @fate) == (was.medium, was.source, was.fate)
}

// Records that a copy passed a check, and is next `due` for one on that day.
pub fn Lineage.record_pass(edit self, checked: Size, due: Date) {
  require checked < @copies.size

  claim @copies.size == old @copies.size
  claim @copies[checked].is_renewal_of((old @copies)[checked], due, @copies.size)
  claim every name: Text { has_copy_on(@copies, name) == has_copy_on(old @copies, name) }

  // One copy's check never clears another.
  claim every at, replica in old @copies { at == checked or @copies[at] == replica }

  @copies[checked] = Replica {
    ..@copies[checked],
    condition: :sound,
    trusted_through: due,
    copies_at_last_pass: @copies.size,
  }
}

// Records that a copy failed a check, and casts doubt on the copies that may share its damage.
pub fn Lineage.record_failure(edit self, checked: Size) {
  require checked < @copies.size

  claim @copies.size == old @copies.size
  claim every name: Text { has_copy_on(@copies, name) == has_copy_on(old @copies, name) }
  claim every at, replica in old @copies {
    @copies[at] == Replica {
      ..replica,
      condition: if at == checked {
        :damaged
      } else if replica.condition is :sound and inherits_doubt(@copies, at) {
        :suspect
      } else {
        replica.condition
      },
    }
  }

  @copies[checked].condition = :damaged

  // A copy comes after its source, so one pass reaches every generation.
  for at in checked + 1..@copies.size {
    replica = @copies[at]
    if replica.condition is not :sound or replica.copies_at_last_pass is not none { continue }
    source = @copies[replica.source else continue]
    if source.condition is not :sound and at >= (source.copies_at_last_pass else 0) {
      @copies[at].condition = :suspect
    }
  }
}

pub fn Lineage.set_fate(edit self, at: Size, fate: Fate) {
  require at < @copies.size
  proved require @copies[at].fate is :held or @copies[at].fate == fate

  claim @copies.size == old @copies.size
  claim every other, replica in old @copies {
    @copies[other] == if other == at { Replica { ..replica, fate } } else { replica }
  }

  claim every name: Text {
    name == @copies[at].medium or has_copy_on(@copies, name) == has_copy_on(old @copies, name)
  }

  @copies[at].fate = fate
}
