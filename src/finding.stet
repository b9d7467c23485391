// Turns the names in events into copies, and a copy into its name.
part of archive

// The indexes of the copies that a medium has ever held, oldest first.
fn Title.copies_on(self, medium: Str) -> List<Size> {
  spec copies = @lineage.copies
  claim result.size == events.count_on(copies, medium)
  claim every earlier, at in result {
    at < copies.size
      and copies[at].medium == medium
      and events.count_on(copies[..at], medium) == earlier
  }

  claim every at, replica in copies { replica.medium != medium or result.has(at) }

  var found = List<Size>()
  for at, replica in @lineage.copies {
    if replica.medium == medium { found.push(at) }
  }

  found
}

// The name by which events refer to the copy at this index in a title's lineage.
pub fn Archive.copy_name(self, title: Str, at: Size) -> CopyName {
  // It names that copy, and no other.
  claim result.title == title
  claim every other: Size { @is_named(:one(result), title, other) == (other == at) }

  medium = @titles[title].lineage.copies[at].medium
  neighbors = @titles[title].copies_on(medium)
  number: Int? = if neighbors.size > 1 { neighbors.find(at).map(index => index + 1) } else { none }
  CopyName { title, medium, number }
}

fn Archive.find(self, name: CopyName) -> CopyId {
  claim if succeeds { @is_named(:one(name), result.title, result.at) }
  claim every id: CopyId {
    if @is_named(:one(name), id.title, id.at) { succeeds and id == result }
  }

  found = @title(name.title).copies_on(name.medium)
  if name.number is none and found.size > 1 { fail Problem.ambiguous_copy(name) }
  number = name.number else 1
  if not 1 <= number <= found.size { fail Problem.no_such_copy(name) }
  CopyId { title: name.title, at: found[number - 1] }
}

// The copies that a target names and the archive still has. It fails if there are none.
fn Archive.find_held(self, target: Target) -> List<CopyId> {
  claim succeeds == @holds(target)
  claim if succeeds { @lists(result, target) }
  claim if succeeds {
    every id in result { @copies(id.title)[id.at].fate is :held }
  }

  match target {
    :one(name) => {
      id = @find(name)
      if not @is_held(id) { fail Problem.copy_is_gone(name) }
      [id]
    }
    :all_on(medium) => {
      held = @held_on(medium)
      if held.is_empty() { fail Problem.medium_is_empty(medium) }
      held
    }
  }
}

// The copies that are damaged if this target fails a check. Damage may come to light after a copy
// is gone, and it still matters to the copies made from it.
fn Archive.find_blamed(self, target: Target) -> List<CopyId> {
  claim succeeds == any id: CopyId { @is_blamed(target, id.title, id.at) }
  claim if succeeds {
    every id: CopyId { result.has(id) == @is_blamed(target, id.title, id.at) }
  }

  match target {
    :one(name) => [@find(name)]
    :all_on(name) => {
      medium = @media.get(name) else fail Problem.unknown(:medium, name)
      blamed = if medium.is_lost { copy medium.departed } else { @held_on(name) + medium.departed }
      if blamed.is_empty() { fail Problem.medium_is_empty(name) }
      prove @is_blamed(target, blamed[0].title, blamed[0].at)
      blamed
    }
  }
}

// The copies that these names stand for. They have to be some, but not all, of those on the medium.
fn Archive.find_excepted(self, medium: Str, names: [CopyName]) -> Set<CopyId> {
  claim succeeds == @can_except(medium, names)
  claim if succeeds {
    every id: CopyId { result.has(id) == @is_excepted(names, id.title, id.at) }
  }

  @check_not_empty(medium)
  if names.is_empty() { fail Problem.no_copy_excepted }
  var excepted = Set<CopyId>()
  for name in names {
    if name.medium != medium { fail Problem.copy_is_not_on(name, medium) }
    excepted.extend(@find_held(:one(name)))
  }

  if not @holds_others(medium, excepted) { fail Problem.every_copy_excepted(medium) }
  excepted
}

// Whether a medium holds any copy but these. It stops at the first, however many there are.
fn Archive.holds_others(self, medium: Str, ids: Set<CopyId>) -> Bool {
  claim result == any id: CopyId {
    @is_named(:all_on(medium), id.title, id.at) and not ids.has(id)
  }

  titles = @media[medium].titles
  for title in titles {
    invariant every id: CopyId {
      if @is_named(:all_on(medium), id.title, id.at) { _rest.has(id.title) or ids.has(id) }
    }

    for at, replica in @titles[title].lineage.copies {
      invariant every id: CopyId {
        if id.title == title and id.at < at and @is_named(:all_on(medium), title, id.at) {
          ids.has(id)
        }
      }

      if replica.medium == medium and replica.fate is :held and not ids.has(CopyId { title, at }) {
        return true
      }
    }
  }

  false
}

fn Archive.find_all_held(self, targets: [Target]) -> List<CopyId> {
  claim succeeds == every target in targets { @holds(target) }
  claim if succeeds {
    every id: CopyId { result.has(id) == @is_named_by_any(targets, id.title, id.at) }
  }

  claim if succeeds {
    every id in result { @copies(id.title).get(id.at)?.fate == :held }
  }

  var ids = List<CopyId>()
  for target in targets { ids.append(@find_held(target)) }

  ids
}

fn Archive.held_on(self, medium: Str) -> List<CopyId> {
  claim succeeds == (@media.get(medium) is some(found) and not found.is_lost)
  claim if succeeds { @lists(result, :all_on(medium)) }

  var held = List<CopyId>()
  titles = @medium(medium).titles
  for title in titles {
    invariant held.all_distinct(id => id)
    invariant every id in held {
      @is_named(:all_on(medium), id.title, id.at) and not _rest.has(id.title)
    }

    invariant every id: CopyId {
      if @is_named(:all_on(medium), id.title, id.at) { _rest.has(id.title) or held.has(id) }
    }

    spec before = held
    for at, replica in @titles[title].lineage.copies {
      invariant held.all_distinct(id => id)
      invariant every id in before { held.has(id) }
      invariant every id in held {
        before.has(id)
          or (id.title == title and id.at < at and @is_named(:all_on(medium), title, id.at))
      }

      invariant every id: CopyId {
        if id.title == title and id.at < at and @is_named(:all_on(medium), title, id.at) {
          held.has(id)
        }
      }

      if replica.medium == medium and replica.fate is :held { held.push(CopyId { title, at }) }
    }
  }

  held
}

fn Archive.is_held(self, id: CopyId) -> Bool {
  @titles[id.title].lineage.copies[id.at].fate is :held
}
