// Judges discards, both those that are asked for and those that have already happened.
part of archive

// Why a discard is refused: what each title would then lack.
pub data Refused { shortfalls: Map<Text, Shortfall> }

// The copies that a discard would take, and their titles as it would leave them.
data Removal { ids: List<CopyId>, remaining: Map<Text, Title> }

// Discards all of these copies, or none of them. They are judged together, since two copies that
// can each be spared may not both be. It fails with `Refused` if any of their titles would fall
// short.
pub fn Archive.discard(edit self, date: Date, targets: [Target]) {
  claim if fails { identical(self, old self) }

  spec before = old self
  spec is_valid = date >= before.today and every target in targets { before.holds(target) }

  // It's refused just when a title would fall short, and the refusal names just those titles.
  claim (fails Problem) == not is_valid
  claim succeeds
    == (is_valid and every title: Text { not before.would_be_short(targets, title, date) })
  claim if fails Refused(refused) {
    every title: Text {
      refused.shortfalls.has(title) == before.would_be_short(targets, title, date)
    }
  }

  // The named copies go, and no other copy changes.
  claim if succeeds {
    every title: Text { @copies(title) == before.copies_without(targets, title) }
  }

  claim identical(@policy, before.policy) and @breaches == before.breaches
  claim if succeeds { @today == date and date >= old @today }
  claim @has_media_of(before) and before.adds_departures(none, self)

  // No title disappears, and any that has changed still meets its rule on that day.
  claim every name, was in old @titles {
    @titles.get(name) is some(title)
      and (identical(title, was) or is_safe(was.rule, title.lineage.copies, before.media, date))
  }

  @check_order(date)
  Removal { ids, remaining } = @removal_of(targets)
  shortfalls = @shortfalls(remaining, date)
  if not shortfalls.is_empty() { fail Refused { shortfalls } }
  @remove_copies(ids, :discarded)
  @today = date
}

// The copies are gone whether or not that was allowed, and counting them would hide the loss.
fn Archive.record_discard(edit self, date: Date, targets: [Target]) {
  spec before = old self
  claim succeeds == every target in targets { before.holds(target) }
  claim if succeeds { @has_titles_of(before) } else { identical(self, before) }
  claim if succeeds { before.adds_departures(none, self) }
  claim if succeeds {
    every title: Text { @copies(title) == before.copies_without(targets, title) }
  }

  claim if succeeds { before.adds_breaches(date, targets, @breaches) }

  Removal { ids, remaining } = @removal_of(targets)
  shortfalls = @shortfalls(remaining, date)
  prove every title: Text {
    shortfalls.has(title) == before.would_be_short(targets, title, date)
  }

  added = shortfalls.keys().map(title => Breach { date, title })
  prove added.all_distinct(breach => breach.title)
  prove every title: Text {
    shortfalls.has(title) == any breach in added { breach.title == title }
  }

  @breaches.append(added)
  @remove_copies(ids, :discarded)
}

fn Archive.removal_of(self, targets: [Target]) -> Removal {
  claim succeeds == every target in targets { @holds(target) }
  claim if succeeds {
    every id: CopyId {
      result.ids.has(id) == @is_named_by_any(targets, id.title, id.at)
    }
  }

  claim if succeeds {
    every id in result.ids { @copies(id.title).get(id.at)?.fate == :held }
  }

  claim if succeeds {
    every name: Text { result.remaining.has(name) == @is_touched(targets, name) }
  }

  claim if succeeds {
    every name, title in result.remaining {
      @titles.get(name) is some(was)
        and identical(title.rule, was.rule)
        and title.class == was.class
        and title.lineage.copies == @copies_without(targets, name)
        and keeps_history(was.lineage.copies, title.lineage.copies)
    }
  }

  ids = @find_all_held(targets)
  var remaining = Map<Text, Title>()
  for done, id in ids {
    invariant every name: Text {
      remaining.has(name) == any earlier in ids[..done] { earlier.title == name }
    }

    invariant every name, title in remaining {
      @titles.get(name) is some(was)
        and identical(title.rule, was.rule)
        and title.class == was.class
        and title.lineage.copies.size == was.lineage.copies.size
        and every at, replica in was.lineage.copies {
          title.lineage.copies[at]
            == if ids[..done].has(CopyId { title: name, at }) {
              Replica { ..replica, fate: :discarded }
            } else {
              replica
            }
        }
    }

    edit title = remaining.get_or_insert_by(id.title, () => @titles[id.title])
    title.lineage.set_fate(id.at, :discarded)
  }

  Removal { ids, remaining }
}

fn Archive.shortfalls(self, titles: Map<Text, Title>, date: Date) -> Map<Text, Shortfall> {
  claim every name: Text {
    result.has(name)
      == (titles.get(name) is some(title)
        and not is_safe(title.rule, title.lineage.copies, @media, date))
  }

  var shortfalls = Map<Text, Shortfall>()
  for name, title in titles {
    if title.shortfall(@media, date) is some(shortfall) { shortfalls[name] = shortfall }
  }

  shortfalls
}
