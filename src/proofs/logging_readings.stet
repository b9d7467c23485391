// Proves that recording an answer's readings does what it said. The program never runs this.
part of mounts

// Records each listed reading, and returns the answer, or none if the request is rejected.
fn choose_and_record(edit archive: Archive, request: Request) -> Answer? {
  claim succeeds and archive.today == (old archive).today
  claim if succeeds and result is some(answer) {
    every name: Text {
      answer.forecast.short_with.has(name) == is_short(archive, request.free, name, answer.through)
    }
  }

  claim if succeeds and result is not none and request.free is some(medium) {
    archive.holds(:all_on(medium))
  }

  answer = choose(archive, request) catch _ { return none }
  outlook = Outlook { through: answer.through, free: request.free }
  record_readings(edit archive, outlook, answer.readings.map(reading => reading.medium))
  answer
}

// If no title is left short, the medium's discard is allowed on any day that the answer covers.
fn choose_and_discard(edit archive: Archive, request: Request, day: Date) {
  claim succeeds

  medium = request.free else return
  answer = choose_and_record(edit archive, request) else return
  if not answer.forecast.short_with.is_empty() or not archive.today <= day <= answer.through {
    return
  }

  targets: List<Target> = [:all_on(medium)]
  prove every name: Text { not archive.would_be_short(targets, name, day) } by {
    if archive.titles.get(name) is some(title) {
      left = archive.copies_without(targets, name)
      stays_safe(title.rule, left, archive.media, answer.through, left, archive.media, day)
    }
  }

  archive.discard(day, targets)
}

// Whether `status` would list a title on that day, or a discard of `free` would be refused for it.
spec fn is_short(archive: Archive, free: Text?, name: Str, day: Date) -> Bool {
  if free is some(medium) { return archive.would_be_short([:all_on(medium)], name, day) }
  archive.titles.get(name) is some(title)
    and not is_safe(title.rule, title.lineage.copies, archive.media, day)
}

fn record_readings(edit archive: Archive, outlook: Outlook, media: [Text]) {
  proved require every medium in media { outlook.is_readable(archive, medium) }

  spec before = old archive
  claim succeeds and archive.today == before.today
  claim every medium: Text {
    if before.holds(:all_on(medium)) { archive.holds(:all_on(medium)) }
  }

  claim every name: Text {
    is_short(archive, outlook.free, name, outlook.through)
      == outlook.would_be_short(before, name, media)
  }

  for done, medium in media {
    invariant is_after_readings(before, outlook.through, media[..done], archive)

    proof still_holds(before, outlook.through, media[..done], archive)
    archive.record(archive.today, :passed(:all_on(medium)))
  }

  proof still_holds(before, outlook.through, media, archive)
  prove every name: Text {
    is_short(archive, outlook.free, name, outlook.through)
      == outlook.would_be_short(before, name, media)
  } by {
    is_as_supposed(before, outlook, media, archive, name)
  }
}

// Whether all that has changed is that the undamaged copies on these media count on that day.
spec fn is_after_readings(was: Archive, day: Date, media: [Text], now: Archive) -> Bool {
  now.today == was.today
    and (every medium: Text {
      now.media.get(medium)?.site == was.media.get(medium)?.site
        and now.due(medium, now.today) == was.due(medium, was.today)
    })
    and (every name: Text {
      identical(now.titles.get(name)?.rule, was.titles.get(name)?.rule)
    })
    and every name: Text {
      now.copies(name).size == was.copies(name).size and every at, replica in was.copies(name) {
        later = now.copies(name)[at]
        if media.has(replica.medium) and replica.fate is :held and replica.condition != :damaged {
          later.medium == replica.medium and later.is_trusted(day)
        } else {
          later == replica
        }
      }
    }
}

proof fn still_holds(was: Archive, day: Date, media: [Text], now: Archive) {
  require is_after_readings(was, day, media, now)
  claim every medium: Text {
    if was.holds(:all_on(medium)) { now.holds(:all_on(medium)) }
  }
}

proof fn is_as_supposed(was: Archive, outlook: Outlook, media: [Text], now: Archive, name: Str) {
  require is_after_readings(was, outlook.through, media, now)
  claim is_short(now, outlook.free, name, outlook.through)
    == outlook.would_be_short(was, name, media)

  title = was.titles.get(name) else return
  day = outlook.through
  supposed = outlook.supposing(title.lineage.copies, media)
  if outlook.free is some(medium) {
    prove now.is_touched([:all_on(medium)], name) == has_copy_on(title.lineage.copies, medium)
    left = now.copies_without([:all_on(medium)], name)
    stays_safe(title.rule, supposed, was.media, day, left, now.media, day)
    stays_safe(title.rule, left, now.media, day, supposed, was.media, day)
  } else {
    stays_safe(title.rule, supposed, was.media, day, now.copies(name), now.media, day)
    stays_safe(title.rule, now.copies(name), now.media, day, supposed, was.media, day)
  }
}
