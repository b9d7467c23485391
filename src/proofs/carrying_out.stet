// Proves that recording a plan's steps brings a title up to the policy. The program never runs
// this.
part of plan

// Passes each check that is planned for a title, and makes one new copy on each of these media.
fn carry_out_plan(edit archive: Archive, name: Str, plan: Plan, media: [Text]) {
  proved require plan.is_enough(archive, name) and plan.is_workable(archive, name)
  proved require plan.can_go_on(media, archive, name)
  proved require has_due_dates(archive)

  spec before = old archive
  claim succeeds and archive.today == before.today
  claim archive.titles.get(name) is some(title)
    and is_safe(title.rule, title.lineage.copies, archive.media, archive.today)

  for done, at in plan.checks {
    invariant is_no_worse(before, archive, name)
    invariant every checked in plan.checks[..done] { is_trusted(archive, name, checked) }

    pass_check(edit archive, name, at)
  }

  for done, medium in media {
    invariant is_no_worse(before, archive, name)
    invariant every checked in plan.checks { is_trusted(archive, name, checked) }
    invariant every used in media[..done] {
      trusted_media(archive.copies(name), archive.today).has(used)
    }

    make_copy(edit archive, name, plan.source, medium)
  }

  proof steps_are_enough(before, archive, name, plan, media)
}

// Whether there's a different medium for each new copy, at the site that the plan gives it, and
// none of them has failed, or counts for the title already.
spec fn Plan.can_go_on(self, media: [Text], archive: Archive, name: Str) -> Bool {
  media.size == @copy_to_sites.size + @copies_anywhere
    and media.all_distinct(medium => medium)
    and every at, medium in media {
      archive.has_medium(medium)
        and not archive.has_failed(medium)
        and not @counted_media(archive, name).has(medium)
        and if at < @copy_to_sites.size { archive.media.get(medium)?.site == @copy_to_sites[at] }
    }
}

// This is only false if a check would be due after the year 9999.
spec fn has_due_dates(archive: Archive) -> Bool {
  every medium: Text {
    if archive.has_medium(medium) { archive.due(medium, archive.today) is not none }
  }
}

spec fn is_trusted(archive: Archive, name: Str, at: Int) -> Bool {
  archive.copies(name).get(at) is some(replica) and replica.is_trusted(archive.today)
}

// Whether the day, the rule and the media are as they were, and no copy is gone or has lost its
// trust.
spec fn is_no_worse(was: Archive, now: Archive, name: Str) -> Bool {
  now.today == was.today
    and identical(now.titles.get(name)?.rule, was.titles.get(name)?.rule)
    and (every medium: Text {
      now.media.get(medium)?.site == was.media.get(medium)?.site
        and now.due(medium, now.today) == was.due(medium, was.today)
        and now.has_failed(medium) == was.has_failed(medium)
    })
    and every at, replica in was.copies(name) {
      now.copies(name).get(at) is some(later)
        and later.medium == replica.medium
        and later.fate == replica.fate
        and if replica.is_trusted(was.today) { later.is_trusted(was.today) }
    }
}

fn pass_check(edit archive: Archive, name: Str, at: Size) {
  proved require archive.copies(name).get(at) is some(replica)
    and replica.fate is :held
    and archive.due(replica.medium, archive.today) is not none
  claim succeeds and is_no_worse(old archive, archive, name)
  claim is_trusted(archive, name, at)

  archive.record(archive.today, :passed(:one(archive.copy_name(name, at))))
}

fn make_copy(edit archive: Archive, name: Str, source: Size?, medium: Str) {
  proved require archive.titles.has(name) and archive.due(medium, archive.today) is not none
  proved require not archive.has_failed(medium)
  proved require if source is some(at) { is_trusted(archive, name, at) }

  spec before = old archive
  claim succeeds and is_no_worse(before, archive, name)
  claim every other: Text {
    if other == medium or trusted_media(before.copies(name), before.today).has(other) {
      trusted_media(archive.copies(name), archive.today).has(other)
    }
  }

  archive.record(archive.today, match source {
    some(at) => :copied(archive.copy_name(name, at), medium)
    none => :ingested(name, medium)
  })

  spec new = before.copies(name).size
  prove is_trusted(archive, name, new) and archive.copies(name)[new].medium == medium
}

proof fn steps_are_enough(was: Archive, now: Archive, name: Str, plan: Plan, media: [Text]) {
  spec trusted = trusted_media(now.copies(name), now.today)

  require plan.is_enough(was, name), plan.can_go_on(media, was, name), is_no_worse(was, now, name)
  require every at in plan.checks { is_trusted(now, name, at) }
  require every medium in media { trusted.has(medium) }

  claim now.titles.get(name) is some(title)
    and is_safe(title.rule, title.lineage.copies, now.media, now.today)

  counted = plan.counted_media(was, name)
  prove every medium: Text {
    if counted.has(medium) { trusted.has(medium) }
  }

  pigeonhole(counted.keys() + media, medium => medium, trusted.keys())

  planned = sites_of(counted, was.media).union(SpecSet.of(plan.copy_to_sites))
  sites = sites_of(trusted, now.media)
  prove every at, site in plan.copy_to_sites { trusted.has(media[at]) and sites.has(site) }
  prove every site: Text {
    if planned.has(site) { sites.has(site) }
  }

  pigeonhole(planned.keys(), site => site, sites.keys())

  // If one site is enough, any trusted copy provides it.
  first = trusted.keys()[0]
  prove trusted.has(first)
  prove now.media.get(first) is some(medium) and sites.has(medium.site)
}
