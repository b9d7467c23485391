// Works out the checks and copies that would bring a title up to the policy.
part proofs/plan, proofs/carrying_out

import time { Date }
import ./archive { Archive, Title, is_safe, same_members_same_size, sites_of, trusted_media }
import ./lineage { Replica }
import ./policy { Coverage }

// The checks come first, and the plan supposes that they pass. Copies are given by their index in
// the title's lineage. Each new copy has to go on a medium that doesn't yet count for the title,
// and whose last check as a whole wasn't a failure.
pub data Plan {
  checks: List<Size> = [],
  copy_to_sites: List<Text> = [],  // one new copy at each
  copies_anywhere: Int = 0,
  source: Size? = none,  // for the new copies. It's none if no copy is fit, or none is needed
}

pub fn Plan.new_copies(self) -> Int { @copy_to_sites.size + @copies_anywhere }

// Whether a copy can be checked in the hope that it passes.
spec fn is_usable(replica: Replica) -> Bool {
  replica.fate is :held and replica.condition != :damaged
}

// Whether this copy will be trusted once these checks have passed.
pub spec fn is_counted(checks: [Size], archive: Archive, name: Str, at: Int) -> Bool {
  archive.copies(name).get(at) is some(replica)
    and (replica.is_trusted(archive.today) or any checked in checks { checked == at })
}

// The media of those copies.
pub spec fn Plan.counted_media(self, archive: Archive, name: Str) -> SpecSet<Text> {
  opaque

  claim every medium: Text {
    result.has(medium) == any at, replica in archive.copies(name) {
      replica.medium == medium and is_counted(@checks, archive, name, at)
    }
  }

  copies = archive.copies(name)
  SpecSet.of(copies.map(replica => replica.medium)).filter(medium => any at, replica in copies {
    replica.medium == medium and is_counted(@checks, archive, name, at)
  })
}

// Whether the copies that a plan counts on, together with its new ones, meet the title's rule.
pub spec fn Plan.is_enough(self, archive: Archive, name: Str) -> Bool {
  rule = archive.titles.get(name)?.rule else return false
  media = @counted_media(archive, name)
  sites = sites_of(media, archive.media).union(SpecSet.of(@copy_to_sites))
  @copies_anywhere >= 0
    and media.size() + @copy_to_sites.size + @copies_anywhere >= rule.copies
    and (rule.sites == 1 or sites.size() >= rule.sites)
    and every site in rule.required_sites { sites.has(site) }
}

// Whether each step can be taken. An outside source is asked for only if no usable copy is left.
pub spec fn Plan.is_workable(self, archive: Archive, name: Str) -> Bool {
  copies = archive.copies(name)
  (every at in @checks { at < copies.size and is_usable(copies[at]) })
    and (every site in @copy_to_sites { archive.policy.sites.has(site) })
    and match @source {
      some(at) => is_counted(@checks, archive, name, at)
      none => @copy_to_sites.size + @copies_anywhere == 0
        or every replica in copies { not is_usable(replica) }
    }
}

// Prefers a check to a new copy. The narrowest needs are met first, because a copy at a required
// site also counts toward the number of sites, and both count toward the number of copies.
pub fn for_title(archive: Archive, name: Str) -> Plan {
  claim succeeds == archive.titles.has(name)
  claim if succeeds { result.is_enough(archive, name) }
  claim if succeeds { result.is_workable(archive, name) }

  title = archive.title(name)
  rule = title.rule
  candidates = candidates_to_check(archive, title)
  var draft = Draft { coverage: title.coverage(archive.media, archive.today) }
  prove every candidate in candidates { candidate.is_among(archive.copies(name), archive) }
  prove rule.sites <= archive.policy.sites.size
  prove every site in rule.required_sites { archive.policy.sites.has(site) }

  for site in rule.required_sites {
    invariant draft.is_accurate(archive, name)
    invariant every wanted in rule.required_sites {
      _rest.has(wanted) or draft.coverage.sites.has(wanted)
    }

    if draft.coverage.sites.has(site) { continue }
    match candidates.first_where(candidate => candidate.site == site) {
      some(candidate) => draft.check(candidate)
      none => draft.copy_to(site)
    }
  }

  for candidate in candidates {
    invariant draft.is_accurate(archive, name)
    invariant every wanted in rule.required_sites { draft.coverage.sites.has(wanted) }

    if draft.needs_site(candidate.site, rule.sites) { draft.check(candidate) }
  }

  // If one site is enough, any copy will provide it, so the choice is left to the archivist.
  for site in archive.policy.sites {
    invariant draft.is_accurate(archive, name)
    invariant every wanted in rule.required_sites { draft.coverage.sites.has(wanted) }
    invariant rule.sites == 1
      or draft.coverage.sites.size >= rule.sites
      or every listed in archive.policy.sites {
        _rest.has(listed) or draft.coverage.sites.has(listed)
      }

    if rule.sites > 1 and draft.needs_site(site, rule.sites) { draft.copy_to(site) }
  }

  prove if rule.sites > 1 and draft.coverage.sites.size < rule.sites { false } by {
    pigeonhole(archive.policy.sites.keys(), site => site, draft.coverage.sites.keys())
  }

  for candidate in candidates {
    invariant draft.is_accurate(archive, name)
    invariant every wanted in rule.required_sites { draft.coverage.sites.has(wanted) }
    invariant rule.sites == 1 or draft.coverage.sites.size >= rule.sites

    if draft.copies() < rule.copies and not draft.coverage.media.has(candidate.medium) {
      draft.check(candidate)
    }
  }

  proof draft_has_source(draft, archive, name)
  draft.plan.copies_anywhere = max(rule.copies - draft.copies(), 0)
  if draft.plan.new_copies() > 0 {
    // A new copy is only as trusted as its source, so there has to be one that counts.
    if draft.coverage.media.is_empty() and candidates.first() is some(candidate) {
      draft.check(candidate)
    }

    draft.plan.source =
      longest_trusted(title.lineage.copies, archive.today) else draft.plan.checks.first()
  }

  proof draft_is_enough(draft, archive, name)
  draft.plan
}

// A plan so far, and what it would achieve. New copies add to the sites but not to the media, since
// their media have no names yet.
data Draft { coverage: Coverage, plan: Plan = Plan {} }

fn Draft.copies(self) -> Int { @coverage.media.size + @plan.copy_to_sites.size }

fn Draft.needs_site(self, site: Str, sites_wanted: Int) -> Bool {
  @coverage.sites.size < sites_wanted and not @coverage.sites.has(site)
}

fn Draft.check(edit self, candidate: Candidate) {
  claim @plan.checks.size > 0 and @coverage.sites.size >= old @coverage.sites.size
  claim every site: Text {
    @coverage.sites.has(site) == (site == candidate.site or (old @coverage).sites.has(site))
  }

  claim every archive: Archive {
    every name: Text {
      if (old self).is_accurate(archive, name)
          and candidate.is_among(archive.copies(name), archive) {
        @is_accurate(archive, name)
      }
    }
  }

  @plan.checks.push(candidate.at)
  @coverage.media.add(candidate.medium)
  @coverage.sites.add(candidate.site)
}

fn Draft.copy_to(edit self, site: Str) {
  claim every other: Text {
    @coverage.sites.has(other) == (other == site or (old @coverage).sites.has(other))
  }

  claim every archive: Archive {
    every name: Text {
      if (old self).is_accurate(archive, name) and archive.policy.sites.has(site) {
        @is_accurate(archive, name)
      }
    }
  }

  @plan.copy_to_sites.push(site)
  @coverage.sites.add(site)
}

data Candidate { at: Size, medium: Text, site: Text }

// The likeliest to pass come first: lapsed before suspect, and then the most recently trusted.
fn candidates_to_check(archive: Archive, title: Title) -> List<Candidate> {
  claim every candidate in result { candidate.is_among(title.lineage.copies, archive) }
  claim if result.is_empty() {
    every replica in title.lineage.copies {
      replica.is_trusted(archive.today) or not is_usable(replica)
    }
  }

  copies = title.lineage.copies
  var candidates = List<Candidate>()
  for at, replica in copies {
    if replica.is_unproven(archive.today) {
      candidates.push(Candidate {
        at,
        medium: replica.medium,
        site: archive.media[replica.medium].site,
      })
    }
  }

  candidates.sort_by(candidate => {
    replica = copies[candidate.at]
    (replica.condition is :suspect, -replica.trusted_through.day_number())
  })

  candidates
}

fn longest_trusted(copies: [Replica], today: Date) -> Size? {
  claim match result {
    some(at) => at < copies.size and copies[at].is_trusted(today)
    none => every replica in copies { not replica.is_trusted(today) }
  }

  best = try copies.find_max_by(
    replica => (replica.standing(today) is :trusted, replica.trusted_through)
  )
  if copies[best].standing(today) is :trusted { best } else { none }
}
