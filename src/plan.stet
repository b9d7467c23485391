// Works out the checks and copies that would bring a title up to the policy.
import time { Date }
import ./archive { Archive, Title }
import ./lineage { Replica }
import ./policy { Coverage }

// The checks come first, and the plan supposes that they pass. Copies are given by their index in
// the title's lineage. Each new copy has to go on a medium that doesn't yet count for the title.
pub data Plan {
  checks: List<Size> = [],
  copy_to_sites: List<Text> = [],  // one new copy at each
  copies_anywhere: Int = 0,
  source: Size? = none,  // for the new copies. It's none if no copy is fit, or none is needed
}

pub fn Plan.new_copies(self) -> Int { @copy_to_sites.size + @copies_anywhere }

// Prefers a check to a new copy. The narrowest needs are met first, because a copy at a required
// site also counts toward the number of sites, and both count toward the number of copies.
pub fn for_title(archive: Archive, name: Str) -> Plan {
  title = archive.title(name)
  rule = title.rule
  candidates = candidates_to_check(archive, title)
  var draft = Draft { coverage: title.coverage(archive.media, archive.today) }

  for site in rule.required_sites {
    if draft.coverage.sites.has(site) { continue }
    match candidates.first_where(candidate => candidate.site == site) {
      some(candidate) => draft.check(candidate)
      none => draft.copy_to(site)
    }
  }

  for candidate in candidates {
    if draft.needs_site(candidate.site, rule.sites) { draft.check(candidate) }
  }

  // If one site is enough, any copy will provide it, so the choice is left to the archivist.
  for site in archive.policy.sites {
    if rule.sites > 1 and draft.needs_site(site, rule.sites) { draft.copy_to(site) }
  }

  for candidate in candidates {
    if draft.copies() < rule.copies and not draft.coverage.media.has(candidate.medium) {
      draft.check(candidate)
    }
  }

  draft.plan.copies_anywhere = max(rule.copies - draft.copies(), 0)
  if draft.plan.new_copies() > 0 {
    // A new copy is only as trusted as its source, so there has to be one that counts.
    if draft.coverage.media.is_empty() and candidates.first() is some(candidate) {
      draft.check(candidate)
    }

    draft.plan.source =
      longest_trusted(title.lineage.copies, archive.today) else draft.plan.checks.first()
  }

  draft.plan
}

// A plan so far, and what it would achieve. New copies add to the sites but not to the media, since
// their media have no names yet.
data Draft { coverage: Coverage, plan: Plan = Plan {} }

fn Draft.copies(self) -> Int { @coverage.media.size + @plan.copy_to_sites.size }

fn Draft.needs_site(self, site: Str, sites_wanted: Int) -> Bool {
  @coverage.sites.size < sites_wanted and not @coverage.sites.has(site)
}

fn Draft.check(edit self, candidate: Candidate) {
  @plan.checks.push(candidate.at)
  @coverage.media.add(candidate.medium)
  @coverage.sites.add(candidate.site)
}

fn Draft.copy_to(edit self, site: Str) {
  @plan.copy_to_sites.push(site)
  @coverage.sites.add(site)
}

data Candidate { at: Size, medium: Text, site: Text }

// The likeliest to pass come first: lapsed before suspect, and then the most recently trusted.
fn candidates_to_check(archive: Archive, title: Title) -> List<Candidate> {
  copies = title.lineage.copies
  var candidates = List<Candidate>()
  for at, replica in copies {
    if replica.is_unproven(archive.today) {
      candidates.push(Candidate {
        at,
        medium: replica.medium,
        site: archive.media[replica.medium].site,
      })
    }
  }

  candidates.sort_by(candidate => {
    replica = copies[candidate.at]
    (replica.condition is :suspect, -replica.trusted_through.day_number())
  })

  candidates
}

fn longest_trusted(copies: [Replica], today: Date) -> Size? {
  best = try copies.find_max_by(
    replica => (replica.standing(today) is :trusted, replica.trusted_through)
  )
  if copies[best].standing(today) is :trusted { best } else { none }
}
