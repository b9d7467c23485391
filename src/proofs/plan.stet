// Why a plan meets the policy. None of this is run by the program.
part of plan

spec fn Candidate.is_among(self, copies: [Replica], archive: Archive) -> Bool {
  copies.get(@at) is some(replica)
    and is_usable(replica)
    and replica.medium == @medium
    and archive.media.get(@medium)?.site == @site
}

// Whether a draft's steps can be taken, and its coverage is what they would achieve.
spec fn Draft.is_accurate(self, archive: Archive, name: Str) -> Bool {
  steps_achieve(@plan.checks, @plan.copy_to_sites, @coverage, archive, name)
}

spec fn steps_achieve(
  checks: [Size],
  copy_to_sites: [Text],
  coverage: Coverage,
  archive: Archive,
  name: Str,
) -> Bool {
  opaque
  copies = archive.copies(name)
  (every at in checks { at < copies.size and is_usable(copies[at]) })
    and (every site in copy_to_sites { archive.policy.sites.has(site) })
    and (every medium: Text {
      coverage.media.has(medium) == any at, replica in copies {
        replica.medium == medium and is_counted(checks, archive, name, at)
      }
    })
    and every site: Text {
      coverage.sites.has(site)
        == (copy_to_sites.has(site)
          or any medium in coverage.media { archive.media.get(medium)?.site == site })
    }
}

proof fn draft_has_source(draft: Draft, archive: Archive, name: Str) {
  require draft.is_accurate(archive, name)
  claim draft.coverage.media.is_empty()
    or draft.plan.checks.size > 0
    or any replica in archive.copies(name) { replica.is_trusted(archive.today) }
}

proof fn draft_is_enough(draft: Draft, archive: Archive, name: Str) {
  require draft.is_accurate(archive, name)
  require archive.titles.get(name) is some(title)
    and draft.plan.copies_anywhere >= 0
    and draft.coverage.media.size + draft.plan.copy_to_sites.size + draft.plan.copies_anywhere
      >= title.rule.copies
    and (title.rule.sites == 1 or draft.coverage.sites.size >= title.rule.sites)
    and every site in title.rule.required_sites { draft.coverage.sites.has(site) }
  claim draft.plan.is_enough(archive, name)

  media = draft.plan.counted_media(archive, name)
  sites = sites_of(media, archive.media).union(SpecSet.of(draft.plan.copy_to_sites))
  prove every medium: Text { draft.coverage.media.has(medium) == media.has(medium) }
  same_members_same_size(draft.coverage.media, media)
  same_members_same_size(draft.coverage.sites, sites)
}
