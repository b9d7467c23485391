// Counts a title's trusted copies, and their sites, against its rule.
part of archive

// Where this title's trusted copies are.
pub fn Title.coverage(self, media: Map<Text, Medium>, today: Date) -> Coverage {
  // A medium counts once if it holds a trusted copy, however many it holds, and otherwise not at
  // all.
  claim every name: Text {
    result.media.has(name)
      == any replica in @lineage.copies { replica.medium == name and replica.is_trusted(today) }
  }

  claim every site: Text {
    result.sites.has(site) == any name in result.media { media.get(name)?.site == site }
  }

  spec trusted = trusted_media(@lineage.copies, today)
  claim result.media.size == trusted.size() and result.sites.size == sites_of(trusted, media).size()
  claim @rule.is_met_by(result) == is_safe(@rule, @lineage.copies, media, today)

  var coverage = Coverage {}
  for replica in @lineage.copies {
    if replica.standing(today) is :trusted {
      coverage.media.add(replica.medium)
      coverage.sites.add(media[replica.medium].site)
    }
  }

  prove every name: Text { coverage.media.has(name) == trusted.has(name) }
  prove every site: Text {
    coverage.sites.has(site) == any name in coverage.media { media.get(name)?.site == site }
  }

  proof same_members_same_size(coverage.media, trusted)
  proof same_members_same_size(coverage.sites, sites_of(trusted, media))
  coverage
}

// What this title lacks, or none if it meets the policy.
pub fn Title.shortfall(self, media: Map<Text, Medium>, today: Date) -> Shortfall? {
  claim (result is none) == is_safe(@rule, @lineage.copies, media, today)

  @rule.shortfall(@coverage(media, today))
}
