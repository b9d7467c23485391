// How safely each title is held, and which titles are in the most danger.
import ./archive { Archive, Title, is_safe, trusted_media }
import ./policy { Shortfall }

// A title that falls short of the policy. The counts are of different media.
pub data Endangered {
  title: Text,
  trusted: Size,
  unproven: Size,  // those with no trusted copy, but a lapsed or suspect one that may still be good
  shortfall: Shortfall,
}

// Lists the titles that fall short, worst first: by the fewest trusted copies, then the fewest
// unproven ones to fall back on, and then the widest gap.
pub fn endangered(archive: Archive) -> List<Endangered> {
  claim every name, title in archive.titles {
    is_safe(title.rule, title.lineage.copies, archive.media, archive.today)
      or any entry in result { entry.title == name }
  }

  claim every entry in result {
    archive.titles.get(entry.title) is some(title)
      and entry.trusted == trusted_media(title.lineage.copies, archive.today).size()
      and not is_safe(title.rule, title.lineage.copies, archive.media, archive.today)
  }

  claim result.all_distinct(entry => entry.title)
  claim every at in 1..result.size { result[at - 1].trusted <= result[at].trusted }

  var ranking = List<Endangered>()
  for name, title in archive.titles {
    invariant every entry in ranking { not _rest.has(entry.title) }
    invariant ranking.all_distinct(entry => entry.title)

    if assess(archive, name, title) is some(entry) { ranking.push(entry) }
  }

  ranking.sort_by(entry => (entry.trusted, entry.unproven, -entry.shortfall.gap(), entry.title[..]))
  ranking
}

fn assess(archive: Archive, name: Str, title: Title) -> Endangered? {
  claim (result is none) == is_safe(title.rule, title.lineage.copies, archive.media, archive.today)
  claim if result is some(entry) {
    entry.title == name
      and entry.trusted == trusted_media(title.lineage.copies, archive.today).size()
  }

  coverage = title.coverage(archive.media, archive.today)
  shortfall = try title.rule.shortfall(coverage)
  var unproven = Set<Text>()
  for replica in title.lineage.copies {
    if replica.is_unproven(archive.today) and not coverage.media.has(replica.medium) {
      unproven.add(replica.medium)
    }
  }

  Endangered { title: name, trusted: coverage.media.size, unproven: unproven.size, shortfall }
}
