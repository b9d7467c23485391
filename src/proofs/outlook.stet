// Why a forecast is right. None of this is run by the program.
part of outlook

// A title stays safe if each medium that counted for it still does, at the same site.
pub proof fn stays_safe(
  rule: Rule,
  copies: [Replica],
  media: Map<Text, Medium>,
  day: Date,
  other_copies: [Replica],
  other_media: Map<Text, Medium>,
  other_day: Date,
) {
  require copies.size == other_copies.size
  require every at, replica in copies {
    if replica.is_trusted(day) {
      other_copies[at].is_trusted(other_day) and other_copies[at].medium == replica.medium
    }
  }

  require every name: Text { media.get(name)?.site == other_media.get(name)?.site }
  claim if is_safe(rule, copies, media, day) { is_safe(rule, other_copies, other_media, other_day) }

  fewer = trusted_media(copies, day)
  more = trusted_media(other_copies, other_day)
  prove every name: Text {
    if fewer.has(name) { more.has(name) }
  }

  pigeonhole(fewer.keys(), name => name, more.keys())
  pigeonhole(sites_of(fewer, media).keys(), site => site, sites_of(more, other_media).keys())
}

proof fn reading_more_is_no_worse(outlook: Outlook, archive: Archive, fewer: [Text], more: [Text]) {
  require every medium in fewer { more.has(medium) }
  claim every name: Text {
    if outlook.would_be_short(archive, name, more) { outlook.would_be_short(archive, name, fewer) }
  } by {
    if archive.titles.get(name) is some(title) {
      stays_safe(
        title.rule,
        outlook.supposing(title.lineage.copies, fewer),
        archive.media,
        outlook.through,
        outlook.supposing(title.lineage.copies, more),
        archive.media,
        outlook.through,
      )
    }
  }
}
