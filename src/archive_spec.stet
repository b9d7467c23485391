// The terms that the archive's claims are written in. The program never runs this.
part of archive

// Every copy that a title has had.
pub spec fn Archive.copies(self, title: Str) -> [Replica] {
  if @titles.get(title) is some(found) { found.lineage.copies } else { [] }
}

pub spec fn Archive.is_named(self, target: Target, title: Str, at: Int) -> Bool {
  target.names(title, @copies(title), at)
}

// Whether these are exactly the copies that a target names, once each.
spec fn Archive.lists(self, ids: [CopyId], target: Target) -> Bool {
  ids.all_distinct(id => id)
    and (every id in ids { @is_named(target, id.title, id.at) })
    and every id: CopyId {
      if @is_named(target, id.title, id.at) { ids.has(id) }
    }
}

// Whether a target names a copy that the archive still has.
pub spec fn Archive.holds(self, target: Target) -> Bool {
  any id: CopyId {
    @is_named(target, id.title, id.at) and @copies(id.title)[id.at].fate is :held
  }
}

// Whether this copy was discarded from a medium, or lost with it, since that last passed a check.
pub spec fn Archive.has_departed(self, medium: Str, id: CopyId) -> Bool {
  @media.get(medium) is some(found) and found.departed.has(id)
}

// Whether this copy is damaged if the target fails a check. A medium may have gone bad at any time
// since it last passed, so its failure reaches every copy that it has held since then.
pub spec fn Archive.is_blamed(self, target: Target, title: Str, at: Size) -> Bool {
  @is_named(target, title, at)
    or (target is :all_on(medium) and @has_departed(medium, CopyId { title, at }))
}

pub spec fn Archive.is_named_by_any(self, targets: [Target], title: Str, at: Int) -> Bool {
  any target in targets { @is_named(target, title, at) }
}

// Whether this copy is one of those named after `except`.
pub spec fn Archive.is_excepted(self, names: [CopyName], title: Str, at: Int) -> Bool {
  any name in names { @is_named(:one(name), title, at) }
}

// Whether some copy of this title is among the targets.
pub spec fn Archive.is_touched(self, targets: [Target], title: Str) -> Bool {
  any at in 0..@copies(title).size { @is_named_by_any(targets, title, at) }
}

// A title's copies as they would be if the targets, and nothing else, were discarded.
pub spec fn Archive.copies_without(self, targets: [Target], title: Str) -> [Replica] {
  range_list(0, @copies(title).size).map(at => {
    replica = @copies(title)[at]
    if @is_named_by_any(targets, title, at) {
      Replica { ..replica, fate: :discarded }
    } else {
      replica
    }
  })
}

// The media that hold a trusted copy. Being a set, it has each just once.
pub spec fn trusted_media(copies: [Replica], day: Date) -> SpecSet<Text> {
  opaque

  claim every name: Text {
    result.has(name) == any replica in copies { replica.medium == name and replica.is_trusted(day) }
  }

  SpecSet.of(copies.filter(replica => replica.is_trusted(day)).map(replica => replica.medium))
}

pub spec fn sites_of(names: SpecSet<Text>, media: Map<Text, Medium>) -> SpecSet<Text> {
  opaque

  claim every site: Text {
    result.has(site) == any name: Text { names.has(name) and media.get(name)?.site == site }
  }

  SpecSet.of(
    media.entry_list().filter(entry => names.has(entry.key)).map(entry => entry.value.site)
  )
}

// Whether these copies meet a rule on that day.
pub spec fn is_safe(rule: Rule, copies: [Replica], media: Map<Text, Medium>, day: Date) -> Bool {
  trusted = trusted_media(copies, day)
  sites = sites_of(trusted, media)
  trusted.size() >= rule.copies
    and sites.size() >= rule.sites
    and every site in rule.required_sites { sites.has(site) }
}

// Whether discarding the targets would take a copy from this title, and leave it short on that day.
pub spec fn Archive.would_be_short(self, targets: [Target], title: Str, day: Date) -> Bool {
  @is_touched(targets, title)
    and @titles.get(title) is some(found)
    and not is_safe(found.rule, @copies_without(targets, title), @media, day)
}
