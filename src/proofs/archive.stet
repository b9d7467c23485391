// Lemmas about an archive that several proofs use. The program never runs this.
part of archive

pub proof fn same_members_same_size(real: Set<Text>, model: SpecSet<Text>) {
  require every name: Text { real.has(name) == model.has(name) }
  claim real.size == model.size()
}

pub proof fn holds_if_it_has_titles(archive: Archive, name: Str) {
  claim archive.holds(:all_on(name))
    == (archive.media.get(name) is some(medium) and not medium.titles.is_empty())

  if archive.media.get(name) is some(medium) and not medium.titles.is_empty() {
    title = medium.titles.keys()[0]
    prove medium.titles.has(title) and has_copy_on(archive.copies(title), name)
    found =
      archive.copies(title).find_where(replica => replica.medium == name and replica.fate is :held)
    if found is some(at) {
      id = CopyId { title, at }
      prove archive.is_named(:all_on(name), id.title, id.at)
    }
  }
}
