// Puts media in the order that does the most good soonest. It keeps a score for each medium, and
// after a reading weighs again only the titles that it helped.
part proofs/reading_order

import ./archive { Archive, Title }
import ./outlook { Outlook }
import ./policy { Coverage, Rule, gap_of }

// A medium to read, and the numbers of titles that it rescues and helps at its turn.
pub data Reading { medium: Text, site: Text, rescues: Int = 0, helps: Int = 0 }

// What a title gains from a trusted copy on one more medium. Each case includes those before it.
type Gain = extra_copy | new_site | required_site

// How much a title lacks. Unlike a Shortfall, it only counts the required sites, so it's quick to
// work out afresh for each offer.
data Need { has_no_copy: Bool, copies: Int, sites: Int, required_sites: Int }

fn Need.gap(self) -> Int { gap_of(@copies, @sites, @required_sites) }

fn Need.after(self, gain: Gain) -> Need {
  Need {
    has_no_copy: false,
    copies: max(@copies - 1, 0),
    sites: if gain is :extra_copy { @sites } else { max(@sites - 1, 0) },
    required_sites: if gain is :required_site { @required_sites - 1 } else { @required_sites },
  }
}

fn Need.is_helped_by(self, gain: Gain) -> Bool { @has_no_copy or @after(gain).gap() < @gap() }

fn gain_at(site: Str, rule: Rule, coverage: Coverage) -> Gain {
  if coverage.sites.has(site) { return :extra_copy }
  if rule.required_sites.has(site) { :required_site } else { :new_site }
}

// What reading a candidate, given by its position, would do for one title.
data Offer { candidate: Size, gain: Gain }

data ShortTitle { need: Need, offers: List<Offer> }

// Where an offer is: its title's index, and then its own among that title's offers.
data OfferId { title: Size, at: Size }

// A medium that may be listed, with its score so far and the offers that it makes.
data Candidate { reading: Reading, offers: List<OfferId> = [] }

data Scores { candidates: Map<Text, Candidate>, titles: List<ShortTitle> = [] }

fn Scores.add_title(edit self, archive: Archive, outlook: Outlook, title: Title) {
  coverage = outlook.coverage(archive, title, Set())
  shortfall = title.rule.shortfall(coverage) else return
  index = @titles.size
  var offers = List<Offer>()
  for replica in title.lineage.copies {
    if not replica.is_unproven(outlook.through) or coverage.media.has(replica.medium) { continue }
    at = @candidates.position(replica.medium) else continue
    edit candidate = @candidates.value_at(at)
    if candidate.offers.last()?.title == index { continue }  // Two copies on a tape count as one.
    candidate.offers.push(OfferId { title: index, at: offers.size })
    gain = gain_at(candidate.reading.site, title.rule, coverage)
    offers.push(Offer { candidate: at, gain })
  }

  need = Need {
    has_no_copy: coverage.media.is_empty(),
    copies: shortfall.copies,
    sites: shortfall.sites,
    required_sites: shortfall.required_sites.size,
  }

  @titles.push(ShortTitle { need, offers })
  @tally(index, 1)
}

// Adds a title to the score of each candidate that helps it, or with -1 takes it off again.
fn Scores.tally(edit self, index: Size, change: Int) {
  title = @titles[index]
  for offer in title.offers {
    edit reading = @candidates.value_at(offer.candidate).reading
    if title.need.has_no_copy { reading.rescues += change }
    if title.need.is_helped_by(offer.gain) { reading.helps += change }
  }
}

// Brings the scores up to date with a reading. A title may be on every tape, so two shortcuts avoid
// weighing its offers again. Each names the lemma, in proofs/reading_order.stet, that justifies it.
fn Scores.suppose_pass(edit self, passed: Size) {
  site = copy @candidates.value_at(passed).reading.site
  for id in replace(edit @candidates.value_at(passed).offers, []) {
    need = @titles[id.title].need
    gain = @titles[id.title].offers[id.at].gain

    // By `no_help_is_no_change`, the title's other offers are worth just what they were.
    if not need.is_helped_by(gain) { continue }

    if gain is :extra_copy and need.after(gain).is_helped_by(:extra_copy) {
      // The title has a copy at this site already, so it isn't rescued and no offer's gain changes.
      // By `every_offer_still_helps`, no score changes either.
      @titles[id.title].need = need.after(gain)
    } else {
      @weigh_again(id.title, gain, site)
    }
  }
}

// Gives a title a trusted copy at this site, and corrects the score of each medium that it's on.
fn Scores.weigh_again(edit self, index: Size, gain: Gain, site: Str) {
  @tally(index, -1)
  edit title = @titles[index]
  title.need = title.need.after(gain)
  for edit offer in title.offers {
    if @candidates.value_at(offer.candidate).reading.site == site { offer.gain = :extra_copy }
  }

  @tally(index, 1)
}

// A candidate's score when it joined the queue.
data Rank { rescues: Int, helps: Int, candidate: Size }

fn Scores.rank(self, candidate: Size) -> Rank {
  reading = @candidates.value_at(candidate).reading
  Rank { rescues: reading.rescues, helps: reading.helps, candidate }
}

// The candidates are in order of name, so a position settles a tie.
fn is_better(a: Rank, b: Rank) -> Bool {
  (-a.rescues, -a.helps, a.candidate) < (-b.rescues, -b.helps, b.candidate)
}

// Lists some of these readable media, best first, until none helps a title or there are `limit`.
pub fn best_first(
  archive: Archive,
  outlook: Outlook,
  media: Set<Text>,
  limit: Int?,
) -> List<Reading> {
  claim every reading in result { media.has(reading.medium) }
  claim if limit is some(most) and most >= 0 { result.size <= most }

  var scores = Scores { candidates: Map() }
  for medium in media.keys().sorted() {
    scores.candidates[medium] = Candidate {
      reading: Reading { medium, site: archive.media[medium].site },
    }
  }

  for name, title in archive.titles {
    if outlook.judges(archive, name) { scores.add_title(archive, outlook, title) }
  }

  var queue = Heap.of(List.filled_by(media.size, at => scores.rank(at)), is_better)
  var readings = List<Reading>()
  while readings.size != limit {
    queued = queue.pop(is_better) else break

    // By `help_never_starts`, a score can only fall. So the first in the queue is the best if its
    // rank is up to date.
    rank = scores.rank(queued.candidate)
    if rank != queued {
      queue.push(rank, is_better)
      continue
    }

    reading = scores.candidates.value_at(rank.candidate).reading
    if reading.helps == 0 { break }
    readings.push(reading)
    scores.suppose_pass(rank.candidate)
  }

  readings
}
