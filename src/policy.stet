// What the archivist asks for: how many copies, where they are kept and how often they are checked.
import json { Json }

pub type Count = Int where it >= 1
pub type Days = Int where it >= 1

// What each title of one class needs. Only trusted copies count, and only one on each medium.
pub data Rule {
  copies: Count,
  sites: Count = 1,                   // the least number of different sites
  required_sites: Set<Text> = Set(),  // each of these has to hold a copy
}

pub data Policy {
  sites: Set<Text>,
  check_every_days: Map<Text, Days>,  // by the kind of medium
  classes: Map<Text, Rule>,
}
  where classes.all((_, rule) => rule.sites <= sites.size),
    "a class needs more sites than are listed",
    classes.all((_, rule) => sites.has_all(rule.required_sites)),
    "a class requires a site that isn't listed"

pub Policy is Json

// Unknown fields are refused, because a misspelled rule would otherwise go unenforced.
pub fn Policy.parse(text: Str) -> Policy { json.decode_strict<Policy>(text) }

// The different media that hold some copies of a title, and the different sites that those are at.
pub data Coverage { media: Set<Text> = Set(), sites: Set<Text> = Set() }

// How much a title lacks under each part of its rule.
pub data Shortfall { copies: Int, sites: Int, required_sites: Set<Text> }

pub spec fn Rule.is_met_by(self, coverage: Coverage) -> Bool {
  coverage.media.size >= @copies
    and coverage.sites.size >= @sites
    and every site in @required_sites { coverage.sites.has(site) }
}

// Returns none if the rule is met.
pub fn Rule.shortfall(self, coverage: Coverage) -> Shortfall? {
  claim (result is none) == @is_met_by(coverage)
  claim if result is some(lacking) {
    coverage.media.size + lacking.copies == max(@copies, coverage.media.size)
      and coverage.sites.size + lacking.sites == max(@sites, coverage.sites.size)
      and every site: Text {
        lacking.required_sites.has(site)
          == (@required_sites.has(site) and not coverage.sites.has(site))
      }
  }

  copies = max(@copies - coverage.media.size, 0)
  sites = max(@sites - coverage.sites.size, 0)
  if copies == 0 and sites == 0 and coverage.sites.has_all(@required_sites) { return none }
  Shortfall { copies, sites, required_sites: @required_sites.difference(coverage.sites) }
}

pub fn Shortfall.gap(self) -> Int { gap_of(@copies, @sites, @required_sites.size) }

// The fewest further trusted copies that would make up for lacking this much, if they were in the
// right places.
pub fn gap_of(copies: Int, sites: Int, required_sites: Int) -> Int {
  max(copies, max(sites, required_sites))
}
