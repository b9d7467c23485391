// The state of a whole archive, which is built by recording events in the order that they happened.
// This file has what always holds of that state. Each job that's done with it has a part.
part recording, batch, discarding, finding, coverage
part archive_spec, batch_spec, event_spec, proofs/archive, proofs/batch, proofs/trust

import time { Date }
import ./events { CopyName, Event, Problem, Target }
import ./lineage { Condition, Fate, Lineage, Replica, has_copy_on, inherits_doubt, keeps_history }
import ./policy { Coverage, Days, Policy, Rule, Shortfall }

pub data Title { class: Text, rule: Rule, lineage: Lineage }

// A tape, a disk or anything else whose copies can all be lost at once.
pub data Medium {
  site: Text,
  check_every: Days,
  is_lost: Bool = false,
  has_failed: Bool = false,     // whether its last check as a whole was a failure
  titles: Set<Text> = Set(),    // the titles that it holds a copy of
  departed: List<CopyId> = [],  // the copies discarded or lost since it last passed as a whole
}

pub type Archive {
  pub readonly policy: Policy,
  pub readonly today: Date = Date { year: 0, month: 1, day: 1 },
  pub readonly media: Map<Text, Medium> = Map(),
  pub readonly titles: Map<Text, Title> = Map(),
  pub readonly breaches: List<Breach> = [],
}
  // A title is judged by the rule that the policy gives its class.
  claim every _, title in @titles {
    identical(@policy.classes.get(title.class), some(title.rule))
  }
  // A medium knows of every title on it, and one that is lost holds nothing.
  claim every name, title in @titles {
    every replica in title.lineage.copies {
      @media.get(replica.medium) is some(medium)
        and if replica.fate is :held { medium.titles.has(name) and not medium.is_lost }
    }
  }
  // It lists no others, so that using a medium doesn't get slower with each title that has left it.
  claim every name, medium in @media {
    every title in medium.titles {
      @titles.get(title) is some(found) and has_copy_on(found.lineage.copies, name)
    }
  }
  // Nothing on a failed medium counts, however it got there, unless it has passed a check.
  claim every _, title in @titles {
    every replica in title.lineage.copies {
      if replica.fate is :held
          and replica.condition is :sound
          and replica.copies_at_last_pass is none {
        @media.get(replica.medium)?.has_failed == false
      }
    }
  }
  // Whatever is recorded or asked, a lost or discarded copy stays gone.
  claim every method {
    every title: Text { keeps_history((old self).copies(title), @copies(title)) }
  }

// A recorded discard that left this title short, and so should have been refused.
pub data Breach { date: Date, title: Text }

// A copy's title, and its index in that title's lineage.
pub data CopyId { title: Text, at: Size }

pub fn Archive.new(take policy: Policy) -> Archive { Archive { policy } }

// Lets time pass, so that trust lapses. Time never goes back, since that would revive lapsed trust.
pub fn Archive.advance_to(edit self, date: Date) {
  claim fails == (date < old @today)
  claim identical(self, if succeeds { Archive { ..old self, today: date } } else { old self })

  @check_order(date)
  @today = date
}

fn Archive.check_order(self, date: Date) {
  if date < @today { fail Problem.out_of_order(date, @today) }
}

pub fn Archive.check_site(self, site: Str) {
  if not @policy.sites.has(site) { fail Problem.unknown(:site, site) }
}

pub fn Archive.check_not_empty(self, medium: Str) {
  claim succeeds == @holds(:all_on(medium))

  proof holds_if_it_has_titles(self, medium)
  if @medium(medium).titles.is_empty() { fail Problem.medium_is_empty(medium) }
}

pub fn Archive.title(self, name: Str) -> read Title {
  @titles.get(name) else fail Problem.unknown(:title, name)
}

pub fn Archive.medium(self, name: Str) -> read Medium {
  medium = @media.get(name) else fail Problem.unknown(:medium, name)
  if medium.is_lost { fail Problem.medium_is_lost(name) }
  medium
}

fn Medium.next_check(self, date: Date) -> Date {
  date.plus_days(@check_every) else fail Problem.due_beyond_calendar
}
