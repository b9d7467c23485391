// A small archive that the tests of several modules start from.
import time { Date }
import ./archive { Archive }
import ./event_log
import ./policy { Policy, Rule }

pub const today = Date { year: 2025, month: 6, day: 1 }

pub const policy_json = `{"sites": ["london", "leeds", "vault"],`
  + ` "check_every_days": {"tape": 365, "disk": 30},`
  + ` "classes": {"master": {"copies": 3, "sites": 2, "required_sites": ["vault"]},`
  + ` "news": {"copies": 2}, "drama": {"copies": 2, "sites": 2}}}`

// The policy's sites, for a test to generate.
pub type Site = london | leeds | vault

pub type Copies = Int where 1 <= it <= 5
pub type Sites = Int where 1 <= it <= 3

// A rule for the class master, for a test to generate.
pub data MasterRule { copies: Copies, sites: Sites, required: List<Site> }

// The usual policy, but with this rule for masters.
pub fn policy_with(master: MasterRule) -> Policy {
  usual = Policy.parse(policy_json)
  var classes = copy usual.classes
  required_sites = Set.of(master.required.map(site => "{site.name}"))
  classes["master"] = Rule { copies: master.copies, sites: master.sites, required_sites }
  Policy { ..usual, classes }
}

// By `today`, a copy from January is still trusted on a tape, but has lapsed on a disk.
pub const opening = """
  2025-01-01 title moon master
  2025-01-01 title storm news
  2025-01-01 title play drama
  2025-01-01 medium A tape at london
  2025-01-01 medium B tape at london
  2025-01-01 medium C tape at leeds
  2025-01-01 medium V tape at vault
  2025-01-01 medium D disk at london
  2025-01-01 medium E disk at vault

  """

// The opening lines, and then these events, which are separated by semicolons, on the same day.
pub fn log_of(events: Str) -> Text {
  opening + events.split(';').map(event => "2025-01-01 {event.trim()}\n").join("")
}

pub fn replayed(log: Str) -> Archive { event_log.replay(Policy.parse(policy_json), log, today) }

pub fn archive_after(events: Str) -> Archive { replayed(log_of(events)) }
