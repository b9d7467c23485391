import ./event_log
import ./fixtures

fn plan_after(title: Str, events: Str) -> Plan { for_title(fixtures.archive_after(events), title) }

test "a title that meets the policy needs nothing" {
  expect plan_after("storm", "ingested storm to A; migrated A to B; migrated A to D") == Plan {}
}

test "a check is preferred to a copy, and a lapsed copy to a suspect one" {
  events =
    "ingested storm to A; migrated A to B; failed A; ingested storm to D; ingested storm to C"
  expect plan_after("storm", events) == Plan { checks: [2] }
}

test "only one copy on each medium is worth checking" {
  expect plan_after("storm", "ingested storm to D; ingested storm to D")
    == Plan { checks: [0], copies_anywhere: 1, source: 0 }
}

test "one new copy serves a required site, the number of sites and the number of copies" {
  expect plan_after("moon", "ingested moon to A; ingested moon to D")
    == Plan { checks: [1], copy_to_sites: ["vault"], source: 0 }
}

test "a copy at a site that is already covered isn't checked in vain" {
  expect plan_after("play", "ingested play to A; ingested play to D")
    == Plan { copy_to_sites: ["leeds"], source: 0 }
}

test "a damaged copy is never a source" {
  expect plan_after("storm", "ingested storm to A; failed A") == Plan { copies_anywhere: 2 }
}

test "a lapsed copy is checked if it's needed only as a source" {
  rules =
    fixtures.policy_json.replace(`{"copies": 2}`, `{"copies": 1, "required_sites": ["vault"]}`)
  archive = event_log.replay(
    policy.Policy.parse(rules),
    fixtures.log_of("ingested storm to D"),
    fixtures.today,
  )
  expect for_title(archive, "storm") == Plan { checks: [0], copy_to_sites: ["vault"], source: 0 }
}
