fn policy_text(rule: Str, days: Int = 365) -> Text {
  `{"sites": ["london", "vault"], "check_every_days": {"tape": DAYS}, "classes": {"master": RULE}}`
    .replace("DAYS", "{days}")
    .replace("RULE", rule)
}

fn complaint(text: Str) -> Text {
  _ = Policy.parse(text) catch e { return "{e}" }
  "accepted"
}

test "location rules are optional" {
  policy = Policy.parse(policy_text(`{"copies": 3}`))
  expect policy.classes.get("master") == Rule { copies: 3, sites: 1 }
  expect policy.check_every_days.get("tape") == 365
}

test "a policy that is misspelled or can't be met is refused" {
  expect complaint(policy_text(`{"copies": 0}`)) == `"classes.*.copies": must be at least 1`
  expect complaint(policy_text(`{"copies": 1}`, days: 0))
    == `"check_every_days.*": must be at least 1`
  expect complaint(policy_text(`{"copies": 3, "site": 2}`))
    == `"classes.*": line 1: site isn't allowed here. Did you mean sites?`
  expect complaint(policy_text(`{"copies": 3, "sites": 3}`))
    == "a class needs more sites than are listed"
  expect complaint(policy_text(`{"copies": 3, "required_sites": ["moon"]}`))
    == "a class requires a site that isn't listed"
  expect complaint(policy_text(`{"copies": 3}, "master": {"copies": 1}`))
    == `"classes.*": appears twice`
}

test "each part of a rule can fall short by itself" {
  rule = Rule { copies: 3, sites: 2, required_sites: Set.of(["vault"]) }
  three = Set<Text>.of(["A", "B", "C"])
  both = Set<Text>.of(["london", "vault"])
  expect rule.shortfall(Coverage { media: three, sites: both }) is none
  expect rule.shortfall(Coverage { media: Set.of(["A", "B"]), sites: both })
    == Shortfall { copies: 1, sites: 0, required_sites: Set() }
  expect rule.shortfall(Coverage { media: three, sites: Set.of(["vault"]) })
    == Shortfall { copies: 0, sites: 1, required_sites: Set() }
  expect rule.shortfall(Coverage { media: three, sites: Set.of(["london", "leeds"]) })
    == Shortfall { copies: 0, sites: 0, required_sites: Set.of(["vault"]) }
  expect rule.shortfall(Coverage {})?.gap() == 3
}
