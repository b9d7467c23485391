// The proofs stop at a Plan, so this does what its printed text says, as an archivist would.
import ./event_log
import ./fixtures
import ./model
import ./policy { Policy, Rule }

type Copies = Int where 1 <= it <= 5
type Sites = Int where 1 <= it <= 3
type Site = london | leeds | vault

// The events that carry out the printed plans, with each new copy on a new disk.
fn events_for(printed: Str, any_site: Str) -> List<Text> {
  var events = List<Text>(), title = ""
  for line in printed.replace("an outside source (no usable copy is left)", "outside").lines() {
    match line.words().list() {
      [name] => title = name
      ["check", name, "at", _] => events.push("passed {name}")
      ["copy", source, "to", "a", "medium", "at", site] =>
        add_copy(edit events, title, source, site)
      ["copy", source, "to", count, "more", _, "at", "any", "site"] => {
        copies = count.to_int() else panic("expected a number")
        for _ in 0..copies { add_copy(edit events, title, source, any_site) }
      }
      else => panic("expected a title or a step")
    }
  }

  events
}

fn add_copy(edit events: List<Text>, title: Str, source: Str, site: Str) {
  disk = "new-{events.size}"
  events.push("medium {disk} disk at {site}")
  events.push(
    if source == "outside" { "ingested {title} to {disk}" } else { "copied {source} to {disk}" }
  )
}

test "under any rule, a plan has no step to spare, and doing what it prints leaves no title short" (
  steps: model.Steps,
  copies: Copies,
  sites: Sites,
  required: List<Site>,
  any_site: Site,
) {
  usual = Policy.parse(fixtures.policy_json)
  var classes = copy usual.classes
  classes["master"] = Rule {
    copies,
    sites,
    required_sites: Set.of(required.map(site => "{site.name}")),
  }

  rules = Policy { ..usual, classes }
  (log, today) = model.log_after(steps)
  archive = event_log.replay(rules, log, today)
  ranking = health.endangered(archive)
  if ranking.is_empty() { return }

  // Each step adds at most one trusted copy. One more is needed only to check a source, where none
  // is trusted and the required sites take up every copy.
  for entry in ranking {
    planned = plan.for_title(archive, entry.title)
    extra = planned.checks.size + planned.new_copies() - entry.shortfall.gap()
    needs_source = entry.trusted == 0
      and entry.unproven > 0
      and entry.shortfall.gap() == entry.shortfall.required_sites.size
      and not archive.title(entry.title).lineage.copies.any(replica => {
        replica.is_unproven(today)
          and entry.shortfall.required_sites.has(archive.media[replica.medium].site)
      })

    expect extra == Int(needs_source)
  }

  work = events_for(plans(archive, ranking), any_site.name).map(event => "{today} {event}\n")
  expect health.endangered(event_log.replay(rules, log + work.join(""), today)) == []
}
