// The proofs stop at a Plan, so this does what its printed text says, as an archivist would.
import ./event_log
import ./fixtures { MasterRule, Site }
import ./model
import ./policy { Policy }

// The events that carry out the printed plans, with each new copy on a new disk.
fn events_for(printed: Str, any_site: Str) -> List<Text> {
  var events = List<Text>(), title = ""
  for line in printed.replace("an outside source (no usable copy is left)", "outside").lines() {
    match line.words().list() {
      [name] => title = name
      ["check", name, "at", _] => events.push("passed {name}")
      ["copy", source, "to", "a", "medium", "at", site] =>
        add_copy(edit events, title, source, site)
      ["copy", source, "to", count, "more", _, "at", "any", "site"] => {
        copies = count.to_int() else panic("expected a number")
        for _ in 0..copies { add_copy(edit events, title, source, any_site) }
      }
      else => panic("expected a title or a step")
    }
  }

  events
}

fn add_copy(edit events: List<Text>, title: Str, source: Str, site: Str) {
  disk = "new-{events.size}"
  events.push("medium {disk} disk at {site}")
  events.push(
    if source == "outside" { "ingested {title} to {disk}" } else { "copied {source} to {disk}" }
  )
}

// Each step adds at most one trusted copy. One more is needed only to check a source, where none is
// trusted and the required sites take up every copy.
fn expect_no_spare_step(archive: Archive, name: Str) {
  title = archive.title(name)
  planned = plan.for_title(archive, name)
  lacking = title.shortfall(archive.media, archive.today) else {
    expect planned == plan.Plan {}
    return
  }

  copies = title.lineage.copies
  unproven = copies.filter(replica => replica.is_unproven(archive.today))
  has_trusted = copies.any(replica => replica.standing(archive.today) is :trusted)
  needs_source = not has_trusted
    and not unproven.is_empty()
    and lacking.gap() == lacking.required_sites.size
    and not unproven.any(replica => lacking.required_sites.has(archive.media[replica.medium].site))
  expect planned.checks.size + planned.new_copies() == lacking.gap() + Int(needs_source)

  // It asks for an outside source just if there's nothing left to check or to copy.
  if not has_trusted and unproven.is_empty() {
    expect planned.source is none and planned.checks.is_empty()
  } else if planned.new_copies() > 0 {
    expect planned.source is not none
  }
}

test "under any rule, a plan has no step to spare, and doing what it prints leaves no title short" (
  steps: model.Steps,
  master: MasterRule,
  any_site: Site,
) {
  (log, today) = model.log_after(steps)
  for policy in [Policy.parse(fixtures.policy_json), fixtures.policy_with(master)] {
    archive = event_log.replay(policy, log, today)
    for name in archive.titles.keys() { expect_no_spare_step(archive, name) }

    ranking = health.endangered(archive)
    if ranking.is_empty() { continue }
    work = events_for(plans(archive, ranking), any_site.name).map(event => "{today} {event}\n")
    expect health.endangered(event_log.replay(policy, log + work.join(""), today)) == []
  }
}
