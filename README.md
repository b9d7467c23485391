# Archive Copy Health

A library, with a small command, that replays an archive's log of copies, checks and tape migrations
into how safely each title is held. It ranks the endangered titles, lists the checks and copies that
they need, and decides whether an old copy may be discarded.

## Running it

    stet build
    cp example/log.txt tmp/log.txt
    health() { tmp/main --policy example/policy.json --log tmp/log.txt "$@"; }

    health status                     # rank the endangered titles
    health plan                       # list the checks and copies that they need
    health plan --on 2030-01-01       # the same, if nothing is checked until then
    health show coronation            # list one title's copies
    health discard T1 --dry-run       # may this whole tape go? (No, and it says why.)
    health discard great-storm@T1     # if this copy may go, add a line to the log

On 2027-01-08, `status` prints:

    Endangered on 2027-01-08: 3 of 4 titles

    rank  title         trusted  unproven  lacks
       1  coronation          0         2  3 copies, 2 sites, required site vault
       2  cup-final           1         1  2 copies, 1 site, required site vault
       3  moon-landing        1         2  2 copies, 1 site, required site vault

Only a **trusted** copy counts. It has **lapsed** once its check is overdue, is **suspect** if it may
share its source's damage, and is **damaged** if it failed its own check. Lapsed and suspect copies
are *unproven*.

The exit code is 0 if all is well, 1 for an endangered title or a refused discard, 2 for bad input or
a file that can't be read or saved, and 3 if the output was lost.

## The policy

[example/policy.json](example/policy.json) lists the `sites`, the `check_every_days` for each kind of
medium, and the `classes` of title. A class gives its number of `copies`. It may also give a least
number of different `sites`, and `required_sites` that must each hold a copy.

## The log

Each line of [example/log.txt](example/log.txt) is a date and an event, oldest first. A word that
begins with `#` starts a comment.

| Event | Meaning |
|-|-|
| `title NAME CLASS` | declares a title |
| `medium NAME KIND at SITE` | declares a tape or a disk |
| `ingested TITLE to MEDIUM` | a copy was written from outside the archive |
| `copied COPY to MEDIUM` | a copy was made from another |
| `migrated MEDIUM to MEDIUM` | everything on a medium was copied, and the old copies remain |
| `passed TARGET`, `failed TARGET` | the result of an integrity check |
| `moved MEDIUM to SITE` | a medium changed sites |
| `lost MEDIUM` | a medium is missing or destroyed |
| `discarded TARGET...` | copies were discarded |

A COPY is `TITLE@MEDIUM`. Once a medium has held several copies of a title, they're `TITLE@MEDIUM:1`,
`TITLE@MEDIUM:2` and so on. A TARGET is a COPY, or a MEDIUM for all the copies on it. Trust runs from
the date of an `ingested` line, so give an old tape the date when it was written or last checked.

## The library

Every module in src/ but main.stet is free of files and clocks. From a module beside them:

    import time { Date }
    import ./event_log
    import ./health
    import ./plan
    import ./policy { Policy }

    pub fn retire_tape(policy_json: Str, log: Str, today: Date) {
      var archive = event_log.replay(Policy.parse(policy_json), log, today)
      archive.record(today, :passed(:all_on("T3")))
      for entry in health.endangered(archive) {
        Console.print("{entry.title}: {plan.for_title(archive, entry.title).checks.size} to check")
      }

      archive.discard(today, [:all_on("T1")])  // Fails with Refused, which lists the shortfalls.
    }

## What's proved

- When `Archive.discard` allows a discard, every title that it changes still has the trusted copies
  and sites that its rule asks for. When it refuses, nothing changes. Nor does a rejected event
  change anything.
- A medium counts once for a title if it holds a trusted copy, and otherwise not at all. A copy that
  is overdue, suspect, damaged, lost or discarded isn't trusted.
- A failure makes suspect exactly the unchecked copies made since the damaged one last passed, and
  the unchecked copies of those. Only its own check clears such a copy.
- A new copy isn't trusted if its source is suspect or damaged, or beyond its source's due date.
- The ranking has exactly the titles that fall short, with the fewest trusted copies first.

These proofs start from a copy that has been identified and a due date that has been worked out. The
rest is only tested:

- Which copies an event touches, due dates, and that a spare copy's discard is allowed and takes
  effect. These are compared with a slow model, on generated histories.
- That carrying out a plan meets the policy, on the same histories.
- Reading the files, ties in the ranking, and the printed text.
- That the log survives a crash during a discard, and that two discards at once take turns.

A million titles with three copies each take about 2 seconds and 850 MB.
