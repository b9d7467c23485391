# Archive Copy Health

A library, with a small command, that replays an archive's log of copies, checks and tape migrations
into how safely each title is held. It ranks the endangered titles, lists the checks and copies that
they need, says which media to read first, and decides whether an old copy may be discarded.

## Running it

    stet build
    cp example/log.txt tmp/log.txt
    health() { tmp/main --policy example/policy.json --log tmp/log.txt "$@"; }

    health status                     # rank the endangered titles
    health plan                       # list the checks and copies that they need
    health plan --on 2030-01-01       # the same, if nothing is checked until then
    health mounts --limit 10          # say which tapes to read first
    health mounts --free T1           # say which to read so that T1 can go
    health show coronation            # list one title's copies
    health discard T1 --dry-run       # may this whole tape go? (No, and it says why.)
    health discard great-storm@T1     # if this copy may go, add a line to the log

On 2027-01-08, `status` prints:

    Endangered on 2027-01-08: 3 of 4 titles

    rank  title         trusted  unproven  lacks
       1  coronation          0         2  3 copies, 2 sites, required site vault
       2  cup-final           1         1  2 copies, 1 site, required site vault
       3  moon-landing        1         2  2 copies, 1 site, required site vault

Only a **trusted** copy counts. It has **lapsed** once its check is overdue, is **suspect** if it may
share its source's damage or was written to a failed medium, and is **damaged** if it failed its own
check. Lapsed and suspect copies are *unproven*.

A medium is *failed* from `failed MEDIUM` until the next `passed MEDIUM`, with or without `except`.
Emptying it doesn't end that, and a check of just one copy neither starts nor ends it. An empty medium
can't pass, so write to it first. **A plan's new copies mustn't go on a failed medium,** where they
wouldn't count until checked.

The exit code is 0 if all is well, 1 for an endangered title or a refused discard, 2 for bad input,
a file that can't be read or saved or a log or policy that changed during a discard, and 3 if the
output was lost.

## Which media to read

`mounts [--on DATE] [--through DATE] [--site SITE] [--limit N] [--free MEDIUM]` writes no file. On
2027-01-08, it prints:

    Media to read on 2027-01-08: 3

    order  medium  site    rescues  helps
        1  T3      vault         1      2
        2  T1      london        0      2
        3  N1      london        0      1

    Titles short on 2027-01-08: 3 without these readings, 2 with them

    Reading alone can't mend:
      coronation would lack 1 copy
      cup-final would lack 1 copy, 1 site, required site vault

A *reading* is a `passed MEDIUM` on the report's day, so it clears lapsed and suspect copies, and
mends no damaged one. It *rescues* a title that gains its only trusted copy. It *helps* a title if it
rescues it or narrows its *gap*, which is the largest of the numbers of copies, sites and required
sites that it lacks. Next in the list is the medium that rescues the most titles, then the one that
helps the most, and then the first by name. Each row supposes that those above it passed, and the list
ends when no reading helps. The last part has the titles that would be short even if every medium
were read, whatever `--site` and `--limit` say.

| Option | Meaning |
|-|-|
| `--through DATE` | judges the titles on this day, and not the report's. A reading is no use if the next check would be due before then |
| `--site SITE` | lists only media that are now there. Copies elsewhere still count |
| `--limit N` | stops after N media |
| `--free MEDIUM` | prepares to discard it: only its titles are judged, its own copies count for nothing, and it's never listed |

The exit code is 1 if a judged title is short without the readings. It's 2 for a `--through` before
the report's day, an unknown site, a limit that isn't a whole number from 1 up, or a `--free` that
isn't a medium that holds copies.

## The policy

[example/policy.json](example/policy.json) lists the `sites`, the `check_every_days` for each kind of
medium, and the `classes` of title. A class gives its number of `copies`. It may also give a least
number of different `sites`, and `required_sites` that must each hold a copy.

Discards take turns at the log, and each goes by the policy as it is when its turn comes. If the policy
is changed or replaced while `discard` is deciding, even in a dry run, it adds nothing and exits with 2,
so run it again. **A change in the last instant, between that check and the write, may not be
weighed.** If the discard then leaves a title short, `status` lists it as a breach. A policy from a pipe
is read once, before the wait.

## The log

Each line of [example/log.txt](example/log.txt) is a date and an event, oldest first. A word that
begins with `#` starts a comment.

| Event | Meaning |
|-|-|
| `title NAME CLASS` | declares a title |
| `medium NAME KIND at SITE` | declares a tape or a disk |
| `ingested TITLE to MEDIUM` | a copy was written from outside the archive |
| `copied COPY to MEDIUM` | a copy was made from another |
| `migrated MEDIUM to MEDIUM` | everything on a medium was copied, and the old copies remain |
| `passed TARGET`, `failed TARGET` | the result of an integrity check |
| `passed MEDIUM except COPY...` | one reading of a medium, in which these copies failed and the rest passed |
| `moved MEDIUM to SITE` | a medium changed sites |
| `lost MEDIUM` | a medium is missing or destroyed |
| `discarded TARGET...` | copies were discarded |

A COPY is `TITLE@MEDIUM`. Once a medium has held several copies of a title, they're `TITLE@MEDIUM:1`,
`TITLE@MEDIUM:2` and so on. A TARGET is a COPY, or a MEDIUM for all the copies on it. Trust runs from
the date of an `ingested` line, so give an old tape the date when it was written or last checked.

### A reading with bad files

    2027-01-08 passed T1 except coronation@T1 cup-final@T1

Each named copy is damaged until it passes a check of its own. The rest is a `passed T1`: lapsed and
suspect copies are trusted again, and damaged ones stay damaged. The line has to name at least one
copy, only copies that the medium now holds, and not all of them, which is `failed T1`. It may name a
copy twice, or one that's already damaged.

**Write this, and not `passed T1` and then a `failed` line.** Those two say that the bad file passed
and only then went bad, so they cast no doubt on the copies that were made from it earlier. The one
line casts doubt back to the last check that the file did pass.

### Other programs that write the log

Other programs may append whole lines at any time, as `>>` does, and need no lock. `discard` adds its
line to the end of the same file, so their lines all stay, and an open handle or a link still works.
"Allowed, and logged" means that the line is on disk.

If the log changes while `discard` is deciding, even in a dry run, it adds nothing and exits with 2,
so run it again. **A line that arrives in the last instant, between that check and the write, is kept
but may not be weighed.** If the discard then leaves a title short, `status` lists it as a breach.

If the write or the sync fails, `discard` exits with 2 and removes nothing, so look at the end of the
log. Don't replace or remove the log while a discard runs: in that last instant, the line could go to
the old file, or an empty log could be left in its place.

### A line that was cut short

A crash, a full disk or a job that's still writing can leave part of a line, such as `passed T1` for
`passed T12` or for `passed T1 except coronation@T1`. So **every line needs its line end.** If anything
follows the log's last LF, even a comment or blanks, every command exits with 2, gives that line's
number and says that it "may have been cut short". An earlier bad line is reported first. A log that's
empty, or only a byte-order mark, is accepted.

**Try again before you mend it,** since the line may still be being written. The program leaves it
there. To put it right, stop the programs that write the log, since an editor may save a new file in
its place. Then write the line out in full and end it. Or delete it, if it's a discard whose copies
haven't gone yet, and run `discard` again. Don't just add the line end, unless you know that the line
is whole.

**This can't catch an unended line once more has been appended to it.** Another event that's run on to
part of an event nearly always makes a bad line: keep that event when you mend it. But a blank line or
a comment can make it read as the shorter event, and an unended comment swallows the next line.

## The library

Every module in src/ but main.stet is free of files and clocks. From a module beside them:

    import time { Date }
    import ./event_log
    import ./events { CopyName }
    import ./health
    import ./mounts
    import ./plan
    import ./policy { Policy }

    pub fn retire_tape(policy_json: Str, log: Str, today: Date) {
      var archive = event_log.replay(Policy.parse(policy_json), log, today)
      archive.record(today, :passed(:all_on("T3")))
      archive.record(today, :passed_except("T1", [CopyName { title: "coronation", medium: "T1" }]))
      for entry in health.endangered(archive) {
        Console.print("{entry.title}: {plan.for_title(archive, entry.title).checks.size} to check")
      }

      for reading in mounts.choose(archive, mounts.Request { free: "T1" }).readings {
        Console.print("read {reading.medium} at {reading.site}")
      }

      archive.discard(today, [:all_on("T1")])  // Fails with Refused, which lists the shortfalls.
    }

## What's proved

- **Discards.** `Archive.discard` rejects a past date, or a target that the archive doesn't hold.
  Otherwise it refuses just when a title that loses a copy would lack the trusted copies or sites
  that its class asks for, and names just those titles. If it's allowed, the named copies go and no
  other copy changes. If it isn't, nothing changes.
- **A discard's line.** On a valid log, `event_log.with_discard` allows just the same discards, and
  returns the old log with more added. Read back on that day, the new log is valid, and just the named
  copies have gone. It has no new *breach*, which is a logged discard that left a title short.
- **A line with no end.** A log is rejected if anything follows its last LF, or if it has no LF and is
  more than a byte-order mark. Decoding the file's bytes never makes such a log look whole.
- **Events.** `Archive.record` accepts just the events that are possible, and a rejected one changes
  nothing. Unless an event reports damage, it changes only the copies that it names. A copy that passes
  is next due after the interval for its kind of medium. A migration copies everything that the old
  medium holds, once each. A logged discard is a breach for just the titles that lost a copy and were
  then short, on its own date. [src/event_spec.stet](src/event_spec.stet) has the exact rules.
- **Years of checks.** To be quick, a log is replayed through an `archive.Batch`, which puts off a
  medium's pass until one of its titles is next used. It accepts the same events, and the archive that
  it gives follows the same rules as if each pass had been recorded at once.
- **Counting.** A medium counts once for a title if it holds a trusted copy, and otherwise not at
  all. A copy that is overdue, suspect, damaged, lost or discarded isn't trusted, and copying it
  doesn't make one that is. Only its own check restores trust, and a lost or discarded copy stays gone.
- **Doubt.** A failure damages just the copy that it names, or every copy that the named medium has
  held since it last passed as a whole, even one that is gone. A copy then becomes suspect just if
  it has never passed a check, and was made from a damaged or suspect copy since that one last passed.
- **A reading with bad files.** It's accepted just if the medium could pass, and it names some but not
  all of the copies that the medium holds, and no others. The named copies are then damaged, and every
  other undamaged copy on the medium is trusted. Doubt goes back to each named copy's last pass before
  that reading, as for a failure.
- **Failed media.** Only a check of a whole medium fails or clears it. A copy that's ingested,
  copied or migrated to a failed one starts suspect, and no copy on it is trusted unless it has
  passed a check.
- **The ranking** has exactly the titles that fall short, once each, with the fewest trusted copies
  first.
- **Plans.** If a title's planned checks pass and its new copies are made, all on the plan's day,
  each step is accepted and the title meets the policy. That supposes that each new copy has a medium
  of its own, at the planned site, that isn't failed and that the plan doesn't already count on, and
  that no check would be due after the year 9999. An outside source is asked for only if every copy
  is damaged or gone.
- **Readings.** `mounts.choose` rejects just a past day, an unknown site, or a medium to free that
  holds nothing. It keeps to the site and the limit, and never lists the medium to free. Every listed
  reading can be recorded. Which media it picks is only tested.
- **What the readings would mend.** `mounts.choose` is right about which titles would be short on the
  `--through` day: with no readings, with the listed ones, and if every medium were read. With `--free`,
  that's about the medium's own titles. If the listed readings leave none of those short, then once
  they're recorded, the medium may be discarded on any day from the report's to the `--through` day.
- **A discard's policy.** The command allows a discard only if, after deciding in its turn, it has
  checked that the policy it went by is still current. That the check notices a change is only tested.
- **Writing the log.** Only the `discard` command writes a file, and it only appends: nothing is
  replaced, cut or written over. A dry run writes nothing. Any other discard succeeds only after a
  write and then a sync have succeeded. What it writes, and that a refused discard writes nothing, are
  only tested.

The proofs are about calls that finish, so they don't rule out a panic or running out of memory.
Apart from a discard's line, they start once the options, the policy and the events have been read,
and they stop before anything is printed. These things are only tested too:

- That a log's text is read as the events that it means. Generated histories go both through the
  library and through the text, and are compared with a slow model.
- That the printed plan says what was planned. Its text is carried out on those histories, under
  generated rules.
- That a plan has no step to spare, and which checks it prefers.
- The order of the readings and their counts, that each helps a title at its turn, and that with no
  `--site` or `--limit` they leave short only what reading can't mend. Also the order of those titles,
  and how much they would lack. All of that is compared with a slow model on generated archives, and
  the readings are then added to the log's text.
- Reading the policy, ties and the count of unproven copies in the ranking, how much a ranked or
  refused title is said to lack, the rest of the printed text, and the exit codes.
- That `discard` asks about the right copies on the right day, notices a line added while it decides,
  and goes on with a policy that changed while it waited. Also that two discards at once take turns,
  and what a crash or a failing disk leaves.
- That every command gives the number of a line that was cut short, at whatever byte.
- How long the commands take.

That the policy lists enough sites for its classes is checked at run time, as it's read.

## Time and memory

A million titles with three copies each take 2 to 4 seconds and about 900 MB, even if they all came in
through one disk. Ten years of weekly checks add almost nothing to that, whether the titles came at once
or week by week, and even if each reading names bad files. 200,000 such titles take under a second.
In the library, `Archive.record` visits every copy on a medium that passes, so give a long run of
events to `event_log.replay` or an `archive.Batch`.

Time grows with the square of the number of copies that one title has had: 1,000 titles that were
each copied and discarded 520 times take 10 seconds. Migrating back and forth with no discard
multiplies the copies, and 16 round trips of one title take 600 MB.

On a million titles and 30,000 tapes, a third of them overdue, `mounts` takes about as long as `status`
does on the day that it judges, even with 30 clips that are on every tape. If each title's tapes are
picked at random, `status` takes 4 to 7 seconds, and `mounts` up to 1.7 times that.

With a million titles on one tape, and a reading that names half of them as bad, `status` takes under
4 seconds.
