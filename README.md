# Archive Copy Health

This program tells an archivist which videos are in danger of being lost, and whether an old tape can
safely be thrown away. It's for an archive that believes it has several copies of everything, but
hasn't read some of them in years.

You write a *policy*, which says how many copies each title needs, where they are kept and how often
they are checked. You also keep a *log* of the copies, checks and moves that you've made. From those
two files, the program ranks the endangered titles, says which tapes to read first, and refuses a
discard that would leave a title short. It's a command, and also a library for Stet programs.

## A first run

Run these steps in a shell, from the top of this folder. First build the program, and give it a short
name that knows where your two files are.

```sh
stet build
health() { tmp/main --policy tmp/policy.json --log tmp/log.txt "$@"; }
```

**Write a policy and start a log.** This policy asks for two copies of each news title, at two sites,
and for each tape to be checked every two years. The log declares two titles and three tapes. It says
that the titles came in on T1, which was later copied to the other two.

```sh
cat > tmp/policy.json <<END
{
  "sites": ["london", "leeds"],
  "check_every_days": {"tape": 730},
  "classes": {"news": {"copies": 2, "sites": 2}}
}
END

cat > tmp/log.txt <<END
2018-03-01 title great-storm news
2018-03-01 title cup-final news
2018-03-01 medium T1 tape at london
2018-03-01 medium T2 tape at leeds
2018-03-01 medium T3 tape at london
2018-03-01 ingested great-storm to T1
2018-03-01 ingested cup-final to T1
2018-03-02 migrated T1 to T2
2021-06-15 migrated T1 to T3
END
```

**See what's endangered.** A report is for today unless `--on` gives a day. These give one, so that you
see just what's shown here.

```sh
health status --on 2027-01-08
```
```text
Endangered on 2027-01-08: 2 of 2 titles

rank  title        trusted  unproven  lacks
   1  cup-final          0         3  2 copies, 2 sites
   2  great-storm        0         3  2 copies, 2 sites
```

Each title has three copies, but none has been checked in time, so none is trusted.

**Choose the tapes to read.** Suppose that you want to retire T1. This lists the tapes to read first, so
that it can go. Without `--free`, it would choose for the whole archive.

```sh
health mounts --free T1 --on 2027-01-08
```
```text
Media to read on 2027-01-08: 2

order  medium  site    rescues  helps
    1  T2      leeds         2      2
    2  T3      london        0      2

Titles short on 2027-01-08: 2 without these readings, 0 with them
```

**Log a result, and ask about the discard.** You read T2 today, and it passes its check, so you add a
line to the log. One trusted copy isn't enough, and the discard is refused.

```sh
echo "$(date +%F) passed T2" >> tmp/log.txt
health discard T1
```
```text
Refused: 2 titles would fall short
  great-storm would lack 1 copy, 1 site
  cup-final would lack 1 copy, 1 site
```

Once T3 has passed too, T1 may go, and the program adds the discard to the log itself.

```sh
echo "$(date +%F) passed T3" >> tmp/log.txt
health discard T1
```
```text
Allowed, and logged
```

The folder [example/](example) has a larger archive, with a damaged copy and a required site.

## What's proved and what's only tested

Stet's compiler has proved these things for every archive, and not just for some examples:

- A discard is refused just when it would leave a title with fewer trusted copies or sites than the
  policy asks.
- A copy doesn't count if it's overdue, damaged or gone, or may share its source's damage. Two copies
  on one tape count as one.
- Every endangered title is ranked, and those with the fewest trusted copies come first.
- If a plan's checks pass and its copies are made that day, on suitable media, the title meets the
  policy.
- The forecast of which titles would still be short after the listed tapes are read is right.
- A log whose last line has no end is rejected, and the program only ever adds to a log.

The rest is only tested. That includes reading your two files as you meant them, choosing the best
tapes to read, the text that's printed, and coping with a crash or another program that writes the log.
And the program knows only what the log tells it, so read the [known limits](#known-limits).

### The exact terms

- **Discards.** `Archive.discard` rejects a past date, or a target that the archive doesn't hold.
  Otherwise it refuses just when a title that loses a copy would lack the trusted copies or sites
  that its class asks for, and names just those titles. If it's allowed, the named copies go and no
  other copy changes. If it isn't, nothing changes.
- **A discard's line.** On a valid log, `event_log.with_discard` allows just the same discards, and
  returns the old log with more added. Read back on that day, the new log is valid, and just the named
  copies have gone. It has no new *breach*, which is a logged discard that left a title short.
- **A line with no end.** A log is rejected if anything follows its last LF, or if it has no LF and is
  more than a byte-order mark. That goes by the bytes, even if they stop inside a character.
- **Events.** `Archive.record` accepts just the events that are possible, and a rejected one changes
  nothing. Unless an event reports damage, it changes only the copies that it names. A copy that passes
  is next due after the interval for its kind of medium. A migration copies everything that the old
  medium holds, once each. A logged discard is a breach for just the titles that lost a copy and were
  then short, on its own date. [src/event_spec.stet](src/event_spec.stet) has the exact rules.
- **Years of checks.** To be quick, a log is replayed through an `archive.Batch`, which puts off a
  medium's pass until one of its titles is next used. It makes the same promise of each event as
  `Archive.record`, in the same words, so the rules here hold for a replayed log too.
- **Counting.** A medium counts once for a title if it holds a trusted copy, and otherwise not at
  all. A copy that is overdue, suspect, damaged, lost or discarded isn't trusted, and copying it
  doesn't make one that is. Only its own check restores trust, and a lost or discarded copy stays gone.
- **Doubt.** A failure damages just the copy that it names, or every copy that the named medium has
  held since it last passed as a whole, even one that is gone. A copy then becomes suspect just if
  it has never passed a check, and was made from a damaged or suspect copy since that one last passed.
- **A reading with bad files.** It's accepted just if the medium could pass, and it names some but not
  all of the copies that the medium holds, and no others. The named copies are then damaged, and every
  other undamaged copy on the medium is trusted. Doubt goes back to each named copy's last pass before
  that reading, as for a failure.
- **Failed media.** Only a check of a whole medium fails or clears it. A copy that's ingested,
  copied or migrated to a failed one starts suspect, and no copy on it is trusted unless it has
  passed a check.
- **The ranking** has exactly the titles that fall short, once each, with the fewest trusted copies
  first.
- **Plans.** If a title's planned checks pass and its new copies are made, all on the plan's day,
  each step is accepted and the title meets the policy. That supposes that each new copy has a medium
  of its own, at the planned site, that isn't failed and that the plan doesn't already count on, and
  that no check would be due after the year 9999. An outside source is asked for only if every copy
  is damaged or gone.
- **Readings.** `mounts.choose` rejects just a past day, an unknown site, or a medium to free that
  holds nothing. It keeps to the site and the limit, and never lists the medium to free. Every listed
  reading can be recorded. Which media it picks is only tested.
- **What the readings would mend.** `mounts.choose` is right about which titles would be short on the
  `--through` day: with no readings, with the listed ones, and if every medium were read. With `--free`,
  that's about the medium's own titles. If the listed readings leave none of those short, then once
  they're recorded, the medium may be discarded on any day from the report's to the `--through` day.
- **A discard's policy.** The command allows a discard only if, after deciding in its turn, it has
  checked that the policy it went by is still current. That the check notices a change is only tested.
- **Writing the log.** Only the `discard` command writes a file, and it only appends: nothing is
  replaced, cut or written over. A dry run writes nothing. Any other discard succeeds only after a
  write and then a sync have succeeded. What it writes, and that a refused discard writes nothing, are
  only tested.

The proofs are about calls that finish, so they don't rule out a panic or running out of memory.
Apart from a discard's line, they start once the options, the policy and the events have been read,
and they stop before anything is printed. These things are only tested too:

- That a log's text is read as the events that it means. Generated histories go both through the
  library and through the text, and are compared with a slow model.
- That the printed plan says what was planned. Its text is carried out on those histories, under
  generated rules.
- That a plan has no step to spare, and which checks it prefers.
- The order of the readings and their counts, that each helps a title at its turn, and that with no
  `--site` or `--limit` they leave short only what reading can't mend. Also the order of those titles,
  and how much they would lack. All of that is compared with a slow model on generated archives, and
  the readings are then added to the log's text.
- Reading the policy, ties and the count of unproven copies in the ranking, how much a ranked or
  refused title is said to lack, the rest of the printed text, and the exit codes.
- That `discard` asks about the right copies on the right day, notices a line added while it decides,
  and goes on with a policy that changed while it waited. Also that two discards at once take turns,
  and what a crash or a failing disk leaves.
- That every command gives the number of a line that was cut short, at whatever byte.
- How long the commands take, and that the first run above prints what's shown.

That the policy lists enough sites for its classes is checked at run time, as it's read.

## Commands

Each takes `--policy FILE` and `--log FILE`, or `-p` and `-l`.

| Command | What it does |
|-|-|
| `status` | ranks the endangered titles, and lists each *breach*, which is a logged discard that left a title short |
| `plan` | lists the checks and copies that the endangered titles need |
| `mounts` | says which media to read first |
| `show TITLE` | lists one title's copies |
| `discard TARGET...` | logs a discard of these copies or media, if they can be spared. They're judged together, so all go or none does. With `--dry-run` or `-n`, it only answers |

The four reports write no file, and take `--on DATE` to report as of that day. Otherwise they go by the
machine's local date, as `discard` always does.

| Exit code | Meaning |
|-|-|
| 0 | All is well |
| 1 | A title is endangered, or a discard is refused. For `mounts`, a judged title is short without the readings |
| 2 | The input is bad, a file can't be read or saved, or the log or the policy changed during a discard |
| 3 | The output was lost |

Only a **trusted** copy counts. It has **lapsed** once its check is overdue, is **suspect** if it may
share its source's damage or was written to a failed medium, and is **damaged** if it failed its own
check. Lapsed and suspect copies are *unproven*.

### Choosing media to read

A *reading* is a `passed MEDIUM` on the report's day, so it clears lapsed and suspect copies, and
mends no damaged one. It *rescues* a title that gains its only trusted copy. It *helps* a title if it
rescues it or narrows its *gap*, which is the largest of the numbers of copies, sites and required
sites that it lacks.

Next in the list of `mounts` is the medium that rescues the most titles, then the one that helps the
most, and then the first by name. Each row supposes that those above it passed, and the list ends when
no reading helps. A last part, "Reading alone can't mend", has the titles that would be short even if
every medium were read, whatever `--site` and `--limit` say.

| Option | Meaning |
|-|-|
| `--through DATE` | judges the titles on this day, which can't be before the report's. A reading is no use if the next check would be due before then |
| `--site SITE` | lists only media that are now at this one of the policy's sites. Copies elsewhere still count |
| `--limit N` | stops after N media, where N is a whole number from 1 up |
| `--free MEDIUM` | prepares to discard a medium that holds copies: only its titles are judged, its own copies count for nothing, and it's never listed |

## The policy

A policy is JSON, like [example/policy.json](example/policy.json). It lists the `sites`, the
`check_every_days` for each kind of medium, and the `classes` of title. A class gives its number of
`copies`. It may also give a least number of different `sites`, and `required_sites` that must each
hold a copy.

## The log

Each line is a date and an event, oldest first, and **every line needs its line end.** A word that
begins with `#` starts a comment. One bad line rejects the whole log.

| Event | Meaning |
|-|-|
| `title NAME CLASS` | declares a title |
| `medium NAME KIND at SITE` | declares a tape or a disk |
| `ingested TITLE to MEDIUM` | a copy was written from outside the archive |
| `copied COPY to MEDIUM` | a copy was made from another |
| `migrated MEDIUM to MEDIUM` | everything on a medium was copied, and the old copies remain |
| `passed TARGET`, `failed TARGET` | the result of an integrity check |
| `passed MEDIUM except COPY...` | one reading of a medium, in which these copies failed and the rest passed |
| `moved MEDIUM to SITE` | a medium changed sites |
| `lost MEDIUM` | a medium is missing or destroyed, for good |
| `discarded TARGET...` | copies were discarded |

A COPY is `TITLE@MEDIUM`. Once a medium has held several copies of a title, they're `TITLE@MEDIUM:1`,
`TITLE@MEDIUM:2` and so on. A TARGET is a COPY, or a MEDIUM for all the copies on it. Trust runs from
the date of an `ingested` line, so give an old tape the date when it was written or last checked.

### Failed checks

`failed COPY` blames one copy. `failed MEDIUM` blames every copy that the medium has held since its last
`passed MEDIUM`, with or without `except`, even one that is gone. A damaged copy recovers by passing a
check that names it, and not by `passed MEDIUM`.

If one reading finds some bad files, write `passed T1 except cup-final@T1`, **and not `passed T1` and
then a `failed` line.** Those two say that the bad file passed and only then went bad, so they cast no
doubt on the copies that were made from it earlier. The one line casts doubt back to the last check that
the file did pass. It has to name at least one copy, only copies that the medium now holds, and not all
of them, which is `failed T1`. It may name a copy twice, or one that's already damaged.

A medium is *failed* from `failed MEDIUM` until the next `passed MEDIUM`, with or without `except`.
Emptying it doesn't end that, and a check of just one copy neither starts nor ends it. An empty medium
can't pass, so write to it first.

### Other programs that write the files

Other programs may append whole lines to the log at any time, and need no lock. `discard` adds its line
to the end of the same file, so their lines all stay, and an open handle or a link still works.
"Allowed, and logged" means that the line is on disk. If the write or the sync fails, it exits with 2
and removes nothing, so look at the end of the log.

Discards take turns at the log, and each goes by the policy as it is when its turn comes. A policy from
a pipe is read once, before the wait. If either file changes while `discard` is deciding, even in a dry
run, it adds nothing and exits with 2, so run it again.

### A line that was cut short

A crash, a full disk or a job that's still writing can leave part of a line, such as `passed T1` for
`passed T12`. So if anything follows the log's last LF, even a comment or blanks, every command exits
with 2, gives that line's number and says that it "may have been cut short". An earlier bad line is
reported first.

**Try again before you mend it,** since the line may still be being written. To mend it, stop the
programs that write the log, since an editor may save a new file in its place. Then write the line out
in full and end it. Or delete it, if it's a discard whose copies haven't gone yet, and run `discard`
again. Don't just add the line end, unless you know that the line is whole.

## Known limits

- **A line that's logged twice makes a copy that doesn't exist,** as when a job repeats a `migrated`
  line, and that copy can let a discard through.
- **A late result rejects the log** until you edit it, whether its date is before the line above or its
  copy has since been discarded.
- **A blank tape's failure can't be logged,** since `failed MEDIUM` is a bad line if the medium has never
  held a copy.
- **A site can't be closed:** taking it out of the policy rejects every log that mentions it, and while
  it's listed, a plan may send new copies there.
- **An emptied log looks healthy,** since one that's empty, or only a byte-order mark, has no titles to
  be short.
- **A plan doesn't say which media have failed.** Don't put its new copies on one, where they wouldn't
  count until checked.
- **A change in a discard's last instant may not be weighed.** That's a new line or a new policy, between
  its last look at the files and its write. The line is kept, and if the discard leaves a title short,
  `status` lists it as a breach. Don't replace or remove the log while a discard runs: its line could go
  to the old file, or an empty log could be left in its place.
- **An unended line can't be caught once more has been appended to it.** Another event that's run on to
  it nearly always makes a bad line: keep that event when you mend it. But a blank line or a comment can
  make it read as the shorter event, and an unended comment swallows the next line.
- **A title with very many copies is slow.** Time grows with the square of the number that it has had,
  and migrating back and forth with no discard multiplies them.

## Times

| Archive | Command | What it takes |
|-|-|-|
| A million titles with three copies each, even if all came in through one disk | `status` | 2 to 4 s, and about 900 MB |
| The same, after ten years of weekly checks, even ones that name bad files | `status` | about the same |
| 200,000 such titles | `status` | under 1 s |
| A million titles on one tape, and a reading that names half of them as bad | `status` | under 4 s |
| A million titles on 30,000 tapes, a third of them overdue, even with 30 clips on every tape | `mounts` | about as long as `status` on the day that it judges |
| The same, with each title's tapes picked at random | `status` | 4 to 7 s |
| The same | `mounts` | up to 1.7 times as long as `status` |
| 1,000 titles that were each copied and discarded 520 times | any | 10 s |
| One title that was migrated there and back 16 times | any | 600 MB |

## The library

The library is the modules in src/, for code beside them, and isn't a package for `stet add`. Only
main.stet and its parts in src/command/ use files or the clock.

    import time { Date }
    import ./event_log
    import ./events { CopyName }
    import ./health
    import ./mounts
    import ./plan
    import ./policy { Policy }

    pub fn retire_tape(policy_json: Str, log: Str, today: Date) {
      var archive = event_log.replay(Policy.parse(policy_json), log, today)
      archive.record(today, :passed(:all_on("T3")))
      archive.record(today, :passed_except("T1", [CopyName { title: "coronation", medium: "T1" }]))
      for entry in health.endangered(archive) {
        Console.print("{entry.title}: {plan.for_title(archive, entry.title).checks.size} to check")
      }

      for reading in mounts.choose(archive, mounts.Request { free: "T1" }).readings {
        Console.print("read {reading.medium} at {reading.site}")
      }

      archive.discard(today, [:all_on("T1")])  // Fails with Refused, which lists the shortfalls.
    }

`Archive.record` visits every copy on a medium that passes, so give a long run of events to
`event_log.replay` or an `archive.Batch`. `replay` and `with_discard` take a text or a file's bytes.
