# Reviews

## 2027-01-08, of commit 6f33bef

One bug, and it's of speed. No wrong answer, lost line or panic was found, outside the gaps below.

### What was tried
- 5,000 generated histories went through the built command and a separately written model. They had
  every event, bad lines, CR LF, and names such as `except`, `-n` and `2027-01-08`. `status`, `show`,
  `mounts` with all its options, and `discard` agreed with it, and carrying out `plan` left no title
  short.
- A log reached through links and pipes, joined to itself, or replaced while a discard waited. A
  discard's write was cut at five places, and four discards were run at once, 200 times.
- Odd policies, options, dates, time zones and Unicode names, lost output, and README.md's library
  sample.
- Large logs with many checks, and with one title on 30,000 tapes.

### Bug: years of routine checks make a large archive take minutes
The input is a million titles on three disks, each of which passes a weekly check for ten years. Use
example/policy.json, and the log that this prints:

    from datetime import date, timedelta
    start = date(2017, 1, 8)
    for disk, site in zip("ABC", ["london", "leeds", "vault"]):
        print(start, "medium", disk, "disk at", site)
    for n in range(1_000_000):
        print(f"{start} title v{n} master\n{start} ingested v{n} to A")
    print(f"{start} migrated A to B\n{start} migrated A to C")
    for week in range(1, 521):
        for disk in "ABC":
            print(start + timedelta(weeks=week), "passed", disk)

**Right:** `status --on 2027-01-08` should take seconds. README.md gave about 2 for a million titles
with three copies each, and named no cost for checks. They're just 1,560 of the log's 2 million lines,
and with only the last week's, it gives the same answer in under 3 seconds.

**Seen:** the right answer, after about 6 minutes. 200,000 titles took 58 seconds, against 0.6. Every
command replays the log, and `discard` exits with 2 if any line arrives while it does.

### Gaps for the owner to decide
Each was tried. The first is new, and README.md or NOTES.md names the rest. The first four can let a
title's last good copy be discarded.

1. **A comment with no line end swallows the next line that's appended.** Save the log with
   `# checked by Ann` last and no line end, as many editors do. A job's `>>` then makes it
   `# checked by Ann2027-01-08 failed T1`. The failure is ignored with no warning, and `discard T2`
   takes the only good copies. README.md allows both steps. Should a last line with a comment need its
   line end?
2. **A reading that's cut short passes its bad files.** If `passed T1 except x@T1 y@T1` stops after
   `T1` or `x@T1`, then y@T1 is trusted and `discard y@T2` is allowed, where the whole line refuses it.
   That discard also ends the partial line, which hides the sign of the crash. Should these lines need
   a line end, as discards do?
3. **Readings that were logged as two lines hide doubt.** After `migrated T1 to T2`, `passed T1` and
   `failed x@T1`, the unread x@T2 stays trusted. With `except` it's suspect. Nothing points out such
   pairs in an old log.
4. **An unread copy can justify a discard.** Straight after `migrated T1 to T2`, `discard T1` is
   allowed for titles that need one copy. The owner has already let this stand.
5. **A partial discard is believed once a line end follows it.** `discarded T1`, cut from
   `discarded T12`, is rejected until another program appends a blank line. Then T1's copies are gone.
6. **An emptied log looks healthy.** `status` says "0 of 0 titles" and exits with 0.
7. **A plan doesn't say which media have failed.** "1 more medium, at any site" may be carried out on
   one, and the title is then still short.
8. **Many copies of one title are costly.** 16 round trips of `migrated` between two disks take 600 MB
   for one title. A test card on each of 30,000 tapes, each read five times, takes 19 seconds.
