# Reviews

## 2027-01-08, of commit a37554c

Two more bugs. The code hasn't changed since the review below, so its bug and gaps are still open.

### What was tried
- Every command while another program was in the middle of adding a line, and `discard` on a busy
  machine too. A line that lands just before a discard's, and a policy that changes while one waits.
- What real jobs do: buffered output, a retry, a result that comes late, and a blank tape that fails.
- `mounts` and `show` on a million titles, with a few that are on every tape.
- Closed standard streams, a log given as /dev/fd/3, repeated options and targets, odd copy numbers,
  invisible characters in names, a Latin-1 comment, and a policy that asks for 2^63 - 1 copies.
- The library, with empty names, names that have `@` or a line end, empty discards and the year 9999.

### Bug 1: half of another program's line is believed, and a last good copy can go
Nothing crashes here, and the other program adds its whole line in one write, as README.md allows
"at any time". Run this in an empty folder, with the built program and `status` as its arguments. The
comment just makes the new line cross byte 4,096, as some line does in every 4 KB of a log.

    import collections, os, subprocess, sys
    with open("policy.json", "w") as policy:
        policy.write('{"sites":["a"],"check_every_days":{"t":730},"classes":{"n":{"copies":1}}}')
    start = "".join(f"2020-01-01 {event}\n" for event in [
        "title x n", "title y n", "medium T1 t at a", "medium T2 t at a",
        "ingested x to T1", "ingested y to T1", "migrated T1 to T2"])
    start += "#".ljust(4096 - len(start) - len("\n2027-01-08 passed T1")) + "\n"
    command = [sys.argv[1], "-p", "policy.json", "-l", "log.txt", *sys.argv[2:]]
    seen = collections.Counter()
    for n in range(20_000):
        with open("log.txt", "w") as log: log.write(start)
        job = os.open("log.txt", os.O_WRONLY | os.O_APPEND)
        run = subprocess.Popen(command, stdout=subprocess.PIPE, stderr=subprocess.STDOUT)
        for _ in range(n % 400 * 100): pass
        os.write(job, b"2027-01-08 passed T1 except x@T1\n")
        os.close(job)
        seen[run.communicate()[0].splitlines()[0], run.returncode] += 1
    print(seen)

**Right:** x has no trusted copy, with the new line or without it. So `status` lists it and exits with
1, and `discard x@T2` is refused, or exits with 2 because the log changed (NOTES.md, rules 1, 5 and 13).
README.md's "last instant" doesn't cover this, since leaving the line unweighed also gives a refusal.

**Seen,** on Linux and ext4. It's rare, even when aimed at like this:
- `status` said "0 of 2 titles" and exited with 0, in 81 of 20,000 runs. `plan`, `mounts` and `show x`
  each said that all was well about as often.
- `discard x@T2` said "Allowed, and logged" in 12 of 97,000 runs, with three of these scripts and six
  busy loops on four cores. That leaves x with only its damaged copy. It didn't in 20,000 idle runs.
- With no padding, and a job that added a whole line every millisecond, `status` rejected a valid log
  for a bad line in 3 of 38,000 runs.

### Bug 2: a few titles that are on every tape make `mounts` far slower than `status`
The input is a million titles on 30,000 tapes, a third of them overdue. Each tape also has the same 30
clips, such as bars and idents, whose vault copy is on one overdue tape. Use example/policy.json, and
the log that this prints:

    day, clips = "2020-01-01", [f"clip{n}" for n in range(30)]
    print(day, "medium V lto6 at vault")
    for clip in clips: print(f"{day} title {clip} master\n{day} ingested {clip} to V")
    for g in range(15_000):
        if g == 5_000: day = "2026-01-01"
        print(f"{day} medium A{g} lto6 at london\n{day} medium B{g} lto6 at leeds")
        own = [f"v{g}-{n}" for n in range(67)]
        for title in own: print(day, "title", title, "news")
        for title in own + clips:
            print(f"{day} ingested {title} to A{g}\n{day} ingested {title} to B{g}")

**Right:** at this size, the ticket for `mounts` (commit 5db7fd1) asks for "at most about twice as long
as `status`", and README.md says that it takes about as long. `status --on 2027-01-08` takes 1.7 seconds,
so this isn't the cost of replaying many copies, which is the earlier review's gap 8.

**Seen:** `mounts --on 2027-01-08` took 8.6 seconds, and 90 with `--through 2028-06-01`. In a similar log
with every tape overdue, each such clip added about 4 seconds. The answers were as expected.

### More gaps for the owner to decide
Each was tried. The first four can let a discard through that would otherwise be refused.

1. **A job whose output is buffered doesn't add whole lines, even through `>>`.** A C program's output
   stopped at `passed T1`, of `passed T12`, until it next wrote. Meanwhile `discard T2` was allowed on the
   strength of the unread T1. Its line split the job's, whose leftover `2` then made the log invalid.
   README.md says "as `>>` does", and doesn't warn of this. Should every event need its line end?
2. **A line in the last instant isn't weighed,** as README.md says. With `failed A` there, `discard B` took
   the last good copy. With `lost B`, it said "Allowed, and logged", and its own line made the log invalid.
3. **A line that's logged twice makes a copy that doesn't exist.** After a retry repeats `migrated A to B`,
   `failed x@B` is ambiguous. Once it's changed to `failed x@B:1`, the trusted x@B:2 lets `discard A` go ahead.
4. **A discard goes by the policy as it was when the command began.** The count of copies was raised while
   it waited for its turn, and it was allowed. `status` then listed the breach.
5. **One late result stops every command until the log is edited.** That's so for a `passed B` that comes
   after `discard B`, or a line dated yesterday that comes after today's discard.
6. **A blank tape's failure can't be logged.** `failed C` is a bad line if C has never held a copy, so
   nothing marks C as failed before it's first written to.
7. **A site can't be closed.** Taking it out of the policy rejects every log that has mentioned it, and
   while it's listed, a plan may send new copies there.

## 2027-01-08, of commit 6f33bef

One bug, and it's of speed. No wrong answer, lost line or panic was found, outside the gaps below.

### What was tried
- 5,000 generated histories went through the built command and a separately written model. They had
  every event, bad lines, CR LF, and names such as `except`, `-n` and `2027-01-08`. `status`, `show`,
  `mounts` with all its options, and `discard` agreed with it, and carrying out `plan` left no title
  short.
- A log reached through links and pipes, joined to itself, or replaced while a discard waited. A
  discard's write was cut at five places, and four discards were run at once, 200 times.
- Odd policies, options, dates, time zones and Unicode names, lost output, and README.md's library
  sample.
- Large logs with many checks, and with one title on 30,000 tapes.

### Bug: years of routine checks make a large archive take minutes
The input is a million titles on three disks, each of which passes a weekly check for ten years. Use
example/policy.json, and the log that this prints:

    from datetime import date, timedelta
    start = date(2017, 1, 8)
    for disk, site in zip("ABC", ["london", "leeds", "vault"]):
        print(start, "medium", disk, "disk at", site)
    for n in range(1_000_000):
        print(f"{start} title v{n} master\n{start} ingested v{n} to A")
    print(f"{start} migrated A to B\n{start} migrated A to C")
    for week in range(1, 521):
        for disk in "ABC":
            print(start + timedelta(weeks=week), "passed", disk)

**Right:** `status --on 2027-01-08` should take seconds. README.md gave about 2 for a million titles
with three copies each, and named no cost for checks. They're just 1,560 of the log's 2 million lines,
and with only the last week's, it gives the same answer in under 3 seconds.

**Seen:** the right answer, after about 6 minutes. 200,000 titles took 58 seconds, against 0.6. Every
command replays the log, and `discard` exits with 2 if any line arrives while it does.

### Gaps for the owner to decide
Each was tried. The first is new, and README.md or NOTES.md names the rest. The first four can let a
title's last good copy be discarded.

1. **A comment with no line end swallows the next line that's appended.** Save the log with
   `# checked by Ann` last and no line end, as many editors do. A job's `>>` then makes it
   `# checked by Ann2027-01-08 failed T1`. The failure is ignored with no warning, and `discard T2`
   takes the only good copies. README.md allows both steps. Should a last line with a comment need its
   line end?
2. **A reading that's cut short passes its bad files.** If `passed T1 except x@T1 y@T1` stops after
   `T1` or `x@T1`, then y@T1 is trusted and `discard y@T2` is allowed, where the whole line refuses it.
   That discard also ends the partial line, which hides the sign of the crash. Should these lines need
   a line end, as discards do?
3. **Readings that were logged as two lines hide doubt.** After `migrated T1 to T2`, `passed T1` and
   `failed x@T1`, the unread x@T2 stays trusted. With `except` it's suspect. Nothing points out such
   pairs in an old log.
4. **An unread copy can justify a discard.** Straight after `migrated T1 to T2`, `discard T1` is
   allowed for titles that need one copy. The owner has already let this stand.
5. **A partial discard is believed once a line end follows it.** `discarded T1`, cut from
   `discarded T12`, is rejected until another program appends a blank line. Then T1's copies are gone.
6. **An emptied log looks healthy.** `status` says "0 of 0 titles" and exits with 0.
7. **A plan doesn't say which media have failed.** "1 more medium, at any site" may be carried out on
   one, and the title is then still short.
8. **Many copies of one title are costly.** 16 round trips of `migrated` between two disks take 600 MB
   for one title. A test card on each of 30,000 tapes, each read five times, takes 19 seconds.
