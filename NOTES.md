# Notes

## Rules that must always hold
1. A discard is never allowed if it leaves a title with fewer trusted copies, or in fewer places,
   than the policy asks, or by a policy that was changed before its turn came. A refused discard
   changes nothing. An allowed one takes just the copies that it names, and so does its line when the
   log is replayed.
2. Two copies on one tape count as one.
3. A copy made since its damaged source last passed a check stays suspect until it passes its own.
   So does a copy of that copy. Discarding or losing the source first doesn't hide that.
4. A copy that is overdue, suspect, damaged, lost or discarded is never counted, and copying it
   doesn't produce one that is. A lost or discarded copy stays gone.
5. Every title that falls short is listed once, and never below one that has more trusted copies.
6. If the listed checks pass and the listed copies are made, on media that haven't failed since they
   last passed, the title meets the policy.
7. A log that ends partway through any line is rejected, and never read as some other log.
8. A discard never loses or alters a line that anyone has written to the log.
9. A copy written to a medium whose last check as a whole was a failure doesn't count until it passes
   a check.
10. Every reading that `mounts` lists can be logged, and helps a title at its turn. Once they all
    are, just as many judged titles are short on the `--through` day as it said. With no `--site` or
    `--limit`, those are only the titles that reading alone can't mend.
11. If `mounts --free` leaves no title short, then once its readings are logged, that medium's discard
    is allowed on any day from the report's to the `--through` day, if nothing else happens.
12. After `passed MEDIUM except COPY...`, no copy that it names is counted, and every other undamaged
    copy on that medium is trusted. If it's rejected, it changes nothing.

## Other rules

### Trust and doubt
- A copy is trusted through the day that its check is due. Unless its medium has failed, a new copy is
  trusted before its first check, but no longer than its source was going to be. So the only copy that
  was ever checked may be discarded in favor of new ones that weren't.
- Doubt comes only from a failure, which may be logged even for a lost or discarded copy or medium. It
  never reaches a source or a sibling, and stops at a copy that has passed its own check, even in the
  reading that found the damage.

### The log
- Events of one day go by their order in the log.
- A line is bad if it's dated after the day of the report, passes, migrates or discards a medium that
  holds nothing, or uses a lost medium other than to log a failure.
- Lines end with LF or CR LF. A line with a comment is bad if any other line break is inside it. If an
  ended line isn't UTF-8, the log is rejected with no line number, even if it's also cut short.
- A migration copies even a title that the new medium already has.
- `except` may name every undamaged copy, if it leaves out a damaged one that the medium holds. The
  library rejects it if it names no copy.
- Names are case-sensitive. In a log, each is one word that doesn't begin with `#`, and the command
  refuses a policy with any other. Those of titles and media also have no `@`, colon or control
  character. `Archive.record` has no text to read, and takes any name.

### Discards
- Even a damaged copy may not be discarded while its title is short, so `mounts --free` judges that
  title too.
- A discard exits with 2 at once if the policy is bad when it starts, without waiting for its turn. A
  policy has changed only if its text has, so touching it or saving the same text stops no discard.
- A breach still takes its copies. It's judged by today's policy, on the copies that were trusted on
  its own date, and doesn't affect the exit code.

### Reports
- Ties in the ranking go to the title with fewer unproven copies, then to the one that lacks more,
  and then by name.
- A plan prefers checks to new copies and lapsed copies to suspect ones. It lists only what the policy
  needs, so a surplus copy that has lapsed appears only in `show`. Where it needs a further site, it
  takes the first in the policy that isn't covered.
- A plan allows no time for its work. If its source lapses before a copy is made, that copy needs a
  check too. `plan --on` the day of the work allows for that.
- A medium whose next check would be due after the year 9999 can't be logged as passed, so `mounts`
  never lists it, and counts on it only for the copies that are trusted already.
- A `--limit` of 2^63 or more is refused as out of range.
- Every count in an answer is plain digits, with no commas.
