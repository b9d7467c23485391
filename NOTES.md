# Notes

## Open questions
- **Will other programs write the log while `discard` runs?** Here they mustn't. It replaces the
  file, which survives any crash, but loses what's then written to the old one, even a failure.
  Appending would keep those lines, but a crash could cut `discarded T12` to `discarded T1`.
- **Must other projects be able to add the library?** Here it's the modules in src/, for code beside
  them. For `stet add` to take it, the project would have to be laid out as a package.
- **Does a migration copy a title that the new medium already has?** Here it copies everything, so it
  doesn't suit a repeated sync: syncing two disks both ways soon fills memory. Skipping such titles
  would change the numbers of copies in existing logs.
- **Is a new copy trusted before its first check?** Here it is, but no longer than its source was
  going to be. Otherwise migrating a tape that nobody has read in years would make it look safe.
  So the only copy that was ever checked may be discarded in favor of new ones that weren't.
- **What if the log records a discard that should have been refused?** The log says what happened,
  so the copy is gone, and the report lists the breach. Counting the copy would hide a loss, and
  rejecting the log would make it unreadable as soon as the policy was tightened.
- **May a damaged copy be discarded while its title is short?** Here it may not. The spec makes no
  exception, and it may be all that's left to restore from.
- **Can a damaged copy recover?** Here it can, by passing a later check that names it, since the
  drive may have been at fault. The copies that it put in doubt still need their own checks.
- **Does a medium's failure count against copies that were discarded from it?** Here it does, unless
  the medium has passed since. So a staging disk that fails puts in doubt every unchecked copy made
  from it since it last passed. To blame only some copies, log `failed TITLE@MEDIUM` for each.
- **May a medium that failed be written to again?** Here it may, and a new copy on it counts at once,
  even toward a discard. The alternative is to keep such a copy suspect until it passes.
- **Should a plan allow time for its work?** Here it doesn't. If its source lapses before a copy is
  made, that copy needs a check too. `plan --on` the day of the work allows for that.
- **What is a location rule?** Here it's a least number of different sites, and a list of sites that
  must each hold a copy. Check intervals go by the kind of medium.

## Rules that must always hold
1. A discard is never allowed if it leaves a title with fewer trusted copies, or in fewer places,
   than the policy asks. A refused discard changes nothing. An allowed one takes just the copies
   that it names, and so does its line when the log is replayed.
2. Two copies on one tape count as one.
3. A copy made since its damaged source last passed a check stays suspect until it passes its own.
   So does a copy of that copy. Discarding or losing the source first doesn't hide that.
4. A copy that is overdue, suspect, damaged, lost or discarded is never counted, and copying it
   doesn't produce one that is. A lost or discarded copy stays gone.
5. Every title that falls short is listed once, and never below one that has more trusted copies.
6. If the listed checks pass and the listed copies are made, the title meets the policy.

## Other rules
- A copy is trusted through the day that its check is due. Events of one day go by their order in
  the log.
- A bad line rejects the whole log. That includes one that is out of order, is dated after the day of
  the report, passes, migrates or discards a medium that holds nothing, or fails one that never did.
- Lines end with LF or CR LF. A line with a comment is bad if any other line break is inside it.
- Today is the machine's local date. The `discard` command always goes by it.
- Copies that are discarded in one call are judged together, and all of them go or none does.
- `passed MEDIUM` leaves a damaged copy damaged. `failed MEDIUM` damages every copy that it has held
  since its last `passed MEDIUM`, even one that is gone.
- Doubt stops at a copy that has passed its own check, and never reaches a source or a sibling.
- Losing a medium is final, and casts no doubt. A failure may still be logged for a lost or discarded
  copy or medium, and does cast doubt.
- Ties in the ranking go to the title with fewer unproven copies, then to the one that lacks more,
  and then by name.
- A plan prefers checks to new copies and lapsed copies to suspect ones, and supposes that its checks
  pass. It lists only what the policy needs, so a surplus copy that has lapsed appears only in `show`.
  Where it needs a further site, it takes the first in the policy that isn't covered.
- A logged discard is judged by today's policy, on the copies that were trusted on its own date. A
  breach doesn't affect the exit code.
- Names are case-sensitive. In a log, each is one word that doesn't begin with `#`, and the command
  refuses a policy with any other. Those of titles and media also have no `@`, colon or control
  character. `Archive.record` has no text to read, and takes any name.
