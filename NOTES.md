# Notes

## Open questions
- **Is a new copy trusted before its first check?** Here it is, but no longer than its source was
  going to be. Otherwise migrating a tape that nobody has read in years would make it look safe.
- **What if the log records a discard that should have been refused?** The log says what happened,
  so the copy is gone, and the report lists the breach. Counting the copy would hide a loss, and
  rejecting the log would make it unreadable as soon as the policy was tightened.
- **May a damaged copy be discarded while its title is short?** Here it may not. The spec makes no
  exception, and it may be all that's left to restore from.
- **Can a damaged copy recover?** Here it can, by passing a later check that names it, since the
  drive may have been at fault. The copies that it put in doubt still need their own checks.
- **What is a location rule?** Here it's a least number of different sites, and a list of sites that
  must each hold a copy. Check intervals go by the kind of medium.

## Rules that must always hold
1. A discard is never allowed if it leaves a title with fewer trusted copies, or in fewer places,
   than the policy asks. A refused discard changes nothing.
2. Two copies on one tape count as one.
3. A copy made since its damaged source last passed a check stays suspect until it passes its own.
   So does a copy of that copy.
4. A copy that is overdue, suspect, damaged, lost or discarded is never counted, and copying it
   doesn't produce one that is.
5. Every title that falls short is listed, and never below one that has more trusted copies.
6. If the listed checks pass and the listed copies are made, the title meets the policy.

## Other rules
