#!/bin/sh
# Chooses readings for a million titles on 30,000 tapes, a third of them overdue, and then logs them.
set -eu
. "$(dirname "$0")/helpers.sh"
groups=${TAPE_GROUPS:-10000}

cat > policy.json <<END
{"sites": ["here", "there"], "check_every_days": {"tape": 730},
 "classes": {"news": {"copies": 2, "sites": 2}}}
END

# Each group has 100 titles on three tapes. In one group of three, all of its tapes are overdue.
awk -v groups="$groups" -v day=2020-01-01 'BEGIN {
  for (g = 0; g < groups; g++) {
    print day, "medium A" g, "tape at here"
    print day, "medium B" g, "tape at here"
    print day, "medium C" g, "tape at there"
    for (n = 0; n < 100; n++) {
      print day, "title v" g "-" n, "news"
      print day, "ingested v" g "-" n, "to A" g
    }
    print day, "migrated A" g, "to B" g
    print day, "migrated A" g, "to C" g
  }
  for (g = 0; g < groups; g++) if (g % 3 != 0) {
    print "2026-01-01 passed A" g
    print "2026-01-01 passed B" g
    print "2026-01-01 passed C" g
  }
}' > log.txt

# A rescues its group, which leaves B nothing to add, and C provides the second site.
overdue=$(((groups + 2) / 3))
expect_exit 1 -t 60 mounts --on 2027-01-08
[ "$(head -n 1 out)" = "Media to read on 2027-01-08: $((overdue * 2))" ]
[ "$(grep -c ' A[0-9]* *here  *100  *100$' out)" = $overdue ]
[ "$(grep -c ' C[0-9]* *there  *0  *100$' out)" = $overdue ]
[ "$(tail -n 1 out)" \
  = "Titles short on 2027-01-08: $((overdue * 100)) without these readings, 0 with them" ]

awk '$1 ~ /^[0-9]+$/ { print "2027-01-08 passed", $2 }' out >> log.txt
expect_exit 0 -t 60 status --on 2027-01-08
