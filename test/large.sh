#!/bin/sh
# Runs each command on a large archive: 100 titles to a tape, with each tape migrated twice.
set -eu
. "$(dirname "$0")/helpers.sh"
tapes=${TAPES:-1000}

cat > policy.json <<END
{"sites": ["here", "there"], "check_every_days": {"tape": 365},
 "classes": {"news": {"copies": 2, "sites": 2}}}
END

# Every tenth original fails, which puts both of its migrations in doubt.
awk -v tapes="$tapes" -v day="$(date +%F)" 'BEGIN {
  for (t = 0; t < tapes; t++) {
    print day, "medium A" t, "tape at here"
    print day, "medium B" t, "tape at here"
    print day, "medium C" t, "tape at there"
    for (n = 0; n < 100; n++) {
      print day, "title v" t "-" n, "news"
      print day, "ingested v" t "-" n, "to A" t
    }
    print day, "migrated A" t, "to B" t
    print day, "migrated B" t, "to C" t
    if (t % 10 == 0) print day, "failed A" t
  }
}' > log.txt

expect_exit 1 status
[ "$(grep -c '2 copies, 2 sites$' out)" = $((tapes * 10)) ]
expect_exit 1 plan
[ "$(grep -c '^  check' out)" = $((tapes * 20)) ]
expect_exit 0 show v1-1
expect_exit 1 discard A0
expect_exit 0 discard A1 A2
expect_exit 1 discard B2
