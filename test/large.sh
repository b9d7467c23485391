#!/bin/sh
# Runs each command on a large archive: 100 titles to a tape, with each tape migrated twice.
set -eu
tapes=${TAPES:-1000}

cat > policy.json <<END
{"sites": ["here", "there"], "check_every_days": {"tape": 365},
 "classes": {"news": {"copies": 2, "sites": 2}}}
END

# Every tenth original fails, which puts both of its migrations in doubt.
awk -v tapes="$tapes" -v day="$(date +%F)" 'BEGIN {
  for (t = 0; t < tapes; t++) {
    print day, "medium A" t, "tape at here"
    print day, "medium B" t, "tape at here"
    print day, "medium C" t, "tape at there"
    for (n = 0; n < 100; n++) {
      print day, "title v" t "-" n, "news"
      print day, "ingested v" t "-" n, "to A" t
    }
    print day, "migrated A" t, "to B" t
    print day, "migrated B" t, "to C" t
    if (t % 10 == 0) print day, "failed A" t
  }
}' > log.txt

run() { "$PROGRAM" -p policy.json -l log.txt "$@" > out && echo 0 || echo $?; }

[ "$(run status)" = 1 ]
[ "$(grep -c '2 copies, 2 sites$' out)" = $((tapes * 10)) ]
[ "$(run plan)" = 1 ]
[ "$(grep -c '^  check' out)" = $((tapes * 20)) ]
[ "$(run show v1-1)" = 0 ]
[ "$(run discard A0)" = 1 ]
[ "$(run discard A1 A2)" = 0 ]
[ "$(run discard B2)" = 1 ]
