#!/bin/sh
# With 30 clips that are on each of 30,000 tapes, mounts takes at most about twice as long as status,
# whatever the clips lack and however late the reading comes that mends them.
set -eu
. "$(dirname "$0")/helpers.sh"
own=${TITLES_PER_TAPE:-7}

# Writes a policy that has this rule for the clips.
clips_need() {
  cat > policy.json <<END
{"sites": ["here", $(seq -f '"there%g",' -s ' ' 0 19) "vault"], "check_every_days": {"tape": 730},
 "classes": {"news": {"copies": 2, "sites": 2}, "clip": {$1}}}
END
}

# A third of the tapes are overdue, and so is the one that has the clips' vault copies.
awk -v own="$own" -v day=2020-01-01 'BEGIN {
  print day, "medium V tape at vault"
  for (c = 0; c < 30; c++) print day, "title clip" c, "clip\n" day, "ingested clip" c, "to V"
  for (g = 0; g < 15000; g++) {
    if (g == 5000) day = "2026-01-01"
    print day, "medium A" g, "tape at here"
    print day, "medium B" g, "tape at there" g % 20
    for (n = 0; n < own + 30; n++) {
      title = n < own ? "v" g "-" n : "clip" n - own
      if (n < own) print day, "title", title, "news"
      print day, "ingested", title, "to A" g
      print day, "ingested", title, "to B" g
    }
  }
}' > log.txt

# compare THROUGH OPTION...
compare() {
  expect_exit 1 status --on "$1"
  expect_exit 1 -t "$(times_as_long 2)" mounts --on 2027-01-08 --through "$@"
}

clips_need '"copies": 3, "sites": 2, "required_sites": ["vault"]'
compare 2027-01-08
grep -q '^Media to read on 2027-01-08: 10001$' out
compare 2028-06-01
grep -q '^Media to read on 2027-01-08: 30001$' out
grep -q ' 0 with them$' out
compare 2028-06-01 --free A0
compare 2028-06-01 --site here

for rule in '"copies": 1, "sites": 22' '"copies": 25000' '"copies": 40000, "required_sites": ["vault"]'; do
  clips_need "$rule"
  compare 2028-06-01
  grep -q '^Media to read on 2027-01-08: 3000[01]$' out
done
