#!/bin/sh
# Reads one huge tape, on which every other file is bad. That takes about a second, but minutes if
# each copy has to be looked for among all those that the line names.
set -eu
. "$(dirname "$0")/helpers.sh"
titles=${TITLES:-300000}

cat > policy.json <<END
{"sites": ["here", "there"], "check_every_days": {"tape": 365},
 "classes": {"news": {"copies": 2, "sites": 2}}}
END

awk -v titles="$titles" -v day=2025-01-01 'BEGIN {
  print day, "medium A tape at here"
  print day, "medium B tape at there"
  for (n = 0; n < titles; n++) {
    print day, "title v" n, "news"
    print day, "ingested v" n, "to A"
  }
  print day, "migrated A to B"
  printf "%s passed A except", day
  for (n = 1; n < titles; n += 2) printf " v%d@A", n
  print ""
}' > log.txt

expect_exit 1 -t 40 status --on 2025-01-01

# Each bad file also puts its migration in doubt.
grep -q "^Endangered on 2025-01-01: $((titles / 2)) of " out
[ "$(grep -c '[13579]  *0  *1  2 copies, 2 sites$' out)" = $((titles / 2)) ]
