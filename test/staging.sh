#!/bin/sh
# Passes a large archive through one staging disk, 100 titles at a time. That takes about a second,
# but minutes if each batch has to look through the ones before it.
set -eu
. "$(dirname "$0")/helpers.sh"
batches=${BATCHES:-3000}

cat > policy.json <<END
{"sites": ["here", "there"], "check_every_days": {"disk": 90, "tape": 365},
 "classes": {"news": {"copies": 2, "sites": 2}}}
END

awk -v batches="$batches" -v day=2025-01-01 'BEGIN {
  print day, "medium staging disk at here"
  for (b = 0; b < batches; b++) {
    print day, "medium A" b, "tape at here"
    print day, "medium B" b, "tape at there"
    for (n = 0; n < 100; n++) {
      print day, "title v" b "-" n, "news"
      print day, "ingested v" b "-" n, "to staging"
    }
    print day, "passed staging"
    print day, "migrated staging to A" b
    print day, "migrated staging to B" b
    if (b % 2 == 0) print day, "discarded staging"
    else for (n = 0; n < 100; n++) print day, "discarded v" b "-" n "@staging"
  }
  print day, "failed staging"
}' > log.txt

expect_exit 1 -t 40 status --on 2025-01-01

# The failure puts just the last batch in doubt.
grep -q '^Endangered on 2025-01-01: 100 of ' out
[ "$(grep -c " v$((batches - 1))-" out)" = 100 ]
