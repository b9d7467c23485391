#!/bin/sh
# Ten years of weekly checks take at most about three times as long as the last week's alone.
set -eu
. "$(dirname "$0")/timing.sh"
titles=${TITLES:-200000}

cat > policy.json <<END
{"sites": ["here", "there"], "check_every_days": {"disk": 90},
 "classes": {"news": {"copies": 2, "sites": 2}}}
END

# write_log HISTORY FIRST prints a log that has the checks from week FIRST on. A year has 48 weeks here.
write_log() {
  awk -v titles="$titles" -v history="$1" -v first="$2" 'BEGIN {
    day = "2015-01-01"
    print day, "medium A disk at here"
    print day, "medium B disk at here"
    print day, "medium C disk at there"
    for (week = 1; week <= 520; week++) {
      day = sprintf("%d-%02d-%02d", 2015 + week / 48, 1 + week % 48 / 4, 1 + week % 4 * 7)
      for (; n < (history == "at-once" ? titles : titles * week / 520); n++) {
        print day, "title v" n + 0, "news"
        print day, "ingested v" n + 0, "to A"
        print day, "copied v" n + 0 "@A to B"
        print day, "copied v" n + 0 "@A to C"
      }
      if (week < first) continue
      print day, "passed A"
      print day, "passed B"
      print day, "passed C"
    }
  }'
}

compare() {
  timed expected 120 -l last-week.txt "$@"
  timed found "$(times_as_long 3)" -l every-week.txt "$@"
  cmp expected found
}

for history in at-once week-by-week; do
  write_log $history 520 > last-week.txt
  write_log $history 1 > every-week.txt
  compare status --on 2025-12-01
  grep -q '^Endangered on 2025-12-01: 0 of ' found
done
