#!/bin/sh
# Ten years of weekly checks take at most about three times as long as the last week's alone,
# whatever else happens between them, and for every command.
set -eu
. "$(dirname "$0")/helpers.sh"
titles=${TITLES:-200000}

cat > policy.json <<END
{"sites": ["here", "there"], "check_every_days": {"disk": 36500},
 "classes": {"news": {"copies": 2, "sites": 2}}}
END

# write_log HISTORY FIRST prints a log that has the checks from week FIRST on. A year has 48 weeks here.
write_log() {
  awk -v titles="$titles" -v history="$1" -v first="$2" 'BEGIN {
    day = "2015-01-01"
    n = 0
    sets = history == "many-disks" ? 50 : 1
    for (s = 0; s < sets; s++) {
      print day, "medium A" s, "disk at here"
      print day, "medium B" s, "disk at here"
      print day, "medium C" s, "disk at there"
    }
    for (week = 1; week <= 520; week++) {
      day = sprintf("%d-%02d-%02d", 2015 + week / 48, 1 + week % 48 / 4, 1 + week % 4 * 7)
      for (; n < (history == "week-by-week" ? titles * week / 520 : titles); n++) {
        s = n % sets
        print day, "title v" n, "news"
        print day, "ingested v" n, "to A" s
        print day, "copied v" n "@A" s, "to B" s
        print day, "copied v" n "@A" s, "to C" s
      }
      if (history == "eventful") {
        print day, "medium T" week, "disk at there"
        print day, "copied v" week "@A0 to T" week
        print day, "passed v" week "@C0"
        print day, "failed v" week "@B0"
        print day, "discarded v" week "@B0"
        print day, "migrated T" week, "to B0"
        print day, "moved T" week, "to here"
        print day, "failed T" week
        print day, (week % 2 ? "lost T" : "discarded T") week
      }
      for (s = 0; s < sets && week >= first; s++) {
        print day, "passed A" s
        print day, "passed B" s
        print day, "passed C" s (history == "eventful" ? " except v0@C0" : "")
      }
    }
  }'
}

# compare CODE COMMAND...
compare() {
  expected=$1
  shift
  expect_exit "$expected" -l last-week.txt "$@"
  mv out last-week.out
  expect_exit "$expected" -t "$(times_as_long 3)" -l every-week.txt "$@"
  cmp last-week.out out
}

# On this day, only the last week's checks still count.
on=2125-10-03
for history in at-once week-by-week many-disks eventful; do
  write_log $history 520 > last-week.txt
  write_log $history 1 > every-week.txt
  short=$([ $history = eventful ] && echo 1 || echo 0)
  compare "$short" status --on $on
  grep -q "^Endangered on $on: $short of " out
done

compare 1 plan --on $on
compare 1 mounts --on $on
compare 0 show v7 --on $on
compare 1 discard -n A0
