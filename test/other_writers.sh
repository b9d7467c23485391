#!/bin/sh
# Discards while another program has the log open, on a real disk.
set -eu
. "$(dirname "$0")/helpers.sh"

cat > policy.json <<END
{"sites": ["here"], "check_every_days": {"tape": 36500}, "classes": {"news": {"copies": 1}}}
END

cat > log.txt <<END
2020-01-01 title storm news
2020-01-01 medium A tape at here
2020-01-01 medium B tape at here
2020-01-01 medium C tape at here
2020-01-01 ingested storm to A
2020-01-01 migrated A to B
2020-01-01 migrated A to C
END

ln log.txt hard-link.txt
exec 3>> log.txt
expect_exit 0 discard C
echo "$(date +%F) failed B" >&3
expect_exit 1 discard A  # It's now the last good copy.
[ "$(tail -n 2 log.txt | cut -d ' ' -f 2-)" = "$(printf 'discarded C\nfailed B')" ]
cmp log.txt hard-link.txt

# A busy job loses no line, and just the discards that succeed are logged.
for n in $(seq 40); do echo "$(date +%F) copied storm@A to C"; done >&3
(for n in $(seq 3000); do echo "# result $n" >&3; sleep 0; done) &
for n in $(seq 2 41); do
  expect_exit "0 2" discard "storm@C:$n"
  if [ "$code" = 0 ]; then echo "storm@C:$n"; else grep -q 'nothing was added' err; fi
done > logged
wait
[ "$(sed -n 's/^# result //p' log.txt)" = "$(seq 3000)" ]
[ "$(sed -n 's/^[0-9-]* discarded storm/storm/p' log.txt)" = "$(cat logged)" ]
expect_exit 0 status
