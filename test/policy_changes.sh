#!/bin/sh
# Changes the policy while a discard waits for its turn at the log, on a real disk.
set -eu
. "$(dirname "$0")/helpers.sh"

policy() {
  echo '{"sites": ["here"], "check_every_days": {"tape": 36500}, "classes": {"news": {"copies": '"$1"'}}}'
}

cat > log.txt <<END
2020-01-01 title storm news
2020-01-01 medium A tape at here
2020-01-01 medium B tape at here
2020-01-01 ingested storm to A
2020-01-01 migrated A to B
END
cp log.txt before.txt

# The new policy has the old one's size and time, so only its text shows the change.
policy 1 > policy.json
touch -t 202001010000 policy.json
exec 3< log.txt
flock 3
(exec 3<&-; expect_exit 1 discard A) &
sleep 1
policy 2 > policy.json
touch -t 202001010000 policy.json
exec 3<&-
wait $!
cmp log.txt before.txt

# A policy from a pipe can be read only once.
policy 1 | expect_exit 0 -p /dev/stdin discard -n A
mkfifo pipe
{ policy 1 > pipe; rm pipe; } &
expect_exit 0 -t 20 -p pipe discard A
wait
[ "$(cat out)" = "Allowed, and logged" ]
