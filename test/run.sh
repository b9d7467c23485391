#!/bin/sh
# Runs the built program with the real clock and time zones.
set -eu
. "$(dirname "$0")/helpers.sh"

cat > policy.json <<END
{"sites": ["here"], "check_every_days": {"tape": 30}, "classes": {"news": {"copies": 1}}}
END

# A line with today's local date is accepted, however far ahead of UTC that is.
export TZ=XXX-14
today=$(date +%F)
cat > log.txt <<END
$today title storm news
$today medium A tape at here
$today medium B tape at here
$today ingested storm to A
$today migrated A to B
END

expect_exit 0 status
expect_exit 1 status --on 9999-12-31
expect_exit 2 show mars

# A pipe will do for a dry run, but can't be added to.
cat log.txt | expect_exit 0 -l /dev/stdin discard -n A
mkfifo pipe
expect_exit 2 -t 10 -l pipe discard A

# The log may be in another folder, behind a link.
mkdir records
mv log.txt records/
ln -s records/log.txt log.txt
expect_exit 0 discard A
expect_exit 1 discard B
[ "$(tail -n 1 records/log.txt)" = "$today discarded A" ]
