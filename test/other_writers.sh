#!/bin/sh
# Discards while another program has the log open, on a real disk.
set -eu

cat > policy.json <<END
{"sites": ["here"], "check_every_days": {"tape": 36500}, "classes": {"news": {"copies": 1}}}
END

cat > log.txt <<END
2020-01-01 title storm news
2020-01-01 medium A tape at here
2020-01-01 medium B tape at here
2020-01-01 medium C tape at here
2020-01-01 ingested storm to A
2020-01-01 migrated A to B
2020-01-01 migrated A to C
END

run() { "$PROGRAM" -p policy.json -l log.txt "$@" > out && echo 0 || echo $?; }

ln log.txt hard-link.txt
exec 3>> log.txt
[ "$(run discard C)" = 0 ]
echo "$(date +%F) failed B" >&3
[ "$(run discard A)" = 1 ] || { echo "the last good copy wasn't kept: $(cat out)"; exit 1; }
[ "$(tail -n 2 log.txt | cut -d ' ' -f 2-)" = "$(printf 'discarded C\nfailed B')" ]
cmp log.txt hard-link.txt
