#!/bin/sh
# Runs README.md's first example, and compares what it prints with what's shown. Then it does so with
# every written date a century earlier, which is like running it a century from now.
set -eu
mkdir tmp
ln -s "$PROGRAM" tmp/main

# The text of README.md's code blocks in this language, with its dates in this century.
blocks() {
  sed -n "/^\`\`\`$1\$/,/^\`\`\`\$/p" "$(dirname "$0")/../README.md" |
    sed -e '/^```/d' -e '/^stet build$/d' -e "s/20\([0-9][0-9]-[0-9][0-9]-\)/$2\1/g"
}

for century in 20 19; do
  blocks sh $century | sh > out 2>&1
  blocks text $century | diff - out
  grep -q ' discarded T1$' tmp/log.txt
done
