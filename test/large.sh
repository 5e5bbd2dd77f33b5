#!/bin/sh
# Runs the built program on a wide shelf and on a deep one, and with many staff saving at once.
set -eu

expect_count() {
  count=$(wc -l)
  [ "$count" -eq "$1" ] || { echo "$2: expected $1 lines, but got $count"; exit 1; }
}

# 63 provinces, 20 topics and 8 years, filed in three orders that share the top folder.
awk 'BEGIN {
  for (p = 1; p <= 63; p++) for (t = 1; t <= 20; t++) for (y = 1; y <= 8; y++)
    printf "s/p%d/t%d/y%d\ns/y%d/p%d/t%d\ns/t%d/y%d/p%d\n", p, t, y, y, p, t, t, y, p
}' > folders
xargs mkdir -p < folders
sed 's|$|/advice|' folders | xargs touch

for kind in p t y; do "$PROGRAM" s label $kind ${kind}1 > /dev/null; done
"$PROGRAM" s survey | awk '/^[pty]$/ { kind = $1 } /inferred/ && $1 ~ "^" kind' |
  expect_count $((62 + 19 + 7)) 'right guesses'
"$PROGRAM" s find p7 t3 | expect_count 24 find
"$PROGRAM" s browse --by y --by t --by p | grep /advice | expect_count 30240 browse
"$PROGRAM" s scattered p7 | grep / | expect_count $((1 + 8 + 20 * 8)) scattered
"$PROGRAM" s scattered | grep branches | expect_count $((63 + 20 + 8)) overview

# Each week shares one case with the next, so a kind has to spread along the whole chain.
awk 'BEGIN { for (n = 0; n < 20000; n++) printf "calls/w%d/c%d\ncalls/w%d/c%d\n", n, n, n, n + 1 }' |
  xargs mkdir -p
"$PROGRAM" calls label case c0 > /dev/null
timeout 30 "$PROGRAM" calls survey | grep '^  c.*inferred' | expect_count 20000 chain

# This path is longer than the 4,096 bytes that a system call takes.
mkdir -p "deep/$(seq -s / 1000 1999)"
ln -s nowhere link
mkdir -p "top/$(seq -s / 1 500)"
mv link deep "top/$(seq -s / 1 500)"
"$PROGRAM" top find 1 500 | expect_count 1 deep
"$PROGRAM" top survey | grep -x '1 document in 1,501 folders' | expect_count 1 'deep survey'

mkdir busy
for i in $(seq 20); do "$PROGRAM" busy label kind "name$i" > /dev/null & done
wait
grep '"kind":"kind"' busy/.shelf-labels.json | expect_count 20 'saved labels'
