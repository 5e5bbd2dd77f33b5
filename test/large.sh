#!/bin/sh
# Runs the built program on a wide shelf, a deep one and a long chain of names, and with many staff
# saving at once.
set -eu
. "$(dirname "$0")/helpers.sh"

# 63 provinces, 20 topics and 8 years, filed in three orders that share the top folder.
awk 'BEGIN {
  for (p = 1; p <= 63; p++) for (t = 1; t <= 20; t++) for (y = 1; y <= 8; y++)
    printf "s/p%d/t%d/y%d\ns/y%d/p%d/t%d\ns/t%d/y%d/p%d\n", p, t, y, y, p, t, t, y, p
}' > folders
xargs mkdir -p < folders
sed 's|$|/advice|' folders | xargs touch

for kind in p t y; do "$PROGRAM" s label $kind ${kind}1 > /dev/null; done
"$PROGRAM" s survey | awk '/^[pty]$/ { kind = $1 } /inferred/ && $1 ~ "^" kind' |
  expect_count $((62 + 19 + 7)) 'right guesses'
"$PROGRAM" s find p7 t3 | expect_count 24 find
"$PROGRAM" s browse --by y --by t --by p | grep /advice | expect_count 30240 browse
"$PROGRAM" s scattered p7 | grep / | expect_count $((1 + 8 + 20 * 8)) scattered
"$PROGRAM" s scattered | grep branches | expect_count $((63 + 20 + 8)) overview

# Each week shares one case with the next, so a kind has to spread along the whole chain.
awk 'BEGIN { for (n = 0; n < 20000; n++) printf "calls/w%d/c%d\ncalls/w%d/c%d\n", n, n, n, n + 1 }' |
  xargs mkdir -p
"$PROGRAM" calls label case c0 > /dev/null
timeout 30 "$PROGRAM" calls survey | grep '^  c.*inferred' | expect_count 20000 chain

# Each name that's typed without accents is looked for among 20,000 that have them.
seq -f 'files/Vụ%g' 20000 | xargs mkdir -p
touch files/Vụ7/advice
timeout 30 "$PROGRAM" files find vu7 | expect_count 1 unaccented
timeout 30 "$PROGRAM" files browse $(seq -f vu%g 200) | grep 'Vụ200: 0' | expect_count 1 'many names'

# Each of 50,000 names of one kind lies within the next, and the first 5,000 have folders.
mkdir -p chain/other/n0 few/other/n0 few/n25000
seq -f chain/n%g 0 4999 | xargs mkdir
seq -f chain/n%g/advice 0 4999 | xargs touch
touch chain/other/n0/advice few/other/n0/advice few/n25000/advice
awk 'BEGIN {
  printf "{\"names\": [{\"name\": \"other\", \"kind\": \"k\"}"
  for (n = 0; n < 50000; n++)
    printf ",{\"name\": \"n%d\", \"kind\": \"k\", \"within\": [\"n%d\"]}", n, n + 1
  print "]}"
}' | tee chain/.shelf-labels.json > few/.shelf-labels.json
timeout 30 "$PROGRAM" chain find n50000 | expect_count 5001 'top of the chain'
timeout 30 "$PROGRAM" chain find n99 | expect_count 101 'middle of the chain'
timeout 30 "$PROGRAM" few survey | grep within | expect_count 50000 'chain survey'
timeout 30 "$PROGRAM" few browse --for n7 | grep general | expect_count 1 'chain caller'
timeout 30 "$PROGRAM" few scattered | grep branches | expect_count 25000 'chain overview'
timeout 30 "$PROGRAM" few within n0 n50000 2>&1 | grep 'within itself' | expect_count 1 'long loop'

# A caller's province shares a folder with the whole chain, and both lie within its top.
"$PROGRAM" few label k town > /dev/null
"$PROGRAM" few within other town > /dev/null
"$PROGRAM" few within n50000 other > /dev/null
timeout 30 "$PROGRAM" few find --for town | expect_count 1 'shared with a chain'

# This path is longer than the 4,096 bytes that a system call takes.
mkdir -p "deep/$(seq -s / 1000 1999)"
ln -s nowhere link
mkdir -p "top/$(seq -s / 1 500)"
mv link deep "top/$(seq -s / 1 500)"
timeout 15 "$PROGRAM" top find 1 500 | expect_count 1 deep
"$PROGRAM" top survey | grep -x '1 document in 1,501 folders' | expect_count 1 'deep survey'

mkdir busy
for i in $(seq 20); do "$PROGRAM" busy label kind "name$i" > /dev/null & done
wait
grep '"kind":"kind"' busy/.shelf-labels.json | expect_count 20 'saved labels'
