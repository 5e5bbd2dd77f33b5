#!/bin/sh
# Searches while a folder keeps moving between the ends of a wide shelf, and then while a colleague
# keeps saving labels.
set -eu
. "$(dirname "$0")/helpers.sh"
trap 'touch stop; wait' EXIT

mkdir -p live/2023 live/Yên/Đất live/Hà/Đất
touch live/Hà/Đất/a live/Yên/Đất/b
seq -f live/Hà/%g 20000 | xargs mkdir

# Repeats a command for up to a minute, until it's told to stop.
repeat() {
  rm -f stop
  timeout 60 sh -c "until [ -e stop ]; do $1; done" &
}

repeat 'mv live/Yên/Đất live/2023; mv live/2023/Đất live/Yên'
for _ in 1 2 3 4 5 6 7 8; do
  status=0
  "$PROGRAM" live find Đất > found 2> warned || status=$?
  if [ $status != 3 ] || ! grep -q incomplete warned; then expect_count 2 moving < found; fi
done
touch stop
wait

repeat '"$PROGRAM" live label a Hà > /dev/null; "$PROGRAM" live label b Hà > /dev/null'
for _ in 1 2 3 4; do "$PROGRAM" live find Đất 2>&1 | expect_count 2 saving; done
