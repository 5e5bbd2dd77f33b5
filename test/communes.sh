#!/bin/sh
# Surveys a wide shelf once staff have entered the country's communes, which have no folders.
set -eu

# Checks that the survey is quick, and has this many lines that match.
expect_survey() {
  timeout 30 "$PROGRAM" s survey > survey || { echo "the survey of '$2' failed or was slow"; exit 1; }
  [ "$(grep -c "$2" survey)" -eq "$1" ] || { echo "expected $1 lines with '$2'"; exit 1; }
}

mkdir s
seq -f 's/Hồ sơ %g' 60000 | xargs -d '\n' mkdir
seq -f 'Xã %g' 3321 | xargs -d '\n' "$PROGRAM" s label xã > /dev/null
expect_survey 3321 'no folder is named Xã'
