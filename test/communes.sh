#!/bin/sh
# Searches a wide shelf once staff have entered many communes, which have no folders.
set -eu

# Checks that the survey is quick, and has this many lines that match.
expect_survey() {
  timeout 30 "$PROGRAM" s survey > survey ||
    { echo "the survey of '$2' failed or was slow"; exit 1; }
  [ "$(grep -c "$2" survey)" -eq "$1" ] || { echo "expected $1 lines with '$2'"; exit 1; }
}

mkdir s
seq -f 's/Hồ sơ %g' 100000 | xargs -d '\n' mkdir
seq -f 'Xã %g' 3321 | xargs -d '\n' "$PROGRAM" s label xã > /dev/null
expect_survey 3321 'no folder is named Xã'

# No command goes through all the folders for each thing that staff have said, whatever that is.
for said in '"kind": "xã"' '"ignored": true' '"within": ["Huế"]' '"joined_to": "Hồ sơ &"'; do
  {
    echo '{"names": [{"name": "Huế", "kind": "tỉnh"}'
    seq 100000 | sed "s/.*/,{\"name\": \"Xã &\", $said}/"
    echo ']}'
  } > s/.shelf-labels.json

  expect_survey 100000 Xã
  for command in 'browse --for hue' "detach $(seq -f Xa%g 2000)"; do
    timeout 30 "$PROGRAM" s $command > /dev/null || { echo "$said: slow or failed"; exit 1; }
  done
done
