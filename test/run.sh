#!/bin/sh
# Tests the output and exit codes of the built program, $PROGRAM. It runs in an empty folder.
set -eu

# Runs a command, saves what it prints in the files out and err, and checks its exit code.
expect_exit() {
  expected_code=$1
  shift
  code=0
  "$@" > out 2> err || code=$?
  if [ "$code" != "$expected_code" ]; then
    echo "$*: expected exit code $expected_code, but got $code: $(cat err)"
    exit 1
  fi
}

expect_text() {
  grep -qF -- "$2" "$1" || { echo "expected '$2' in $1, but got: $(cat "$1")"; exit 1; }
}

example=$(dirname "$0")/../examples/kestrel.json

expect_exit 0 "$PROGRAM" report "$example"
expect_text out 'short: departure runway'

expect_exit 0 "$PROGRAM" chart "$example" -o chart.svg
expect_text chart.svg '>short: departure runway<'
expect_text chart.svg '</svg>'

# Runs a check for each way that study.json can reach the program, which gets $study to name it by.
for_each_source() {
  for study in study.json link.json - /dev/stdin; do "$@" < study.json; done
  for study in - /dev/stdin; do cat study.json | "$@"; done
}

cp "$example" study.json
ln -s study.json link.json
ln study.json twin.json

expect_study_is_kept() {
  expect_exit 2 "$PROGRAM" report "$study" -o "$1"
  expect_text err 'would overwrite the study'
  cmp "$example" "$1"
}

cp study.json copy.json
for name in study.json link.json twin.json copy.json; do
  for_each_source expect_study_is_kept "$name"
done

study=-
sed 's/"passenger_kg": 100/"passenger_kg": 95/' study.json | expect_study_is_kept study.json

# Any other file is replaced, even one that's as long as the study.
expect_other_is_replaced() {
  tr '{' X < study.json > other.json
  expect_exit 0 "$PROGRAM" report "$study" -o other.json
  expect_text other.json 'short: departure runway'
}

for_each_source expect_other_is_replaced

# A pipe or a device is written without being read first, and so is a stream that's open on a log.
expect_exit 0 "$PROGRAM" report study.json -o /dev/null
mkfifo pipe
timeout 60 cat pipe > piped &
expect_exit 0 "$PROGRAM" report study.json -o pipe
wait $!
expect_text piped 'short: departure runway'
echo 'An earlier line' > log
"$PROGRAM" report study.json -o /dev/stdout >> log
expect_text log 'An earlier line'
expect_text log 'short: departure runway'

# Output that can't be written is exit code 3.
ln -s loop loop
expect_lost_output() { expect_exit 3 "$PROGRAM" report "$study" -o "$1"; }
for out in loop . missing/out study.json/out "$(printf '%0300d' 0)"; do
  for_each_source expect_lost_output "$out"
done

expect_exit 0 "$PROGRAM" chart - -o chart.svg < study.json
expect_text chart.svg '>short: departure runway<'
cat study.json | expect_exit 0 "$PROGRAM" report -
expect_text out 'short: departure runway'

expect_exit 2 "$PROGRAM" report missing
expect_text err 'no such file or folder'

expect_exit 0 "$PROGRAM" --help
expect_text out usage
