#!/bin/sh
# Tests the output and exit codes of the built program, $PROGRAM. It runs in an empty folder.
set -eu

# Runs a command, saves what it prints in the files out and err, and checks its exit code.
expect_exit() {
  expected_code=$1
  shift
  code=0
  "$@" > out 2> err || code=$?
  if [ "$code" != "$expected_code" ]; then
    echo "$*: expected exit code $expected_code, but got $code: $(cat err)"
    exit 1
  fi
}

expect_text() {
  grep -qF -- "$2" "$1" || { echo "expected '$2' in $1, but got: $(cat "$1")"; exit 1; }
}

example=$(dirname "$0")/../examples/kestrel.json

expect_exit 0 "$PROGRAM" report "$example"
expect_text out 'short: departure runway'

expect_exit 0 "$PROGRAM" chart "$example" -o chart.svg
expect_text chart.svg '>short: departure runway<'
expect_text chart.svg '</svg>'

# The study is safe under any name, and when it's standard input.
cp "$example" study.json
ln -s study.json link.json
ln study.json twin.json
for name in study.json link.json twin.json; do
  for study in study.json link.json -; do
    expect_exit 2 "$PROGRAM" report "$study" -o "$name" < study.json
    expect_text err 'would overwrite the study'
    cmp "$example" "$name"
  done
done

expect_exit 0 "$PROGRAM" chart - -o chart.svg < study.json
expect_text chart.svg '>short: departure runway<'
cat study.json | expect_exit 0 "$PROGRAM" report -
expect_text out 'short: departure runway'

expect_exit 2 "$PROGRAM" report missing
expect_text err 'no such file or folder'

expect_exit 0 "$PROGRAM" --help
expect_text out usage
