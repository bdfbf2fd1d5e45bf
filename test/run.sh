#!/bin/sh
# Tests the output and exit codes of the built program, $PROGRAM.
set -eu

scratch=$(mktemp -d)
trap 'rm -rf "$scratch"' EXIT
cd "$scratch"

# Runs a command, saves what it prints in the files out and err, and checks its exit code.
expect_exit() {
  expected_code=$1
  shift
  code=0
  "$@" > out 2> err || code=$?
  if [ "$code" != "$expected_code" ]; then
    echo "$*: expected exit code $expected_code, but got $code: $(cat err)"
    exit 1
  fi
}

expect_text() {
  grep -qF -- "$2" "$1" || { echo "expected '$2' in $1, but got: $(cat "$1")"; exit 1; }
}

cat > in <<'END'
{"early_store": 0, "chutes": [{"id": "A1", "max_bags": 100}], "flights": [
  {"id": "BA1", "airline": "BA", "opens": "05:00", "closes": "07:00",
    "bags": [{"at": "06:00", "count": 70}]}
]}
END
expect_exit 0 "$PROGRAM" in
expect_text out 'BA1     05:00  07:00   A1     70 local'

sed 's/"count": 70/"count": 101/' in > too_many
expect_exit 1 "$PROGRAM" < too_many
expect_text out 'UNCOVERED: BA1'

expect_exit 2 "$PROGRAM" missing
expect_text err 'no such file or folder'

if [ -w /dev/full ]; then
  expect_exit 3 sh -c '"$PROGRAM" in > /dev/full'
  expect_text err 'the output is incomplete'
fi

expect_exit 0 "$PROGRAM" --help
expect_text out usage
