#!/bin/sh
# Tests the output and exit codes of the built program, $PROGRAM. It runs in an empty folder.
set -eu

# Runs a command, saves what it prints in the files out and err, and checks its exit code.
expect_exit() {
  expected_code=$1
  shift
  code=0
  "$@" > out 2> err || code=$?
  if [ "$code" != "$expected_code" ]; then
    echo "$*: expected exit code $expected_code, but got $code: $(cat err)"
    exit 1
  fi
}

expect_text() {
  grep -qF -- "$2" "$1" || { echo "expected '$2' in $1, but got: $(cat "$1")"; exit 1; }
}

cat > day.json <<'END'
{
  "date": "2027-01-08", "contested_limit": 1,
  "sellers": [{"id": "attic", "postage": {"first_book": 4, "each_further": 1}}],
  "buyers": [{"id": "ann", "monthly_budget": 14}],
  "listings": [{"id": "L1", "seller": "attic", "edition": "emma", "condition": "good", "price": 10}],
  "requests": [{"id": "R1", "buyer": "ann", "placed": "2026-01-01", "editions": ["emma"],
                "lowest_condition": "good", "top_price": 14}]
}
END
expect_exit 0 "$PROGRAM" day.json
expect_text out 'R1 gets L1 for 10.00 + 4.00'

echo '{}' > empty.json
expect_exit 1 "$PROGRAM" empty.json
expect_text err 'date'

expect_exit 2 "$PROGRAM" missing
expect_text err 'no such file or folder'

expect_exit 2 "$PROGRAM" day.json --print xml
expect_text err '--print has to be one of report, json, leftovers'

expect_exit 2 "$PROGRAM" day.json --colour
expect_text err 'unknown option --colour'

expect_exit 3 sh -c '"$PROGRAM" day.json > /dev/full'
expect_text err 'the output is incomplete'

expect_exit 0 "$PROGRAM" --help
expect_text out usage
