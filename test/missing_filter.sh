#!/bin/sh
set -eu
# Expects each reader to report a missing filter while a serve commits one pass after another.

fail() { echo "$1"; exit 1; }

# The log takes far longer to read than a pass takes to commit.
"$PROGRAM" init db --seal-at 1000000
"$PROGRAM" generate 1900000 | "$PROGRAM" record db --today 2999-01-01
rm db/1.filter

mkfifo passes answers
"$PROGRAM" serve db --today 2999-01-01 < passes > answers &
(
  number=0
  trap ': > stopped' EXIT
  until [ -e finished ] || [ $number = 90000 ]; do
    number=$((number + 1))
    echo "pass ann $number"
    read -r answer
  done
) > passes < answers &
trap ': > finished; wait' EXIT
sleep 1

expect_report() {
  code=0
  echo "$1" | timeout 10 "$PROGRAM" "$2" db > printed 2> warned || code=$?
  [ $code = 3 ] && grep -q db/1.filter warned || fail "$2 exited with $code"
}

expect_report 'ann bo' check
expect_report '' verify
expect_report 'offer ann 1 bo' serve
[ ! -e stopped ] || fail 'the passes ended too soon'
