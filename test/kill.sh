#!/bin/sh
set -eu
# Kills the built program while it seals, merges and resizes, and while a check is reading.

"$PROGRAM" init db --seal-at 20000
"$PROGRAM" generate 500000 > acknowledged
"$PROGRAM" record db acknowledged

expect_all_hidden() {
  "$PROGRAM" check db acknowledged > safe
  [ ! -s safe ] || { echo "a recorded pair was offered in round $round"; exit 1; }
}

for round in 1 2 3 4 5 6; do
  "$PROGRAM" generate 1000 --skip $((round * 1000000)) | tee -a acknowledged | "$PROGRAM" record db
  "$PROGRAM" generate 900000 --skip $((round * 1000000 + 1000)) > more

  for command in 'record db more' 'compact db' "resize db $((round * 15))"; do
    timeout -s KILL "0.0$round" "$PROGRAM" $command &
    expect_all_hidden
    code=0
    wait $! || code=$?
    [ $code = 0 ] || [ $code = 137 ] || { echo "$command exited with $code"; exit 1; }

    expect_all_hidden
    "$PROGRAM" verify db
  done
done
