#!/bin/sh
set -eu
# Drives the built program, $PROGRAM, through real pipes. It runs in an empty folder.

expect() {
  [ "$1" = "$2" ] || { echo "expected '$2', but got '$1'"; exit 1; }
}

"$PROGRAM" init db
expect "$(printf 'ann bo\n' | "$PROGRAM" record db)" 'recorded 1 pair'
printf 'ann bo\nann cy\n' > candidates
expect "$("$PROGRAM" check db candidates)" 'ann cy'

# A check can feed a record of the same store, though that holds the lock while it waits.
expect "$("$PROGRAM" check db candidates | "$PROGRAM" record db)" 'recorded 1 pair'
"$PROGRAM" check db candidates > safe
expect "$(cat safe)" ''
