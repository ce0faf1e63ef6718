#!/bin/sh
set -eu
# Compares a check of two full batches and a short one with its exact answer, byte for byte.

batch=1048576
"$PROGRAM" generate $((2 * batch + 100)) > candidates

# At this limit, fewer than one run in a million meets a wrongly hidden pair.
"$PROGRAM" init db --one-in 100000000000000 --expected-pairs 3000 --seal-at 900

# Records the candidates that an awk condition picks, and expects just the others to be safe.
expect_hides() {
  awk "$1" candidates | "$PROGRAM" record db
  awk "!($1)" candidates > expected
  "$PROGRAM" check db candidates > safe
  cmp safe expected
}

# The lines at the ends of the batches are safe at first, and then recorded too.
expect_hides "NR % 1000 == 0"
expect_hides "NR % 1000 == 0 || NR % $batch <= 1"
