#!/bin/sh
set -eu
# Records three million pairs, which is several of a check's batches, and measures what's hidden.

pairs=3000000
"$PROGRAM" generate $pairs > recorded
"$PROGRAM" generate $pairs --skip $pairs > fresh

fail() { echo "$1"; exit 1; }

check_store() {
  "$PROGRAM" check "$1" recorded > safe
  [ ! -s safe ] || fail "$1 offered a recorded pair"

  one_in=$("$PROGRAM" status "$1" | sed -n 's/^wrongly hidden: 1 in \([0-9]*\) .*/\1/p')
  [ "$one_in" -ge 100 ] || fail "$1 estimates 1 in $one_in, which is over its limit"

  # Over 5,000 are hidden, so a tenth either way is more than seven standard deviations.
  "$PROGRAM" check "$1" fresh > safe
  hidden=$((pairs - $(wc -l < safe)))
  percent=$((hidden * one_in * 100 / pairs))
  [ $percent -ge 90 ] && [ $percent -le 110 ] || fail "$1 hid $percent% of what it estimated"
}

"$PROGRAM" init planned --one-in 100 --expected-pairs $pairs --seal-at 70000
"$PROGRAM" init outgrown --one-in 100 --expected-pairs 100000 --seal-at 70000
for store in planned outgrown; do
  "$PROGRAM" record $store recorded
  check_store $store
  "$PROGRAM" compact $store
  "$PROGRAM" resize $store 99
  check_store $store
done

bits=$(($(cat planned/* | wc -c) * 8 / pairs))
[ $bits -le 12 ] || fail "a pair takes $bits bits"
