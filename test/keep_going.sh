#!/bin/sh
set -eu
# Tries --keep-going on a filter of real size, and beside a serve that commits all the time.

fail() { echo "$1"; exit 1; }

# Runs a command that has to warn of just this file, and exit with 3.
expect_warning() {
  file=$1
  shift
  code=0
  "$PROGRAM" "$@" --keep-going > printed 2> warned || code=$?
  [ $code = 3 ] || fail "$* exited with $code"
  [ "$(wc -l < warned)" = 1 ] && grep -q "^seen: warning: .*$file" warned || fail "$(cat warned)"
}

"$PROGRAM" init db
"$PROGRAM" generate 3000000 > recorded
"$PROGRAM" generate 100000 --skip 3000000 > fresh
"$PROGRAM" record db recorded
"$PROGRAM" compact db
"$PROGRAM" check db fresh --keep-going > sound
filter=$(ls db/*.filter)

printf damage | dd of="$filter" bs=1 seek=1000000 conv=notrunc 2> /dev/null
expect_warning "$filter" check db recorded
[ ! -s printed ] || fail "a recorded pair was offered"

# One block in some 6,500 is lost.
expect_warning "$filter" check db fresh
[ $(($(wc -l < sound) - $(wc -l < printed))) -le 100 ] || fail "too many pairs were hidden"

awk '{ print "offer", $1, 1, $2 }' fresh > offers
awk '{ print "show", $2 }' printed > expected
expect_warning "$filter" serve db < offers
[ "$(wc -l < printed)" = 100000 ] || fail "an offer went unanswered"
grep ' ' printed | cmp - expected

# Runs a command again and again, while a serve takes passes, and seals and merges them.
beside_a_writer() {
  rm -f finished
  (awk '{ print "pass", $0 }' fresh | head -n 20000 | "$PROGRAM" serve busy > /dev/null &&
    echo ok > finished || echo failed > finished) &
  trap wait EXIT
  until "$@"; [ -s finished ]; do :; done
  wait
  [ "$(cat finished)" = ok ] || fail "the writer failed"
}

expect_quiet_answer() {
  "$PROGRAM" check busy few --keep-going > printed 2> warned || fail "$(cat warned)"
  [ ! -s warned ] && [ "$(cat printed)" = 'ann cy' ] || fail "a sound store's answer changed"
}

printf 'ann bo\nann cy\n' > few
"$PROGRAM" init busy --one-in 1000000000000 --expected-pairs 50000 --seal-at 100
echo 'ann bo' | "$PROGRAM" record busy --today 2999-01-01
"$PROGRAM" compact busy
filter=$(ls busy/*.filter)
beside_a_writer expect_quiet_answer

rm "$filter"
beside_a_writer expect_warning "$filter" check busy few
