#!/bin/sh
set -eu
# Gives serve a million passes and the largest offer, and sees how much it reads for a request.

fail() { echo "$1"; exit 1; }

# At this limit, fewer than one run in a million meets a wrongly hidden pair.
"$PROGRAM" init db --one-in 10000000000000 --expected-pairs 100000
seq 1 4 959999 | sed 's/^/pass ann /' | "$PROGRAM" serve db > answers
{ printf 'offer ann 1000000 '; seq 1300000 | tr '\n' ' '; echo; } | "$PROGRAM" serve db > page
{ echo show; seq 1300000 | awk '$1 % 4 != 1 || $1 > 959999' | head -n 1000000; } > expected
tr ' ' '\n' < page | cmp - expected

"$PROGRAM" init million
"$PROGRAM" generate 1000000 > pairs
sed 's/^/pass /' pairs | timeout 60 "$PROGRAM" serve million > answers
yes ok | head -n 1000000 | cmp - answers
"$PROGRAM" check million pairs > safe
[ ! -s safe ] || fail 'a pass was offered'

# The log of db has 240,000 pairs. Two serves take turns, and neither may read it a second time.
[ -r /proc/$$/io ] || exit 0
mkfifo to_first from_first to_second from_second
"$PROGRAM" serve db < to_first > from_first &
first=$!
"$PROGRAM" serve db < to_second > from_second &
exec 3> to_first 4< from_first 5> to_second 6< from_second

# Sends a request on one descriptor, and expects an answer on another.
ask() {
  echo "$3" >&$1
  read -r answer <&$2
  [ "$answer" = "$4" ] || fail "expected '$4', but got '$answer'"
}

for round in $(seq 100); do
  ask 5 6 "pass bo $round" ok
  ask 3 4 "offer bo 1 $(seq -s ' ' 200)" "show $((round + 1))"
  ask 3 4 "pass cy $round" ok
done

bytes=$(sed -n 's/^rchar: //p' /proc/$first/io)
exec 3>&- 5>&-
wait
[ "$bytes" -lt $((2 * 8 * 240000)) ] || fail "a serve read $bytes bytes"
