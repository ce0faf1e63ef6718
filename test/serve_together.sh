#!/bin/sh
set -eu
# Runs real serves beside other commands: some that are killed, and one whose answers aren't read.

fail() { echo "$1"; exit 1; }

"$PROGRAM" init db --seal-at 5000
for round in 1 2 3; do
  killed=''
  for worker in 1 2 3; do
    "$PROGRAM" generate 200000 --skip $round${worker}000000 > pairs$worker
    sed 's/^/pass /' pairs$worker > passes$worker
  done

  for worker in 1 2; do
    timeout -s KILL "0.$((round + worker))" "$PROGRAM" serve db < passes$worker > answers$worker &
    killed="$killed $!"
  done

  "$PROGRAM" serve db < passes3 > answers3 &
  "$PROGRAM" compact db
  wait $!
  [ "$(grep -cx ok answers3)" = 200000 ] || fail 'a pass was left unanswered'
  for process in $killed; do wait $process || [ $? = 137 ]; done

  for worker in 1 2 3; do head -n "$(wc -l < answers$worker)" pairs$worker >> confirmed; done
  "$PROGRAM" check db confirmed > safe
  [ ! -s safe ] || fail "a pass was offered in round $round"
  "$PROGRAM" verify db
done

# Starts a serve whose answers overfill a pipe that nobody reads, and expires its season meanwhile.
expire_while_unread() {
  "$PROGRAM" init "old_$1"
  "$PROGRAM" generate 260000 | "$PROGRAM" record "old_$1" --today 2020-01-01
  "$PROGRAM" serve "old_$1" --today 2020-01-01 < "$1" > unread &
  exec 3< unread
  [ -n "$(dd bs=1 count=1 <&3 2> /dev/null)" ] || fail 'there was no answer'
  sleep 2
  timeout 60 "$PROGRAM" expire "old_$1"
  kill -0 $! || fail 'the pipe had room for all the answers'
}

mkfifo unread
{ printf 'offer ann 500000 '; seq -s ' ' 500000; } > offer
expire_while_unread offer
! ls -l /proc/$!/fd | grep deleted || fail 'a deleted file is still open'
cat <&3 > answers
wait $!

yes 'pass ann bo' | head -n 1000000 > passes
expire_while_unread passes
cat <&3 > answers
wait $!
