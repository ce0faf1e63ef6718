#!/bin/sh
set -eu
# Records this season's pairs at full size, beside a merge of last season's that doesn't fit.

fail() { echo "$1"; exit 1; }

"$PROGRAM" generate 8000000 > old
"$PROGRAM" generate 600000 --skip 8000000 > new
sed 's/^/pass /' new > passes
"$PROGRAM" init recorded

# This is about 15 MB, in blocks of 512 bytes.
ulimit -f 30000

code=0
"$PROGRAM" record recorded old --today 2998-10-01 || code=$?
[ $code = 3 ] || fail "a merge that didn't fit in its own season exited with $code"
cp -R recorded served

[ "$("$PROGRAM" record recorded new --today 2999-01-01)" = 'recorded 600,000 pairs' ] ||
  fail 'record was stopped'
"$PROGRAM" serve served --today 2999-01-01 < passes > answers
[ "$(grep -cx ok answers)" = 600000 ] || fail 'a pass was left unanswered'

for store in recorded served; do
  "$PROGRAM" check $store new --today 2999-01-01 > safe
  [ ! -s safe ] || fail "$store offered a recorded pair"
done
