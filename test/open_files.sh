#!/bin/sh
set -eu
# A store over its limit keeps a file for each seal. A reader that can't open them all gives no answer.

"$PROGRAM" init db --one-in 1152921504606846976 --expected-pairs 1 --seal-at 1
"$PROGRAM" generate 100 > recorded
"$PROGRAM" record db recorded

for command in 'check db recorded' 'check db recorded --keep-going' 'verify db'; do
  (ulimit -n 128; "$PROGRAM" $command)

  code=0
  (ulimit -n 64; "$PROGRAM" $command) > printed || code=$?
  [ $code = 3 ] && [ ! -s printed ] || { echo "$command answered, or exited with $code"; exit 1; }
done
