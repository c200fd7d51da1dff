#!/bin/sh
# Tries the built program, $PROGRAM, with real files and pipes. It runs in an empty folder.
set -eu

poems=$(dirname "$0")/../poems
"$PROGRAM" learn -o model "$poems"/samples/*.txt

printf 'I\375\376\375k\r\n\000' > not-utf8.txt
for poem in "$poems"/*.txt "$poems"/samples/*.txt not-utf8.txt; do
  "$PROGRAM" pack -m model < "$poem" | "$PROGRAM" unpack -m model > back
  cmp "$poem" back
done

"$PROGRAM" pack -m model "$poems/mani.txt" -o packed
code=0
head -c 20 packed | "$PROGRAM" unpack -m model > out 2> err || code=$?
test "$code" = 1
test ! -s out
grep -q damaged err

# This model has 6,000 stems, and lists every piece as a follower of every piece.
for command in pack unpack split pieces; do
  code=0
  echo ev | "$PROGRAM" "$command" -m "$(dirname "$0")/forged.model" > out 2> err || code=$?
  test "$code" = 1
  test ! -s out
  grep -q 'too large' err
done

# A piped model leaves nothing for the poem. That's refused before any of it is read.
cat model | {
  code=0
  "$PROGRAM" pack -m /dev/stdin > out 2> err || code=$?
  test "$code" = 2
  cmp - model
}
test ! -s out
grep -q /dev/stdin err
