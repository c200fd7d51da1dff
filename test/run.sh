#!/bin/sh
# Tries the built program, $PROGRAM, with real files and pipes. It runs in an empty folder.
set -eu
. "$(dirname "$0")/helpers.sh"

poems=$(dirname "$0")/../poems
"$PROGRAM" learn -o model "$poems"/samples/*.txt

printf 'I\375\376\375k\r\n\000' > not-utf8.txt
for poem in "$poems"/*.txt "$poems"/samples/*.txt not-utf8.txt; do
  "$PROGRAM" pack -m model < "$poem" | "$PROGRAM" unpack -m model > back
  cmp "$poem" back
done

"$PROGRAM" pack -m model "$poems/mani.txt" -o packed
head -c 20 packed | refused 1 damaged unpack -m model

# This model has 6,000 stems, and lists every piece as a follower of every piece.
for command in pack unpack split pieces; do
  echo ev | refused 1 'too large' "$command" -m "$(dirname "$0")/forged.model"
done
