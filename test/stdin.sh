#!/bin/sh
# Tries the built program, $PROGRAM, with each way of taking its inputs from a real pipe. One input
# may come from there, and gives what its file would. Two are refused, and nothing is read.
set -eu
. "$(dirname "$0")/helpers.sh"

poems=$(dirname "$0")/../poems
"$PROGRAM" learn -o model "$poems"/samples/*.txt > /dev/null
cp "$poems/mani.txt" poem
"$PROGRAM" pack -m model poem -o packed

# Usage: leaves_unread PIPED WORDS ARGUMENTS...
# With the file PIPED on a pipe, the command is refused, reads none of it, and doesn't write new.
leaves_unread() {
  piped=$1
  shift
  cat "$piped" | { refused 2 "$@"; cmp - "$piped"; }
  test ! -e new
}

for command in pack unpack split; do
  if test "$command" = unpack; then input=packed; else input=poem; fi
  "$PROGRAM" "$command" -m model "$input" > expected
  for poem in '' - /dev/stdin /dev/fd/0; do
    cat "$input" | "$PROGRAM" "$command" -m model $poem | cmp - expected
    for model in /dev/stdin /dev/fd/0; do
      cat model | "$PROGRAM" "$command" -m "$model" "$input" | cmp - expected
      for out in '' '-o new'; do
        leaves_unread model "--model $model " "$command" -m "$model" $poem $out
      done
    done
  done
done

"$PROGRAM" pieces -m model > expected
cat model | "$PROGRAM" pieces -m /dev/stdin | cmp - expected

# bind and learn may be given standard input as a poem too.
"$PROGRAM" bind -m model -o book poem
cat model | "$PROGRAM" bind -m /dev/stdin -o piped.book poem
cmp book piped.book
echo 'A: a after a' > vowels
for stdin in /dev/stdin /dev/fd/0; do
  leaves_unread model '--model ' bind -o new -m "$stdin" poem /dev/stdin
  leaves_unread book '--from ' bind -o new -m model --from "$stdin" /dev/stdin
  leaves_unread model '--from-model ' bind -o new -m model --from book \
    --from-model /dev/stdin "$stdin"
  leaves_unread vowels '--vowels ' learn -o new --vowels /dev/stdin poem "$stdin"
done

"$PROGRAM" learn --vowels vowels -o plain.model poem > expected
cat poem | "$PROGRAM" learn --vowels vowels -o piped.model /dev/stdin | cmp - expected
