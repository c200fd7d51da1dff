#!/bin/sh
# Tries the built program, $PROGRAM, with each way of taking its inputs from a real pipe. One input
# may come from there, and gives what its file would. Two are refused, and nothing is read.
set -eu

poems=$(dirname "$0")/../poems
"$PROGRAM" learn -o model "$poems"/samples/*.txt > /dev/null
cp "$poems/mani.txt" poem
"$PROGRAM" pack -m model poem -o packed

# Usage: refused OPTION PIPED ARGUMENTS...
refused() {
  option=$1 piped=$2
  shift 2
  cat "$piped" | {
    code=0
    "$PROGRAM" "$@" -o new > out 2> err || code=$?
    test "$code" = 2 || { echo "verse $* exited with $code"; exit 1; }
    cmp - "$piped"
  }

  test ! -s out
  test ! -e new
  grep -q -e "$option " err
}

for command in pack unpack split; do
  if test "$command" = unpack; then input=packed; else input=poem; fi
  "$PROGRAM" "$command" -m model "$input" > expected
  for poem in '' - /dev/stdin /dev/fd/0; do
    cat "$input" | "$PROGRAM" "$command" -m model $poem | cmp - expected
    for model in /dev/stdin /dev/fd/0; do
      cat model | "$PROGRAM" "$command" -m "$model" "$input" | cmp - expected
      refused --model model "$command" -m "$model" $poem
    done
  done
done

"$PROGRAM" pieces -m model > expected
cat model | "$PROGRAM" pieces -m /dev/stdin | cmp - expected

# bind and learn may be given standard input as a poem too.
"$PROGRAM" bind -m model -o book poem
cat model | "$PROGRAM" bind -m /dev/stdin -o piped.book poem
cmp book piped.book
echo 'A: a after a' > vowels
for stdin in /dev/stdin /dev/fd/0; do
  refused --model model bind -m "$stdin" poem /dev/stdin
  refused --from book bind -m model --from "$stdin" /dev/stdin
  refused --from-model model bind -m model --from book --from-model /dev/stdin "$stdin"
  refused --vowels vowels learn --vowels /dev/stdin poem "$stdin"
done

"$PROGRAM" learn --vowels vowels -o plain.model poem > expected
cat poem | "$PROGRAM" learn --vowels vowels -o piped.model /dev/stdin | cmp - expected
