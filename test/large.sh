#!/bin/sh
# Tries the built program, $PROGRAM, on 10,000 poems, and on large input that isn't poetry.
set -eu

# Each word is one of 3,000 made-up stems and a chain of suffixes that follow harmony.
mkdir samples others
awk '
function below(n) { seed = seed * 16807 % 2147483647; return seed % n }
function ending(text) { gsub(/A/, two_way[last], text); gsub(/I/, four_way[last], text); return text }
function word(  stem, text, i) {
  stem = below(1 + below(3000))
  text = stems[stem]
  last = last_vowels[stem]
  for (i = 1; i <= 6; i++) {
    if (below(2)) continue
    text = text ending(suffixes[i])
    if (suffixes[i] ~ /A/) last = last <= 4 ? 1 : 5
  }
  return text
}
BEGIN {
  seed = 1
  split("b ç d g k l m n r s ş t y z", consonants)
  split("a ı o u e i ö ü", vowels)
  split("a a a a e e e e", two_way)
  split("ı ı u u i i ü ü", four_way)
  split("sIz lIk lAr ImIz dAn dIr", suffixes)
  for (stem = 0; stem < 3000; stem++) {
    last_vowels[stem] = 1 + below(8)
    stems[stem] = consonants[1 + below(14)] vowels[1 + below(8)] consonants[1 + below(14)]
    stems[stem] = stems[stem] vowels[last_vowels[stem]] consonants[1 + below(14)]
  }
  for (poem = 0; poem < 10020; poem++) {
    file = (poem < 10000 ? "samples/" : "others/") poem
    for (line = 0; line < 8; line++) print word(), word(), word(), word() > file
    close(file)
  }
}'

round_trip() {
  "$PROGRAM" pack -m "$1" "$2" > packed
  "$PROGRAM" unpack -m "$1" packed > back
  cmp "$2" back
}

# The search finds the suffixes that the words were made from.
"$PROGRAM" learn -o model samples/*
"$PROGRAM" pieces -m model > pieces
for suffix in sIz lIk lAr ImIz dAn dIr; do grep -qx -- "-$suffix" pieces; done
test "$(wc -c < model)" -lt 25000

for poem in others/*; do
  round_trip model "$poem"
  test "$(($(wc -c < packed) * 5))" -lt "$(wc -c < "$poem")"
done

cat samples/* > anthology
round_trip model anthology

head -c 200000 packed > noise
tr -d ' \n' < anthology | head -c 200000 > one-word
head -c 200000 /dev/zero | tr '\0' A > one-letter
for odd in noise one-word one-letter; do
  round_trip model "$odd"
  "$PROGRAM" learn -o "$odd.model" "$odd"
  round_trip "$odd.model" "$odd"
done
