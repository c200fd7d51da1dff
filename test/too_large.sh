#!/bin/sh
# Gives the built program, $PROGRAM, samples whose model would list over 4,000,000 followers.
set -eu
. "$(dirname "$0")/helpers.sh"

# There are 10,000 words and 10,000 gaps, which are numbers. Each comes before 205 of the other
# kind, four times over, which is often enough for all 4,100,000 pairs to be worth listing.
awk '
BEGIN {
  split("b c d f g h j k l m n p q r s t v w x y z o", letters)
  for (n = 0; n < 10000; n++)
    words[n] = letters[1 + n % 22] letters[1 + int(n / 22) % 22] letters[1 + int(n / 484)]
  for (shift = 0; shift < 205; shift++)
    for (n = 0; n < 10000; n++) printf "%s%d", words[n], (n + shift) % 10000
}' > sample

refused 1 'too large' learn -o model sample sample sample sample
test ! -e model
