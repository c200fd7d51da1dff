#!/bin/sh
# Tries the built program, $PROGRAM, on real links and pipes, and on a book of 50,000 poems.
set -eu
. "$(dirname "$0")/helpers.sh"

poems=$(dirname "$0")/../poems
"$PROGRAM" learn -o model "$poems"/samples/*.txt

# A link is followed if it's given by itself, passed over if it's hidden, and otherwise refused.
mkdir -p few/below
cp "$poems/mani.txt" few
ln -s mani.txt few/.link
ln -s few linked
"$PROGRAM" bind -m model -o few.book linked 2> err
grep -q 'passed over ".link"' err
test "$("$PROGRAM" list few.book -m model)" = "$(printf '92\tmani.txt')"
for make in 'ln -s ../mani.txt' 'ln -s ..' 'ln -s nowhere' mkfifo; do
  $make few/below/odd
  refused 2 below/odd bind -m model -o odd.book few
  test ! -e odd.book
  rm few/below/odd
done

# If bind can't say what it passed over, it writes no book.
exits_with 2 bind -m model -o unsaid.book few 2> /dev/full
test ! -e unsaid.book

mkdir empty
ln -s nowhere dangling
for folder in empty dangling linked; do refused 2 exists unbind few.book -m model -o "$folder"; done
rmdir empty
test ! -e nowhere

# Each poem is four lines of the samples.
for folder in $(seq 0 49); do mkdir -p "many/$folder"; done
cat "$poems"/samples/*.txt | awk '
{ lines[count++] = $0 }
END {
  seed = 1
  for (poem = 0; poem < 50000; poem++) {
    file = "many/" poem % 50 "/şiir-" poem ".txt"
    for (line = 0; line < 4; line++) {
      seed = seed * 16807 % 2147483647
      print lines[seed % count] > file
    }
    close(file)
  }
}'

"$PROGRAM" bind -m model -o many.book many
test "$("$PROGRAM" list many.book -m model | wc -l)" -eq 50000
"$PROGRAM" read many.book 49/şiir-49999.txt -m model | cmp - many/49/şiir-49999.txt
refused 2 'no poem' read many.book 49/şiir-0.txt -m model
"$PROGRAM" read many.book şiir-49999 -m model | cmp - many/49/şiir-49999.txt
"$PROGRAM" read many.book "$(printf 's\314\247iir-49999')" -m model | cmp - many/49/şiir-49999.txt

# However many poems a short name fits, each is named, in list's order.
mkdir -p $(seq -f alike/%g 1000)
for folder in alike/*; do : > "$folder/gel.txt"; done
"$PROGRAM" bind -m model -o alike.book alike
refused 2 ambiguous read alike.book gel -m model
test "$(tail -n +2 err)" = "$("$PROGRAM" list alike.book -m model | cut -f 2)"

old=$(dirname "$0")/../golden/v1/folk.model
"$PROGRAM" bind -m "$old" -o moved.book --from many.book --from-model model
"$PROGRAM" unbind moved.book -m "$old" -o back
diff -r many back
