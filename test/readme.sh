#!/bin/sh
# Runs the examples of README.md in order, with the built program, $PROGRAM, as tmp/verse.
set -eu

project=$(dirname "$0")/..
cp -R "$project/poems" poems
mkdir tmp
ln -s "$PROGRAM" tmp/verse

# A line that ends in a backslash goes on in the next.
awk '/^    tmp\/verse / || goes_on { print; goes_on = /\\$/ }' "$project/README.md" > examples
sh -ex examples > printed

# The sizes and the splits that it shows are the real ones.
grep -q "$(($(wc -c < poems/mani.txt))) bytes become $(($(wc -c < tmp/mani.verse)))$" examples
tmp/verse split -m tmp/folk.model poems/mani.txt > splits
sed 's/^    //' "$project/README.md" | grep -Fxf splits | cmp - splits
