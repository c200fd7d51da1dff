# Saved files

The files in v1/ and v2/ stand for those that people already have, in each version of the format.
src/packing.tests unpacks each `MODEL.POEM.verse` with `MODEL.model`, and expects `MODEL.POEM.txt`.
It also packs each poem again, and expects the same bytes.

**Never make them again.** If one can't be read, nor can people's own poems. A new format needs a new
version in the model file's first four bytes, and a folder of its own here.

| Model | What it has | What its poems have |
|-|-|-|
| folk | poems/samples | every rule of Turkish harmony, circumflexes, both apostrophes, each kind of capital, bytes outside UTF-8, runs of over 80 symbols, a stored poem and an empty one. In v2/, endings that fold where a word changes case |
| large | counts over 65,536, followers that reach the cap on their weight, a full alphabet and a piece of 80 letters | pieces in and out of their usual order |
| finnish | three vowel classes that aren't the built-in ones | vowels that harmony passes over |
| hungarian, in v1/ only | two classes that overlap | one ending as two pieces, and a word that changes case |
| small, in v1/ only | a handful of pieces | known and unknown words, with capitals |
| blank | no pieces at all | only spelling |

books/ has a book in the format SLB1 for each version's folk model, with four of that model's poems.
src/books.tests reads each, and binds its poems again to the same bytes.
