# Notes

## Rules that always hold
1. Every poem comes back byte for byte, with its line breaks, its dotted and dotless letters, and
   its words that break harmony. That goes for both versions, and for poems already packed. In a
   book, it comes back under its name, also after moving to another model.
2. Any poem can be packed with any model, however unfamiliar its words are, and can then be read
   with that model alone.
3. Endings that differ only by vowel harmony are one piece, whatever their capitals, with any newly
   learned model. Capitals are just those of Turkish and Latin-1.
4. A split is kept only when it lowers the estimated size of the vocabulary and the text together.
5. `learn` writes only version 2, and never a model that the program then refuses. A version 1 model
   folds by version 1's rules, so that earlier copies of the program can read what it packs.
6. A damaged file, or the wrong model, is refused, and doesn't give a wrong poem. The exception is
   two models that have one checksum, as about one pair in four billion do. A poem or a book that
   was packed with one may give wrong words with the other.
7. A command never writes over a file, and its output file or folder is whole or absent. The
   exception is a poem whose name begins with `.partial-tree-`, in small letters or capitals.
   `unbind` writes it just after the folder appears, so a kill or a failed write can leave the
   folder without it.
8. A model of either version with more than 4,000,000 followers is refused, using no more memory
   than about what it would take at that limit.
9. One changed byte anywhere in a book loses at most one poem, and never gives a wrong poem or a
   wrong name.
10. The same names, poems and model give the same book, however they were gathered. It's no larger
    than its poems as `pack` writes them, plus their names, 16 bytes a poem, and 64 bytes.
11. Even a forged book never makes `unbind` write outside its folder.
12. `read` never gives a poem that its name doesn't mean. An exact full name means its own poem,
    whatever else it fits. Any other name, even a full one with its Turkish letters spelled another
    way, is a short name. It gives the bytes of the one poem that it fits, or none if it fits
    several.
13. `bind` never leaves out a poem that it was given, unless it's dropped or `bind` says so. If it
    can't say what it passed over, it writes no book.

## Other rules

**Learning and packing**
- The same samples and vowel classes, in the same order, give the same model. Another release may
  learn a different one, so a lost model can't always be made again.
- Rule 4 weighs a word's split against the whole word, and a tie goes to the whole word. One of a
  word's several cuts may not pay by itself.
- The estimate counts each piece by how common it is, and not by the piece before it. It leaves out
  spaces and punctuation, which no split changes.
- A poem needn't be UTF-8, and it's never normalized. Only UTF-8 with whole letters, such as ü and
  not u with a combining mark, packs well.
- A damaged poem and the wrong model get the same message, since one checksum covers both.

**Words and harmony**
- Harmony starts again in each word, and carries on past an apostrophe. A letter that no rule comes
  after is passed over.
- Harmony is folded in stems too, so `pieces` lists deniz as denIz.
- Endings that differ in a consonant, such as -da and -ta, are two pieces.
- A word is cut where its case changes: at a capital that follows a small letter, and at a small
  letter that follows two or more capitals.
- A run of more than 80 letters is handled as several words.
- A version 2 model whose classes overlap counts as damaged. In a version 1 model, the first class
  listed gets the vowel.

**Names in a book**
- A name may begin with a dot only if it has no folders, so `.git/config` counts as damage. So does
  a name that no file could have had: one with a part that's empty, `.`, `..` or over 255
  characters, or one of over 4,096 bytes in all.
- The control characters, which no name may have, are U+0000 to U+001F, and U+007F to U+009F.
- Only one `.txt`, in small letters, is left off for a short name. So `a.txt.txt` is `a.txt` for
  short, but not `a`, and a poem named `.txt` has no short name.
- Two names that differ only in how a letter is spelled are two poems, and a book may have both.

**Damaged and forged books**
- A book counts as damaged if it has anything added, or its poems are out of order.
- If a forged book has two poems of one name, both count as damaged. Of `a` and `a/b`, `a` does.
- `read` doesn't unpack the other poems. So if a forger gave one that can't be unpacked a right
  checksum, `read` of a missing name exits with 2, though `list` finds the damage. That poem's
  name is known, so it still counts among those that a short name fits.

**The commands**
- A repeated option is reported by its long name, however it was spelled. The same name may be given
  to `--drop` twice.
- `learn` saves the model before it prints its summary. If it can't print, it exits with 2, and the
  model is there and whole.
- `bind` follows a link that's named among POEMS.
- `bind` says what it passed over once it has read all its poems, even if the book then can't be
  made. Control characters and bytes that aren't UTF-8 are escaped in those lines. If it can't write
  them, it exits with 2.
- `unbind` needs the folder above FOLDER to exist.
- A command that's killed or interrupted as it writes may leave a hidden file, `.NAME.….saving~`,
  beside its output, and `unbind` may leave `.partial-tree-of-FOLDER`. The next command that writes
  that output removes it.
