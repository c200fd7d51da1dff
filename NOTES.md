# Notes

## Open questions
- Should `bind` and `learn` refuse to take both a poem and an option's file from standard input? The
  ticket names only `pack`, `unpack` and `split`. Here they do, in the same way, since that poem
  would be empty.

## Rules that always hold
1. Every poem comes back byte for byte, with its line breaks, its dotted and dotless letters, and
   its words that break harmony. That goes for both versions, and for poems already packed.
2. Any poem can be packed with any model, however unfamiliar its words are.
3. Endings that differ only by vowel harmony are one piece, whatever their capitals, with any newly
   learned model. Capitals are just those of Turkish and Latin-1.
4. A split is kept only when it lowers the estimated size of the vocabulary and the text together.
5. A packed poem can be read with the model alone.
6. A damaged file, or the wrong model, is refused, and doesn't give a wrong poem.
7. A command never writes over a file, and its output file is never half written.
8. `learn` writes only version 2. A version 1 model folds as it always has, and earlier copies of
   the program can read what's packed with it.
9. `learn` never writes a model that the program then refuses.
10. A model of either version with more than 4,000,000 followers is refused, using no more memory
    than about what it would take at that limit.
11. One changed byte anywhere in a book loses at most one poem, and never gives a wrong poem or a
    wrong name.
12. Every poem in a book comes back byte for byte under its name, also after moving to another
    model.
13. The same names, poems and model give the same book, however they were gathered. It's no larger
    than its poems as `pack` writes them, plus their names, 16 bytes a poem, and 64 bytes.
14. Even a forged book never makes `unbind` write outside its folder.
15. `read` of a poem's exact full name never gives another poem, whatever else the name fits.
16. A short name gives exactly the bytes that its poem's full name gives. One that fits several
    poems gives none. A full name with its Turkish letters spelled another way is a short name.
17. `bind` never leaves out a poem that it was given, unless it's dropped or `bind` says so.

## Other rules
- The same samples and vowel classes, in the same order, give the same model. Another release may
  learn a different one, so a lost model can't always be made again.
- Rule 4 weighs a word's split against the whole word, and a tie goes to the whole word. One of a
  word's several cuts may not pay by itself.
- A poem needn't be UTF-8, and it's never normalized. Only UTF-8 with whole letters, such as ü and
  not u with a combining mark, packs well.
- `learn` refuses a file in which two classes take the same vowel after the same letter, and names
  the file's first faulty line. A version 2 model with such classes counts as damaged. In a
  version 1 model, the first class listed gets the vowel.
- Capitals pair up the Turkish way, whatever the vowel classes are.
- Harmony starts again in each word, and carries on past an apostrophe. A letter that no rule comes
  after is passed over.
- A word is cut where its case changes: at a capital that follows a small letter, and at a small
  letter that follows two or more capitals. With a version 1 model, harmony starts again there too.
- Endings that differ in a consonant, such as -da and -ta, are two pieces.
- Harmony is folded in stems too, so `pieces` lists deniz as denIz.
- The estimate counts each piece by how common it is, and not by the piece before it. It leaves out
  spaces and punctuation, which no split changes.
- A run of more than 80 letters is handled as several words.
- A damaged poem and the wrong model get the same message, since one checksum covers both.
- A command that's killed or interrupted as it writes may leave a hidden file, `.NAME.….saving~`,
  beside its output. The next command that writes NAME removes it.
- A repeated option is reported by its long name, however it was spelled.
- `learn` saves the model before it prints its summary. If it can't print, it exits with 2, and the
  model is there and whole.
- A file that's named among POEMS is bound even if it's a link or begins with a dot. Below a folder,
  a link that begins with a dot is passed over, and any other makes `bind` exit with 2.
- So a poem's name may begin with a dot only if it has no folders. In a book, `.git/config` counts
  as damage. So does a name that no file could have had: one with a part that's empty, `.`, `..` or
  over 255 characters, or one of over 4,096 bytes in all.
- `bind` says what it passed over once it has read all its poems, even if the book then can't be
  made. If it can't write those lines, it exits with 2 and writes no book, by rule 17. Control
  characters and bytes that aren't UTF-8 are escaped in them.
- A name that only another kind of disk could hold is sound, though `unbind` may refuse its book.
- Only one `.txt`, in small letters, is left off for a short name. So `a.txt.txt` is `a.txt` for
  short, but not `a`, and a poem named `.txt` has no short name.
- Two names that differ only in how a letter is spelled are two poems, and a book may have both.
- The control characters are U+0000 to U+001F, and U+007F to U+009F.
- If a forged book has two poems of one name, both count as damaged. Of `a` and `a/b`, `a` does.
- A book counts as damaged if it has anything added, or its poems are out of order.
- A name may be dropped twice in one command.
- A byte that's lost from a book, or added to it, also costs at most one poem.
- `read` doesn't unpack the other poems. So if a forger gave one that can't be unpacked a right
  checksum, `read` of a missing name exits with 2, though `list` finds the damage. That poem's
  name is known, so it still counts among those that a short name fits.
- `unbind` needs the folder above FOLDER to exist. FOLDER appears whole or not at all, and a killed
  run may leave `.partial-tree-of-FOLDER` beside it, which the next run removes. Only a poem whose
  own name begins with `.partial-tree-` is written just after FOLDER appears.
