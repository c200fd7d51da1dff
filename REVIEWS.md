# Reviews

## 2027-01-08, at ab82144: no bug found

**Tried,** on the built program:
- Short names: 3,331 reads in 120 random books, against the ticket's rule written out in Python.
- About 70 odd names, as files and as folders, through `bind`, `list`, `read`, `unbind` and
  `--drop`: dashes, backslashes, direction marks, 255 bytes, and names like the program's drafts.
- A changed, lost or added byte, and a cut, at every place in a book that held another book, two
  empty poems, and both `mani.txt` and `halk/mani.txt`. None gave a wrong poem or name.
- Forged books, with names that lead outside, repeats, the wrong order or a huge count, and 3,000
  forged models. Nothing panicked, and `unbind` wrote nothing outside its folder.
- 1,000 rounds of learning, binding, moving to a saved model of either version, and unbinding, on
  odd text and odd vowel classes. Nine texts of 1 to 30 MB came back too, and none took over 16 s to
  learn.
- 50,000 poems: `read` took 0.03 s by a full name, a short one, or one that fits them all.
- Four writers at once, a killed `unbind`, a folder that appears during one, links, pipes and a full
  output device.

**For the owner to decide.** Each of these follows from a rule or a gap in README.md or NOTES.md, so
it isn't counted as a bug. Each was seen, and could hurt a user. The likeliest come first.
1. **A title that begins with dots is left out without a word.** `bind` of a folder with `a.txt` and
   `...ve gece.txt` exits with 0, and the book has only `a.txt`. Unbinding a book and binding the
   folder, which is how a book is mended, drops such a poem too. Someone who then deletes the
   originals loses it. Should `bind` say what it passed over?
2. **A name that looks right can give another poem.** A book has `gül.txt`, spelled with u and a
   combining mark as a Mac may store it, and `halk/gül.txt`, spelled with ü. `list` shows the two
   titles alike. `read gül.txt` or `read gül`, typed with ü, gives `halk/gül.txt` and exits with 0.
   That's right byte for byte, but before short names the mistake got a refusal.
3. **Two limits together leave a book with no easy mend.** A book has a name of 200 ş's, and its
   first byte is changed, which loses no poem. On Linux, `unbind` exits with 2, writes nothing and
   doesn't say `damaged`, and `bind --from --drop` of that name exits with 1. The poems can only be
   got out by `read`, one at a time.
4. **Damage to a book's index loses poems whose own bytes are whole.** One changed byte in each of
   the two headers loses them all. So does a changed first byte with a line break added at the end,
   and that file is called not a book. Zeroing the second 4 KB of a book of 50,000 lost 294 poems.
5. **A small model can still take much memory.** `learn` made one of 181 KB from 100,000 runs of
   `a`, six digits and 74 dots. Packing a poem of 92 bytes with it took 312 MB.
6. **Two models with the same checksum give a wrong poem.** Learning 44,000 tiny models turned up
   such a pair, much as README.md's odds predict. A poem packed with one unpacked with the other to
   different words, with exit code 0. Rule 6 of NOTES.md doesn't mention this exception.

## 2027-01-08, at 3a7d43f: one bug

**Bug: given two older books, `bind` leaves out every poem of the first, without a word.**

    verse learn -o m poems/samples/*.txt
    verse bind -m m -o a.book poems/samples                 # 11 poems
    verse bind -m m -o b.book poems/mani.txt                # 1 poem
    verse bind -m m -o all.book --from a.book --from b.book
    verse list all.book -m m

- *The right answer:* a refusal with exit code 2 and no book, or else a book of all 12 poems.
  README.md says that `--from` takes an older book's poems except those that are dropped, and that a
  wrong command line exits with 2. The ticket for books shows just one `--from`, so a refusal would
  do. But this is the natural way to try joining two books, and README.md doesn't rule it out.
- *What it did:* `bind` printed nothing and exited with 0, and `all.book` has only `mani.txt`.
  Someone who then deletes the older books loses 11 poems. It also exits with 0 if the first book is
  damaged, or doesn't exist.

**Tried,** on the built program, where the last review didn't look:
- Command lines: repeated options, README.md's examples, 50,000 file arguments, paths through `..`
  and links, odd or long output names, and a model or a book from a pipe.
- Closed, slow and non-blocking streams, a terminal, three stop signals during work, odd umasks, and
  low limits on open files and file size.
- Names that between them have every allowed Unicode character, and folders 2,000 deep. All came
  back.
- 2,288 books with wider damage: two editions spliced, stretches lost, doubled or moved, and either
  end wiped. Also 500 reads of a book as it was being replaced. None gave a wrong poem.
- Learning from words built of known stems and suffixes, which it found, and from ties, long runs
  and repeated samples. The slowest was 27 million characters from 50,000 stems, at 77 s and 920 MB.
- Harmony and capitals in 500,000 random characters, against NOTES.md's rules written out in Python.

**For the owner to decide.** Each was seen, and isn't counted as a bug. The likeliest come first.
1. **A book among POEMS is bound as one poem.** `bind --from a.book b.book`, which is what
   `--from *.book` becomes, exits with 0. The new book has a "poem" named `b.book`, and none of its
   titles. Its bytes are kept, so nothing is lost.
2. **Other repeated options also keep only their last value.** `learn --vowels v1 --vowels v2` has
   none of v1's classes, and `pack -o r1 -o r2` writes only r2.
3. **Some marks that get typed for an apostrophe end the word.** `Van'da` and `Van’da` end in `dA`,
   but with ‘, ´ or a backtick, `da` is a word of its own. The poem still comes back exactly.
4. **A file of vowel classes with old Mac line ends can be read as empty.** With a lone CR for each
   line break in turkish.vowels, `learn` exits with 0, and its model has no harmony. CR LF works.
5. **NOTES.md's exception for `.partial-tree-` can leave a folder that lacks a poem.** When writing
   a poem of such a name failed, `unbind` said so and exited with 2, but left FOLDER without it.
