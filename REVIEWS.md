# Reviews

## 2027-01-08, at ab82144: no bug found

**Tried,** on the built program:
- Short names: 3,331 reads in 120 random books, against the ticket's rule written out in Python.
- About 70 odd names, as files and as folders, through `bind`, `list`, `read`, `unbind` and
  `--drop`: dashes, backslashes, direction marks, 255 bytes, and names like the program's drafts.
- A changed, lost or added byte, and a cut, at every place in a book that held another book, two
  empty poems, and both `mani.txt` and `halk/mani.txt`. None gave a wrong poem or name.
- Forged books, with names that lead outside, repeats, the wrong order or a huge count, and 3,000
  forged models. Nothing panicked, and `unbind` wrote nothing outside its folder.
- 1,000 rounds of learning, binding, moving to a saved model of either version, and unbinding, on
  odd text and odd vowel classes. Nine texts of 1 to 30 MB came back too, and none took over 16 s to
  learn.
- 50,000 poems: `read` took 0.03 s by a full name, a short one, or one that fits them all.
- Four writers at once, a killed `unbind`, a folder that appears during one, links, pipes and a full
  output device.

**For the owner to decide.** Each of these follows from a rule or a gap in README.md or NOTES.md, so
it isn't counted as a bug. Each was seen, and could hurt a user. The likeliest come first.
1. **A title that begins with dots is left out without a word.** `bind` of a folder with `a.txt` and
   `...ve gece.txt` exits with 0, and the book has only `a.txt`. Unbinding a book and binding the
   folder, which is how a book is mended, drops such a poem too. Someone who then deletes the
   originals loses it. Should `bind` say what it passed over?
2. **A name that looks right can give another poem.** A book has `gül.txt`, spelled with u and a
   combining mark as a Mac may store it, and `halk/gül.txt`, spelled with ü. `list` shows the two
   titles alike. `read gül.txt` or `read gül`, typed with ü, gives `halk/gül.txt` and exits with 0.
   That's right byte for byte, but before short names the mistake got a refusal.
3. **Two limits together leave a book with no easy mend.** A book has a name of 200 ş's, and its
   first byte is changed, which loses no poem. On Linux, `unbind` exits with 2, writes nothing and
   doesn't say `damaged`, and `bind --from --drop` of that name exits with 1. The poems can only be
   got out by `read`, one at a time.
4. **Damage to a book's index loses poems whose own bytes are whole.** One changed byte in each of
   the two headers loses them all. So does a changed first byte with a line break added at the end,
   and that file is called not a book. Zeroing the second 4 KB of a book of 50,000 lost 294 poems.
5. **A small model can still take much memory.** `learn` made one of 181 KB from 100,000 runs of
   `a`, six digits and 74 dots. Packing a poem of 92 bytes with it took 312 MB.
6. **Two models with the same checksum give a wrong poem.** Learning 44,000 tiny models turned up
   such a pair, much as README.md's odds predict. A poem packed with one unpacked with the other to
   different words, with exit code 0. Rule 6 of NOTES.md doesn't mention this exception.
