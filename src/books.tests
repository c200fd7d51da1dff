import unicode
import ./fixtures { saved_file }
import ./model_file
import ./short_names { ways_to_write }

const model_id: u32 = 7

fn entries_of(named: [Text]) -> List<Entry> {
  named.map(name => Entry { name: name.bytes, body: concat(["\0poem of ", name]) })
}

test "any entries come back, and their order makes no difference" (bodies: List<List<u8>>) {
  var entries = entries_of(["mani"])
  for at, body in bodies { entries.push(Entry { name: concat(["şiir/{at}"]), body }) }
  file = write(entries, model_id)
  expect write(entries.reversed(), model_id) == file

  book = read(file, model_id)
  expect book == Book {
    entries: entries.sorted_by(entry => entry.name),
    is_damaged: false,
    has_lost_any: false,
  }

  for entry in entries { expect book.find(entry.name) == entry }
  for missing in ["", "man", "şiir", "şiir/x"] { expect book.find(missing) is none }
}

test "a book isn't written with a bad name, or with none" {
  expect write([], model_id) fails Empty {}
  expect write(entries_of(["a", "b", "a"]), model_id) fails BadName {
    name: ['a'],
    fault: :repeated,
  }

  expect write(entries_of(["a/b/c", "a-b", "a"]), model_id) fails BadName {
    name: ['a'],
    fault: :is_folder,
  }

  expect write(entries_of(["a", "\n"]), model_id) fails BadName {
    name: ['\n'],
    fault: :has_control,
  }
}

test "a changed byte is noticed wherever it is, and loses at most one entry" {
  entries = entries_of(["a", "a.b", "b/c", "c"])
  file = write(entries, model_id)
  for at in 0..file.size {
    for bit in 0..8 {
      var changed = copy file
      changed[at] ^= 1 << bit
      book = read(changed, model_id)
      expect book.is_damaged and book.entries.size >= 3
      expect book.entries == entries.filter(entry => book.entries.has(entry))
    }
  }
}

test "a book that's longer or shorter is damaged, even if no entry is lost" {
  entries = entries_of(["a", "b"])
  file = write(entries, model_id)
  expect read(each(file + [0], file + file, copy file[..file.size - 1]), model_id)
    == Book { entries, is_damaged: true, has_lost_any: false }
}

test "a forged name is damage, and loses no other entry" {
  name = each("../x", "/x", "a/../../x", "", ".", "x/", ".git/config", "x\ty", "b")
  forged = lay_out(entries_of(["a", name, "b/c"]).sorted_by(entry => entry.name), model_id)
  expect read(forged, model_id)
    == Book { entries: entries_of(["a", "b/c"]), is_damaged: true, has_lost_any: true }
}

test "any other book that bind couldn't have written is damaged" {
  expected = Book { entries: entries_of(["a", "c"]), is_damaged: true, has_lost_any: false }
  expect read(lay_out(entries_of(["c", "a"]), model_id), model_id) == expected
  expect read(lay_out(entries_of(["a", "b", "b", "c"]), model_id), model_id)
    == Book { ..expected, has_lost_any: true }

  nothing = Book { entries: [], is_damaged: true, has_lost_any: false }
  expect read(book_file.write([], model_id), model_id) == nothing
  expect read(book_file.write([['a'], [0xfd, 0, 'a']], model_id), model_id)
    == Book { ..nothing, has_lost_any: true }
}

const alike: List<Text> = ["a", "a.txt", "b.txt", "x/a.txt", "x/b.txt", "x/y/c.txt"]

test "a full name means its own entry, and a short one means all that it fits" {
  book = read(write(entries_of(alike), model_id), model_id)
  for name in alike { expect book.look_up(name) == entries_of([name]) }
  expect book.look_up("x/a") == entries_of(["x/a.txt"])
  expect book.look_up(each("c", "c.txt", "y/c")) == entries_of(["x/y/c.txt"])
  expect book.look_up("b") == entries_of(["b.txt", "x/b.txt"])
  for missing in ["", "x", "x/c"] { expect book.look_up(missing).is_empty() }
}

// Names that have the letter whole, as a plain letter and a mark, or without its mark.
fn names_with(letter: Char) -> List<Text> {
  apart = unicode.nfd("{letter}")
  spellings: List<Text> = ["{letter}", apart, apart[..1]]
  var found = List<Text>()
  for folder in [""] + spellings.map(spelling => "k{spelling}/") {
    for title in spellings { found.append(["{folder}{title}", "{folder}{title}.txt"]) }
  }

  found
}

test "a name that isn't exact means every entry that it looks short for" (picks: List<u8>) {
  for letter in "çğöşüâîûÇĞÖŞÜÂÎÛİ".chars {
    known = names_with(letter)
    stored = Set.of(picks.map(pick => known[pick % known.size]) + ["mani"]).keys().sorted()
    book = read(write(entries_of(stored), model_id), model_id)
    for name in known {
      meant = if stored.has(name) {
        [name]
      } else {
        stored.filter(other => ways_to_write(unicode.nfc(other)).has(unicode.nfc(name)))
      }

      expect book.look_up(name) == entries_of(meant)
    }
  }
}

test "damage never makes a name mean another entry, and costs none if no entry is lost" {
  file = write(entries_of(alike), model_id)
  sound = read(file, model_id)
  for at in 0..file.size {
    var changed = copy file
    changed[at] ^= 1
    for bad in [
      changed,
      file[..at] + file[at + 1..],
      file[..at] + [7] + file[at..],
      copy file[..max(at, 26)],
    ] {
      book = read(bad, model_id)
      for name in alike + ["b", "c", "x/a"] {
        is_kept = book.entries == sound.entries or book.find(name) is not none
        expect book.look_up(name) == if is_kept { sound.look_up(name) } else { [] }
      }
    }
  }
}

// If this fails, books that people already have can't be read. Give the new format a new version.
test "saved books can still be read, with a model of either version" {
  version = each("v1", "v2")
  saved = model_file.read(saved_file("{version}/folk.model"))
  file = saved_file("books/{version}.folk.book")
  entries = ["bytes", "empty", "harmony", "stored"].map(poem => Entry {
    name: concat(["şiirler/{poem}.txt"]),
    body: packing.pack_body(saved, saved_file("{version}/folk.{poem}.txt")),
  })

  expect read(file, saved.id) == Book { entries, is_damaged: false, has_lost_any: false }
  expect write(entries, saved.id) == file
}
