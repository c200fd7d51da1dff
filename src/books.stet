// A book of named poems. Its file has a record for each, sorted by the names' bytes:
//
//   the name
//   a zero byte, which no name has
//   the body of the packed poem
part proofs/entries

import ./book_file
import ./model { Model }
import ./names { Fault }
import ./packing
import ./short_names { ShortName, is_short_for }

pub data Entry { name: List<u8>, body: List<u8> }

// The sound entries, sorted by name. A book can be damaged without having lost any.
pub type Book {
  pub readonly entries: List<Entry>,
  pub readonly is_damaged: Bool,
  has_lost_any: Bool,
}

pub data BadName { name: List<u8>, fault: Fault }
pub data Empty {}

pub fn write(take entries: List<Entry>, model_id: u32) -> List<u8> {
  claim succeeds == can_be_bound(by_name(old entries))
  claim if succeeds {
    is_book_of(result, by_name(old entries), model_id)
      and result == lay_out(by_name(old entries), model_id)
  }

  claim if succeeds { book_file.begins_with_header(result) }

  // A body is 4 bytes smaller than the poem that `pack` writes.
  claim if succeeds {
    result.size <= 64 + (old entries).sum(entry => (entry.body.size + 4) + entry.name.size + 16)
  }

  if entries.is_empty() { fail Empty {} }

  entries = by_name(entries)
  sorted = entries.map(entry => entry.name)
  for at, name in sorted {
    if (names.fault(name) else names.clash(sorted, at)) is some(fault) {
      fail BadName { name, fault }
    }
  }

  lay_out(entries, model_id)
}

pub fn read(file: [u8], model_id: u32) -> Book {
  // This holds for a forged book too.
  claim if succeeds {
    every entry in result.entries { names.stays_inside(entry.name) }
  }

  claim if sound_entries(file, model_id) returns found { succeeds and result.entries == found }

  claim if succeeds {
    result.has_lost_any == (book_file.record_count(file) != result.entries.size)
  }

  entries = sound_entries(file, model_id)

  // The same entries always make the same book, so this notices damage to any part of the file.
  is_damaged = entries.is_empty() or lay_out(entries, model_id) != file
  Book { entries, is_damaged, has_lost_any: book_file.record_count(file) != entries.size }
}

pub fn Book.find(self, name: [u8]) -> read Entry? {
  claim if result is some(found) { found.name == name and @entries.has(found) }
  claim if are_apart(@entries) {
    every wanted in @entries {
      if wanted.name == name { result == wanted }
    }
  }

  entry = try @entries.get(@entries.partition_point(other => other.name < name))
  if entry.name == name { entry } else { none }
}

// The entries that a reader may mean by a full or a short name, in the book's order. A full name
// that's spelled another way counts as a short one.
pub fn Book.look_up(self, name: [u8]) -> List<Entry> {
  claim if @find(name) is some(entry) { result == [entry] }
  claim if @find(name) is none and not @has_lost_any {
    result == @entries.filter(entry => is_short_for(name, entry.name))
  }

  if @find(name) is some(entry) { return [entry] }

  // The name may be a lost poem's, full or short, and then any other poem would be the wrong one.
  if @has_lost_any { return [] }
  short = ShortName(name)
  @entries.filter(entry => short.fits(entry.name))
}

// Gives `handle` the name and the bytes of each sound poem, and returns whether the whole book is
// sound. A forged body can have a right checksum, and only show its damage here.
pub fn Book.unpack_each<E>(self, model: Model, handle: fn([u8], [u8]) fails E) -> Bool {
  var is_sound = not @is_damaged
  for entry in @entries {
    poem = packing.unpack_body(model, entry.body) catch _ {
      is_sound = false
      continue
    }

    handle(entry.name, poem)
  }

  is_sound
}

fn sound_entries(file: [u8], model_id: u32) -> List<Entry> {
  without_clashes(by_name(read_entries(book_file.read(file, model_id))))
}

fn lay_out(entries: [Entry], model_id: u32) -> List<u8> {
  claim result.size == size_of(entries) and is_book_of(result, entries, model_id)

  book_file.write(records_of(entries), model_id)
}

fn records_of(entries: [Entry]) -> List<List<u8>> {
  claim result.size == entries.size
  claim every at, entry in entries { result[at] == entry.name + [0] + entry.body }

  entries.map(entry => entry.name + [0] + entry.body)
}

fn by_name(take entries: List<Entry>) -> List<Entry> {
  claim is_permutation(result, old entries) and are_in_order(result)
  claim if are_apart(old entries) { result == old entries }

  entries.sort_by(entry => entry.name[..])
  entries
}

fn read_entries(records: [List<u8>?]) -> List<Entry> {
  claim every entry in result { names.stays_inside(entry.name) }
  claim every entries: List<Entry> {
    every lost: Int {
      if are_records_but(records, entries, lost) { result == all_but(entries, lost) }
    }
  }

  var found = List<Entry>()
  for at, record in records {
    invariant every entries: List<Entry> {
      every lost: Int {
        if are_records_but(records, entries, lost) { found == all_but(entries[..at], lost) }
      }
    }

    if record is some(bytes) and read_entry(bytes) is some(entry) { found.push(entry) }
  }

  found
}

fn read_entry(record: [u8]) -> Entry? {
  claim every entry: Entry {
    if names.fault(entry.name) is none and record == entry.name + [0] + entry.body {
      result == entry
    }
  }

  (name, some(body)) = record.cut(0) else return none
  if names.fault(name) is none { Entry { name, body } } else { none }
}

fn without_clashes(take entries: List<Entry>) -> List<Entry> {
  claim every entry in result { (old entries).has(entry) }
  claim if are_apart(old entries) { result == old entries }

  sorted = entries.map(entry => entry.name)
  var kept = List<Entry>()
  for at, entry in take entries {
    invariant kept.size <= at

    if names.clash(sorted, at) is none { kept.push(entry) }
  }

  kept
}
