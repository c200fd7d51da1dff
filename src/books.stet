// A book of named poems. Its file has a record for each, sorted by the names' bytes:
//
//   the name
//   a zero byte, which no name has
//   the body of the packed poem
import ./book_file
import ./model { Model }
import ./names { Fault }
import ./packing

pub data Entry { name: List<u8>, body: List<u8> }

// The sound entries, sorted by name. A book can be damaged without having lost any.
pub type Book { pub readonly entries: List<Entry>, pub readonly is_damaged: Bool }

pub data BadName { name: List<u8>, fault: Fault }
pub data Empty {}

pub fn write(take entries: List<Entry>, model_id: u32) -> List<u8> {
  if entries.is_empty() { fail Empty {} }

  entries.sort_by(entry => entry.name[..])
  sorted = entries.map(entry => entry.name)
  for at, name in sorted {
    if (names.fault(name) else names.clash(sorted, at)) is some(fault) {
      fail BadName { name, fault }
    }
  }

  lay_out(entries, model_id)
}

pub fn read(file: [u8], model_id: u32) -> Book {
  var found = book_file.read(file, model_id).filter_map(record => read_entry(try record))
  found.sort_by(entry => entry.name[..])
  entries = without_clashes(found)

  // The same entries always make the same book, so this notices damage to any part of the file.
  is_damaged = entries.is_empty() or lay_out(entries, model_id) != file
  Book { entries, is_damaged }
}

pub fn Book.find(self, name: [u8]) -> read Entry? {
  entry = try @entries.get(@entries.partition_point(other => other.name < name))
  if entry.name == name { entry } else { none }
}

// Gives `handle` the name and the bytes of each sound poem, and returns whether the whole book is
// sound. A forged body can have a right checksum, and only show its damage here.
pub fn Book.unpack_each<E>(self, model: Model, handle: fn([u8], [u8]) fails E) -> Bool {
  var is_sound = not @is_damaged
  for entry in @entries {
    poem = packing.unpack_body(model, entry.body) catch _ {
      is_sound = false
      continue
    }

    handle(entry.name, poem)
  }

  is_sound
}

fn lay_out(entries: [Entry], model_id: u32) -> List<u8> {
  book_file.write(entries.map(entry => entry.name + [0] + entry.body), model_id)
}

fn read_entry(record: [u8]) -> Entry? {
  (name, some(body)) = record.cut(0) else return none
  if names.fault(name) is none { Entry { name, body } } else { none }
}

fn without_clashes(take entries: List<Entry>) -> List<Entry> {
  sorted = entries.map(entry => entry.name)
  var kept = List<Entry>()
  for at, entry in take entries {
    if names.clash(sorted, at) is none { kept.push(entry) }
  }

  kept
}
