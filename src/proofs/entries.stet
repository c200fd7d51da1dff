// Why a book's entries come back, and why a changed byte loses at most one.
part of books

pub proof fn every_entry_comes_back(entries: List<Entry>, model_id: u32, file: [u8]) {
  require write(entries, model_id) == file

  claim is_permutation(sound_entries(file, model_id), entries)
  claim if read(file, model_id) returns book {
    not book.is_damaged and every entry in entries { book.find(entry.name) == entry }
  }

  all_but_one_are_found(by_name(entries), model_id, file, file, 0)
}

pub proof fn a_changed_byte_loses_one_entry(
  entries: List<Entry>,
  model_id: u32,
  file: [u8],
  changed: [u8],
  at: Int,
) {
  require write(entries, model_id) == file
  require changed != file, book_file.differs_only_at(file, changed, at)

  claim lacks_at_most_one(sound_entries(changed, model_id), by_name(entries))

  claim if read(changed, model_id) returns book {
    book.is_damaged and every entry in book.entries { book.find(entry.name) == entry }
  }

  all_but_one_are_found(by_name(entries), model_id, file, changed, at)
  prove every lost in 0..entries.size {
    size_of(all_but(by_name(entries), lost)) < size_of(by_name(entries))
  }
}

pub proof fn a_name_finds_its_entries(entries: List<Entry>, model_id: u32, file: [u8], name: [u8]) {
  require write(entries, model_id) == file

  claim if read(file, model_id) returns book {
    every entry in entries { book.look_up(entry.name) == [entry] }
  }

  claim if read(file, model_id) returns book and entries.all(entry => entry.name != name) {
    book.look_up(name) == by_name(entries).filter(entry => is_short_for(name, entry.name))
  }

  all_but_one_are_found(by_name(entries), model_id, file, file, 0)
}

// A changed byte may leave a name with no answer, but never with another.
pub proof fn a_changed_byte_misleads_no_name(
  entries: List<Entry>,
  model_id: u32,
  file: [u8],
  changed: [u8],
  at: Int,
  name: [u8],
) {
  require write(entries, model_id) == file
  require book_file.differs_only_at(file, changed, at)

  claim if read(file, model_id) returns sound and read(changed, model_id) returns book {
    book.look_up(name).is_empty() or book.look_up(name) == sound.look_up(name)
  }

  all_but_one_are_found(by_name(entries), model_id, file, file, 0)
  all_but_one_are_found(by_name(entries), model_id, file, changed, at)
}

pub proof fn order_makes_no_difference(a: List<Entry>, b: List<Entry>, model_id: u32) {
  require is_permutation(a, b)

  claim if write(a, model_id) returns one and write(b, model_id) returns other { one == other }

  if are_apart(by_name(a)) and are_apart(by_name(b)) { only_one_order(by_name(a), by_name(b)) }
}

spec fn lacks_at_most_one(found: [Entry], entries: [Entry]) -> Bool {
  any lost: Int { found == all_but(entries, lost) }
}

// If `lost` isn't an index, none is left out.
spec fn all_but(entries: [Entry], lost: Int) -> [Entry] {
  if 0 <= lost < entries.size { entries.without(lost) } else { entries }
}

spec fn are_in_order(entries: [Entry]) -> Bool {
  every a in 0..entries.size {
    every b in a..entries.size { entries[a].name <= entries[b].name }
  }
}

spec fn are_apart(entries: [Entry]) -> Bool {
  are_in_order(entries) and every a in 0..entries.size {
    every b in 0..entries.size {
      a == b or not names.clashes(entries[a].name, entries[b].name)
    }
  }
}

spec fn can_be_bound(entries: [Entry]) -> Bool {
  entries.size > 0
    and are_apart(entries)
    and every entry in entries { names.fault(entry.name) is none }
}

spec fn is_book_of(file: [u8], entries: [Entry], model_id: u32) -> Bool {
  any records: List<List<u8>> { has_records(file, records, entries, model_id) }
}

spec fn has_records(file: [u8], records: [List<u8>], entries: [Entry], model_id: u32) -> Bool {
  book_file.is_laid_out(file, records, model_id)
    and records.size == entries.size
    and every at, entry in entries { records[at] == entry.name + [0] + entry.body }
}

spec fn are_records_but(records: [List<u8>?], entries: [Entry], lost: Int) -> Bool {
  records.size == entries.size and every at, entry in entries {
    names.fault(entry.name) is none and match records[at] {
      some(record) => at != lost and record == entry.name + [0] + entry.body
      none => at == lost
    }
  }
}

spec fn first_lost(records: [List<u8>?]) -> Int {
  records.find_where(record => record is none) else -1
}

spec fn are_nearly_all(records: [List<u8>?], entries: [Entry], is_whole: Bool) -> Bool {
  are_records_but(records, entries, first_lost(records))
    and (first_lost(records) == -1 or not is_whole)
}

proof fn all_but_one_are_found(
  entries: List<Entry>,
  model_id: u32,
  file: [u8],
  changed: [u8],
  at: Int,
) {
  require can_be_bound(entries), is_book_of(file, entries, model_id)
  require book_file.differs_only_at(file, changed, at)

  claim lacks_at_most_one(sound_entries(changed, model_id), entries)
  claim are_apart(sound_entries(changed, model_id))
  claim book_file.record_count(changed) == entries.size
  claim if changed == file { sound_entries(changed, model_id) == entries }

  prove every records: List<List<u8>> {
    if has_records(file, records, entries, model_id) {
      book_file.has_header(changed, model_id) and book_file.record_count(changed) == entries.size
    }
  } by {
    book_file.a_changed_byte_loses_one_record(records, model_id, file, changed, at)
  }

  found = book_file.read(changed, model_id)
  prove every records: List<List<u8>> {
    if has_records(file, records, entries, model_id) {
      are_nearly_all(found, entries, changed == file)
    }
  } by {
    book_file.a_changed_byte_loses_one_record(records, model_id, file, changed, at)
    book_file.only_one_record_is_hit(records, at)
  }

  missing = first_lost(found)
  prove are_apart(all_but(entries, missing))
}

// The size of a book. Each record is a name, a zero byte and a body.
spec fn size_of(entries: [Entry]) -> Int {
  book_file.bytes_per_book
    + entries.sum(entry => entry.name.size + 1 + entry.body.size + book_file.bytes_per_record)
}

proof fn only_one_order(a: [Entry], b: [Entry]) {
  require is_permutation(a, b), are_apart(a), are_apart(b)

  claim a == b

  permutation_sorted(a, b, (one, other) => one.name < other.name)
}
