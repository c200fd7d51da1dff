// Why a changed byte loses at most one record. The parts of a book don't overlap, so the byte is in
// just one of them. That part's checksum fails, and the others read as they did.
part of book_file

pub proof fn a_changed_byte_loses_one_record(
  records: [List<u8>],
  model_id: u32,
  file: [u8],
  changed: [u8],
  at: Int,
) {
  require is_laid_out(file, records, model_id), differs_only_at(file, changed, at)

  claim has_header(changed, model_id) and record_count(changed) == records.size
  claim read(changed, model_id).size == records.size
  claim every index, record in read(changed, model_id) {
    record == records[index] or (record is none and changed != file and is_hit(records, index, at))
  }

  header = read_header(file[..header_size]) else return
  one_header_survives(file, changed, at, header)
  prove every index in 0..records.size {
    reads_as_before(records, header, file, changed, at, index)
  } by {
    a_record_is_right_or_lost(records, header, file, changed, at, index)
  }

  starts_rise(records)
  prove has_orderly_places(changed, header)
}

pub proof fn only_one_record_is_hit(records: [List<u8>], at: Int) {
  claim every a in 0..records.size {
    every b in 0..records.size {
      if is_hit(records, a, at) and is_hit(records, b, at) { a == b }
    }
  }

  // Each record ends before any later one starts.
  starts_rise(records)
}

// The two may also be the same.
pub spec fn differs_only_at(file: [u8], changed: [u8], at: Int) -> Bool {
  changed.size == file.size
    and every other in 0..file.size { other == at or changed[other] == file[other] }
}

// Whether the byte at `at` belongs to this record or its place.
pub spec fn is_hit(records: [List<u8>], index: Int, at: Int) -> Bool {
  index * place_size <= at - header_size < (index + 1) * place_size
    or start_of(records, index) <= at < start_of(records, index + 1)
}

pub spec fn has_header(file: [u8], model_id: u32) -> Bool {
  find_header(file)?.model_id == model_id
}

pub spec fn is_laid_out(file: [u8], records: [List<u8>], model_id: u32) -> Bool {
  file.size == start_of(records, records.size) + header_size
    and read_header(file[..header_size]) is some(header)
    and read_header(file[file.size - header_size..]) == header
    and header.model_id == model_id
    and header.count == records.size
    and header.file_size == file.size
    and every index in 0..records.size { has_parts(file, header, records, index) }
}

spec fn start_of(records: [List<u8>], index: Int) -> Int {
  claim result >= header_size + records.size * place_size

  if not 0 < index <= records.size { return header_size + records.size * place_size }
  start_of(records, index - 1) + records[index - 1].size + checksum.size
}

spec fn has_parts(file: [u8], header: Header, records: [List<u8>], index: Int) -> Bool {
  has_place(file, header_size + index * place_size, header, records, index)
    and has_record(file, start_of(records, index), header, records, index)
}

spec fn has_place(bytes: [u8], at: Int, header: Header, records: [List<u8>], index: Int) -> Bool {
  0 <= index < header.count
    and 0 <= at <= bytes.size - place_size
    and is_place(
      bytes[at..at + place_size],
      start_of(records, index),
      start_of(records, index + 1),
      header.seed(index),
    )
}

spec fn is_place(bytes: [u8], start: Int, end: Int, seed: u32) -> Bool {
  checksum.unseal(bytes, seed) is some(content)
    and content.size == 2 * number_size
    and load_number(content, 0) == start
    and load_number(content, number_size) == end
}

spec fn has_record(bytes: [u8], at: Int, header: Header, records: [List<u8>], index: Int) -> Bool {
  if not 0 <= index < header.count or header.count != records.size { return false }
  end = at + records[index].size + checksum.size
  0 <= at and end <= bytes.size and is_sealed(bytes[at..end], records[index], header.seed(index))
}

spec fn is_sealed(bytes: [u8], record: [u8], seed: u32) -> Bool {
  checksum.unseal(bytes, seed) == record
}

spec fn has_orderly_places(file: [u8], header: Header) -> Bool {
  place_at(header.count) <= file.size and every index in 0..header.count {
    if read_place(file, header, index) is some(place) {
      place.start <= place.end and every later in index + 1..header.count {
        if read_place(file, header, later) is some(next) { place.end <= next.start }
      }
    }
  }
}

spec fn is_found(record: List<u8>?, file: [u8], header: Header, index: Int) -> Bool {
  if not 0 <= index < header.count { return false }
  place = read_place(file, header, index) else return record is none
  record == read_part(file, header, index, place.start, place.end)
}

spec fn reads_as_before(
  records: [List<u8>],
  header: Header,
  file: [u8],
  changed: [u8],
  at: Int,
  index: Int,
) -> Bool {
  if not 0 <= index < header.count or header.count != records.size { return false }
  may_be_lost = changed != file and is_hit(records, index, at)
  place = read_place(changed, header, index) else return may_be_lost
  if place.start != start_of(records, index) or place.end != start_of(records, index + 1) {
    return false
  }

  record = read_part(changed, header, index, place.start, place.end) else return may_be_lost
  record == records[index]
}

proof fn starts_rise(records: [List<u8>]) {
  claim every a in 0..=records.size {
    every b in a..=records.size { start_of(records, a) <= start_of(records, b) }
  }
}

proof fn a_part_is_the_same_or_refused(
  file: [u8],
  changed: [u8],
  at: Int,
  start: Int,
  end: Int,
  seed: u32,
) {
  require differs_only_at(file, changed, at), 0 <= start <= end <= file.size
  require checksum.unseal(file[start..end], seed) is not none

  claim changed[start..end] == file[start..end]
    or (start <= at < end
      and changed != file
      and checksum.unseal(changed[start..end], seed) is none)

  if start <= at < end and changed[at] != file[at] {
    checksum.a_changed_byte_is_refused(file[start..end], changed[start..end], at - start, seed)
  }
}

proof fn one_header_survives(file: [u8], changed: [u8], at: Int, header: Header) {
  require differs_only_at(file, changed, at), file.size >= 2 * header_size
  require read_header(file[..header_size]) == header
  require read_header(file[file.size - header_size..]) == header

  claim find_header(changed) == header

  a_part_is_the_same_or_refused(file, changed, at, 0, header_size, 0)

  // If the first is refused, the byte was in it, so the last is the same.
  a_part_is_the_same_or_refused(file, changed, at, file.size - header_size, file.size, 0)
}

proof fn a_record_is_right_or_lost(
  records: [List<u8>],
  header: Header,
  file: [u8],
  changed: [u8],
  at: Int,
  index: Int,
) {
  require differs_only_at(file, changed, at), header.file_size == file.size
  require has_parts(file, header, records, index)

  claim reads_as_before(records, header, file, changed, at, index)

  seed = header.seed(index)
  a_part_is_the_same_or_refused(file, changed, at, place_at(index), place_at(index + 1), seed)
  a_part_is_the_same_or_refused(
    file,
    changed,
    at,
    start_of(records, index),
    start_of(records, index + 1),
    seed,
  )
}
