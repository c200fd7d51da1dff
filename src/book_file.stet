// The format of a book. It holds a record for each poem, and books.stet says what's in one.
//
//   the header   26 bytes: "SLB1", the model's id, the book's id, the count of records, the size of
//                the file and a checksum
//   the places   14 bytes for each record: where it starts, where it ends and a checksum
//   the records  each followed by a checksum
//   the header   again
//
// Ids take 4 bytes and the other numbers 5, lowest byte first.
//
// A CRC is only sure to notice a changed byte if it's taken over the right stretch of the file. So
// each part is found by a fixed position, or by numbers that have been checked. Nothing is found by
// searching, since a poem can hold any bytes, and even another book.
part proofs/layout

import crc
import ./checksum

const magic = "SLB1"
const number_size = 5
const header_size = 26
const place_size = 2 * number_size + checksum.size

// What a file takes besides its records' own bytes. Only claims use these, and they aren't worked
// out from the sizes above, so that a change to the layout breaks a proof.
pub const bytes_per_book = 52    // the header's 26, twice
pub const bytes_per_record = 18  // its place's 14, and its checksum's 4

type Number = Int where 0 <= it < 1 << (8 * number_size)

data Header { model_id: u32, book_id: u32, count: Number, file_size: Number }
data Place { start: Number, end: Number }

pub table Unreadable | message: Str {
  not_a_book         | "isn't a book that this version can read"
  damaged            | "is damaged, and none of it can be read"
  wrong_model        | "wasn't bound with this model"
}

pub fn write(records: [List<u8>], model_id: u32) -> List<u8> {
  claim is_laid_out(result, records, model_id)
  claim result.size == bytes_per_book + records.sum(record => record.size + bytes_per_record)

  first_start = place_at(records.size)
  header = Header {
    model_id,
    book_id: book_id(records, model_id),
    count: records.size,
    file_size: first_start + records.sum(record => record.size + checksum.size) + header_size,
  }

  var places = List<u8>(), sealed = List<u8>()
  for index, record in records {
    invariant places.size == index * place_size
    invariant first_start + sealed.size == start_of(records, index)
    invariant every done in 0..index { has_place(places, done * place_size, header, records, done) }
    invariant every done in 0..index {
      has_record(sealed, start_of(records, done) - first_start, header, records, done)
    }

    start = first_start + sealed.size
    sealed.append(checksum.seal(record, header.seed(index)))
    places.append(write_place(Place { start, end: first_start + sealed.size }, header.seed(index)))
  }

  write_header(header) + places + sealed + write_header(header)
}

// Returns the records in order, with none for each one that's lost.
pub fn read(file: [u8], model_id: u32) -> List<List<u8>?> {
  claim succeeds == has_header(file, model_id)
  claim if succeeds and find_header(file) is some(found) and has_orderly_places(file, found) {
    result.size == found.count
      and every index, record in result { is_found(record, file, found, index) }
  }

  header = find_header(file) else {
    fail if file.starts_with(magic) { Unreadable.damaged } else { Unreadable.not_a_book }
  }

  if header.model_id != model_id { fail Unreadable.wrong_model }

  var records = List<List<u8>?>(), end = 0
  for index in 0..header.count {
    invariant records.size == index
    invariant if has_orderly_places(file, header) {
      (every done, record in records { is_found(record, file, header, done) })
        and every later in index..header.count {
          if read_place(file, header, later) is some(next) { end <= next.start }
        }
    }

    if place_at(index + 1) > file.size { break }

    // Forged places that overlap could have the whole file read again for each record.
    if read_place(file, header, index) is some(place) and end <= place.start <= place.end {
      records.push(read_part(file, header, index, place.start, place.end))
      end = place.end
    } else {
      records.push(none)
    }
  }

  records
}

// How many records the file was written with, including any that are lost.
pub fn record_count(file: [u8]) -> Int? { find_header(file)?.count }

// Tells a book, of any model, from a poem. A text may begin with "SLB1", but lacks the checksum.
pub fn begins_with_header(file: [u8]) -> Bool {
  file.size >= header_size and read_header(file[..header_size]) is not none
}

fn book_id(records: [List<u8>], model_id: u32) -> u32 {
  var id = model_id
  for record in records { id = crc.crc32(id, record) }
  id
}

// Seeds the checksums of a record and its place, so that neither passes for another's, or for part
// of another book.
fn Header.seed(self, index: Int) -> u32 { @book_id ^ u32.wrap(index) }

fn place_at(index: Int) -> Int { header_size + index * place_size }

fn write_header(header: Header) -> List<u8> {
  claim result.size == header_size and read_header(result) == header

  var content = copy magic.bytes
  content.put_le32(header.model_id)
  content.put_le32(header.book_id)
  put_number(edit content, header.count)
  put_number(edit content, header.file_size)
  checksum.seal(content, seed: 0)
}

fn find_header(file: [u8]) -> Header? {
  if file.size < header_size { return none }
  read_header(file[..header_size]) else read_header(file[file.size - header_size..])
}

fn read_header(bytes: [u8]) -> Header? {
  require bytes.size == header_size

  content = try checksum.unseal(bytes, seed: 0)
  if not content.starts_with(magic) { return none }
  Header {
    model_id: content.load_le32(4),
    book_id: content.load_le32(8),
    count: load_number(content, 12),
    file_size: load_number(content, 17),
  }
}

fn write_place(place: Place, seed: u32) -> List<u8> {
  claim result.size == place_size and is_place(result, place.start, place.end, seed)

  var content = List<u8>()
  put_number(edit content, place.start)
  put_number(edit content, place.end)
  checksum.seal(content, seed)
}

fn read_place(file: [u8], header: Header, index: Number) -> Place? {
  content = try read_part(file, header, index, place_at(index), place_at(index + 1))
  Place { start: load_number(content, 0), end: load_number(content, number_size) }
}

// Unseals a record or its place, which was written at `start..end`. If bytes were lost or added
// before it, it's still as far from the end of the file.
fn read_part(file: [u8], header: Header, index: Int, start: Size, end: Size) -> [u8]? {
  shift = file.size - header.file_size
  unseal_at(file, start, end, header.seed(index))
    else unseal_at(file, start + shift, end + shift, header.seed(index))
}

fn unseal_at(file: [u8], start: Int, end: Int, seed: u32) -> [u8]? {
  checksum.unseal(try file.slice(start, end), seed)
}

fn put_number(edit bytes: List<u8>, number: Number) {
  bytes.push(u8(number % 256))
  bytes.put_le32(u32(number / 256))
}

fn load_number(bytes: [u8], at: Int) -> Number {
  require 0 <= at <= bytes.size - number_size

  Int(bytes[at]) + 256 * Int(bytes.load_le32(at + 1))
}
