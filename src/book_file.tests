const model_id: u32 = 7

fn records_of(texts: [Text]) -> List<List<u8>> { texts.map(text => copy text.bytes) }

// The first record is itself a book, whose records could be taken for this one's.
fn tricky_records() -> List<List<u8>> {
  [write(records_of(["bir", "iki", "beş"]), model_id)] + records_of(["yol", "gül", "", "gül"])
}

// Fails the test if the file gives a wrong record.
fn count_lost(file: [u8], records: [List<u8>]) -> Int {
  found = read(file, model_id)
  for index, record in found { expect record is none or record == records[index] }
  records.size - found.count(record => record is not none)
}

test "any records come back" (records: List<List<u8>>) {
  expect count_lost(write(records, model_id), records) == 0
}

test "any change to any byte loses at most one record" {
  records = tricky_records()
  file = write(records, model_id)
  for at in 0..file.size {
    for change in 1..=255 {
      var changed = copy file
      changed[at] ^= u8(change)
      expect count_lost(changed, records) <= 1
    }
  }
}

test "two changed bytes lose at most two records, unless there's one in each header" {
  records = tricky_records()
  file = write(records, model_id)
  for second in 0..file.size {
    for first in 0..second {
      var changed = copy file
      changed[first] ^= 1
      changed[second] ^= 0x80
      if first < header_size and second >= file.size - header_size {
        expect find_header(changed) is none
      } else {
        expect count_lost(changed, records) <= 2
      }
    }
  }
}

test "a byte that's lost or added loses at most one record" {
  records = tricky_records()
  file = write(records, model_id)
  for at in 0..file.size {
    expect count_lost(file[..at] + file[at + 1..], records) <= 1
    expect count_lost(file[..at] + ['\r'] + file[at..], records) <= 1
  }
}

test "a book that's cut short keeps the records before the cut" {
  records = tricky_records()
  file = write(records, model_id)
  ends = List.filled_by(5, index => 26 + 5 * 14 + records[..index + 1].sum(each => each.size + 4))
  for size in header_size..file.size {
    expect count_lost(file[..size], records) == ends.count(end => end > size)
  }

  expect read(file[..header_size - 1], model_id) fails :damaged
}

test "the wrong model is told from damage, even if a byte has changed" {
  var file = write(records_of(["gül"]), model_id)
  at = each(0..file.size)
  file[at] ^= each(0, 1)
  expect read(file, model_id ^ 1) fails :wrong_model
}

test "other files aren't books" {
  expect read(
    each("", "SLB", "SLV2", "Bana seni gerek seni\n").repeat(3),
    model_id,
  ) fails :not_a_book
}

test "a forged count is only followed as far as the file goes" {
  header = Header { model_id, book_id: 0, count: (1 << 40) - 1, file_size: (1 << 40) - 1 }
  expect read(write_header(header) + write_header(header), model_id) == [none]
}

test "forged places can't overlap" {
  header = Header { model_id, book_id: 0, count: 2, file_size: 89 }
  inner = checksum.seal(['a'], header.seed(0))
  places = write_place(Place { start: 54, end: 59 }, header.seed(0))
    + write_place(Place { start: 54, end: 63 }, header.seed(1))
  file = write_header(header) + places + checksum.seal(inner, header.seed(1)) + write_header(header)
  expect count_lost(file, [['a'], inner]) == 1
}

test "forged numbers with good checksums don't crash" (header: Header, places: List<Place>) {
  var file = write_header(header)
  for index, place in places { file.append(write_place(place, header.seed(index))) }
  expect read(file, header.model_id).size == min(header.count, places.size)
}
