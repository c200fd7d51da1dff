// Seals bytes by ending them with their CRC-32, lowest byte first. A model and a packed poem are
// each sealed whole, and a book part by part.
must not panic

import crc { Crc }

pub const size = 4

pub fn seal(take content: List<u8>, seed: u32) -> List<u8> {
  claim result.size == old content.size + size
  claim unseal(result, seed) == old content

  content.put_le32(crc.crc32(seed, content))
  content
}

// Returns the content, or none if it's damaged or was sealed with another seed.
pub fn unseal(file: [u8], seed: u32) -> [u8]? {
  content = try file.slice(0, file.size - size)
  if file.load_le32(content.size) == crc.crc32(seed, content) { content } else { none }
}

pub proof fn a_changed_byte_is_refused(file: [u8], changed: [u8], at: Int, seed: u32) {
  require unseal(file, seed) is not none
  require 0 <= at < file.size, changed.size == file.size, changed[at] != file[at]
  require changed == file.with_item_at(at, changed[at])

  claim unseal(changed, seed) is none

  end = file.size - size
  if at < end { crc.crc32_shows_change(seed, file[..end], at, changed[at]) }
}

pub proof fn another_seed_is_refused(file: [u8], seed: u32, other: u32) {
  require unseal(file, seed) is not none, other != seed

  claim unseal(file, other) is none

  content = file[..file.size - size]
  bytes_keep_registers_apart(~seed, ~other, content, content.size)
}

const polynomial: u32 = 0xedb8_8320

proof fn bytes_keep_registers_apart(a: u32, b: u32, content: [u8], count: Int) {
  require a != b, count <= content.size

  claim Crc.register_after(a, polynomial, content, count)
    != Crc.register_after(b, polynomial, content, count)

  if count > 0 {
    bytes_keep_registers_apart(a, b, content, count - 1)
    shifts_keep_registers_apart(
      Crc.register_after(a, polynomial, content, count - 1) ^ u32(content[count - 1]),
      Crc.register_after(b, polynomial, content, count - 1) ^ u32(content[count - 1]),
      8,
    )
  }
}

proof fn shifts_keep_registers_apart(a: u32, b: u32, count: Int) {
  require a != b

  claim Crc.shift_bits(a, polynomial, count) != Crc.shift_bits(b, polynomial, count)

  if count > 0 {
    shifts_keep_registers_apart(a, b, count - 1)
    a_shift_loses_nothing(
      Crc.shift_bits(a, polynomial, count - 1),
      Crc.shift_bits(b, polynomial, count - 1),
    )
  }
}

proof fn a_shift_loses_nothing(a: u32, b: u32) {
  claim a == b or Crc.shift_one_bit(a, polynomial) != Crc.shift_one_bit(b, polynomial) by bits
}
