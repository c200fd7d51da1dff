// Both kinds of file end with a CRC-32 of the rest, lowest byte first.
must not panic

import crc

pub const size = 4

pub fn seal(take content: List<u8>, seed: u32) -> List<u8> {
  claim result.size == old content.size + size
  claim unseal(result, seed) == old content

  content.put_le32(crc.crc32(seed, content))
  content
}

// Returns the content, or none if it's damaged or was sealed with another seed.
pub fn unseal(file: [u8], seed: u32) -> [u8]? {
  content = try file.slice(0, file.size - size)
  if file.load_le32(content.size) == crc.crc32(seed, content) { content } else { none }
}

pub proof fn a_changed_byte_is_refused(file: [u8], changed: [u8], at: Int, seed: u32) {
  require unseal(file, seed) is not none
  require 0 <= at < file.size, changed.size == file.size, changed[at] != file[at]
  require changed == file.with_item_at(at, changed[at])

  claim unseal(changed, seed) is none

  end = file.size - size
  if at < end { crc.crc32_shows_change(seed, file[..end], at, changed[at]) }
}
