// A range coder. Each choice narrows an interval to that choice's share of it, and the output is a
// number inside the last interval, so a choice with the chance p takes about -log2(p) bits.

// The interval is kept in a window of this many bytes, and a byte leaves whenever it narrows
// enough.
const window_bytes = 7
const full_range = 1 << (8 * window_bytes)
const min_range = full_range >> 8

pub const max_total = min_range
pub type Total = Int where 1 <= it <= max_total
type Range = Int where min_range <= it <= full_range

// The part of 0..total that belongs to one choice. It's never empty, or it couldn't be decoded.
pub data Share { start: Int, end: Int, total: Total } where 0 <= start < end <= total

pub fn Share.bits(self) -> F64 { bits_for(@end - @start, @total) }

// What a choice with this weight takes, to within a 500th of a bit.
pub fn bits_for(weight: Total, total: Total) -> F64 { rough_log2(total) - rough_log2(weight) }

// Exact logarithms would take half of the packer's time, so this looks up a number's top bits.
fn rough_log2(n: Total) -> F64 {
  dropped = max(u64(n).bit_width() - log_table_bits, 0)
  log_table[n >> dropped] + F64(dropped)
}

const log_table_bits = 11
const log_table: List<F64> = List.filled_by(1 << log_table_bits, n => F64(n).log2())

// The bytes aren't what an encoder would have written.
pub data Malformed {}

pub type Encoder { bytes: List<u8>, low: Int, range: Range } where 0 <= low < full_range

pub fn Encoder.new() -> Encoder { Encoder { bytes: [], low: 0, range: full_range } }

pub fn Encoder.put(edit self, share: Share) {
  step = @range / share.total
  var low = @carry(@low + step * share.start), range = step * (share.end - share.start)
  while range < min_range {
    @bytes.push(u8(low / min_range))
    low = low % min_range * 256
    range *= 256
  }

  @low = low
  @range = range
}

// Writes a number below `total`, where all are equally likely.
pub fn Encoder.put_uniform(edit self, number: Int, total: Total) {
  @put(Share { start: number, end: number + 1, total })
}

// One more byte is always enough, since the decoder supplies zeros after the end.
pub fn Encoder.finish(take self) -> List<u8> {
  last = @carry(@low.round_up(min_range))
  @bytes.push(u8(last / min_range))
  @bytes
}

// Adds what has overflowed the window to the bytes that have left it, and returns the rest.
fn Encoder.carry(edit self, low: Int) -> Int {
  if low < full_range { return low }
  for at in reverse 0..@bytes.size {
    @bytes[at] = @bytes[at] +% 1
    if @bytes[at] != 0 { break }
  }

  low - full_range
}

// `offset` is how far into the interval the encoded number lies.
pub type Decoder { bytes: [u8], at: Int, offset: Int, range: Range } where 0 <= offset < range

pub fn Decoder.new(bytes: [u8]) -> Decoder {
  var offset = 0
  for at in 0..window_bytes { offset = offset * 256 + padded_byte(bytes, at) }
  Decoder { bytes, at: window_bytes, offset, range: full_range }
}

// Reads one choice. `find` is given a point below `total`, and returns the choice whose share has
// that point, and the share.
pub inline fn Decoder.get(edit self, total: Total, find: fn(Int) -> (Int, Share)) -> Int {
  step = @range / total
  point = @offset / step
  if point >= total { fail Malformed {} }

  (choice, share) = find(point)
  var offset = @offset - step * share.start, range = step * (share.end - share.start), at = @at
  while range < min_range {
    offset = offset * 256 + padded_byte(@bytes, at)
    range *= 256
    at += 1
  }

  self = Decoder { bytes: @bytes, at, offset, range }
  choice
}

pub fn Decoder.get_uniform(edit self, total: Total) -> Int {
  @get(total, point => (point, Share { start: point, end: point + 1, total }))
}

// Fails if any bytes are left over.
pub fn Decoder.finish(self) {
  if @at != padded_size(@bytes) { fail Malformed {} }
}

// The encoder writes only the first byte of its last window, and the rest are zeros.
fn padded_size(bytes: [u8]) -> Int { bytes.size + window_bytes - 1 }

fn padded_byte(bytes: [u8], at: Int) -> Int {
  if at >= padded_size(bytes) { fail Malformed {} }
  if at < bytes.size { bytes[at] } else { 0 }
}
