// A range coder. Each choice narrows an interval to that choice's share of it, and the output is a
// number inside the last interval, so a choice with the chance p takes about -log2(p) bits.
part proofs/intervals

// The interval is kept in a window of this many bytes, and a byte leaves whenever it narrows
// enough.
const window_bytes = 7
const full_range = 1 << (8 * window_bytes)
const min_range = full_range >> 8

pub const max_total = min_range
pub type Total = Int where 1 <= it <= max_total
type Range = Int where min_range <= it <= full_range

// The part of 0..total that belongs to one choice. It's never empty, or it couldn't be decoded.
pub data Share { start: Int, end: Int, total: Total } where 0 <= start < end <= total

pub fn uniform(number: Int, total: Total) -> Share {
  require 0 <= number < total

  Share { start: number, end: number + 1, total }
}

pub fn Share.bits(self) -> F64 { bits_for(@end - @start, @total) }

// What a choice with this weight takes, to within a 500th of a bit.
pub fn bits_for(weight: Total, total: Total) -> F64 { rough_log2(total) - rough_log2(weight) }

// Exact logarithms would take half of the packer's time, so this looks up a number's top bits.
fn rough_log2(n: Total) -> F64 {
  dropped = max(u64(n).bit_width() - log_table_bits, 0)
  log_table[n >> dropped] + F64(dropped)
}

const log_table_bits = 11
const log_table: List<F64> = List.filled_by(1 << log_table_bits, n => F64(n).log2())

// The bytes aren't what an encoder would have written.
pub data Malformed {}

pub type Encoder {
  bytes: List<u8>,
  low: Int,
  range: Range,
  pub readonly done: ProofOnly<List<Share>> = proof_only([]),
} where 0 <= low < full_range
  claim interval_at(@bytes, @low, @range) == interval_of(@done)

pub fn Encoder.new() -> Encoder {
  claim result.done.size == 0

  Encoder { bytes: [], low: 0, range: full_range }
}

pub fn Encoder.put(edit self, share: Share) {
  claim @done == old @done + [share]

  spec done = @done + [share]
  spec narrowed = interval_of(@done).narrowed(share)
  proof intervals_are_below_one(@done)
  step = @range / share.total
  var low = carry(edit @bytes, @low + step * share.start), range = step * (share.end - share.start)
  while range < min_range {
    invariant interval_at(@bytes, low, range).widened() == narrowed.widened()

    @bytes.push(u8(low / min_range))
    low = low % min_range * 256
    range *= 256
  }

  @low = low
  @range = range
  @done = proof_only(done)
}

// Writes a number below `total`, where all are equally likely.
pub fn Encoder.put_uniform(edit self, number: Int, total: Total) {
  require 0 <= number < total

  claim @done == old @done + [uniform(number, total)]

  @put(uniform(number, total))
}

// One more byte is always enough, since the decoder supplies zeros after the end.
pub fn Encoder.finish(take self) -> List<u8> {
  claim encodes(result, old @done)

  spec interval = interval_of(@done)
  proof intervals_are_below_one(@done)
  last = carry(edit @bytes, @low.round_up(min_range))
  @bytes.push(u8(last / min_range))
  proof padding_scales(@bytes)
  @bytes
}

// Adds what has overflowed the window to the bytes that have left it, and returns the rest.
fn carry(edit bytes: [u8], low: Int) -> Int {
  proved require 0 <= low < 2 * full_range
  proved require big_endian(bytes) * full_range + low < pow256(bytes.size) * full_range

  claim big_endian(bytes) * full_range + result == big_endian(old bytes) * full_range + low
  claim 0 <= result < full_range

  if low < full_range { return low }
  for at in reverse 0..bytes.size {
    invariant big_endian(bytes) + pow256(bytes.size - at) == big_endian(old bytes) + 1

    proof changing_a_byte(bytes, at, bytes[at] +% 1)
    bytes[at] = bytes[at] +% 1
    if bytes[at] != 0 { break }
  }

  low - full_range
}

// `offset` is how far into the interval the encoded number lies.
pub type Decoder {
  pub readonly bytes: [u8],
  at: Int,
  offset: Int,
  range: Range,
  pub readonly done: ProofOnly<List<Share>> = proof_only([]),
} where 0 <= offset < range
  claim @at == interval_of(@done).size + window_bytes and @at < @bytes.size + window_bytes
  claim @offset == interval_of(@done).offset(@bytes) and @range == interval_of(@done).range

// The next choices that were written have these shares.
pub spec fn Decoder.has_next(self, shares: [Share]) -> Bool { begins_with(@bytes, @done + shares) }

// This falls with each choice that wasn't certain, so only so many can be read.
pub spec fn Decoder.room(self) -> Int {
  claim result >= 0

  (@bytes.size + window_bytes - @at) * full_range + @range
}

pub fn Decoder.new(bytes: [u8]) -> Decoder {
  claim if bytes.size > 0 { succeeds }
  claim if succeeds { result.bytes == bytes and result.done.size == 0 }

  var offset = 0
  for at in 0..window_bytes { offset = offset * 256 + padded_byte(bytes, at) }

  Decoder { bytes, at: window_bytes, offset, range: full_range }
}

// Reads one choice. `find` is given a point below `total`, and returns the choice whose share has
// that point, and the share.
pub inline fn Decoder.get(edit self, total: Total, find: fn(Int) -> (Int, Share)) -> Int {
  point = @point(total)
  if point >= total { fail Malformed {} }

  (choice, share) = find(point)
  @pass(share)
  choice
}

// Where the encoded number lies, if the interval is divided into `total` parts.
pub fn Decoder.point(self, total: Total) -> Int { @offset / (@range / total) }

inline fn Decoder.pass(edit self, share: Share) {
  proved require share.start <= @point(share.total) < share.end

  claim never panics
  claim @bytes == old @bytes
  claim if (old self).has_next([share]) { succeeds }
  claim if succeeds { @done == old @done + [share] }
  claim if succeeds {
    @room() <= (old self).room() - Int(share.end - share.start < share.total)
  }

  step = @range / share.total
  var offset = @offset - step * share.start, range = step * (share.end - share.start), at = @at
  spec var interval = interval_of(@done).narrowed(share)
  while range < min_range {
    invariant interval.widened() == interval_of(@done + [share])
    invariant at == interval.size + window_bytes and range == interval.range and range > 0
    invariant offset == interval.offset(@bytes)

    spec interval = interval.shifted()
    offset = offset * 256 + padded_byte(@bytes, at)
    range *= 256
    at += 1
  }

  self = Decoder { bytes: @bytes, at, offset, range, done: proof_only(@done + [share]) }
}

pub fn Decoder.get_uniform(edit self, total: Total) -> Int {
  claim @bytes == old @bytes
  claim if succeeds { 0 <= result < total and @room() <= (old self).room() }
  spec number = (old self).point(total)
  claim if 0 <= number < total and (old self).has_next([uniform(number, total)]) {
    succeeds and result == number and @done == old @done + [uniform(number, total)]
  }

  @get(total, point => (point, uniform(point, total)))
}

// Fails if any bytes are left over.
pub fn Decoder.finish(self) {
  claim succeeds == encodes(@bytes, @done)

  if @at != padded_size(@bytes) { fail Malformed {} }
}

// The encoder writes only the first byte of its last window, and the rest are zeros.
fn padded_size(bytes: [u8]) -> Int { bytes.size + window_bytes - 1 }

fn padded_byte(bytes: [u8], at: Int) -> Int {
  if at >= padded_size(bytes) { fail Malformed {} }
  if at < bytes.size { bytes[at] } else { 0 }
}
