// Why the decoder reads what the encoder wrote. Both follow the same exact interval, whose numbers
// have no limit, and each interval lies inside the one before it.
part of range_coder

// `size` bytes have left the window, so the unit is one part in 256^size * full_range.
spec data Interval { size: Int, low: Int, range: Int }

spec fn interval_at(bytes: [u8], low: Int, range: Int) -> Interval {
  Interval { size: bytes.size, low: big_endian(bytes) * full_range + low, range }
}

spec fn interval_of(shares: [Share]) -> Interval {
  claim result.size >= 0 and min_range <= result.range <= full_range

  last = shares.last() else return Interval { size: 0, low: 0, range: full_range }
  interval_of(shares[..shares.size - 1]).narrowed(last).widened()
}

spec fn Interval.narrowed(self, share: Share) -> Interval {
  require @range >= min_range

  claim @low <= result.low < result.low + result.range <= @low + @range

  step = @range / share.total
  Interval { size: @size, low: @low + step * share.start, range: step * (share.end - share.start) }
}

spec fn Interval.shifted(self) -> Interval {
  Interval { size: @size + 1, low: @low * 256, range: @range * 256 }
}

spec fn Interval.widened(self) -> Interval {
  decreases min_range - @range

  claim result.size >= @size
  claim if 0 < @range <= full_range { min_range <= result.range <= full_range }

  if 0 < @range < min_range { @shifted().widened() } else { self }
}

// The number in the first `size` bytes, with zeros after their end.
spec fn padded_value(bytes: [u8], size: Int) -> Int {
  if size <= 0 {
    0
  } else {
    padded_value(bytes, size - 1) * 256 + (bytes.get(size - 1) else 0)
  }
}

spec fn Interval.offset(self, bytes: [u8]) -> Int {
  padded_value(bytes, @size + window_bytes) - @low
}

spec fn Interval.has(self, bytes: [u8]) -> Bool {
  0 <= @offset(bytes) < @range and @size < bytes.size
}

// The first choices in these bytes have these shares.
pub spec fn begins_with(bytes: [u8], shares: [Share]) -> Bool {
  opaque

  interval_of(shares).has(bytes)
}

// These bytes hold choices with these shares, and no byte is left over.
pub spec fn encodes(bytes: [u8], shares: [Share]) -> Bool {
  begins_with(bytes, shares) and bytes.size == interval_of(shares).size + 1
}

spec fn Interval.is_below_one(self) -> Bool { @low + @range <= pow256(@size) * full_range }

proof fn widening_only_changes_units(interval: Interval, bytes: [u8]) {
  require interval.size >= 0
  decreases min_range - interval.range

  claim if interval.is_below_one() { interval.widened().is_below_one() }
  claim if interval.widened().has(bytes) { interval.has(bytes) }

  if 0 < interval.range < min_range { widening_only_changes_units(interval.shifted(), bytes) }
}

// So a carry never runs off the front of the bytes.
proof fn intervals_are_below_one(shares: [Share]) {
  claim interval_of(shares).is_below_one()

  if shares.last() is some(last) {
    intervals_are_below_one(shares[..shares.size - 1])
    widening_only_changes_units(interval_of(shares[..shares.size - 1]).narrowed(last), [])
  }
}

// Later choices never change how the earlier ones are read.
pub proof fn earlier_choices_are_kept(bytes: [u8], first: [Share], more: [Share]) {
  decreases more.size

  claim if begins_with(bytes, first + more) { begins_with(bytes, first) }

  if more.last() is some(last) {
    fewer = more[..more.size - 1]
    earlier_choices_are_kept(bytes, first, fewer)
    widening_only_changes_units(interval_of(first + fewer).narrowed(last), bytes)
  }
}

pub proof fn the_point_is_in_the_next_share(decoder: Decoder, share: Share) {
  claim if decoder.has_next([share]) { share.start <= decoder.point(share.total) < share.end }

  widening_only_changes_units(interval_of(decoder.done).narrowed(share), decoder.bytes)
}

proof fn changing_a_byte(bytes: [u8], at: Int, byte: u8) {
  require 0 <= at < bytes.size

  claim big_endian(bytes.with_item_at(at, byte))
    == big_endian(bytes) + (Int(byte) - bytes[at]) * pow256(bytes.size - at - 1)

  if at < bytes.size - 1 { changing_a_byte(bytes[..bytes.size - 1], at, byte) }
}

proof fn padding_scales(bytes: [u8]) {
  claim padded_value(bytes, bytes.size + window_bytes - 1) == big_endian(bytes) * min_range
}

// A first choice among 256 is the first byte.
pub proof fn the_first_byte_is_in_its_share(bytes: [u8], share: Share) {
  require share.total == 256

  claim begins_with(bytes, [share])
    == (bytes.first() is some(byte) and share.start <= byte < share.end)
}
