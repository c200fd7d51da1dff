// Codes each piece from the one before it.
//
// A piece's weight is the sum of two parts. Its base weight depends only on whether a new word is
// due. The piece before it may also list it as a follower, which adds more.
part proofs/weights

import ./range_coder { Decoder, Share, Total }
import ./vocabulary { PieceId, Role }

pub data Follower { piece: PieceId, count: Size }

// What a model keeps about one piece.
pub data Counts {
  base: Size = 0,                  // how often it came after a piece that doesn't list it, less one
  followers: List<Follower> = [],  // in the order of their numbers
  fallback: Size = 0,              // how often what came next is left to the base weights
}

// Its followers are among the first `size` pieces, and none comes twice or out of turn.
pub fn Counts.lists_in_order(self, size: Int) -> Bool {
  every at, follower in @followers {
    0 <= follower.piece < size and (at == 0 or @followers[at - 1].piece < follower.piece)
  }
}

// The weights don't fit in the range coder, which takes billions of uses.
pub data CountsTooLarge {}

// A piece that's out of place, such as a suffix after a gap, has a weight of 1 against this for
// each counted use. So any piece can follow any other, at little cost to those that do.
const use_weight = 256

// No piece's followers outweigh the base by much more than this.
const max_follower_ratio = 256

// The end of the poem always has about one chance in this many, or more. So every other piece costs
// something, and a few bytes can't unpack to an endless poem.
const min_end_odds = 1024

pub type Chain {
  // Running totals of the base weights, from 0: within a word or at its end, and before a word.
  bases: [List<Int>; 2],
  rows: List<Row>,
}
  claim @rows.size > 0 and is_base(@bases[0], @rows.size) and is_base(@bases[1], @rows.size)
  claim every row in @rows {
    0 <= row.base < 2 and row.fits(@rows.size, @bases[row.base][@rows.size])
  }

// What can follow one piece. `sums` has the running totals of the followers' weights, from 0.
type Row { base: Int, followers: List<PieceId>, sums: List<Int>, total: Total }

// `counts` has one entry for each role, and a last one for the edge.
pub fn Chain.new(roles: [Role], counts: [Counts]) -> Chain {
  require counts.size == roles.size + 1
  require every own in counts { own.lists_in_order(counts.size) }

  claim if succeeds { result.edge() == roles.size }

  bases = [
    base_sums(roles, counts, is_word_due: false),
    base_sums(roles, counts, is_word_due: true),
  ]
  var rows = List<Row>()
  for piece, own in counts {
    base = Int(expects_word(roles, piece))
    rows.push(Row(own, base, bases[base][counts.size]))
  }

  Chain { bases, rows }
}

// A word is due after a gap, and at the start of a poem.
pub fn expects_word(roles: [Role], previous: PieceId) -> Bool {
  roles.get(previous) is none | some(:gap)
}

// A stem belongs where a word is due, and a suffix or a gap elsewhere. A poem can end anywhere.
pub fn is_in_place(roles: [Role], piece: PieceId, is_word_due: Bool) -> Bool {
  role = roles.get(piece) else return true
  (role == :stem) == is_word_due
}

fn base_sums(roles: [Role], counts: [Counts], is_word_due: Bool) -> List<Int> {
  claim if succeeds { is_base(result, counts.size) }

  var sums: List<Int> = [0]
  for piece, own in counts {
    in_place = i128(own.base) * use_weight + use_weight / 2
    weight = if is_in_place(roles, piece, is_word_due) { in_place } else { 1 }
    sums.push(checked_total(sums[piece] + weight))
  }

  sums
}

fn Row.new(counts: Counts, base: Int, base_total: Int) -> Row {
  claim every size: Int {
    if succeeds and base_total > 0 and counts.lists_in_order(size) { result.fits(size, base_total) }
  }

  claim if succeeds { result.base == base }

  listed = checked_total(1 + counts.followers.sum(follower => i128(follower.count)))
  scale = base_total.ceil_div(max(counts.fallback, listed.ceil_div(max_follower_ratio)))
  var sums: List<Int> = [0]
  for at, follower in counts.followers {
    invariant if base_total > 0 { is_running_total(sums, at) }

    sums.push(checked_total(sums[at] + i128(follower.count) * scale))
  }

  total = base_total + sums[counts.followers.size]
  followers = counts.followers.map(follower => follower.piece)
  Row { base, followers, sums, total: checked_total(total + total / min_end_odds) }
}

fn checked_total(total: i128) -> Int {
  if total > range_coder.max_total { fail CountsTooLarge {} }
  Int(total)
}

// The number that stands for the edge of a poem: it comes before the first piece, and after the
// last.
pub fn Chain.edge(self) -> PieceId { @rows.size - 1 }

pub fn Chain.share(self, previous: PieceId, piece: PieceId) -> Share {
  require 0 <= previous <= @edge(), 0 <= piece <= @edge()

  claim never panics
  claim result.start == @start(previous, piece) and result.end == @start(previous, piece + 1)
  claim result.total == @rows[previous].total

  row = @rows[previous]
  base = @bases[row.base]
  earlier = row.followers.partition_point(follower => follower < piece)
  is_listed = row.followers.get(earlier) == piece
  end = if piece == @edge() {
    row.total
  } else {
    base[piece + 1] + row.sums[earlier + Int(is_listed)]
  }

  Share { start: base[piece] + row.sums[earlier], end, total: row.total }
}

pub fn Chain.get(self, edit decoder: Decoder, previous: PieceId) -> PieceId {
  require 0 <= previous <= @edge()

  claim decoder.bytes == old decoder.bytes
  claim if succeeds { 0 <= result <= @edge() }
  claim if succeeds and result != @edge() { decoder.room() < (old decoder).room() }

  // It reads the piece that was written.
  claim every piece in 0..=@edge() {
    if (old decoder).has_next([@share(previous, piece)]) {
      succeeds and result == piece and decoder.done == old decoder.done + [@share(previous, piece)]
    }
  } by {
    the_next_piece_is_found(self, old decoder, previous, piece)
  }

  decoder.get(@rows[previous].total, point => {
    piece = @piece_at(previous, point)
    (piece, @share(previous, piece))
  })
}

fn Chain.piece_at(self, previous: PieceId, point: Int) -> PieceId {
  require 0 <= previous <= @edge(), 0 <= point < @rows[previous].total

  claim never panics
  claim 0 <= result <= @edge() and @start(previous, result) <= point < @start(previous, result + 1)

  row = @rows[previous]
  base = @bases[row.base]

  // Count the followers whose shares end at or before the point.
  var passed = 0, limit = row.followers.size
  while passed < limit {
    invariant 0 <= passed <= limit <= row.followers.size
    invariant passed == 0 or base[row.followers[passed - 1] + 1] + row.sums[passed] <= point
    invariant limit == row.followers.size
      or point < base[row.followers[limit] + 1] + row.sums[limit + 1]

    middle = (passed + limit) / 2
    end = base[row.followers[middle] + 1] + row.sums[middle + 1]
    if end <= point { passed = middle + 1 } else { limit = middle }
  }

  // From there to the next follower, the pieces have only their base weights.
  last = row.followers.get(passed) else @edge()
  base[..last + 1].partition_point(start => start + row.sums[passed] <= point) - 1
}
