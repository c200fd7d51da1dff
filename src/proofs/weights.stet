// Why each piece has a share of its own, whichever piece it follows.
part of chain

// These are the running totals of `size` weights, from 0.
spec fn is_running_total(sums: [Int], size: Int) -> Bool {
  sums.size == size + 1 and sums.first() == 0 and every j in 0..sums.size {
    every i in 0..j { sums[i] <= sums[j] }
  }
}

spec fn rises(numbers: [Int]) -> Bool {
  every j in 0..numbers.size {
    every i in 0..j { numbers[i] < numbers[j] }
  }
}

// Every piece has some base weight.
spec fn is_base(sums: [Int], size: Int) -> Bool {
  sums.size == size + 1 and sums.first() == 0 and rises(sums)
}

spec fn Row.fits(self, size: Int, base_total: Int) -> Bool {
  rises(@followers)
    and (every follower in @followers { 0 <= follower < size })
    and is_running_total(@sums, @followers.size)
    and base_total + @sums[@followers.size] <= @total
}

// How many of the followers come before `piece`.
spec fn count_before(followers: [PieceId], piece: Int) -> Int {
  claim 0 <= result <= followers.size
  claim if rises(followers) {
    every at, follower in followers { (at < result) == (follower < piece) }
  }

  followers.find_where(follower => follower >= piece) else followers.size
}

// Where a piece's share starts. The edge comes last, and has all that's left.
spec fn Chain.start(self, previous: PieceId, piece: Int) -> Int {
  require 0 <= previous < @rows.size, 0 <= piece <= @rows.size

  row = @rows[previous]
  if piece == @rows.size { return row.total }
  @bases[row.base][piece] + row.sums[count_before(row.followers, piece)]
}

proof fn shares_are_in_order(chain: Chain, previous: PieceId, earlier: Int, later: Int) {
  require 0 <= previous < chain.rows.size, 0 <= earlier < later <= chain.rows.size

  claim 0
    <= chain.start(previous, earlier)
    < chain.start(previous, later)
    <= chain.rows[previous].total

  row = chain.rows[previous]
  prove count_before(row.followers, earlier) <= count_before(row.followers, later)
}

proof fn the_next_piece_is_found(
  chain: Chain,
  decoder: Decoder,
  previous: PieceId,
  piece: PieceId,
) {
  require 0 <= previous <= chain.edge(), 0 <= piece <= chain.edge()

  spec total = chain.rows[previous].total
  spec point = decoder.point(total)
  claim if decoder.has_next([chain.share(previous, piece)]) {
    0 <= point < total and chain.piece_at(previous, point) == piece
  }

  range_coder.the_point_is_in_the_next_share(decoder, chain.share(previous, piece))

  // The shares don't overlap, so no other piece's has this point.
  if 0 <= point < total {
    found = chain.piece_at(previous, point)
    if found + 1 < piece { shares_are_in_order(chain, previous, found + 1, piece) }
    if piece + 1 < found { shares_are_in_order(chain, previous, piece + 1, found) }
  }
}
