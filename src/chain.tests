data Sample { role: Role, base: u16, listed: List<u16?>, fallback: u16 }

fn chain_of(pieces: [Sample], edge: Sample) -> Chain {
  counts = (pieces + [edge]).map(sample => {
    var followers = List<Follower>()
    for piece, listed in sample.listed.first_items(pieces.size + 1) {
      if listed is some(count) { followers.push(Follower { piece, count }) }
    }

    Counts { base: sample.base, followers, fallback: sample.fallback }
  })

  Chain(pieces.map(sample => sample.role), counts)
}

test "any piece can follow any other, and is found by its share" (
  pieces: List<Sample>,
  edge: Sample,
) {
  chain = chain_of(pieces, edge)
  for previous in 0..=chain.edge() {
    var end = 0
    for piece in 0..=chain.edge() {
      share = chain.share(previous, piece)
      expect share.start == end
      expect chain.piece_at(previous, share.start) == piece
      expect chain.piece_at(previous, share.end - 1) == piece
      end = share.end
    }

    ending = chain.share(previous, chain.edge())
    expect end == ending.total and ending.bits() < 10.01
  }
}

test "the weights, worked by hand" {
  stem = Counts { base: 1, followers: [Follower { piece: 1, count: 6 }], fallback: 2 }
  chain = Chain([:stem, :suffix], [stem, Counts { base: 1 }, Counts {}])

  // The stem is out of place. The suffix weighs a use and a half, and the edge half a use.
  expect chain.share(1, 1) == Share { start: 1, end: 385, total: 513 }

  // After the stem, each of the follower's 6 uses adds half of 513, rounded up.
  expect chain.share(0, 1) == Share { start: 1, end: 385 + 6 * 257, total: 513 + 6 * 257 + 2 }
}

test "counts that the coder can't hold are refused" {
  huge =
    each(Counts { base: 1 << 56 }, Counts { followers: [Follower { piece: 0, count: 1 << 56 }] })
  expect Chain([], [huge]) fails CountsTooLarge {}
}
