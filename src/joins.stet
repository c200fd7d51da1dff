// The move that joins two neighboring pieces in every word that has them. It undoes cuts that have
// stopped paying, where no single word could pay for listing the joined piece.
part of search

data Pair { first: PieceId, second: PieceId }

fn Search.join_neighbors(edit self) {
  claim improves(old self, self)

  for (pair, users) in @shared_pairs() { @try_join(pair, users) }
}

// The pairs that are in several words, with those words. The most widely used come first.
fn Search.shared_pairs(self) -> List<(Pair, List<Int>)> {
  var users = Map<Pair, List<Int>>()
  for index, word in @words {
    for at in 1..word.pieces.size {
      edit known = users.get_or_insert(word.pair_ending_at(at), [])
      if known.last() != index { known.push(index) }
    }
  }

  users.retain((_, words) => words.size > 1)
  var pairs = users.into_list()
  pairs.sort_by_int(((_, words)) => -words.size)
  pairs
}

fn Search.try_join(edit self, pair: Pair, users: [Int]) {
  claim improves(old self, self)

  first = @vocabulary.pieces[pair.first]
  joined = @intern(first.role, first.symbols + @vocabulary.pieces[pair.second].symbols)
  proposed = users.map(index => @words[index].with_joined(pair, joined))
  prove every at, index in users {
    spells(@vocabulary.pieces, proposed[at], @words[index].symbols)
  } by {
    joining_keeps_the_spelling(@vocabulary.pieces, @words[index].pieces, pair, joined)
  }

  var uses = 0
  for at, index in users {
    uses += @words[index].count * (@words[index].pieces.size - proposed[at].size)
  }

  changes = [
    Change { piece: pair.first, uses: -uses },
    Change { piece: pair.second, uses: -uses },
    Change { piece: joined, uses },
  ]

  if not @estimate.apply_if_lower(changes) { return }
  for at, index in users { @words[index].pieces = proposed[at] }
}

fn Word.pair_ending_at(self, at: Int) -> Pair {
  Pair { first: @pieces[at - 1], second: @pieces[at] }
}

fn Word.with_joined(self, pair: Pair, joined: PieceId) -> List<PieceId> {
  claim result == after_join(@pieces, pair, joined)

  var pieces = List<PieceId>()
  for at, piece in @pieces {
    invariant pieces == after_join(@pieces[..at], pair, joined)

    if piece == pair.second and pieces.last() == pair.first {
      pieces[pieces.size - 1] = joined
    } else {
      pieces.push(piece)
    }
  }

  pieces
}
