// The move that joins two neighboring pieces in every word that has them. It undoes cuts that have
// stopped paying, where no single word could pay for listing the joined piece.
part of search

data Pair { first: PieceId, second: PieceId }

fn Search.join_neighbors(edit self) {
  proved require @counts_match()

  for (pair, users) in @shared_pairs() { @try_join(pair, users) }
}

// The pairs that are in several words, with those words. The most widely used come first.
fn Search.shared_pairs(self) -> List<(Pair, List<Int>)> {
  claim every shared in result { rises(shared.1) }

  var users = Map<Pair, List<Int>>()
  for index, word in @words {
    invariant every _, known in users { rises(known) and known.all(user => user < index) }

    for at in 1..word.pieces.size {
      invariant every _, known in users { rises(known) and known.all(user => user <= index) }

      edit known = users.get_or_insert(word.pair_ending_at(at), [])
      if known.last() != index { known.push(index) }
    }
  }

  users.retain((_, words) => words.size > 1)
  var pairs = users.into_list()
  pairs.sort_by_int(((_, words)) => -words.size)
  pairs
}

fn Search.try_join(edit self, pair: Pair, users: [Int]) {
  proved require @counts_match() and rises(users)

  first = @vocabulary.pieces[pair.first]
  joined = @intern(first.role, first.symbols + @vocabulary.pieces[pair.second].symbols)
  proposed = users.map(index => @words[index].with_joined(pair, joined))
  prove every at, index in users {
    spells(@vocabulary.pieces, proposed[at], @words[index].symbols)
  } by {
    joining_keeps_the_spelling(@vocabulary.pieces, @words[index].pieces, pair, joined)
  }

  var uses = 0
  for at, index in users {
    invariant uses == joins_in(@words, users[..at], pair, joined)

    uses += @words[index].count * (@words[index].pieces.size - proposed[at].size)
  }

  changes = [
    Change { piece: pair.first, uses: -uses },
    Change { piece: pair.second, uses: -uses },
    Change { piece: joined, uses },
  ]

  if not @estimate.apply_if_lower(changes) { return }
  for at, index in users {
    invariant are_same_words(old @words, @words)
    invariant every later in at..users.size {
      @words.get(users[later]) == (old @words).get(users[later])
    }

    invariant every piece: PieceId {
      uses_in(@words, piece)
        == uses_in(old @words, piece)
          + gain_from_join(pair, joined, joins_in(old @words, users[..at], pair, joined), piece)
    }

    spec before = @words
    @words[index].pieces = proposed[at]
    prove every piece: PieceId {
      uses_in(@words, piece)
        == uses_in(before, piece)
          + gain_from_join(pair, joined, before[index].joins(pair, joined), piece)
    } by {
      joining_moves_uses(before[index], pair, joined, piece)
    }
  }
}

fn Word.pair_ending_at(self, at: Int) -> Pair {
  Pair { first: @pieces[at - 1], second: @pieces[at] }
}

fn Word.with_joined(self, pair: Pair, joined: PieceId) -> List<PieceId> {
  claim result == after_join(@pieces, pair, joined)

  var pieces = List<PieceId>()
  for piece in @pieces {
    if piece == pair.second and pieces.last() == pair.first {
      pieces[pieces.size - 1] = joined
    } else {
      pieces.push(piece)
    }
  }

  pieces
}
