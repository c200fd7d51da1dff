// Why the counts match the words again after `split_shared`, which changes the counts cut by cut,
// and the words only at the end.
part of search

type Made = MapEntry<PieceId, (PieceId, PieceId)>

// The pieces once each of these cuts has been made in turn.
spec fn after_cuts(pieces: [PieceId], cuts: [Made]) -> [PieceId] {
  last = cuts.last() else return pieces
  after_cut(after_cuts(pieces, cuts[..cuts.size - 1]), last)
}

spec fn after_cut(pieces: [PieceId], cut: Made) -> [PieceId] {
  pieces.flat_map(piece => if piece == cut.key { [cut.value.0, cut.value.1] } else { [piece] })
}

spec fn uses_after(words: [Word], cuts: [Made], piece: PieceId) -> Int {
  words.sum(word => word.count * after_cuts(word.pieces, cuts).count_of(piece))
}

// The estimate's counts are those that the words will have, once they're updated.
spec fn Search.counts_match_after(self, halves: Halves) -> Bool {
  cuts_go_in_any_order(halves) and every piece: PieceId {
    @counted(piece) == uses_after(@words, halves.entry_list(), piece)
  }
}

// So a word can be updated by looking up each of its pieces.
spec fn cuts_go_in_any_order(halves: Halves) -> Bool {
  every piece: PieceId {
    after_cuts([piece], halves.entry_list())
      == if halves.get(piece) is some((first, second)) {
        after_cuts([first, second], halves.entry_list())
      } else {
        [piece]
      }
  }
}

spec fn size_of(listed: [Piece], piece: PieceId) -> Int { listed.get(piece)?.symbols.size else 0 }

// The cut is inside its piece, and leaves this part on this side.
spec fn leaves(listed: [Piece], cut: Cut, side: Side, role: Role, text: [Symbol]) -> Bool {
  whole = listed.get(cut.piece) else return false
  0 < cut.at < whole.symbols.size and match side {
    :beginning => role == whole.role and text == whole.symbols[..cut.at]
    :ending => role == :suffix and text == whole.symbols[cut.at..]
  }
}

spec fn is_half(listed: [Piece], piece: PieceId, cut: Cut, side: Side) -> Bool {
  listed.get(piece) is some(half) and leaves(listed, cut, side, half.role, half.symbols)
}

spec fn are_shortest_first(listed: [Piece], cuts: [Cut]) -> Bool {
  every j in 0..cuts.size {
    every i in 0..j {
      size_of(listed, cuts[i].piece) <= size_of(listed, cuts[j].piece)
    }
  }
}

// The cuts all leave the same part on this side.
spec fn is_group(listed: [Piece], cuts: [Cut], side: Side) -> Bool {
  first = cuts.first() else return true
  whole = listed.get(first.piece) else return false
  if not 0 < first.at < whole.symbols.size { return false }

  role = if side == :ending { Role.suffix } else { whole.role }
  text = if side == :ending { whole.symbols[first.at..] } else { whole.symbols[..first.at] }
  are_shortest_first(listed, cuts) and every cut in cuts { leaves(listed, cut, side, role, text) }
}

// Each cut is filed under the part that it leaves, and no piece that's still `waiting` is shorter.
spec fn are_grouped(
  listed: [Piece],
  by_part: Map<(Role, [Symbol]), List<Cut>>,
  side: Side,
  waiting: [PieceId],
) -> Bool {
  every shared, cuts in by_part {
    are_shortest_first(listed, cuts) and every cut in cuts {
      leaves(listed, cut, side, shared.0, shared.1)
        and (waiting.size == 0 or size_of(listed, cut.piece) <= size_of(listed, waiting[0]))
    }
  }
}

spec fn stays_whole(piece: PieceId, cuts: [Cut], halves: Halves) -> Bool {
  not halves.has(piece) and every cut in cuts { cut.piece != piece }
}

// No piece is cut twice, and none that's cut is a half of one of these cuts.
spec fn are_apart(listed: [Piece], cuts: [Cut], halves: Halves) -> Bool {
  (every j in 0..cuts.size {
    every i in 0..j { cuts[i].piece != cuts[j].piece }
  })
    and (every cut in cuts {
      0 < cut.at < size_of(listed, cut.piece) and not halves.has(cut.piece)
    })
    and every cut in cuts {
      every piece in 0..listed.size {
        if is_half(listed, piece, cut, :beginning) or is_half(listed, piece, cut, :ending) {
          stays_whole(piece, cuts, halves)
        }
      }
    }
}

// What `piece` gains from the first of the cuts, whose halves are `made`.
spec fn Search.gain_from_cuts(
  self,
  cuts: [Cut],
  made: [(PieceId, PieceId)],
  piece: PieceId,
) -> Int {
  cut = cuts.get(made.size - 1) else return 0
  (first, second) = made[made.size - 1]
  @gain_from_cuts(cuts, made[..made.size - 1], piece)
    + gain_from_cut(cut.piece, first, second, @counted(cut.piece), piece)
}

proof fn other_cuts_leave_a_piece_alone(
  search: Search,
  cuts: [Cut],
  made: [(PieceId, PieceId)],
  piece: PieceId,
) {
  require made.size <= cuts.size
  require every at, pair in made {
    cuts[at].piece != piece and pair.0 != piece and pair.1 != piece
  }

  claim search.gain_from_cuts(cuts, made, piece) == 0
}

proof fn cuts_go_piece_by_piece(first: [PieceId], second: [PieceId], cuts: [Made]) {
  claim after_cuts(first + second, cuts) == after_cuts(first, cuts) + after_cuts(second, cuts)

  if cuts.size > 0 { cuts_go_piece_by_piece(first, second, cuts[..cuts.size - 1]) }
}

proof fn a_cut_moves_a_words_uses(pieces: [PieceId], cut: Made, piece: PieceId) {
  claim after_cut(pieces, cut).count_of(piece)
    == pieces.count_of(piece)
      + gain_from_cut(cut.key, cut.value.0, cut.value.1, pieces.count_of(cut.key), piece)
}

proof fn a_cut_moves_all_uses(words: [Word], cuts: [Made], cut: Made, piece: PieceId) {
  claim uses_after(words, cuts + [cut], piece)
    == uses_after(words, cuts, piece)
      + gain_from_cut(cut.key, cut.value.0, cut.value.1, uses_after(words, cuts, cut.key), piece)

  if words.last() is some(word) {
    a_cut_moves_all_uses(words[..words.size - 1], cuts, cut, piece)
    a_cut_moves_a_words_uses(after_cuts(word.pieces, cuts), cut, piece)
    prove after_cuts(word.pieces, cuts + [cut]) == after_cut(after_cuts(word.pieces, cuts), cut)
  }
}

proof fn one_more_cut(
  words: [Word],
  before: Halves,
  after: Halves,
  whole: PieceId,
  pair: (PieceId, PieceId),
) {
  require cuts_go_in_any_order(before),
    not before.has(whole),
    not after.has(pair.0),
    not after.has(pair.1)
  require after.entry_list() == before.entry_list() + [Made { key: whole, value: pair }]

  claim cuts_go_in_any_order(after)
  claim every piece: PieceId {
    uses_after(words, after.entry_list(), piece)
      == uses_after(words, before.entry_list(), piece)
        + gain_from_cut(whole, pair.0, pair.1, uses_after(words, before.entry_list(), whole), piece)
  } by {
    a_cut_moves_all_uses(words, before.entry_list(), Made { key: whole, value: pair }, piece)
  }

  cuts_go_piece_by_piece([pair.0], [pair.1], before.entry_list())
}
