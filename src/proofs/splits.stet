// Why each word's pieces add up to it, whichever moves are made.
part of search

spec fn are_listed(listed: [Piece], pieces: [PieceId]) -> Bool {
  every piece in pieces { 0 <= piece < listed.size }
}

spec fn spelling(listed: [Piece], pieces: [PieceId]) -> [Symbol] {
  pieces.flat_map(piece => listed.get(piece)?.symbols else [])
}

spec fn spells(listed: [Piece], pieces: [PieceId], text: [Symbol]) -> Bool {
  are_listed(listed, pieces) and spelling(listed, pieces) == text
}

spec fn is_join(listed: [Piece], whole: PieceId, first: PieceId, second: PieceId) -> Bool {
  0 <= whole < listed.size
    and 0 <= first < listed.size
    and 0 <= second < listed.size
    and listed[whole].symbols == listed[first].symbols + listed[second].symbols
}

spec fn are_halves(halves: Halves, listed: [Piece]) -> Bool {
  every whole, pair in halves { is_join(listed, whole, pair.0, pair.1) }
}

spec fn after_join(pieces: [PieceId], pair: Pair, joined: PieceId) -> [PieceId] {
  last = pieces.last() else return []
  before = after_join(pieces[..pieces.size - 1], pair, joined)
  if last == pair.second and before.last() == pair.first {
    before[..before.size - 1] + [joined]
  } else {
    before + [last]
  }
}

proof fn new_pieces_change_no_spelling(listed: [Piece], longer: [Piece], pieces: [PieceId]) {
  about spelling(listed, pieces), spelling(longer, pieces)

  claim if listed.is_prefix_of(longer) and are_listed(listed, pieces) {
    spelling(longer, pieces) == spelling(listed, pieces)
  }
}

proof fn spellings_join(listed: [Piece], first: [PieceId], second: [PieceId]) {
  claim spelling(listed, first + second) == spelling(listed, first) + spelling(listed, second)
}

proof fn joining_keeps_the_spelling(
  listed: [Piece],
  pieces: [PieceId],
  pair: Pair,
  joined: PieceId,
) {
  require are_listed(listed, pieces), is_join(listed, joined, pair.first, pair.second)

  claim spells(listed, after_join(pieces, pair, joined), spelling(listed, pieces))

  if pieces.size > 0 {
    joining_keeps_the_spelling(listed, pieces[..pieces.size - 1], pair, joined)
  }
}
