// With only two letters, pieces often start with one another.
data Sample { role: Role, letters: List<Bool> } where letters.size > 0

fn Sample.piece(self) -> Piece {
  Piece { role: @role, symbols: @letters.map(is_last => Symbol(Int(is_last) * (symbol_count - 1))) }
}

test "the trie agrees with a search of a plain list" (added: List<Sample>, wanted: Sample) {
  var vocabulary = Vocabulary(), plain = copy vocabulary.pieces
  for sample in added {
    piece = sample.piece()
    plain.push_unique(piece)
    expect vocabulary.intern(piece.role, piece.symbols) == plain.find(piece)
  }

  text = wanted.piece()
  expect vocabulary.pieces == plain
  expect vocabulary.find(text.role, text.symbols) == plain.find(text)

  var found = List<(PieceId, Int)>(), expected = List<(PieceId, Int)>()
  vocabulary.each_prefix(text.role, text.symbols, (piece, size) => found.push((piece, size)))
  for size in 1..=text.symbols.size {
    prefix = Piece { role: text.role, symbols: text.symbols[..size] }
    if plain.find(prefix) is some(piece) { expected.push((piece, size)) }
  }

  expect found == expected
}
