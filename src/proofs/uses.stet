// Why the changes that a move weighs are the ones that it makes.
part of search

proof fn each_use_is_counted(pieces: [PieceId], uses: Int, piece: PieceId) {
  claim gained(pieces.map(each => Change { piece: each, uses }), piece)
    == uses * pieces.count_of(piece)
}

// What `piece` gains if this many uses of `whole` are cut into `first` and `second`.
spec fn gain_from_cut(
  whole: PieceId,
  first: PieceId,
  second: PieceId,
  uses: Int,
  piece: PieceId,
) -> Int {
  (if piece == first { uses } else { 0 })
    + (if piece == second { uses } else { 0 })
    - (if piece == whole { uses } else { 0 })
}

// A join undoes a cut.
spec fn gain_from_join(pair: Pair, joined: PieceId, uses: Int, piece: PieceId) -> Int {
  gain_from_cut(joined, pair.first, pair.second, -uses, piece)
}

spec fn rises(numbers: [Int]) -> Bool {
  every j in 0..numbers.size {
    every i in 0..j { numbers[i] < numbers[j] }
  }
}

// How many uses of the pair a join takes from this word.
spec fn Word.joins(self, pair: Pair, joined: PieceId) -> Int {
  @count * (@pieces.size - after_join(@pieces, pair, joined).size)
}

spec fn joins_in(words: [Word], users: [Int], pair: Pair, joined: PieceId) -> Int {
  users.sum(index => if words.get(index) is some(word) { word.joins(pair, joined) } else { 0 })
}

proof fn each_join_saves_a_piece(pieces: [PieceId], pair: Pair, joined: PieceId, piece: PieceId) {
  spec after = after_join(pieces, pair, joined)
  claim after.count_of(piece)
    == pieces.count_of(piece) + gain_from_join(pair, joined, pieces.size - after.size, piece)

  if pieces.size > 0 {
    each_join_saves_a_piece(pieces[..pieces.size - 1], pair, joined, piece)
  }
}

proof fn joining_moves_uses(word: Word, pair: Pair, joined: PieceId, piece: PieceId) {
  claim word.count * after_join(word.pieces, pair, joined).count_of(piece)
    == word.count * word.pieces.count_of(piece)
      + gain_from_join(pair, joined, word.joins(pair, joined), piece)

  each_join_saves_a_piece(word.pieces, pair, joined, piece)
}
