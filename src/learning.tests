import ./fixtures { model_of, sample_poems, samples_of }
import ./symbols { from_bytes }

test "real poems teach real suffixes, each in one form" {
  learned = samples_of(sample_poems()).learn()
  expect learned.split_estimate < learned.whole_estimate

  pieces = learned.model.vocabulary
  for suffix in "lAr Im In IndA dAn dI".words() {
    expect pieces.find(:suffix, from_bytes(suffix)) is not none
  }

  for form in "lar ler ım im um üm dan den".words() {
    expect pieces.find(:suffix, from_bytes(form)) is none
  }
}

test "the vocabulary has just the pieces in use, in order" {
  expect model_of(["yapraklar yaprak", "çiçekler, çiçek"]).vocabulary.pieces[blank_count..] == [
    Piece { role: :stem, symbols: from_bytes("yaprAk") },
    Piece { role: :stem, symbols: from_bytes("çiçAk") },
    Piece { role: :suffix, symbols: from_bytes("lAr") },
    Piece { role: :gap, symbols: from_bytes(" ") },
    Piece { role: :gap, symbols: from_bytes(", ") },
  ]
}

test "endings after names in capitals are learned as one piece" {
  pieces = model_of(["İZMİR'de VAN'da"]).vocabulary.pieces[blank_count..]
  expect pieces.filter(piece => piece.role != :gap).map(piece => piece.symbols)
    == [from_bytes("dA"), from_bytes("izmIr"), from_bytes("van")]
}

test "an empty poem teaches only the blanks" {
  expect model_of([""]).vocabulary.pieces.size == blank_count
}
