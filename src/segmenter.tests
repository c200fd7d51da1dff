import ./fixtures { model_of, sample_poems }
import ./folding
import ./vocabulary { is_blank }

fn segments(model: Model, folded: [Symbol]) -> List<(PieceId, List<Symbol>)> {
  Segments(model, folded).map(segment => (segment.piece, segment.symbols.list()))
}

fn plain_bits(model: Model, previous: PieceId, piece: PieceId, text: [Symbol]) -> F64 {
  var bits = model.chain.share(previous, piece).bits()
  if not is_blank(piece) { return bits }

  var context = Context(Role.all[piece])
  for symbol in text {
    bits += model.speller.symbol_bits(context, symbol)
    context = model.speller.after(context, symbol)
  }

  bits + model.speller.end_bits(context)
}

// Tries every way to code the rest of a poem that has one word.
fn fewest_bits(model: Model, previous: PieceId, role: Role, rest: [Symbol]) -> F64 {
  if rest.is_empty() { return plain_bits(model, previous, model.chain.edge(), []) }

  var fewest = F64.infinity()
  for size in 1..=rest.size {
    for choice in [some(role.blank()), model.vocabulary.find(role, rest[..size])] {
      piece = choice else continue
      bits = plain_bits(model, previous, piece, rest[..size])
      fewest = min(fewest, bits + fewest_bits(model, piece, :suffix, rest[size..]))
    }
  }

  fewest
}

test "no other way to code a word is cheaper" {
  model = model_of(sample_poems())
  for word in "o dağlar yollarımız bulutlardan saatlerde zzlarzzdan qwxqwx".words() {
    folded = folding.fold(word, model.harmony)
    var bits = 0.0, previous = model.chain.edge()
    for (piece, text) in segments(model, folded) {
      bits += plain_bits(model, previous, piece, text)
      previous = piece
    }

    bits += plain_bits(model, previous, model.chain.edge(), [])
    expect (bits - fewest_bits(model, model.chain.edge(), :stem, folded)).abs() < 1e-9
  }
}

test "an unfamiliar stem is spelled out, and takes familiar suffixes" {
  model = model_of(sample_poems())
  found = segments(model, folding.fold(each("bulutlardan", "bülüçlerden"), model.harmony))
  expect is_blank(found[0].0)
  expect found.last_items(2).map(((piece, _)) => model.vocabulary.pieces[piece].symbols)
    == [symbols.from_bytes("lAr"), symbols.from_bytes("dAn")]
}
