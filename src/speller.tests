import ./symbols { from_bytes }

fn speller_of(words: Str) -> Speller {
  pieces = words.words().map(word => Piece { role: :stem, symbols: from_bytes(word) })
  var speller = Speller(choose_alphabet(pieces))
  for piece in pieces { speller.learn(piece) }
  speller
}

type Spelling = List<Symbol> where 1 <= it.size <= max_token_size

test "anything can be spelled, whatever was learned" (role: Role, text: Spelling, is_new: Bool) {
  speller = speller_of(if is_new { "" } else { "gül gün güz" })
  var encoder = Encoder()
  speller.put(edit encoder, role, text)
  speller.put(edit encoder, role, text, known: text.size / 2)
  bytes = encoder.finish()

  var decoder = Decoder(bytes)
  expect speller.get(edit decoder, role) == text
  expect speller.get(edit decoder, role, known: text[..text.size / 2]) == text
  decoder.finish()
}

test "the slots' shares cover the total, with no overlap" {
  speller = speller_of("gül gün güz göz")
  mix = speller.mix(speller.context_after(:stem, from_bytes(each("", "g", "gü", "xü", "xx"))))
  var end = 0
  for slot in 0..slot_count {
    share = mix.share(slot)
    expect share.start == end
    expect mix.find(share.start) == (slot, share) and mix.find(share.end - 1) == (slot, share)
    end = share.end
  }

  expect end == mix.total
}

test "a letter is cheaper after the letters that it has followed" {
  speller = speller_of("gül gün güz göz")
  letter = symbols.of_char('l')
  expect speller.symbol_bits(speller.context_after(:stem, from_bytes("gü")), letter)
    < speller.symbol_bits(speller.context_after(:stem, from_bytes("gö")), letter)
}

test "the alphabet keeps the commonest symbols" {
  text = List.filled_by(70, at => Symbol(at)) + [69]
  alphabet = choose_alphabet([Piece { role: :gap, symbols: text }])
  expect alphabet.size == max_alphabet_size and alphabet.has(69)
}

test "an empty piece is refused" {
  var encoder = Encoder()
  speller_of("").put(edit encoder, :stem, [])
  bytes = encoder.finish()
  var decoder = Decoder(bytes)
  expect speller_of("").get(edit decoder, :stem) fails Malformed {}
}

test "a piece of more than 80 symbols is refused" {
  speller = speller_of("gül")
  letter = symbols.of_char('l')
  var encoder = Encoder(), context = Context(:stem)
  for _ in 0..81 {
    speller.put_next(edit encoder, context, letter)
    context = speller.after(context, letter)
  }

  speller.put_next(edit encoder, context, none)
  bytes = encoder.finish()
  var decoder = Decoder(bytes)
  expect speller.get(edit decoder, :stem) fails Malformed {}
}
