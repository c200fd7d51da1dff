const ev = 0
const evler = 1
const ler = 2

// The text is "ev" and "evler", each this many times.
fn whole_words(uses: Int) -> Estimate {
  var estimate = Estimate()
  for size in [2, 5, 3] { estimate.add_piece(size) }
  for piece in [ev, evler] { estimate.apply(Change { piece, uses }) }
  estimate
}

fn split_evler(uses: Int) -> List<Change> {
  [Change { piece: evler, uses: -uses }, Change { piece: ev, uses }, Change { piece: ler, uses }]
}

test "the estimate, worked by hand" {
  // Each of the 8 uses takes one bit, and the unused piece takes nothing.
  expect whole_words(4).total() == listing_cost(2) + listing_cost(5) + 8 * units_per_bit
}

test "a rare word is worth splitting" {
  var estimate = whole_words(1)
  expect estimate.apply_if_lower(split_evler(1))
  expect estimate.entries.map(entry => entry.uses) == [2, 0, 1]
}

test "a common word is cheaper whole" {
  var estimate = whole_words(5000)
  expect not estimate.apply_if_lower(split_evler(5000))
  expect estimate == whole_words(5000)
}

test "a tie isn't kept" {
  var estimate = whole_words(1)
  expect not estimate.apply_if_lower(split_evler(0))
}
