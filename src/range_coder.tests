// The first of two choices has `cut` parts of the total, and the second has the rest.
data Choice { cut: Total, total: Total, is_second: Bool } where cut < total

fn Choice.share(self, is_second: Bool) -> Share {
  (start, end) = if is_second { (@cut, @total) } else { (0, @cut) }
  Share { start, end, total: @total }
}

fn check_round_trip(choices: [Choice]) -> List<u8> {
  var encoder = Encoder()
  for choice in choices { encoder.put(choice.share(choice.is_second)) }
  bytes = encoder.finish()

  var decoder = Decoder(bytes)
  for choice in choices {
    found = decoder.get(choice.total, point => {
      (Int(point >= choice.cut), choice.share(point >= choice.cut))
    })

    expect found == Int(choice.is_second)
  }

  decoder.finish()
  bytes
}

test "any choices come back" (choices: List<Choice>) { _ = check_round_trip(choices) }

test "equally likely bytes are written as they are" {
  var encoder = Encoder()
  for byte in [7, 0, 255] { encoder.put_uniform(byte, 256) }
  expect encoder.finish() == [7, 0, 255]
}

test "a carry passes through a run of full bytes" {
  // The first two leave a narrow interval around one half, and the last takes its top.
  choices = [
    Choice { cut: max_total / 2 - 1, total: max_total, is_second: true },
    Choice { cut: 4, total: max_total, is_second: false },
    Choice { cut: 3, total: 4, is_second: true },
  ]

  expect check_round_trip(choices).starts_with([0x80, 0, 0, 0, 0])
}

test "the output is within two bytes of the ideal size" {
  choices = List.filled_by(20_000, i => Choice { cut: 9, total: 10, is_second: i % 10 == 0 })
  ideal_bits = choices.sum(choice => choice.share(choice.is_second).bits())
  expect (F64(check_round_trip(choices).size) - ideal_bits / 8.0).abs() < 2.0
}

test "the table of logarithms is close to the real ones" (weight: Total, total: Total) {
  expect (bits_for(weight, total) - (F64(total) / F64(weight)).log2()).abs() < 0.002
}

test "too few bytes and too many are refused" {
  expect Decoder([]) fails Malformed {}
  expect Decoder([1, 2]).finish() fails Malformed {}

  var decoder = Decoder("a")
  expect decoder.get_uniform(1 << 16) fails Malformed {}
}
