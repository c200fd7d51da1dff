fn encoded(numbers: [Number]) -> List<u8> {
  var encoder = Encoder(), series = Series()
  for number in numbers { series.put(edit encoder, number) }
  encoder.finish()
}

test "any numbers come back" (drawn: List<Number>) {
  numbers = drawn + [0, 15, 16, 31, 32, (1 << 48) - 1]
  bytes = encoded(numbers)
  var decoder = Decoder(bytes), series = Series()
  for number in numbers { expect series.get(edit decoder) == number }
  decoder.finish()
}

test "a number that keeps coming costs almost nothing" {
  expect encoded(List.filled(1000, Number(3))).size < 8
}
