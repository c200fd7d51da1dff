import ./symbols { from_bytes, to_bytes }

fn shown(text: Str) -> List<Text> {
  folded = from_bytes(text)
  split(folded).map(token => to_bytes(token.symbols).utf8_lossy())
}

test "words and gaps take turns" {
  expect shown("gel,\r\n gör") == ["gel", ",\r\n ", "gör"]
  expect shown("'van'dA' 3") == ["'", "van'dA", "' 3"]
  expect shown("") == []
}

test "a long run is cut up" {
  expect shown(each("a", " ").repeat(161)).map(token => token.size) == [80, 80, 1]
}

test "the tokens are the whole text, in order" (folded: List<Symbol>) {
  expect split(folded).flat_map(token => token.symbols.list()) == folded
}
