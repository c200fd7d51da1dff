test "any bytes come back" (bytes: List<u8>) { expect to_bytes(from_bytes(bytes)) == bytes }

test "every character is one symbol, and comes back" {
  var text = ""
  for code in 0..0x11_0000 {
    if Char.of(u32(code)) is some(char) { text.push_char(char) }
  }

  symbols = from_bytes(text)
  expect symbols.size == text.char_count()
  expect to_bytes(symbols) == text.bytes
}

test "bytes that aren't UTF-8 are kept one by one" {
  // An overlong slash, a surrogate, and half of a ğ.
  bytes: List<u8> = [0xc0, 0xaf, 0xed, 0xa0, 0x80, 0xc4]
  expect from_bytes(bytes).size == bytes.size
  expect to_bytes(from_bytes(bytes)) == bytes
}

test "letters and what ends a word" {
  expect from_bytes("azAZçğıİöşüâîû").all(is_letter)
  expect from_bytes(" \n,.-09×…“").all(ends_word)
  expect not from_bytes("'’").any(symbol => is_letter(symbol) or ends_word(symbol))
}
