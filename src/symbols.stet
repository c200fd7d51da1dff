// A poem as a list of symbols, which is the form that everything else works on.

// A symbol is a Unicode character, a byte that isn't part of valid UTF-8, or a case mark.
pub type Symbol = u32 where it < symbol_count

const first_stray_byte = 0x11_0000
pub const first_mark = first_stray_byte + 256
pub const symbol_count = first_mark + 3

// The alphabets end here, and punctuation and signs begin.
pub const letter_limit = 0x2000

// A vowel class is named by a capital from A to Z, which no text has once its capitals are folded.
pub const first_class = 0x41
pub const last_class = 0x5a

pub fn from_bytes(bytes: [u8]) -> List<Symbol> {
  claim bytes_of(result) == bytes
  claim every symbol in result { symbol < first_mark }

  var symbols = List<Symbol>(), at = 0
  while at < bytes.size {
    invariant 0 <= at <= bytes.size and bytes_of(symbols) == bytes[..at]

    if bytes.decode_char(at) is some((char, size)) {
      prove symbol_bytes(of_char(char)) == bytes[at..at + size] by { cases size }
      symbols.push(of_char(char))
      at += size
    } else {
      symbols.push(first_stray_byte + u32(bytes[at]))
      at += 1
    }
  }

  symbols
}

pub fn to_bytes(symbols: [Symbol]) -> List<u8> {
  proved require every symbol in symbols { symbol < first_mark }

  claim result == bytes_of(symbols)

  var bytes = List<u8>()
  for symbol in symbols {
    if symbol < 0x80 {
      bytes.push(u8(symbol))
    } else if symbol < 0x800 {
      bytes.extend([u8(0xc0 + (symbol >> 6)), continuation(symbol)])
    } else if symbol < 0x1_0000 {
      bytes.extend([u8(0xe0 + (symbol >> 12)), continuation(symbol >> 6), continuation(symbol)])
    } else if symbol < first_stray_byte {
      bytes.extend([u8(0xf0 + (symbol >> 18)), continuation(symbol >> 12)])
      bytes.extend([continuation(symbol >> 6), continuation(symbol)])
    } else {
      bytes.push(u8(symbol - first_stray_byte))
    }
  }

  bytes
}

fn continuation(bits: u32) -> u8 { u8(0x80 + bits % 64) }

// The bytes that a list of symbols stands for.
pub spec fn bytes_of(symbols: [Symbol]) -> [u8] { symbols.flat_map(symbol => symbol_bytes(symbol)) }

spec fn symbol_bytes(symbol: Symbol) -> [u8] {
  if symbol < first_stray_byte { return utf8_of(symbol) }
  if symbol < first_mark { [u8(symbol - first_stray_byte)] } else { [] }
}

pub spec fn unmarked(symbols: [Symbol]) -> [Symbol] {
  symbols.filter(symbol => symbol < first_mark)
}

pub spec fn is_class(symbol: Symbol) -> Bool { first_class <= symbol <= last_class }

pub fn of_char(char: Char) -> Symbol { u32(Int(char)) }

// This is part of the packed format, so it goes by fixed ranges. Unicode's own tables change from
// one version to the next.
pub fn is_letter(symbol: Symbol) -> Bool {
  if symbol < 0x80 { return u8(symbol).is_letter() }
  0xc0 <= symbol < letter_limit and symbol != of_char('×') and symbol != of_char('÷')
}

pub fn is_apostrophe(symbol: Symbol) -> Bool { symbol == of_char('\'') or symbol == of_char('’') }

// Harmony and capitals carry on past an apostrophe, as in İzmir'de.
pub fn ends_word(symbol: Symbol) -> Bool { not is_letter(symbol) and not is_apostrophe(symbol) }
