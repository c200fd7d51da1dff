// Cuts a folded poem into words, and the gaps between them. A gap holds the spaces, punctuation and
// line breaks, and the case mark of the word after it.
import ./symbols { Symbol, is_apostrophe, is_letter }

// A longer run becomes several tokens, so that no input makes the search for splits slow.
pub const max_token_size = 80

pub data Token { is_word: Bool, symbols: [Symbol] }

pub fn split(folded: [Symbol]) -> List<Token> {
  claim joined(result) == folded
  claim every token in result { 1 <= token.symbols.size <= max_token_size }

  var tokens = List<Token>(), rest = folded
  while not rest.is_empty() {
    token = first_token(rest.first_items(max_token_size))
    tokens.push(token)
    rest = rest[token.symbols.size..]
  }

  tokens
}

fn first_token(text: [Symbol]) -> Token {
  require not text.is_empty()

  claim not result.symbols.is_empty() and text.starts_with(result.symbols)

  is_word = is_letter(text[0])
  var size = 1
  while size < text.size and continues(is_word, text[size], text.get(size + 1)) { size += 1 }
  Token { is_word, symbols: text[..size] }
}

// An apostrophe belongs to a word if it's between letters. Otherwise it's a quotation mark.
fn continues(is_word: Bool, symbol: Symbol, next: Symbol?) -> Bool {
  if not is_word { return not is_letter(symbol) }
  is_letter(symbol) or (is_apostrophe(symbol) and next is some(letter) and is_letter(letter))
}

pub spec fn joined(tokens: [Token]) -> [Symbol] { tokens.flat_map(token => token.symbols) }
