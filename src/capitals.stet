// Replaces capitals with small letters and marks, so that Gül, GÜL and gül are one word. The pairs
// are the Turkish ones: I goes with ı, and İ with i.
import ./symbols { Symbol, ends_word, first_mark, is_class, of_char, unmarked }

pub const one_capital: Symbol = first_mark       // The next letter is a capital.
pub const all_capitals: Symbol = first_mark + 1  // The rest of the word is in capitals,
pub const no_capitals: Symbol = first_mark + 2   // unless this comes first.

// What the marks so far say about the next letter.
type Mode = small | one | all

pub fn fold(text: [Symbol]) -> List<Symbol> {
  proved require every symbol in text { symbol < first_mark }

  claim unfolded(result) == text
  claim unmarked(result) == in_small_letters(text)

  // That leaves A to Z free to name the vowel classes.
  claim every symbol in result { not is_class(symbol) }

  var folded = List<Symbol>(), mode = Mode.small
  for at, symbol in text {
    invariant unfolded(folded) == text[..at] and mode == mode_after(folded) and mode != :one

    if mark_before(symbol, text[at + 1..], mode) is some(mark) {
      folded.push(mark)
      mode = mode.after(mark)
    }

    small = to_small(symbol)
    folded.push(small)
    mode = mode.after(small)
  }

  folded
}

pub fn unfold(folded: [Symbol]) -> List<Symbol> {
  claim result == unfolded(folded)
  claim every symbol in result { symbol < first_mark }

  var text = List<Symbol>(), mode = Mode.small
  for at, symbol in folded {
    invariant text == unfolded(folded[..at]) and mode == mode_after(folded[..at])

    if symbol < first_mark {
      text.push(if mode == :small { symbol } else { to_capital(symbol) })
    }

    mode = mode.after(symbol)
  }

  text
}

// A mark inside a word cuts it in two, so one only goes where the case changes.
fn mark_before(symbol: Symbol, rest: [Symbol], mode: Mode) -> Symbol? {
  if mode == :all {
    return if is_small(symbol) { no_capitals } else { none }
  }

  if not is_capital(symbol) { return none }
  if goes_on_in_capitals(rest) { all_capitals } else { one_capital }
}

// Looks past whatever in the word has no case, such as the apostrophe in O'NUN.
fn goes_on_in_capitals(rest: [Symbol]) -> Bool {
  for symbol in rest {
    if is_capital(symbol) { return true }
    if is_small(symbol) or ends_word(symbol) { return false }
  }

  false
}

fn Mode.after(self, symbol: Symbol) -> Mode {
  if symbol == one_capital { return :one }
  if symbol == all_capitals or (self == :all and not ends_word(symbol)) { :all } else { :small }
}

pub fn is_capital(symbol: Symbol) -> Bool { to_small(symbol) != symbol }

fn is_small(symbol: Symbol) -> Bool { to_capital(symbol) != symbol }

// Knows the letters of Turkish and of Latin-1, and leaves any other symbol as it is.
fn to_small(symbol: Symbol) -> Symbol {
  claim result == symbol or to_capital(result) == symbol

  if symbol == of_char('I') { return of_char('ı') }
  if symbol == of_char('İ') { return of_char('i') }
  if symbol == of_char('Ğ') or symbol == of_char('Ş') { return symbol + 1 }
  if symbol is 'A'..='Z' | 'À'..='Ö' | 'Ø'..='Þ' { symbol + 0x20 } else { symbol }
}

fn to_capital(symbol: Symbol) -> Symbol {
  if symbol == of_char('ı') { return of_char('I') }
  if symbol == of_char('i') { return of_char('İ') }
  if symbol == of_char('ğ') or symbol == of_char('ş') { return symbol - 1 }
  if symbol is 'a'..='z' | 'à'..='ö' | 'ø'..='þ' { symbol - 0x20 } else { symbol }
}

pub spec fn in_small_letters(text: [Symbol]) -> [Symbol] { text.map(symbol => to_small(symbol)) }

// The text that a list of small letters and marks stands for.
pub spec fn unfolded(folded: [Symbol]) -> [Symbol] {
  last = folded.last() else return []
  before = folded[..folded.size - 1]
  if last >= first_mark { return unfolded(before) }
  unfolded(before) + [if mode_after(before) == :small { last } else { to_capital(last) }]
}

spec fn mode_after(folded: [Symbol]) -> Mode {
  last = folded.last() else return :small
  mode_after(folded[..folded.size - 1]).after(last)
}
