// Vowel harmony. Folding replaces each vowel that follows from the one before it with the name of
// its class, so evlerde and kuşlarda become evlArdA and kuşlArdA. A vowel that breaks harmony stays
// as it is, so saatler becomes saAtler.
import ./symbols { Symbol, ends_word, letter_limit }

// A class is named by a capital from A to Z, which no text has once its capitals are folded.
pub type Class = u32 where 0x41 <= it <= 0x5a
pub type Vowel = u32 where 0x5a < it < letter_limit

// After the vowel `previous`, `class` is written as `vowel`.
pub data Rule { class: Class, previous: Vowel, vowel: Vowel }

// The rules are indexed by the vowel that they follow. A symbol with none doesn't affect harmony.
pub type Harmony { rules_after: List<List<Rule>> }

pub fn Harmony.new() -> Harmony { Harmony { rules_after: [] } }

// Stands for the previous vowel at the start of a word. It isn't a Vowel, so no rule follows it.
const no_vowel: Symbol = 0

// Returns false if the class already has a vowel in that place.
pub fn Harmony.add(edit self, rule: Rule) -> Bool {
  if @rules_for(rule.previous).any(other => other.class == rule.class) { return false }
  @rules_after.grow_to(rule.previous + 1, [])
  @rules_after[rule.previous].push(rule)
  true
}

pub fn Harmony.rules(self) -> List<Rule> { @rules_after.flatten() }

pub fn Harmony.fold(self, text: [Symbol]) -> List<Symbol> {
  proved require every symbol in text { symbol is not 0x41..=0x5a }

  claim @unfolded(result) == text

  var folded = List<Symbol>(), previous = no_vowel
  for at, symbol in text {
    invariant @unfolded(folded) == text[..at] and previous == @last_vowel(folded)

    folded.push(@fold_symbol(previous, symbol))
    previous = @vowel_after(previous, symbol)
  }

  folded
}

pub fn Harmony.unfold(self, folded: [Symbol]) -> List<Symbol> {
  claim result == @unfolded(folded)

  var text = List<Symbol>(), previous = no_vowel
  for at, symbol in folded {
    invariant text == @unfolded(folded[..at]) and previous == @last_vowel(folded[..at])

    written = @unfold_symbol(previous, symbol)
    text.push(written)
    previous = @vowel_after(previous, written)
  }

  text
}

fn Harmony.fold_symbol(self, previous: Symbol, symbol: Symbol) -> Symbol {
  claim symbol is 0x41..=0x5a or @unfold_symbol(previous, result) == symbol

  for rule in @rules_for(previous) {
    if rule.vowel == symbol and @unfold_symbol(previous, rule.class) == symbol { return rule.class }
  }

  symbol
}

fn Harmony.unfold_symbol(self, previous: Symbol, symbol: Symbol) -> Symbol {
  @rules_for(previous).first_where(rule => rule.class == symbol)?.vowel else symbol
}

// The vowel that harmony follows once `symbol` has been written.
fn Harmony.vowel_after(self, previous: Symbol, symbol: Symbol) -> Symbol {
  if ends_word(symbol) { return no_vowel }
  if @rules_for(symbol).is_empty() { previous } else { symbol }
}

fn Harmony.rules_for(self, previous: Symbol) -> [Rule] {
  if previous < @rules_after.size { @rules_after[previous] } else { [] }
}

// The text that a list of letters and classes stands for.
pub spec fn Harmony.unfolded(self, folded: [Symbol]) -> [Symbol] {
  last = folded.last() else return []
  before = folded[..folded.size - 1]
  @unfolded(before) + [@unfold_symbol(@last_vowel(before), last)]
}

spec fn Harmony.last_vowel(self, folded: [Symbol]) -> Symbol {
  last = folded.last() else return no_vowel
  previous = @last_vowel(folded[..folded.size - 1])
  @vowel_after(previous, @unfold_symbol(previous, last))
}
