// Vowel harmony. Folding replaces each vowel that follows from the one before it with the name of
// its class, so evlerde and kuşlarda become evlArdA and kuşlArdA. A vowel that breaks harmony stays
// as it is, so saatler becomes saAtler.
part proofs/marks

import ./symbols {
  Symbol, ends_word, first_class, first_mark, is_class, last_class, letter_limit, unmarked,
}
import ./versions { Version }

pub type Class = u32 where first_class <= it <= last_class
pub type Vowel = u32 where last_class < it < letter_limit

// After the vowel `previous`, `class` is written as `vowel`.
pub data Rule { class: Class, previous: Vowel, vowel: Vowel }

// The rules are indexed by the vowel that they follow. A symbol with none doesn't affect harmony.
pub type Harmony { pub readonly version: Version, rules_after: List<List<Rule>> }
  claim every previous, rules in @rules_after {
    every rule in rules { rule.previous == previous }
  }

  // A class has only one vowel in each place.
  claim every rules in @rules_after {
    every rule in rules {
      every other in rules { rule.class != other.class or rule == other }
    }
  }

  claim @version.classes_may_overlap or @is_unambiguous()

pub fn Harmony.new(version: Version) -> Harmony { Harmony { version, rules_after: [] } }

// Stands for the previous vowel at the start of a word. It isn't a Vowel, so no rule follows it.
const no_vowel: Symbol = 0

// Returns false if the class already has a vowel in that place, or the rule would make an overlap
// that this version doesn't allow.
pub fn Harmony.add(edit self, rule: Rule) -> Bool {
  claim result
    or (any vowel: Symbol { (old self).writes(rule.class, rule.previous, vowel) })
    or (not @version.classes_may_overlap and (old self).overlaps(rule))
  claim every other: Rule {
    @has(other) == ((old self).has(other) or (result and other == rule))
  }

  if @rules_for(rule.previous).any(other => other.class == rule.class) { return false }
  if not @version.classes_may_overlap and @overlaps(rule) { return false }
  @rules_after.grow_to(rule.previous + 1, [])
  @rules_after[rule.previous].push(rule)
  true
}

// Another class takes the rule's vowel after the same letter.
pub fn Harmony.overlaps(self, rule: Rule) -> Bool {
  @rules_for(rule.previous).any(other => other.class != rule.class and other.vowel == rule.vowel)
}

pub fn Harmony.rules(self) -> List<Rule> { @rules_after.flatten() }

pub fn Harmony.fold(self, text: [Symbol]) -> List<Symbol> {
  proved require every symbol in text { not is_class(symbol) }

  claim @unfolded(result) == text
  claim @folds(text, result)

  var folded = List<Symbol>(), previous = no_vowel
  for at, symbol in text {
    invariant @unfolded(folded) == text[..at] and previous == @last_vowel(folded)
    invariant folded.size == at and previous == @vowel_before(text, at)

    folded.push(@fold_symbol(previous, symbol))
    previous = @vowel_after(previous, symbol)
  }

  folded
}

pub fn Harmony.unfold(self, folded: [Symbol]) -> List<Symbol> {
  claim result == @unfolded(folded)

  var text = List<Symbol>(), previous = no_vowel
  for at, symbol in folded {
    invariant text == @unfolded(folded[..at]) and previous == @last_vowel(folded[..at])

    written = @unfold_symbol(previous, symbol)
    text.push(written)
    previous = @vowel_after(previous, written)
  }

  text
}

fn Harmony.fold_symbol(self, previous: Symbol, symbol: Symbol) -> Symbol {
  claim is_class(symbol) or @unfold_symbol(previous, result) == symbol
  claim @folds_to(previous, symbol, result)

  for rule in @rules_for(previous) {
    if rule.vowel == symbol and @unfold_symbol(previous, rule.class) == symbol { return rule.class }
  }

  symbol
}

fn Harmony.unfold_symbol(self, previous: Symbol, symbol: Symbol) -> Symbol {
  @rules_for(previous).first_where(rule => rule.class == symbol)?.vowel else symbol
}

// The vowel that harmony follows once `symbol` has been written.
fn Harmony.vowel_after(self, previous: Symbol, symbol: Symbol) -> Symbol {
  if symbol >= first_mark and @version.harmony_passes_marks { return previous }
  if ends_word(symbol) { return no_vowel }
  if @rules_for(symbol).is_empty() { previous } else { symbol }
}

fn Harmony.rules_for(self, previous: Symbol) -> [Rule] {
  if previous < @rules_after.size { @rules_after[previous] } else { [] }
}

// The text that a list of letters and classes stands for.
pub spec fn Harmony.unfolded(self, folded: [Symbol]) -> [Symbol] {
  last = folded.last() else return []
  before = folded[..folded.size - 1]
  @unfolded(before) + [@unfold_symbol(@last_vowel(before), last)]
}

spec fn Harmony.last_vowel(self, folded: [Symbol]) -> Symbol {
  last = folded.last() else return no_vowel
  previous = @last_vowel(folded[..folded.size - 1])
  @vowel_after(previous, @unfold_symbol(previous, last))
}

pub spec fn Harmony.has(self, rule: Rule) -> Bool {
  rule.previous < @rules_after.size and @rules_after[rule.previous].has(rule)
}

// Some rule writes `class` as `vowel` after `previous`.
pub spec fn Harmony.writes(self, class: Symbol, previous: Symbol, vowel: Symbol) -> Bool {
  previous < @rules_after.size
    and any rule in @rules_after[previous] { rule.class == class and rule.vowel == vowel }
}

// Each vowel that follows harmony has become its class, and nothing else has changed.
pub spec fn Harmony.folds(self, text: [Symbol], folded: [Symbol]) -> Bool {
  folded.size == text.size
    and every at, symbol in text { @folds_to(@vowel_before(text, at), symbol, folded[at]) }
}

spec fn Harmony.folds_to(self, previous: Symbol, symbol: Symbol, folded: Symbol) -> Bool {
  @writes(folded, previous, symbol)
    or (folded == symbol and every class: Symbol { not @writes(class, previous, symbol) })
}

// The nearest earlier letter of the same word that some rule comes after.
pub spec fn Harmony.vowel_before(self, text: [Symbol], at: Int) -> Symbol {
  symbol = text.get(at - 1) else return no_vowel
  if symbol >= first_mark and @version.harmony_passes_marks { return @vowel_before(text, at - 1) }
  if ends_word(symbol) { return no_vowel }
  if @rules_after.get(symbol) is some([_, ..]) { symbol } else { @vowel_before(text, at - 1) }
}

// No two classes take the same vowel in the same place.
pub spec fn Harmony.is_unambiguous(self) -> Bool {
  every rules in @rules_after {
    every rule in rules {
      every other in rules { rule.vowel != other.vowel or rule == other }
    }
  }
}

// The symbols at a[i] and b[j] are one class, each as harmony writes it there. Or they're the same
// symbol, and harmony writes neither.
pub spec fn Harmony.are_alike(self, a: [Symbol], i: Int, b: [Symbol], j: Int) -> Bool {
  require 0 <= i < a.size, 0 <= j < b.size

  (before_a, before_b) = (@vowel_before(a, i), @vowel_before(b, j))
  (any class: Symbol {
    @writes(class, before_a, a[i]) and @writes(class, before_b, b[j])
  })
    or (a[i] == b[j] and every class: Symbol {
      not @writes(class, before_a, a[i]) and not @writes(class, before_b, b[j])
    })
}

// Endings that differ only by harmony fold to the same symbols, whatever comes before them.
pub proof fn endings_fold_alike(classes: Harmony, a: [Symbol], b: [Symbol], size: Int) {
  require classes.is_unambiguous(), 0 <= size <= min(a.size, b.size)
  require every symbol in a { not is_class(symbol) }
  require every symbol in b { not is_class(symbol) }
  require every at in 0..size {
    classes.are_alike(a, a.size - size + at, b, b.size - size + at)
  }

  claim classes.fold(a)[a.size - size..] == classes.fold(b)[b.size - size..]
}
