// Goes between a poem's bytes and the folded symbols that are split and coded.
import ./capitals
import ./harmony { Harmony }
import ./symbols { Symbol, first_mark }

pub fn fold(poem: [u8], classes: Harmony) -> List<Symbol> {
  // Folding loses nothing, whatever the bytes and the vowel classes are.
  claim unfolded(result, classes) == poem

  // No vowel that follows harmony is left as it was.
  claim classes.folds(classes.unfolded(result), result)

  fold_symbols(symbols.from_bytes(poem), classes)
}

pub fn unfold(folded: [Symbol], classes: Harmony) -> List<u8> {
  claim result == unfolded(folded, classes)

  symbols.to_bytes(unfold_symbols(folded, classes))
}

fn fold_symbols(text: [Symbol], classes: Harmony) -> List<Symbol> {
  proved require every symbol in text { symbol < first_mark }

  claim unfold_symbols(result, classes) == text

  classes.fold(capitals.fold(text))
}

fn unfold_symbols(folded: [Symbol], classes: Harmony) -> List<Symbol> {
  claim every symbol in result { symbol < first_mark }

  capitals.unfold(classes.unfold(folded))
}

// The poem that a list of folded symbols stands for.
pub spec fn unfolded(folded: [Symbol], classes: Harmony) -> [u8] {
  symbols.bytes_of(capitals.unfolded(classes.unfolded(folded)))
}
