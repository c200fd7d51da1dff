// Goes between a poem's bytes and the folded symbols that are split and coded.
import ./capitals
import ./harmony { Harmony }
import ./symbols { Symbol, first_mark }

pub fn fold(poem: [u8], classes: Harmony) -> List<Symbol> {
  fold_symbols(symbols.from_bytes(poem), classes)
}

pub fn unfold(folded: [Symbol], classes: Harmony) -> List<u8> {
  symbols.to_bytes(unfold_symbols(folded, classes))
}

fn fold_symbols(text: [Symbol], classes: Harmony) -> List<Symbol> {
  proved require every symbol in text { symbol < first_mark }

  // Folding loses nothing, whatever the text and the vowel classes are.
  claim unfold_symbols(result, classes) == text

  classes.fold(capitals.fold(text))
}

fn unfold_symbols(folded: [Symbol], classes: Harmony) -> List<Symbol> {
  claim every symbol in result { symbol < first_mark }

  capitals.unfold(classes.unfold(folded))
}
