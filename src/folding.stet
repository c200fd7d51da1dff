// Goes between a poem's bytes and the folded symbols that are split and coded.
import ./capitals { in_small_letters }
import ./harmony { Harmony }
import ./symbols { Symbol, first_mark, unmarked }

pub fn fold(poem: [u8], classes: Harmony) -> List<Symbol> {
  // Folding loses nothing, whatever the bytes and the vowel classes are.
  claim unfolded(result, classes) == poem

  // No vowel that follows harmony is left as it was.
  claim classes.folds(classes.unfolded(result), result)

  fold_symbols(symbols.from_bytes(poem), classes)
}

pub fn unfold(folded: [Symbol], classes: Harmony) -> List<u8> {
  claim result == unfolded(folded, classes)

  symbols.to_bytes(unfold_symbols(folded, classes))
}

fn fold_symbols(text: [Symbol], classes: Harmony) -> List<Symbol> {
  proved require every symbol in text { symbol < first_mark }

  claim unfold_symbols(result, classes) == text

  // Where harmony passes marks, the vowels fold just as they would if the text had no capitals.
  claim if classes.version.harmony_passes_marks {
    classes.folds(in_small_letters(text), unmarked(result))
  } by {
    harmony.marks_are_passed_over(classes, capitals.fold(text), result)
  }

  classes.fold(capitals.fold(text))
}

fn unfold_symbols(folded: [Symbol], classes: Harmony) -> List<Symbol> {
  claim every symbol in result { symbol < first_mark }

  capitals.unfold(classes.unfold(folded))
}

// The poem that a list of folded symbols stands for.
pub spec fn unfolded(folded: [Symbol], classes: Harmony) -> [u8] {
  symbols.bytes_of(capitals.unfolded(classes.unfolded(folded)))
}

// With any newly learned model, endings that differ only by harmony and by their capitals fold to
// the same symbols, apart from the case marks.
pub proof fn endings_fold_alike_in_any_case(classes: Harmony, a: [Symbol], b: [Symbol], size: Int) {
  require classes.version == :v2, 0 <= size <= min(a.size, b.size)
  require every symbol in a { symbol < first_mark }
  require every symbol in b { symbol < first_mark }
  require every at in 0..size {
    classes.are_alike(
      in_small_letters(a),
      a.size - size + at,
      in_small_letters(b),
      b.size - size + at,
    )
  }

  claim unmarked(fold_symbols(a, classes))[a.size - size..]
    == unmarked(fold_symbols(b, classes))[b.size - size..]
}
