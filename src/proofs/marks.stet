// Why case marks make no difference to harmony, in a version where it passes them.
part of harmony

// Taking the marks out of a text and out of its folding leaves a text and its folding.
pub proof fn marks_are_passed_over(classes: Harmony, text: [Symbol], folded: [Symbol]) {
  require classes.version.harmony_passes_marks, classes.folds(text, folded)

  claim classes.folds(unmarked(text), unmarked(folded))
  claim classes.vowel_before(text, text.size)
    == classes.vowel_before(unmarked(text), unmarked(text).size)

  if text.size > 0 {
    before = text[..text.size - 1]
    prove every at in 0..=before.size {
      classes.vowel_before(before, at) == classes.vowel_before(text, at)
    }

    marks_are_passed_over(classes, before, folded[..before.size])
    prove every at in 0..=unmarked(before).size {
      classes.vowel_before(unmarked(before), at) == classes.vowel_before(unmarked(text), at)
    }
  }
}
