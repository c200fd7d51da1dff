// The versions of the format. Both are laid out alike, and they differ only in their harmony. A
// model keeps the version that it was learned in, and so does each poem that's packed with it.

// - `magic` is what a model file starts with.
// - Where `classes_may_overlap`, two classes can take the same vowel after the same letter.
// - Where `harmony_passes_marks`, a change of case makes no difference to which vowels fold.
//   Elsewhere, a case mark ends the word as far as harmony goes.
pub table Version | magic: Str | classes_may_overlap: Bool | harmony_passes_marks: Bool {
  v1              | "SLV1"     | true                      | false
  v2              | "SLV2"     | false                     | true
}

// Harmony's code and its claims both go by these columns, so a slip in one would change them alike.
claim every version: Version { version.classes_may_overlap == (version == :v1) }
claim every version: Version { version.harmony_passes_marks == (version != :v1) }
