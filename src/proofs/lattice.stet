// Why any path through the lattice spells its word.
part of segmenter

spec fn joined_backward(segments: [Segment]) -> [Symbol] {
  last = segments.last() else return []
  last.symbols + joined_backward(segments[..segments.size - 1])
}

// Each step stands for the symbols from its start to the position that lists it.
spec fn has_only_steps(ending_at: [List<Step>], vocabulary: Vocabulary, word: [Symbol]) -> Bool {
  word.size < ending_at.size and every end in 1..=word.size {
    every step in ending_at[end] {
      0 <= step.start < end
        and Segment { piece: step.piece, symbols: word[step.start..end] }.is_codable(vocabulary)
    }
  }
}

// A blank that started before `at`.
spec fn is_open(step: Step, at: Int) -> Bool {
  0 <= step.start < at and 0 <= step.piece and is_blank(step.piece)
}
