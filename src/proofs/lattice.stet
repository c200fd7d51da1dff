// Why any path through the lattice spells its word.
part of segmenter

spec fn joined_backward(segments: [Segment]) -> [Symbol] {
  last = segments.last() else return []
  last.symbols + joined_backward(segments[..segments.size - 1])
}

// Each step stands for the symbols from its start to the position that lists it.
spec fn has_only_steps(ending_at: [List<Step>], vocabulary: Vocabulary, word: [Symbol]) -> Bool {
  word.size < ending_at.size
    and (every step in ending_at[0] { 0 <= step.piece <= vocabulary.pieces.size })
    and every end in 1..=word.size {
      every step in ending_at[end] {
        is_linked(step, end, ending_at)
          and Segment { piece: step.piece, symbols: word[step.start..end] }.is_codable(vocabulary)
      }
    }
}

// The step starts before `end`, and the one before it is in the lattice.
spec fn is_linked(step: Step, end: Int, ending_at: [List<Step>]) -> Bool {
  0 <= step.start < end <= ending_at.size and 0 <= step.before < ending_at[step.start].size
}

// A blank that started before `at`.
spec fn is_open(step: Step, at: Int, ending_at: [List<Step>]) -> Bool {
  is_linked(step, at, ending_at) and 0 <= step.piece and is_blank(step.piece)
}

// Some step ends at each position, up to `last`.
spec fn reaches(ending_at: [List<Step>], last: Int) -> Bool {
  last < ending_at.size and every end in 0..=last { ending_at[end].size > 0 }
}
