// Shows people what a model has learned.
import ./folding
import ./model { Model }
import ./segmenter { Segments }
import ./symbols { Symbol }
import ./vocabulary { blank_count, is_blank }

// The poem as the packer sees it, in small letters and vowel classes. A hyphen comes before each
// suffix, and the parts of words that are spelled out are in brackets.
pub fn split_poem(model: Model, poem: [u8]) -> List<u8> {
  var shown = List<u8>()
  folded = folding.fold(poem, model.harmony)
  for segment in Segments(model, folded) {
    role = model.vocabulary.pieces[segment.piece].role
    is_spelled = is_blank(segment.piece) and role != :gap
    if role == :suffix { shown.push('-') }
    if is_spelled { shown.push('[') }
    shown.append(without_marks(segment.symbols))
    if is_spelled { shown.push(']') }
  }

  shown
}

// A line for each stem, and then for each suffix.
pub fn list_pieces(model: Model) -> List<u8> {
  var shown = List<u8>()
  for piece in model.vocabulary.pieces[blank_count..] {
    if piece.role == :gap { continue }
    if piece.role == :suffix { shown.push('-') }
    shown.append(without_marks(piece.symbols))
    shown.push('\n')
  }

  shown
}

fn without_marks(folded: [Symbol]) -> List<u8> {
  symbols.to_bytes(folded.filter(symbol => symbol < symbols.first_mark))
}
