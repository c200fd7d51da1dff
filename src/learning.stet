// Learns a model from sample poems.
import ./chain { Chain }
import ./estimate { Cost }
import ./folding
import ./followers
import ./harmony { Harmony }
import ./model { Model }
import ./search { Search }
import ./speller { Speller, choose_alphabet }
import ./symbols { Symbol }
import ./tokens
import ./vocabulary { Piece, PieceId, Vocabulary, blank_count }

pub type Samples {
  harmony: Harmony,
  words: Map<List<Symbol>, Int>,  // how often each appears
  gaps: Map<List<Symbol>, Int>,
  text: List<Item>,
}

// A word or a gap by its position in the map, or the end of a poem.
type Item = word(Int) | gap(Int) | edge

// The estimates are for the words alone, before and after the search.
pub data Learned { model: Model, whole_estimate: Cost, split_estimate: Cost }

pub fn Samples.new(take harmony: Harmony) -> Samples {
  Samples { harmony, words: Map(), gaps: Map(), text: [] }
}

pub fn Samples.add(edit self, poem: [u8]) {
  folded = folding.fold(poem, @harmony)
  for token in tokens.split(folded) {
    if token.is_word {
      @text.push(:word(tally(edit @words, token.symbols)))
    } else {
      @text.push(:gap(tally(edit @gaps, token.symbols)))
    }
  }

  @text.push(:edge)
}

// Counts a token, and returns its position in the map.
fn tally(edit counts: Map<List<Symbol>, Int>, token: [Symbol]) -> Int {
  position = counts.position_or_insert(token, 0)
  counts.value_at(position) += 1
  position
}

pub fn Samples.learn(self) -> Learned {
  var splits = Search(@words)
  whole_estimate = splits.estimate.total()
  splits.run()
  Learned { model: @model_for(splits), whole_estimate, split_estimate: splits.estimate.total() }
}

fn Samples.model_for(self, splits: Search) -> Model {
  kept = @pieces_in_use(splits)
  var letters = Speller(choose_alphabet(kept.pieces))
  for piece in kept.pieces[blank_count..] { letters.learn(piece) }

  var text = @text_in_pieces(splits, kept)
  blank_single_uses(edit text, kept)
  roles = kept.pieces.map(piece => piece.role)
  counts = followers.fit(roles, text)
  Model {
    harmony: @harmony,
    vocabulary: kept,
    speller: letters,
    chain: Chain(roles, counts),
    counts,
  }
}

fn Samples.pieces_in_use(self, splits: Search) -> Vocabulary {
  var pieces = @gaps.map((gap, _) => Piece { role: :gap, symbols: gap })
  for number, piece in splits.vocabulary.pieces {
    if splits.uses(number) > 0 { pieces.push(piece) }
  }

  pieces.sort_by(piece => (Int(piece.role), piece.symbols[..]))
  var kept = Vocabulary()
  for piece in pieces { _ = kept.intern(piece.role, piece.symbols) }
  kept
}

fn Samples.text_in_pieces(self, splits: Search, kept: Vocabulary) -> List<PieceId> {
  renumbered = splits.vocabulary.pieces.map(piece => {
    if piece.symbols.is_empty() { none } else { kept.find(piece.role, piece.symbols) }
  })

  gaps = @gaps.map((gap, _) => kept.find(:gap, gap) else panic("every gap is kept"))
  var text = List<PieceId>()
  for item in @text {
    match item {
      :word(word) => for piece in splits.words[word].pieces {
        text.push(renumbered[piece] else panic("a word's pieces are in use"))
      }
      :gap(gap) => text.push(gaps[gap])
      :edge => text.push(kept.pieces.size)
    }
  }

  text
}

// A piece that's used once would have been unfamiliar without that poem. Counting it as a blank
// teaches the chain how often other poems will spell something out, and what comes next if they do.
fn blank_single_uses(edit text: [PieceId], kept: Vocabulary) {
  var uses = List.filled(kept.pieces.size + 1, 0)
  for piece in text { uses[piece] += 1 }
  for edit piece in text {
    if uses[piece] == 1 and kept.pieces.get(piece) is some(rare) { piece = rare.role.blank() }
  }
}
