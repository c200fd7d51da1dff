// Chooses the pieces that code a poem in the fewest bits. Any stretch of a word may be spelled out,
// so an unfamiliar stem can still take familiar suffixes.
part proofs/lattice

import ./model { Model }
import ./speller { Context }
import ./symbols { Symbol }
import ./tokens { Token, max_token_size }
import ./vocabulary { PieceId, Role, Vocabulary, is_blank, role_at }

// A stretch of the poem. It's spelled out if its piece is a blank.
pub data Segment { piece: PieceId, symbols: [Symbol] }

// A reader with this vocabulary can get the segment's symbols back.
pub spec fn Segment.is_codable(self, vocabulary: Vocabulary) -> Bool {
  0 <= @piece < vocabulary.pieces.size
    and 1 <= @symbols.size <= max_token_size
    and (is_blank(@piece) or vocabulary.pieces[@piece].symbols == @symbols)
}

pub spec fn joined(segments: [Segment]) -> [Symbol] {
  segments.flat_map(segment => segment.symbols)
}

// Yields a poem's segments in turn, working out one token's at a time.
pub type Segments {
  pub readonly model: read Model,
  tokens: List<Token>,
  at: Int = 0,
  pending: List<Segment> = [],  // what's left of the token before `at`, last first
  previous: PieceId,
  lattice: Lattice = Lattice {},
}
  claim 0 <= @at <= @tokens.size and 0 <= @previous <= @model.vocabulary.pieces.size
  claim every token in @tokens { 1 <= token.symbols.size <= max_token_size }
  claim every segment in @pending { segment.is_codable(@model.vocabulary) }

// The symbols that the segments still to come stand for.
pub spec fn Segments.rest(self) -> [Symbol] {
  joined_backward(@pending) + tokens.joined(@tokens[@at..])
}

pub fn Segments.new(model: read Model, folded: [Symbol]) -> Segments {
  claim result.rest() == folded and identical(result.model, model)

  Segments { model, tokens: tokens.split(folded), previous: model.chain.edge() }
}

pub Segments is Iterator {
  fn next(edit self) -> Segment? {
    claim never panics
    claim terminates

    // The segments add up to the poem.
    claim if result is some(segment) {
      (old self).rest() == segment.symbols + @rest() and segment.is_codable(@model.vocabulary)
    } else {
      (old self).rest().size == 0 and @rest().size == 0
    }

    claim identical(@model, old @model)

    if @pending.is_empty() and @tokens.get(@at) is some(token) {
      @at += 1
      if token.is_word {
        @lattice.fill(@model, @previous, token.symbols)
        @pending =
          @lattice.cheapest_path(@model, token.symbols, first_piece(@model, @tokens.get(@at)))
      } else {
        @pending.push(Segment { piece: gap_piece(@model, token.symbols), symbols: token.symbols })
      }
    }

    segment = try @pending.pop()
    @previous = segment.piece
    segment
  }
}

fn gap_piece(model: Model, gap: [Symbol]) -> PieceId {
  model.vocabulary.find(:gap, gap) else Role.gap.blank()
}

// The piece that comes after a word. It's only a guess where a long run goes on in another word.
fn first_piece(model: Model, next: Token?) -> PieceId {
  token = next else return model.chain.edge()
  if token.is_word { Role.stem.blank() } else { gap_piece(model, token.symbols) }
}

// A piece that starts `start` symbols into the word, and the bits of the cheapest path that ends
// with it. `before` is that path's previous step, among those that end at `start`.
data Step { piece: PieceId, start: Int, before: Int, bits: F64 }

// A blank whose spelling hasn't ended yet.
data Spelling { step: Step, context: Context }

// The steps that end at each position in a word. Its lists are reused from word to word.
type Lattice { ending_at: List<List<Step>> = [], spellings: List<Spelling> = [] }

fn Lattice.fill(edit self, model: Model, previous: PieceId, word: [Symbol]) {
  proved require word.size <= max_token_size and 0 <= previous <= model.chain.edge()

  claim never panics
  claim has_only_steps(@ending_at, model.vocabulary, word) and reaches(@ending_at, word.size)

  @ending_at.grow_to(word.size + 1, [])
  for edit steps in @ending_at[..word.size + 1] { steps.clear() }
  @ending_at[0].push(Step { piece: previous, start: 0, before: 0, bits: 0.0 })
  @spellings.clear()

  for at, symbol in word {
    invariant has_only_steps(@ending_at, model.vocabulary, word)
    invariant reaches(@ending_at, at)
      and every open in @spellings { is_open(open.step, at, @ending_at) }

    role = role_at(at)
    model.vocabulary.each_prefix(role, word[at..], (piece, size) => {
      invariant reaches(@ending_at, at)
        and every open in @spellings { is_open(open.step, at, @ending_at) }
      invariant has_only_steps(@ending_at, model.vocabulary, word)

      step = @cheapest_step(model, at, piece)
      @ending_at[at + size].push(step)
    })

    blank = @cheapest_step(model, at, role.blank())
    @spellings.push(Spelling { step: blank, context: Context(role) })
    @spell(model, symbol)
    for ended, open in @spellings {
      invariant reaches(@ending_at, at + Int(ended > 0))
        and every other in @spellings { is_open(other.step, at + 1, @ending_at) }
      invariant has_only_steps(@ending_at, model.vocabulary, word)

      bits = open.step.bits + model.speller.end_bits(open.context)
      @ending_at[at + 1].push(Step { ..open.step, bits })
    }
  }
}

// Adds a symbol to each open spelling.
fn Lattice.spell(edit self, model: Model, symbol: Symbol) {
  for edit open in @spellings {
    open.step.bits += model.speller.symbol_bits(open.context, symbol)
    open.context = model.speller.after(open.context, symbol)
  }

  // The first is the stem. Once two suffixes have the same context, the dearer can't catch up.
  if @spellings is [_, older, newer, ..] and older.context == newer.context {
    _ = @spellings.remove(if older.step.bits <= newer.step.bits { 2 } else { 1 })
  }
}

fn Lattice.cheapest_step(self, model: Model, start: Int, piece: PieceId) -> Step {
  proved require 0 <= start < @ending_at.size and 0 <= piece <= model.chain.edge()
  proved require every step in @ending_at[start] { 0 <= step.piece <= model.chain.edge() }

  claim never panics
  claim result.piece == piece and result.start == start
  claim 0 <= result.before < max(@ending_at[start].size, 1)

  var best = Step { piece, start, before: 0, bits: F64.infinity() }
  for before, step in @ending_at[start] {
    if step.bits >= best.bits { continue }
    bits = step.bits + model.chain.share(step.piece, piece).bits()
    if bits < best.bits { best = Step { piece, start, before, bits } }
  }

  best
}

// The last segment comes first.
fn Lattice.cheapest_path(self, model: Model, word: [Symbol], next: PieceId) -> List<Segment> {
  from word
  proved require has_only_steps(@ending_at, model.vocabulary, word)
  proved require reaches(@ending_at, word.size) and 0 <= next <= model.chain.edge()

  claim never panics
  claim terminates
  claim joined_backward(result) == word
  claim every segment in result { segment.is_codable(model.vocabulary) }

  var path = List<Segment>(), step = @cheapest_step(model, word.size, next)
  while step.start > 0 {
    // The path so far spells the end of the word.
    invariant is_linked(step, word.size + 1, @ending_at)
      and joined_backward(path) == word[step.start..]

    end = step.start
    step = @ending_at[end][step.before]
    path.push(Segment { piece: step.piece, symbols: word[step.start..end] })
  }

  path
}
