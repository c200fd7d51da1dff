// Chooses the pieces that code a poem in the fewest bits. Any stretch of a word may be spelled out,
// so an unfamiliar stem can still take familiar suffixes.
import ./model { Model }
import ./speller { Context }
import ./symbols { Symbol }
import ./tokens { Token }
import ./vocabulary { PieceId, Role, role_at }

// A stretch of the poem. It's spelled out if its piece is a blank.
pub data Segment { piece: PieceId, symbols: [Symbol] }

// Calls `visit` with each segment in turn.
pub fn each_segment(model: Model, folded: [Symbol], visit: fn(Segment)) {
  var lattice = Lattice {}, previous = model.chain.edge()
  all_tokens = tokens.split(folded)
  for at, token in all_tokens {
    if not token.is_word {
      previous = gap_piece(model, token.symbols)
      visit(Segment { piece: previous, symbols: token.symbols })
      continue
    }

    lattice.fill(model, previous, token.symbols)
    next = first_piece(model, all_tokens.get(at + 1))
    for segment in lattice.cheapest_path(model, token.symbols, next) {
      previous = segment.piece
      visit(segment)
    }
  }
}

fn gap_piece(model: Model, gap: [Symbol]) -> PieceId {
  model.vocabulary.find(:gap, gap) else Role.gap.blank()
}

// The piece that comes after a word. It's only a guess where a long run goes on in another word.
fn first_piece(model: Model, next: Token?) -> PieceId {
  token = next else return model.chain.edge()
  if token.is_word { Role.stem.blank() } else { gap_piece(model, token.symbols) }
}

// A piece that starts `start` symbols into the word, and the bits of the cheapest path that ends
// with it. `before` is that path's previous step, among those that end at `start`.
data Step { piece: PieceId, start: Int, before: Int, bits: F64 }

// A blank whose spelling hasn't ended yet.
data Spelling { step: Step, context: Context }

// The steps that end at each position in a word. Its lists are reused from word to word.
type Lattice { ending_at: List<List<Step>> = [], spellings: List<Spelling> = [] }

fn Lattice.fill(edit self, model: Model, previous: PieceId, word: [Symbol]) {
  @ending_at.grow_to(word.size + 1, [])
  for edit steps in @ending_at[..word.size + 1] { steps.clear() }
  @ending_at[0].push(Step { piece: previous, start: 0, before: 0, bits: 0.0 })
  @spellings.clear()

  for at, symbol in word {
    role = role_at(at)
    model.vocabulary.each_prefix(role, word[at..], (piece, size) => {
      step = @cheapest_step(model, at, piece)
      @ending_at[at + size].push(step)
    })

    blank = @cheapest_step(model, at, role.blank())
    @spellings.push(Spelling { step: blank, context: Context(role) })
    @spell(model, symbol)
    for open in @spellings {
      bits = open.step.bits + model.speller.end_bits(open.context)
      @ending_at[at + 1].push(Step { ..open.step, bits })
    }
  }
}

// Adds a symbol to each open spelling.
fn Lattice.spell(edit self, model: Model, symbol: Symbol) {
  for edit open in @spellings {
    open.step.bits += model.speller.symbol_bits(open.context, symbol)
    open.context = model.speller.after(open.context, symbol)
  }

  // The first is the stem. Once two suffixes have the same context, the dearer can't catch up.
  if @spellings is [_, older, newer, ..] and older.context == newer.context {
    _ = @spellings.remove(if older.step.bits <= newer.step.bits { 2 } else { 1 })
  }
}

fn Lattice.cheapest_step(self, model: Model, start: Int, piece: PieceId) -> Step {
  var best = Step { piece, start, before: 0, bits: F64.infinity() }
  for before, step in @ending_at[start] {
    if step.bits >= best.bits { continue }
    bits = step.bits + model.chain.share(step.piece, piece).bits()
    if bits < best.bits { best = Step { piece, start, before, bits } }
  }

  best
}

fn Lattice.cheapest_path(self, model: Model, word: [Symbol], next: PieceId) -> List<Segment> {
  var path = List<Segment>(), step = @cheapest_step(model, word.size, next)
  while step.start > 0 {
    end = step.start
    step = @ending_at[end][step.before]
    path.push(Segment { piece: step.piece, symbols: word[step.start..end] })
  }

  path.reverse()
  path
}
