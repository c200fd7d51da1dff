// Searches for the splits of a set of words that give the lowest estimated size.
//
// Every word starts whole. Three kinds of move then propose splits, going by rough costs, and
// `Estimate.apply_if_lower` decides which are kept. A later move can take away what an earlier
// split saved, so at the end each split has to show that it still pays.
part joins, shared_parts, proofs/splits, proofs/uses, proofs/cuts

import ./estimate { Change, Cost, Estimate, gained, listing_cost, n_log_n, piece_cost }
import ./symbols { Symbol }
import ./tokens { max_token_size }
import ./vocabulary { Piece, PieceId, Role, Vocabulary, role_at }

// The search ends with the first round that saves no more than one part in this many.
const convergence = 2000

pub data Word { symbols: List<Symbol>, count: Int, pieces: List<PieceId> }

pub type Search {
  pub readonly vocabulary: Vocabulary,  // This also has pieces that were tried and aren't in use.
  pub readonly estimate: Estimate,
  pub readonly words: List<Word>,
}
  // Each piece is charged for its own listing.
  claim @estimate.entries.size == @vocabulary.pieces.size
  claim every number, piece in @vocabulary.pieces {
    @estimate.entries.get(number)?.listing == listing_cost(piece.symbols.size)
  }

  // Each word's pieces add up to it.
  claim every word in @words { spells(@vocabulary.pieces, word.pieces, word.symbols) }

  claim every method { are_same_words(old @words, @words) }

  // A move keeps just the splits that it weighed, and only if they lower the estimate. The two
  // exceptions are steps within a move.
  claim every method except [intern, try_cuts] { @counts_match() and improves(old self, self) }

// `counts` says how often each word appears. `words` has them in the same order.
pub fn Search.new(counts: Map<List<Symbol>, Int>) -> Search {
  claim result.counts_match()
  claim result.words.size == counts.size
  claim every at, word in result.words {
    word.symbols == counts.key_at(at)
      and word.count == counts.value_at(at)
      and word.pieces.size == 1
  }

  var blanks = Estimate()
  for added in 0..vocabulary.blank_count {
    invariant blanks.entries.size == added
    invariant every entry in blanks.entries { entry.uses == 0 and entry.listing == listing_cost(0) }

    blanks.add_piece(0)
  }

  var search = Search { vocabulary: Vocabulary(), estimate: blanks, words: [] }
  for word, count in counts {
    invariant search.counts_match()

    piece = search.intern(:stem, word)
    search.estimate.apply(Change { piece, uses: count })
    search.words.push(Word { symbols: word, count, pieces: [piece] })
  }

  search
}

pub fn Search.run(edit self) {
  proved require @counts_match()

  // Every split that's kept lowers the estimate, given how all the other words end up.
  claim every at in 0..@words.size { @is_settled(at) }

  loop {
    invariant @counts_match() and improves(old self, self) and are_same_words(old @words, @words)

    before = @estimate.total()
    for word in 0..@words.size { @resplit(word) }

    @split_shared(:ending)
    @split_shared(:beginning)
    @join_neighbors()
    if before - @estimate.total() <= before / convergence { break }
  }

  @undo_unpaid_splits()
}

// The estimate counts each piece as often as the words' splits use it.
spec fn Search.counts_match(self) -> Bool {
  every piece: PieceId { @counted(piece) == uses_in(@words, piece) }
}

spec fn Search.counted(self, piece: PieceId) -> Int { @estimate.entries.get(piece)?.uses else 0 }

spec fn uses_in(words: [Word], piece: PieceId) -> Int {
  words.sum(word => word.count * word.pieces.count_of(piece))
}

// Only their splits may differ, so the estimate can't fall by losing a word.
spec fn are_same_words(before: [Word], after: [Word]) -> Bool {
  after.size == before.size and every at, word in after {
    word.symbols == before[at].symbols and word.count == before[at].count
  }
}

// The estimate hasn't risen, and no word has a new split unless it has fallen.
spec fn improves(before: Search, after: Search) -> Bool {
  after.estimate.total() < before.estimate.total()
    or (after.estimate.total() == before.estimate.total()
      and every at, word in after.words { word.pieces.size == 1 or before.words.get(at) == word })
}

// The word is one piece, or the estimate would be higher if it were and no other word changed.
spec fn Search.is_settled(self, at: Int) -> Bool {
  require 0 <= at < @words.size

  @words[at].pieces.size == 1 or any whole: PieceId {
    @vocabulary.names(whole, :stem, @words[at].symbols) and any other: Estimate {
      @is_estimate_for(other, @words.with_item_at(at, Word { ..@words[at], pieces: [whole] }))
        and other.total() > @estimate.total()
    }
  }
}

// `other` has the same listings as the search's own estimate, and counts the pieces of `words`.
spec fn Search.is_estimate_for(self, other: Estimate, words: [Word]) -> Bool {
  other.entries.size == @estimate.entries.size and every piece, entry in other.entries {
    entry.listing == @estimate.entries[piece].listing and entry.uses == uses_in(words, piece)
  }
}

// Tries the cheapest split of one word, given how all the others are split.
fn Search.resplit(edit self, index: Int) {
  proved require @counts_match()

  word = @words[index]
  starts = @cheapest_starts(word)
  var pieces = List<PieceId>(), end = word.symbols.size
  while end > 0 {
    invariant 0 <= end <= word.symbols.size
      and spells(@vocabulary.pieces, pieces, word.symbols[end..])
    invariant @counts_match()

    start = starts[end]
    piece = @intern(role_at(start), word.symbols[start..end])
    prove spells(@vocabulary.pieces, pieces, word.symbols[end..])
    proof spellings_join(@vocabulary.pieces, [piece], pieces)
    pieces.insert(0, piece)
    end = start
  }

  if pieces == word.pieces { return }

  if @estimate.apply_if_lower(word.changes_to(pieces)) { @words[index].pieces = pieces }
}

// Undoing one split can make another a loss, so this goes on until none is.
fn Search.undo_unpaid_splits(edit self) {
  proved require @counts_match()

  claim every at in 0..@words.size { @is_settled(at) }

  loop {
    invariant @counts_match() and improves(old self, self) and are_same_words(old @words, @words)

    var has_changed = false
    for index in 0..@words.size {
      invariant has_changed or every at in 0..index { @is_settled(at) }

      if @undo_if_unpaid(index) { has_changed = true }
    }

    if not has_changed { return }
  }
}

// Makes a split word whole again unless that raises the estimate, and says whether it did.
fn Search.undo_if_unpaid(edit self, index: Int) -> Bool {
  proved require @counts_match() and 0 <= index < @words.size

  claim result or (identical(self, old self) and @is_settled(index))

  word = @words[index]
  if word.pieces.size == 1 { return false }

  whole = @vocabulary.find(:stem, word.symbols) else panic("every word starts as a stem")
  is_undone = @estimate.apply_if_at_most(word.changes_to([whole]), @estimate.total())
  if is_undone { @words[index].pieces = [whole] }
  is_undone
}

// How the pieces' uses change if the word is split into these instead.
fn Word.changes_to(self, pieces: [PieceId]) -> List<Change> {
  claim every piece: PieceId {
    gained(result, piece) == @count * pieces.count_of(piece) - @count * @pieces.count_of(piece)
  } by {
    each_use_is_counted(@pieces, -@count, piece)
    each_use_is_counted(pieces, @count, piece)
  }

  @pieces.map(piece => Change { piece, uses: -@count })
    + pieces.map(piece => Change { piece, uses: @count })
}

// For each prefix of the word, finds where the last piece of its cheapest split starts.
fn Search.cheapest_starts(self, word: Word) -> [Int; max_token_size + 1] {
  var costs = [Int.max_value(); max_token_size + 1], starts = [0; max_token_size + 1]
  costs[0] = 0
  growth = @growth(word.count)
  for start in 0..word.symbols.size {
    rest = word.symbols[start..]

    // How often other words use the piece of each size that starts here.
    var other_uses = [0; max_token_size + 1]
    @vocabulary.each_prefix(role_at(start), rest, (piece, size) => {
      other_uses[size] = @uses(piece) - word.count * word.pieces.count(own => own == piece)
    })

    for size in 1..=rest.size {
      cost = costs[start] + growth + added_cost(size, other_uses[size], word.count)
      if cost < costs[start + size] {
        costs[start + size] = cost
        starts[start + size] = start
      }
    }
  }

  starts
}

// What `more` uses add to the cost of a piece with `size` symbols, which has `uses` already.
fn added_cost(size: Int, uses: Int, more: Int) -> Cost {
  piece_cost(listing_cost(size), uses + more) - piece_cost(listing_cost(size), uses)
}

// What it costs to make the text longer by `more` pieces, whichever they are.
fn Search.growth(self, more: Int) -> Cost {
  n_log_n(@estimate.uses + more) - n_log_n(@estimate.uses)
}

pub fn Search.uses(self, piece: PieceId) -> Int { @estimate.entries[piece].uses }

fn Search.intern(edit self, role: Role, text: [Symbol]) -> PieceId {
  claim @words == old @words and @estimate.total() == (old @estimate).total()
  claim every piece: PieceId { @counted(piece) == (old self).counted(piece) }
  claim @vocabulary.names(result, role, text)
    and (old @vocabulary.pieces).is_prefix_of(@vocabulary.pieces)

  piece = @vocabulary.intern(role, text)
  if piece == @estimate.entries.size { @estimate.add_piece(text.size) }
  piece
}
