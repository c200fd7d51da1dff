// The estimated size of the vocabulary and the text together, which the search tries to lower.
//
// A piece that's in use costs its listing in the vocabulary. If it makes up n of the text's N
// pieces, each use costs log2(N / n) bits. Those add up to N log2 N, less n log2 n for each piece.
import ./vocabulary { PieceId }

// Costs are whole numbers of these units, so that running totals never drift.
pub const units_per_bit = 1024
pub type Cost = Int

// About what a model file takes for each piece, and for each of a piece's symbols.
const listing_bits = 6
const symbol_bits = 3

pub fn listing_cost(size: Int) -> Cost { (listing_bits + symbol_bits * size) * units_per_bit }

// What a piece with this many uses adds to the estimate, apart from its part in N log2 N.
pub fn piece_cost(listing: Cost, uses: Int) -> Cost {
  if uses == 0 { 0 } else { listing - n_log_n(uses) }
}

const small_n_log_n: List<Cost> = List.filled_by(4096, computed_n_log_n)

pub fn n_log_n(n: Int) -> Cost { small_n_log_n.get(n) else computed_n_log_n(n) }

fn computed_n_log_n(n: Int) -> Cost {
  if n == 0 { return 0 }
  units = F64(n) * F64(n).log2() * F64(units_per_bit)
  units.round().to_int() else panic("a count isn't negative, and its text fits in memory")
}

// A piece gains this many uses, or loses some if that's negative.
pub data Change { piece: PieceId, uses: Int }

pub data Entry { listing: Cost, uses: Int, cost: Cost }

pub type Estimate { pub readonly entries: List<Entry>, pub readonly uses: Int, pieces_cost: Cost }
  // The running totals are what a fresh count would give.
  claim every entry in @entries { entry.cost == piece_cost(entry.listing, entry.uses) }
  claim @uses == @entries.sum(entry => entry.uses)
  claim @pieces_cost == @entries.sum(entry => entry.cost)

pub fn Estimate.new() -> Estimate { Estimate { entries: [], uses: 0, pieces_cost: 0 } }

// Makes room for the next piece, which has `size` symbols and no uses yet.
pub fn Estimate.add_piece(edit self, size: Int) {
  claim @total() == (old self).total()
  claim @entries == old @entries + [Entry { listing: listing_cost(size), uses: 0, cost: 0 }]

  @entries.push(Entry { listing: listing_cost(size), uses: 0, cost: 0 })
}

pub fn Estimate.total(self) -> Cost { @pieces_cost + n_log_n(@uses) }

// Makes the changes if together they lower the total, and says whether they did.
pub fn Estimate.apply_if_lower(edit self, changes: [Change]) -> Bool {
  claim if result {
    @is_after(old self, changes) and @total() < (old self).total()
  }

  claim if not result { identical(self, old self) }

  @apply_if_at_most(changes, @total() - 1)
}

// Makes the changes if together they leave a total of at most `limit`, and says whether they did.
pub fn Estimate.apply_if_at_most(edit self, changes: [Change], limit: Cost) -> Bool {
  claim if result { @is_after(old self, changes) and @total() <= limit }
  claim if not result { identical(self, old self) }
  claim result
    or any tried: Estimate { tried.is_after(old self, changes) and tried.total() > limit }

  @apply_all(changes, 1)
  if @total() <= limit { return true }
  @apply_all(changes, -1)
  false
}

pub spec fn Estimate.is_after(self, before: Estimate, changes: [Change]) -> Bool {
  @entries.size == before.entries.size and every piece in 0..@entries.size {
    @entries[piece].uses == before.entries[piece].uses + gained(changes, piece)
      and @entries[piece].listing == before.entries[piece].listing
  }
}

fn Estimate.apply_all(edit self, changes: [Change], sign: Int) {
  claim @entries.size == old @entries.size
  claim every piece in 0..@entries.size {
    @entries[piece].uses == (old @entries)[piece].uses + sign * gained(changes, piece)
      and @entries[piece].listing == (old @entries)[piece].listing
  }

  for at, change in changes {
    invariant every piece in 0..@entries.size {
      @entries[piece].uses == (old @entries)[piece].uses + sign * gained(changes[..at], piece)
        and @entries[piece].listing == (old @entries)[piece].listing
    }

    @apply(Change { piece: change.piece, uses: sign * change.uses })
  }
}

pub fn Estimate.apply(edit self, change: Change) {
  before = @entries[change.piece]
  uses = before.uses + change.uses
  cost = piece_cost(before.listing, uses)
  @entries[change.piece] = Entry { listing: before.listing, uses, cost }
  @uses += change.uses
  @pieces_cost += cost - before.cost
}

pub spec fn gained(changes: [Change], piece: Int) -> Int {
  changes.sum(change => if change.piece == piece { change.uses } else { 0 })
}
