// The move that cuts the same ending, or the same beginning, off many pieces at once. It finds the
// suffixes and stems whose listing no single word could pay for.
part of search

type Side = beginning | ending

// A piece, and how many of its symbols come before the cut.
data Cut { piece: PieceId, at: Int }

// The pieces that have been cut in two, with their halves.
type Halves = Map<PieceId, (PieceId, PieceId)>

fn Search.split_shared(edit self, side: Side) {
  claim improves(old self, self)

  var halves = Halves()
  for cuts in @cuts_by_shared_part(side) {
    invariant @words == old @words and @estimate.total() <= (old @estimate).total()
    invariant halves.is_empty() or @estimate.total() < (old @estimate).total()
    invariant are_halves(halves, @vocabulary.pieces)

    @try_cuts(@promising(cuts, side, halves), edit halves)
  }

  if halves.is_empty() { return }
  for edit word in @words { replace_by_halves(edit word.pieces, halves) }
}

// Groups the possible cuts by the part that they leave on this side. The groups that share the most
// symbols come first, and each has its shortest pieces first.
fn Search.cuts_by_shared_part(self, side: Side) -> List<List<Cut>> {
  var in_use = List.filled_by(@vocabulary.pieces.size, piece => piece)
  in_use.retain(piece => @uses(piece) > 0)
  in_use.sort_by_int(piece => @size(piece))

  var by_part = Map<(Role, [Symbol]), List<Cut>>()
  for piece in in_use {
    for at in 1..@size(piece) {
      cut = Cut { piece, at }
      by_part.get_or_insert(@half(cut, side), []).push(cut)
    }
  }

  var groups = by_part.filter_map((_, cuts) => if cuts.size > 1 { some(cuts) } else { none })
  groups.sort_by_int(cuts => -(cuts.size - 1) * @half(cuts[0], side).1.size)
  groups
}

// Picks the cuts of a group that look as if they'd pay. The words are only updated at the end of
// the move, so until then a piece that's been cut mustn't gain new uses as another's half.
fn Search.promising(self, cuts: [Cut], side: Side, halves: Halves) -> List<Cut> {
  (shared_role, shared) = @half(cuts[0], side)
  shared_piece = @vocabulary.find(shared_role, shared)
  if shared_piece is some(piece) and halves.has(piece) { return [] }

  moved = cuts.sum(cut => @uses(cut.piece))
  if moved == 0 { return [] }
  cost_per_use =
    (@growth(moved) + added_cost(shared.size, @uses_if_known(shared_piece), moved)) / moved

  var chosen = Map<PieceId, Cut>()
  for cut in cuts {
    (role, rest) = @half(cut, if side == :ending { :beginning } else { :ending })
    rest_piece = @vocabulary.find(role, rest)
    if rest_piece is some(piece) and (halves.has(piece) or chosen.has(piece)) { continue }

    whole = @estimate.entries[cut.piece]
    cost = cost_per_use * whole.uses + added_cost(rest.size, @uses_if_known(rest_piece), whole.uses)
    if cost < whole.cost { chosen[cut.piece] = cut }
  }

  chosen.values()
}

// Makes all of the cuts, or none.
fn Search.try_cuts(edit self, cuts: [Cut], edit halves: Halves) {
  proved require are_halves(halves, @vocabulary.pieces)

  claim are_halves(halves, @vocabulary.pieces)
  claim @words == old @words
  claim @estimate.total() < (old @estimate).total()
    or (@estimate.total() == (old @estimate).total() and identical(halves, old halves))

  var changes = List<Change>(), made = List<(PieceId, PieceId)>()
  for at, cut in cuts {
    invariant are_halves(halves, @vocabulary.pieces) and made.size == at
    invariant every done in 0..at {
      is_join(@vocabulary.pieces, cuts[done].piece, made[done].0, made[done].1)
    }

    whole = @vocabulary.pieces[cut.piece]
    first = @intern(whole.role, whole.symbols[..cut.at])
    second = @intern(:suffix, whole.symbols[cut.at..])
    uses = @uses(cut.piece)
    changes.push(Change { piece: cut.piece, uses: -uses })
    changes.extend([Change { piece: first, uses }, Change { piece: second, uses }])
    made.push((first, second))
  }

  if not @estimate.apply_if_lower(changes) { return }
  for at, cut in cuts { halves[cut.piece] = made[at] }
}

// A half may have been cut again.
fn replace_by_halves(edit pieces: List<PieceId>, halves: Halves) {
  claim every listed: List<Piece> {
    if are_halves(halves, listed) and are_listed(listed, old pieces) {
      spells(listed, pieces, spelling(listed, old pieces))
    }
  }

  var at = 0
  while at < pieces.size {
    invariant every listed: List<Piece> {
      if are_halves(halves, listed) and are_listed(listed, old pieces) {
        spells(listed, pieces, spelling(listed, old pieces))
      }
    }

    if halves.get(pieces[at]) is some((first, second)) {
      pieces[at] = first
      pieces.insert(at + 1, second)
    } else {
      at += 1
    }
  }
}

fn Search.half(self, cut: Cut, side: Side) -> (Role, [Symbol]) {
  whole = @vocabulary.pieces[cut.piece]
  match side {
    :beginning => (whole.role, whole.symbols[..cut.at])
    :ending => (:suffix, whole.symbols[cut.at..])
  }
}

fn Search.size(self, piece: PieceId) -> Int { @vocabulary.pieces[piece].symbols.size }

fn Search.uses_if_known(self, piece: PieceId?) -> Int { piece.map(known => @uses(known)) else 0 }
