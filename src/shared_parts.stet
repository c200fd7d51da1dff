// The move that cuts the same ending, or the same beginning, off many pieces at once. It finds the
// suffixes and stems whose listing no single word could pay for.
part of search

type Side = beginning | ending

fn Side.other(self) -> Side {
  if self == :ending { :beginning } else { :ending }
}

// A piece, and how many of its symbols come before the cut.
data Cut { piece: PieceId, at: Int }

// The pieces that have been cut in two, with their halves.
type Halves = Map<PieceId, (PieceId, PieceId)>

fn Search.split_shared(edit self, side: Side) {
  proved require @counts_match()

  var halves = Halves()
  for cuts in @cuts_by_shared_part(side) {
    invariant @words == old @words and @estimate.total() <= (old @estimate).total()
    invariant halves.is_empty() or @estimate.total() < (old @estimate).total()
    invariant @counts_match_after(halves)
      and (old @vocabulary.pieces).is_prefix_of(@vocabulary.pieces)

    @try_cuts(@promising(cuts, side, halves), edit halves)
  }

  if halves.is_empty() { return }
  for done, edit word in @words {
    invariant are_same_words(old @words, @words) and @words[done..] == (old @words)[done..]
    invariant every piece: PieceId {
      uses_in(@words[..done], piece) == uses_after((old @words)[..done], halves.entry_list(), piece)
    }

    replace_by_halves(edit word.pieces, halves)
  }
}

// Groups the possible cuts by the part that they leave on this side. The groups that share the most
// symbols come first, and each has its shortest pieces first.
fn Search.cuts_by_shared_part(self, side: Side) -> List<List<Cut>> {
  claim every cuts in result { is_group(@vocabulary.pieces, cuts, side) }

  var in_use = List.filled_by(@vocabulary.pieces.size, piece => piece)
  in_use.retain(piece => @uses(piece) > 0)
  in_use.sort_by_int(piece => @size(piece))

  var by_part = Map<(Role, [Symbol]), List<Cut>>()
  for done, piece in in_use {
    for at in 1..@size(piece) {
      invariant are_grouped(@vocabulary.pieces, by_part, side, in_use[done..])

      cut = Cut { piece, at }
      by_part.get_or_insert(@half(cut, side), []).push(cut)
    }
  }

  var groups = by_part.filter_map((_, cuts) => if cuts.size > 1 { some(cuts) } else { none })
  groups.sort_by_int(cuts => -(cuts.size - 1) * @half(cuts[0], side).1.size)
  groups
}

// Picks the cuts of a group that look as if they'd pay. The words are only updated at the end of
// the move, so until then a piece that's been cut mustn't gain new uses as another's half.
fn Search.promising(self, cuts: [Cut], side: Side, halves: Halves) -> List<Cut> {
  proved require is_group(@vocabulary.pieces, cuts, side)

  claim are_apart(@vocabulary.pieces, result, halves)

  (shared_role, shared) = @half(cuts[0], side)
  shared_piece = @vocabulary.find(shared_role, shared)
  if shared_piece is some(piece) and halves.has(piece) { return [] }

  moved = cuts.sum(cut => @uses(cut.piece))
  if moved == 0 { return [] }
  cost_per_use =
    (@growth(moved) + added_cost(shared.size, @uses_if_known(shared_piece), moved)) / moved

  var chosen = Map<PieceId, Cut>()
  for at, cut in cuts {
    invariant every piece, earlier in chosen {
      piece == earlier.piece and cuts[..at].has(earlier) and not halves.has(piece)
    }

    invariant every _, earlier in chosen {
      every piece in 0..@vocabulary.pieces.size {
        if is_half(@vocabulary.pieces, piece, earlier, side.other()) {
          not halves.has(piece) and not chosen.has(piece)
        }
      }
    }

    if halves.has(cut.piece) { continue }

    (role, rest) = @half(cut, side.other())
    rest_piece = @vocabulary.find(role, rest)
    if rest_piece is some(piece) and (halves.has(piece) or chosen.has(piece)) { continue }

    whole = @estimate.entries[cut.piece]
    cost = cost_per_use * whole.uses + added_cost(rest.size, @uses_if_known(rest_piece), whole.uses)
    if cost < whole.cost { chosen[cut.piece] = cut }
  }

  chosen.values()
}

// Makes all of the cuts, or none.
fn Search.try_cuts(edit self, cuts: [Cut], edit halves: Halves) {
  proved require are_halves(halves, @vocabulary.pieces)
  proved require @counts_match_after(halves) and are_apart(@vocabulary.pieces, cuts, halves)

  claim are_halves(halves, @vocabulary.pieces)
  claim @counts_match_after(halves) and (old @vocabulary.pieces).is_prefix_of(@vocabulary.pieces)
  claim @words == old @words
  claim @estimate.total() < (old @estimate).total()
    or (@estimate.total() == (old @estimate).total() and identical(halves, old halves))

  var changes = List<Change>(), made = List<(PieceId, PieceId)>()
  for at, cut in cuts {
    invariant are_halves(halves, @vocabulary.pieces) and made.size == at
    invariant (old @vocabulary.pieces).is_prefix_of(@vocabulary.pieces)
    invariant every piece: PieceId { @counted(piece) == (old self).counted(piece) }
    invariant every piece: PieceId {
      gained(changes, piece) == (old self).gain_from_cuts(cuts, made, piece)
    }

    invariant every pair in made {
      stays_whole(pair.0, cuts, halves) and stays_whole(pair.1, cuts, halves)
    }

    invariant every done in 0..at {
      is_join(@vocabulary.pieces, cuts[done].piece, made[done].0, made[done].1)
    }

    whole = @vocabulary.pieces[cut.piece]
    first = @intern(whole.role, whole.symbols[..cut.at])
    second = @intern(:suffix, whole.symbols[cut.at..])
    uses = @uses(cut.piece)
    changes.push(Change { piece: cut.piece, uses: -uses })
    changes.extend([Change { piece: first, uses }, Change { piece: second, uses }])
    made.push((first, second))
  }

  if not @estimate.apply_if_lower(changes) { return }
  for at, cut in cuts {
    invariant are_halves(halves, @vocabulary.pieces) and cuts_go_in_any_order(halves)
    invariant every later in at..cuts.size { not halves.has(cuts[later].piece) }
    invariant every pair in made { not halves.has(pair.0) and not halves.has(pair.1) }
    invariant every piece: PieceId {
      uses_after(@words, halves.entry_list(), piece)
        == (old self).counted(piece) + (old self).gain_from_cuts(cuts, made[..at], piece)
    }

    spec before = halves
    halves[cut.piece] = made[at]
    proof other_cuts_leave_a_piece_alone(old self, cuts, made[..at], cut.piece)
    proof one_more_cut(@words, before, halves, cut.piece, made[at])
  }
}

// A half may have been cut again.
fn replace_by_halves(edit pieces: List<PieceId>, halves: Halves) {
  proved require cuts_go_in_any_order(halves)

  claim pieces == after_cuts(old pieces, halves.entry_list())
  claim every listed: List<Piece> {
    if are_halves(halves, listed) and are_listed(listed, old pieces) {
      spells(listed, pieces, spelling(listed, old pieces))
    }
  }

  var at = 0
  while at < pieces.size {
    invariant 0 <= at <= pieces.size
    invariant pieces[..at] + after_cuts(pieces[at..], halves.entry_list())
      == after_cuts(old pieces, halves.entry_list())
    invariant every listed: List<Piece> {
      if are_halves(halves, listed) and are_listed(listed, old pieces) {
        spells(listed, pieces, spelling(listed, old pieces))
      }
    }

    proof cuts_go_piece_by_piece([pieces[at]], pieces[at + 1..], halves.entry_list())
    if halves.get(pieces[at]) is some((first, second)) {
      proof cuts_go_piece_by_piece([first, second], pieces[at + 1..], halves.entry_list())
      pieces[at] = first
      pieces.insert(at + 1, second)
    } else {
      at += 1
    }
  }
}

fn Search.half(self, cut: Cut, side: Side) -> (Role, [Symbol]) {
  whole = @vocabulary.pieces[cut.piece]
  match side {
    :beginning => (whole.role, whole.symbols[..cut.at])
    :ending => (:suffix, whole.symbols[cut.at..])
  }
}

fn Search.size(self, piece: PieceId) -> Int { @vocabulary.pieces[piece].symbols.size }

fn Search.uses_if_known(self, piece: PieceId?) -> Int { piece.map(known => @uses(known)) else 0 }
