// Works out a chain's counts from a text. A follower is listed only if it saves more bits than its
// listing takes, which keeps the model small.
import ./chain { Counts, Follower, expects_word, is_in_place }
import ./vocabulary { PieceId, Role }

// About what a model file takes for each follower.
const follower_bits = 10.0

// Listing a follower changes the base weights that the others are judged by, so the choice is made
// several times over.
const rounds = 4

// `text` has the pieces of each poem and then the edge, whose number is `roles.size`.
pub fn fit(roles: [Role], text: [PieceId]) -> List<Counts> {
  seen = count_pairs(text, edge: roles.size)
  var counts = with_followers(seen, seen.map(_ => List<Follower>()))
  for _ in 0..rounds {
    totals = [base_total(roles, counts, false), base_total(roles, counts, true)]
    listed = List.filled_by(seen.size, previous => {
      per_use = F64(counts[previous].fallback) / totals[Int(expects_word(roles, previous))]
      seen[previous].filter_map(
        pair => worth_listing(pair, per_use * base_uses(counts[pair.piece]))
      )
    })

    counts = with_followers(seen, listed)
  }

  counts
}

// For each piece, all that came after it and how often.
fn count_pairs(text: [PieceId], edge: PieceId) -> List<List<Follower>> {
  var pairs = Map<(PieceId, PieceId), Int>(), previous = edge
  for piece in text {
    pairs.increment((previous, piece))
    previous = piece
  }

  var seen = List.filled(edge + 1, List<Follower>())
  for (first, piece), count in pairs { seen[first].push(Follower { piece, count }) }
  for edit row in seen { row.sort_by(follower => follower.piece) }
  seen
}

// `expected` is how many of the pair's uses the base weights account for. One more is left out,
// since a pair that was seen once says little about other poems.
fn worth_listing(pair: Follower, expected: F64) -> Follower? {
  repeats = F64(pair.count - 1)
  count = try (repeats - expected).round().to_int(1, pair.count)
  saved_bits = repeats * (repeats / expected).log2() - (repeats - expected) / F64(2).ln()
  if saved_bits > follower_bits { Follower { piece: pair.piece, count } } else { none }
}

// Lists these followers, and leaves the rest of what was seen to the base weights.
fn with_followers(seen: [List<Follower>], listed: [List<Follower>]) -> List<Counts> {
  var unlisted = List.filled(seen.size, 0)
  for previous, pairs in seen {
    for pair in pairs { unlisted[pair.piece] += pair.count }
    for follower in listed[previous] { unlisted[follower.piece] -= follower.count }
  }

  List.filled_by(seen.size, piece => Counts {
    base: max(unlisted[piece] - 1, 0),
    followers: listed[piece],
    fallback: total_count(seen[piece]) - total_count(listed[piece]),
  })
}

fn total_count(followers: [Follower]) -> Int { followers.sum(follower => Int(follower.count)) }

fn base_total(roles: [Role], counts: [Counts], is_word_due: Bool) -> F64 {
  var total = 0.0
  for piece, own in counts {
    if is_in_place(roles, piece, is_word_due) { total += base_uses(own) }
  }

  total
}

// The chain gives every piece half a use more than its count.
fn base_uses(counts: Counts) -> F64 { F64(counts.base) + 0.5 }
