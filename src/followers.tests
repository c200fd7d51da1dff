const roles: List<Role> = [:stem, :stem, :suffix, :suffix]
const edge = 4

test "a suffix that goes with one stem is listed, and is cheap after it" {
  counts = fit(roles, [0, 2, edge, 1, 3, edge].repeat(50))
  expect counts[0].followers.map(follower => follower.piece) == [2]
  expect counts[1].followers.map(follower => follower.piece) == [3]

  fitted = chain.Chain(roles, counts)
  expect fitted.share(0, 2).bits() < 0.2 and fitted.share(1, 2).bits() > 4.0
}

test "nothing is listed for pairs that were seen once" {
  expect fit(roles, [0, 2, edge, 1, 3, edge]).all(counts => counts.followers.is_empty())
  expect fit(roles, []) == List.filled(5, Counts {})
}

test "every use is either listed or left to the base weights" (picks: List<u8>, repeats: u8) {
  text = (picks.map(pick => Int(pick) % 5) + [edge]).repeat(repeats)
  for piece, counts in fit(roles, text) {
    expect counts.fallback + total_count(counts.followers) == text.count(used => used == piece)
  }
}
