import random

test "shared friends are counted right, whether or not they're popular" (seed: Int) {
  // Ten of the accounts have from a few friends to nearly everyone, and one is just popular.
  size = 2 * popular_from
  var rng = random.new(seed), sets = List.filled(size, Set<u32>())
  for one in 0..10 {
    wanted = if one == 9 { popular_from } else { rng.below(size - 50) }
    while sets[one].size < wanted {
      other = rng.below(size)
      if other == one { continue }
      sets[one].add(u32(other))
      sets[other].add(u32(one))
    }
  }

  friends = sets.map(set => set.keys())
  var circles = Circles.of(friends)
  for account in 0..20 {
    others = List.filled_by(rng.below(10), _ => u32(rng.below(20)))
    expect circles.count_shared(u32(account), others)
      == others.map(other => sets[account].intersection(sets[other]).size)
  }
}
