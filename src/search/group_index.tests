import random { Rng }

fn random_group(edit rng: Rng, draws: Size) -> Group {
  groups.union(List.filled_by(draws, _ => groups.only(rng.below(64))))
}

test "it agrees with a plain search, on either side of a block's end" {
  var rng = random.new(1), index = GroupIndex(), budget = Budget { left: 1_000_000_000 }
  for size in 0..2 * block_size + 3 {
    group = random_group(edit rng, 30)
    if size % block_size < 3 or size % 100 == 0 {
      for draws in 0..14 {
        diners = random_group(edit rng, draws)
        expect index.has_superset(diners, edit budget)
          == index.all.any(other => other & diners == diners)
      }
    }

    expect not index.has_superset(group, edit budget)
    index.add(group)
  }

  for group in index.all { expect index.has_superset(group, edit budget) }
}
