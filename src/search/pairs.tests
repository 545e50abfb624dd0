import random

test "it finds the branches that trying every pair does" {
  (count, draws) = (each(0, 5, 100, 1100), each(8, 20))
  var rng = random.new(u64(count))
  left: Group = 0xf000_0ff0_000f_000f
  diners = groups.members(left)
  useful = List.filled_by(count, _ => {
    groups.union(List.filled_by(1 + rng.below(2 * draws), _ => groups.only(diners[rng.below(20)])))
  })

  expected = useful.filter(group => {
    groups.has(group, 63) and useful.any(other => group | other == left)
  })

  var budget = Budget { left: 1_000_000 }
  expect with_partners(useful, left, 63, edit budget).sorted() == expected.sorted()
}
