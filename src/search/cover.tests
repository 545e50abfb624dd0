import random
import ../model
import ../plain/budget as plain_budget
import ../plain/cover as plain

const ample = Budget { left: 1_000_000_000 }

// Starts from the worst cover, which has a group for each diner.
fn search_from_scratch(candidates: [Group], budget: Budget) -> Cover {
  alone = groups.members(groups.union(candidates)).map(diner => groups.only(diner))
  smallest(candidates, alone, budget)
}

fn is_cover(found: Cover, candidates: [Group]) -> Bool {
  groups.union(found.groups) == groups.union(candidates)
    and found.groups.all(group => candidates.any(other => groups.has_all(other, group)))
}

// Up to 30 groups of up to 10 diners, who are spread over the whole word.
fn random_candidates(seed: u64) -> List<Group> {
  var rng = random.new(seed)
  size = 2 + rng.below(4)
  List.filled_by(rng.below(31), _ => {
    groups.union(List.filled_by(size, _ => groups.only(7 * rng.below(10))))
  })
}

test "it finds as few groups as trying every combination does" (seed: u64) {
  candidates = random_candidates(seed)
  found = search_from_scratch(candidates, ample)
  expect is_cover(found, candidates) and found.is_fewest
  expect found.groups.size == model.fewest(candidates)
}

test "stopped at any point, it has a cover and claims no more than it knows" (
  seed: u64,
  units: u16,
) {
  candidates = random_candidates(seed)
  found = search_from_scratch(candidates, Budget { left: units })
  expect is_cover(found, candidates)
  if found.is_fewest { expect found.groups.size == model.fewest(candidates) }
}

// No group has more than four diners, so nothing beats the 16 that were planted.
test "it finds a perfect split of 64 diners among decoys" {
  var rng = random.new(each(1, 2, 3)), order = List.filled_by(64, diner => groups.only(diner))
  var candidates = List.filled_by(80, _ => {
    rng.shuffle(edit order)
    groups.union(order[..4])
  })

  rng.shuffle(edit order)
  for four in order.chunks(4) { candidates.push(groups.union(four)) }
  found = search_from_scratch(candidates, ample)
  expect is_cover(found, candidates) and found.is_fewest and found.groups.size == 16
}

test "the widest group isn't always in the smallest cover" {
  halves: List<Group> = [0b0000000_1111111, 0b1111111_0000000]
  decoys: List<Group> = [0b1111000_1111000, 0b0000110_0000110, 0b0000001_0000001]
  expect smallest(decoys + halves, decoys, ample).groups.sorted() == halves
  expect smallest(decoys + halves, decoys, Budget { left: 0 })
    == Cover { groups: decoys, is_fewest: false }
}

// Every width comes up, so the prices differ, and there are enough groups for ties and duplicates.
test "it picks the same cover as the plain search" (seed: u64) {
  set_time_limit(120s)
  var rng = random.new(seed)
  (diner_count, draws) = (8 + rng.below(20), 4 + rng.below(20))
  candidates = List.filled_by(rng.below(200), _ => {
    groups.union(List.filled_by(draws, _ => groups.only(63 - 2 * rng.below(diner_count))))
  })

  alone = groups.members(groups.union(candidates)).map(diner => groups.only(diner))
  expect smallest(candidates, alone, ample).groups
    == plain.smallest(candidates, alone, plain_budget.Budget { left: ample.left }).groups
}

// The budget is enough for some passes over the groups, but not for a billion pairs of them.
test "looking for the last two groups counts against the budget" {
  var rng = random.new(0), order = List.filled_by(64, diner => groups.only(diner))
  candidates = List.filled_by(50_000, _ => {
    rng.shuffle(edit order)
    groups.union(order[..32])
  })

  known: List<Group> = [0xff, 0xff00, ~0xffff]
  expect not smallest(candidates, known, Budget { left: 100 * candidates.size }).is_fewest
}
