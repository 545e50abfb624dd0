import random

fn pruned(candidates: [Group], room: Int) -> List<Group> {
  var kept = copy candidates, prices = Prices(candidates), budget = Budget { left: 1_000_000_000 }
  prices.prune(edit kept, groups.union(candidates), room, 40, edit budget)
  kept
}

test "a group's value is the sum of its diners' prices" (by_diner: [Price; 64], group: Group) {
  expect Prices { by_diner }.values().of(group)
    == groups.members(group).sum(diner => by_diner[diner])
}

test "it sees that five diners don't fit in two pairs" {
  ring: List<Group> = [0b00011, 0b00110, 0b01100, 0b11000, 0b10001]
  expect pruned(ring, 2).is_empty()
  expect pruned(ring, 3) == ring
}

test "it drops a group that's in no small enough cover" {
  expect pruned([0b0011, 0b1100, 0b0110], 2) == [0b0011, 0b1100]
}

test "it never drops a group of a cover that fits the room" (seed: u64) {
  var rng = random.new(seed), planted = List<Group>.filled(1 + rng.below(16), 0)
  for diner in 0..64 { planted[rng.below(planted.size)] |= groups.only(diner) }
  planted.retain(group => group != 0)
  decoys = List.filled_by(20, _ => {
    groups.union(List.filled_by(1 + rng.below(12), _ => groups.only(rng.below(64))))
  })

  kept = pruned(decoys + planted, planted.size)
  expect planted.all(group => kept.has(group))
}

// Four million candidates of 27 diners give numbers like these, as in slow/effort.py.
test "a diner who's in millions of dear groups gets cheaper" {
  var prices = Prices { by_diner: [one; 64] }
  prices.adjust(groups.first(37), [3_000_000; 64], 4_000_000 * 26 * one)
  expect prices.by_diner[0] < one and prices.by_diner[37] == one
}
