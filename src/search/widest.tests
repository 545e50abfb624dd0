import ../cookbooks { cookbook }
import ../helpers { load, quarreling_pairs }
import ../model { Sample }
import ./variations

const ample = Budget { left: 1_000_000_000 }

fn mains_of(kitchen: Kitchen, budget: Budget) -> List<Group> {
  folded = folding.fold(kitchen)
  list(kitchen, FoodMasks(kitchen, folded, budget), folded.recipes(kitchen, :main), budget)
}

fn check_against_passes(kitchen: Kitchen) {
  listed = variations.list(kitchen, folding.fold(kitchen), kitchen.recipes(:main), ample)
  expect listed.is_complete and mains_of(kitchen, ample) == listed.groups
}

test "it lists what the passes do, in their order" (seed: u64) {
  set_time_limit(120s)
  check_against_passes(load(Sample(seed).file()))
  check_against_passes(load(cookbook(seed)))
}

test "it lists what the passes do, even for more groups than a sieve holds" {
  set_time_limit(120s)
  check_against_passes(quarreling_pairs(10))
  large = load(cookbook(5, most_recipes: 500, least_slots: 9))
  check_against_passes(large)
  expect mains_of(large, ample).size > 5000
}

test "it gives up on billions of variations" {
  expect mains_of(quarreling_pairs(32), Budget { left: 100_000 }) fails Spent {}
}

test "whatever its budget, it gives up if the foods' masks outgrow their room" {
  loaded = quarreling_pairs(8)
  folded = folding.fold(loaded)
  size = FoodMasks(loaded, folded, ample).masks.size
  expect FoodMasks(loaded, folded, ample, room: size).masks.size == size
  expect FoodMasks(loaded, folded, ample, room: size - 1) fails Spent {}
}
