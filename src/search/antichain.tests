import random

// Each group is drawn from the same few diners, so that many contain or equal others.
fn random_groups(count: Size, diner_count: Int) -> List<Group> {
  var rng = random.new(u64(count))
  List.filled_by(count, _ => {
    groups.union(
      List.filled_by(rng.below(9), _ => groups.only(63 - 9 * rng.below(diner_count) % 64))
    )
  })
}

const counts = [0, 1, 2, 7, 8, 9, 31, 32, 33, 256, 257, 511, 512, 513, 1300, 3100]

test "it sorts as a stable sort does" {
  unsorted = random_groups(each(counts), 64) + each([], [u64.max_value()])
  var sorted = List<Group>.filled(unsorted.size, 0)
  sort_widest_first(unsorted, edit sorted)
  expect merge_widest_first([
    unsorted[..unsorted.size / 3],
    unsorted[unsorted.size / 3..],
  ])[..sorted.size] == sorted
  expect sorted == unsorted.sorted_by(group => -group.count_ones())
}

test "it keeps the groups that aren't empty or inside an earlier one" {
  set_time_limit(120s)
  given = random_groups(each(counts), each(12, 64))
  var expected = List<Group>()
  for at, group in given {
    if group != 0 and not given[..at].any(earlier => group & earlier == group) {
      expected.push(group)
    }
  }

  var listed = given + List.filled(8, u64.max_value()), budget = Budget { left: 1_000_000 }
  count = drop_contained(edit listed, given.size, edit budget)
  expect listed[..count] == expected
}
