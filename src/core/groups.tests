test "the quick loops agree with plain ones, on either side of a block's end" (
  some_groups: [Group; 5],
  diners: Group,
) {
  count = each(0, 7, 8, 31, 33, 64, 65, 2040, 2057)
  all = List.filled_by(count, at => some_groups[at * 5 / count])
  for wanted in [diners, some_groups[2] & diners, some_groups[4]] {
    expect find_superset(all, wanted) == all.find_where(group => has_all(group, wanted))
  }

  expect select(all, group => group > diners) == all.filter(group => group > diners)
  expect widest_within(all, diners)
    == (all.map(group => (group & diners).count_ones()).max() else 0)
  counts = tally(all)
  for diner in [0, 7, 8, 29, 63] {
    expect counts[diner] == all.count(group => has(group, diner))
  }
}
