// Divides the diners into as few parties as it can, where each party can share one dish.
import ./budget { Budget }
import ./cover { Cover }
import ./folding
import ./groups { Group }
import ./kitchen { FoodId, Kitchen }
import ./variations

// The groups may overlap. Together they hold everyone whom any variation suits. `work` is the
// budget for the whole search.
pub fn divide(kitchen: Kitchen, refusers: [Group], recipes: [FoodId], work: Size) -> Cover {
  feedable = folding.sharers_of_any(kitchen, refusers, recipes, 0)
  first = first_fit(kitchen, refusers, recipes, feedable)

  // If one dish could feed everyone, the first party would have taken them all.
  if first.size <= 2 { return Cover { groups: first, is_fewest: true } }

  listed = variations.list(kitchen, refusers, recipes, Budget { left: work / 3 })
  found = cover.smallest(listed.groups + first, first, Budget { left: work - work / 3 })
  Cover {
    groups: found.groups,
    is_fewest: found.groups.size == 2 or (found.is_fewest and listed.is_complete),
  }
}

// Fills one party at a time, with each diner who still fits. It never has to list the variations.
fn first_fit(
  kitchen: Kitchen,
  refusers: [Group],
  recipes: [FoodId],
  feedable: Group,
) -> List<Group> {
  var parties = List<Group>(), left = feedable
  while left != 0 {
    var party: Group = 0, can_join = left
    while can_join != 0 {
      party |= groups.only(can_join.trailing_zeros())
      can_join &= ~party & folding.sharers_of_any(kitchen, refusers, recipes, party)
    }

    parties.push(party)
    left &= ~party
  }

  parties
}

// Keeps each diner in just one of the groups that they're in. A household goes into as few as a
// greedy choice finds, since each is another container.
pub fn separate(overlapping: [Group], households: [Group]) -> List<Group> {
  var parties = List<Group>.filled(overlapping.size, 0)
  seated = groups.union(overlapping)
  for household in households {
    var left = household & seated
    while left != 0 {
      best = overlapping.find_min_by(group => (left & ~group).count_ones())
        else panic("someone is left, so there's a group")
      parties[best] |= left & overlapping[best]
      left &= ~overlapping[best]
    }
  }

  parties.filter(party => party != 0)
}

test "a household stays together where it can, and an unneeded group is dropped" {
  expect separate([0b00111, 0b11110, 0b00010], [0b00011, 0b11100]) == [0b00011, 0b11100]
  expect separate([0b001, 0b010], [0b111, 0]) == [0b001, 0b010]
  expect separate([], [0b1]).is_empty()
}
