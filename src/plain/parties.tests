// Divides the diners into as few parties as it can, where each party can share one dish.
import random
import ./budget { Budget }
import ./cover { Cover }
import ./folding
import ./groups { Group }
import ./kitchen { FoodId, Kitchen }
import ./variations

// The groups may overlap. Together they hold everyone whom any variation suits. `work` is the
// budget for the whole search.
pub fn divide(kitchen: Kitchen, refusers: [Group], recipes: [FoodId], work: Size) -> Cover {
  feedable = folding.sharers_of_any(kitchen, refusers, recipes, 0)
  var fitted = first_fit(kitchen, refusers, recipes, groups.members(feedable))

  // If one dish could feed everyone, the first party would have taken them all.
  if fitted.size <= 2 { return Cover { groups: fitted, is_fewest: true } }

  listed = variations.list(kitchen, refusers, recipes, Budget { left: work / 2 })
  if not listed.is_complete { refit(kitchen, refusers, recipes, edit fitted, work / 8) }

  found = cover.smallest(listed.groups + fitted, fitted, Budget { left: 3 * work / 8 })
  Cover {
    groups: found.groups,
    is_fewest: found.groups.size == 2 or (found.is_fewest and listed.is_complete),
  }
}

// Fills one party at a time, with each diner in `order` who still fits. It never has to list the
// variations. Some variation has to suit each of the diners.
fn first_fit(kitchen: Kitchen, refusers: [Group], recipes: [FoodId], order: [Int]) -> List<Group> {
  var parties = List<Group>(), left = groups.union(order.map(diner => groups.only(diner)))
  while left != 0 {
    var party: Group = 0, can_join = left
    for diner in order {
      if not groups.has(can_join, diner) { continue }
      party |= groups.only(diner)
      can_join &= folding.sharers_of_any(kitchen, refusers, recipes, party)
    }

    parties.push(party)
    left &= ~party
  }

  parties
}

// Shuffles the parties and fits their diners again, which finds groups that a partial list of
// variations lacks. While each old party stays together in the order, there are never more parties.
fn refit(
  kitchen: Kitchen,
  refusers: [Group],
  recipes: [FoodId],
  edit parties: List<Group>,
  work: Size,
) {
  fold_cost = kitchen.foods.sum(food => 4 + food.slots.sum(slot => 2 + slot.options.size))
  var rng = random.new(0), budget = Budget { left: work }
  while parties.size > 2 {
    rng.shuffle(edit parties)
    order = parties.flat_map(party => groups.members(party))
    budget.spend(order.size * (200 + fold_cost)) catch _ { return }
    parties = first_fit(kitchen, refusers, recipes, order)
  }
}

// Keeps each diner in just one of the groups that they're in. A household goes into as few as a
// greedy choice finds, since each is another container. In a tie, they stay where they are.
pub fn separate(overlapping: [Group], current: [Group], households: [Group]) -> List<Group> {
  var parties = List<Group>.filled(overlapping.size, 0)
  seated = groups.union(overlapping)
  for household in households {
    var left = household & seated
    while left != 0 {
      best = List
          .filled_by(overlapping.size, at => at)
          .min_by(
            at => ((left & ~overlapping[at]).count_ones(), (left & ~current[at]).count_ones())
          )
        else panic("someone is left, so there's a group")
      parties[best] |= left & overlapping[best]
      left &= ~overlapping[best]
    }
  }

  parties.filter(party => party != 0)
}
