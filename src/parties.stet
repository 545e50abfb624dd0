// Divides the diners into as few parties as it can, where each party can share one dish.
import random
import ./budget { Budget }
import ./cover { Cover }
import ./folding { Folded, Recipes }
import ./groups { Group }
import ./kitchen { Kitchen, nothing }
import ./tailor { Fit, Tailor }
import ./variations
import ./widest { Stock }

// The groups may overlap. Together they hold everyone whom any variation suits. `work` is the
// budget for the whole search.
pub fn divide(kitchen: Kitchen, folded: Folded, recipes: Recipes, work: Size) -> Cover {
  proved require folding.is_folded(kitchen, folded), recipes.are_right(kitchen)

  feedable = groups.union(recipes.suited)
  var fitted = first_fit(kitchen, folded, recipes, groups.members(feedable))

  // If one dish could feed everyone, the first party would have taken them all.
  if fitted.size <= 2 { return Cover { groups: fitted, is_fewest: true } }

  // Listing in one pass nearly always works, and it gets a small part of the time to find out.
  brief = Budget { left: work / 16 }
  quick: Cover? = search(
    widest.list(kitchen, Stock(kitchen, folded, brief), recipes, brief),
    fitted,
    work,
  ) catch _ {
    none
  }

  if quick is some(found) and found.is_fewest { return found }

  listed = variations.list(kitchen, folded, recipes.ids, Budget { left: work / 2 })
  if listed.is_complete { return quick else search(listed.groups, fitted, work) }

  refit(kitchen, folded, recipes, edit fitted, work / 8)
  found = search(listed.groups, fitted, work)
  Cover { groups: found.groups, is_fewest: found.groups.size == 2 }
}

fn search(take listed: List<Group>, fitted: [Group], work: Size) -> Cover {
  listed.extend(fitted)
  found = cover.smallest(listed, fitted, Budget { left: 3 * work / 8 })
  Cover { groups: found.groups, is_fewest: found.groups.size == 2 or found.is_fewest }
}

// Fills one party at a time, with each diner in `order` who still fits. It never has to list the
// variations. Some variation has to suit each of the diners.
fn first_fit(kitchen: Kitchen, folded: Folded, recipes: Recipes, order: [Int]) -> List<Group> {
  proved require folding.is_folded(kitchen, folded), recipes.are_right(kitchen)

  var parties = List<Group>(), left = groups.union(order.map(diner => groups.only(diner)))
  var tailor = Tailor(kitchen, folded)
  while left != 0 {
    invariant tailor.is_for(kitchen)

    // At first nearly anyone fits, and it's enough to find one variation that has them. Once
    // someone doesn't, it's quicker to rule out all such diners together. The recipes before the
    // last one that was found can't fit a larger party.
    var party: Group = 0, can_join = left, fit = Fit { at: 0, suits: 0 }, is_tight = false
    for diner in order {
      invariant tailor.is_for(kitchen)

      if not groups.has(can_join, diner) { continue }
      larger = party | groups.only(diner)
      if is_tight or groups.has(fit.suits, diner) {
        party = larger
      } else if tailor.find(kitchen, folded, recipes, larger, from: fit.at) is some(found) {
        (party, fit) = (larger, found)
      } else {
        is_tight = true
      }

      if is_tight {
        can_join &= tailor.sharers(kitchen, folded, recipes, party, from: fit.at)
      }
    }

    parties.push(party)
    left &= ~party
  }

  parties
}

// Shuffles the parties and fits their diners again, which finds groups that a partial list of
// variations lacks. While each old party stays together in the order, there are never more parties.
fn refit(
  kitchen: Kitchen,
  folded: Folded,
  recipes: Recipes,
  edit parties: List<Group>,
  work: Size,
) {
  proved require folding.is_folded(kitchen, folded), recipes.are_right(kitchen)

  cost = fold_cost(kitchen)
  var rng = random.new(0), budget = Budget { left: work }
  while parties.size > 2 {
    rng.shuffle(edit parties)
    order = parties.flat_map(party => groups.members(party))
    budget.spend(order.size * (200 + cost)) catch _ { return }
    parties = first_fit(kitchen, folded, recipes, order)
  }
}

// What the budget is charged for a pass over the foods.
fn fold_cost(kitchen: Kitchen) -> Int {
  var cost = 4 * (kitchen.foods.all.size - 1)
  for page in kitchen.foods.pages {
    cost += page.options.sum(option => 2 * Int(option.is_last()) + Int(option.food() != nothing))
  }

  cost
}

// Keeps each diner in just one of the groups that they're in. A household goes into as few as a
// greedy choice finds, since each is another container.
pub fn separate(overlapping: [Group], households: [Group]) -> List<Group> {
  var parties = List<Group>.filled(overlapping.size, 0)
  seated = groups.union(overlapping)
  for household in households {
    var left = household & seated
    while left != 0 {
      best = overlapping.find_min_by(group => (left & ~group).count_ones())
        else panic("someone is left, so there's a group")
      parties[best] |= left & overlapping[best]
      left &= ~overlapping[best]
    }
  }

  parties.filter(party => party != 0)
}
