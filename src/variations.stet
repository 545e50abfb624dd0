// Works out whom each variation of a course's recipes can feed, or as many as a budget allows. It's
// for the kitchens that `widest` gives up on.
//
// Only the mask matters to the search, and only if no other variation feeds the same diners and
// more. So the variations are multiplied out a slot at a time, and the rest are dropped as it goes.
import ./budget { Budget }
import ./folding { Folded }
import ./group_index { GroupIndex }
import ./groups { Group }
import ./kitchen { FoodId, Kitchen, Slot }

// Some variation suits each group. If `is_complete`, then whomever any variation suits are all in
// one of the groups.
pub data Variations { groups: List<Group>, is_complete: Bool }

// A recipe with 32 substitutions can have billions of masks. So each pass keeps only a quota of
// them for each diner, and the quota grows until nothing is left out or the budget is spent.
pub fn list(
  kitchen: Kitchen,
  folded: Folded,
  recipes: [FoodId],
  take budget: Budget,
) -> Variations {
  proved require folding.is_folded(kitchen, folded)

  var found = Variations { groups: [], is_complete: false }, quota = 4
  while not found.is_complete {
    var pass = Pass { quota, budget }
    found = pass.run(kitchen, folded, recipes) catch _ { break }
    budget = pass.budget
    quota *= 6
  }

  found
}

// `by_food` has the masks of each food that the pass has reached. Masks are thinned out a batch at
// a time, so that a large budget doesn't need as much memory.
type Pass {
  quota: Int,
  budget: Budget,
  by_food: List<List<Group>> = [],
  is_complete: Bool = true,
  batch_size: Size = 1 << 18,
}

fn Pass.run(edit self, kitchen: Kitchen, folded: Folded, recipes: [FoodId]) -> Variations {
  proved require folding.is_folded(kitchen, folded)

  for id, is_needed in needed_foods(kitchen, recipes) {
    // Starting without the diners whom no variation suits makes more of the masks coincide.
    suited: Group = if is_needed { folded.suited_by(kitchen, id) } else { 0 }
    var masks = List<Group>()
    if suited != 0 {
      masks.push(suited)
      for slot in kitchen.foods.slots(id) { @fill(edit masks, slot) }
    }

    @by_food.push(masks)
  }

  var masks = recipes.flat_map(recipe => @by_food[recipe])
  @keep_widest(edit masks)
  Variations { groups: masks, is_complete: @is_complete }
}

fn needed_foods(kitchen: Kitchen, recipes: [FoodId]) -> List<Bool> {
  var is_needed = List.filled(kitchen.foods.all.size, false)
  for recipe in recipes { is_needed[recipe] = true }
  for id in reverse 0..kitchen.foods.all.size {
    if not is_needed[id] { continue }
    for slot in kitchen.foods.slots(id) {
      if slot.is_optional { continue }
      for option in slot.options { is_needed[option] = true }
    }
  }

  is_needed
}

// Replaces each mask with what's left of it after each way of filling the slot.
fn Pass.fill(edit self, edit masks: List<Group>, slot: Slot) {
  if slot.is_optional or masks.is_empty() { return }
  fillings = slot.options.flat_map(option => @by_food[option])
  @budget.spend(50 + fillings.size * masks.size)
  if masks.all(mask => groups.find_superset(fillings, mask) is not none) { return }

  @budget.spend(sorting_cost * fillings.size * masks.size)
  var narrowed = List<Group>(), limit = @batch_size
  for mask in masks {
    for filling in fillings {
      if mask & filling != 0 { narrowed.push(mask & filling) }
    }

    if narrowed.size > limit {
      @keep_widest(edit narrowed)
      limit = 2 * narrowed.size + @batch_size
    }
  }

  masks = narrowed
  @keep_widest(edit masks)
}

const sorting_cost = 25

// Keeps the masks that no other contains, widest first, as long as they have a diner who's still
// within the quota.
fn Pass.keep_widest(edit self, edit masks: List<Group>) {
  masks.sort_by_int(mask => 64 - mask.count_ones())
  var kept = GroupIndex(), counts = [0; 64], wanting = u64.max_value()
  for mask in masks {
    is_wanted = mask & wanting != 0
    if not is_wanted and not @is_complete { continue }
    if kept.has_superset(mask, edit @budget) { continue }
    if not is_wanted {
      @is_complete = false
      continue
    }

    @budget.spend(mask.count_ones())
    kept.add(mask)
    groups.each_member(mask & wanting, diner => {
      counts[diner] += 1
      if counts[diner] == @quota { wanting &= ~groups.only(diner) }
    })
  }

  masks = kept.all
}
