// Works out whom each variation of a course's recipes can feed, or as many as a budget allows. It's
// for the kitchens that `widest` gives up on.
//
// Only the mask matters to the search, and only if no other variation feeds the same diners and
// more. So the variations are multiplied out a slot at a time, and the rest are dropped as it goes.
import ../core/groups { Group, has_all, is_inside, is_thinned }
import ../core/kitchen { FoodId, Kitchen, Slot, nothing }
import ./budget { Budget, Spent, max_held_masks }
import ./folding { Folded }
import ./group_index { GroupIndex }
import ../proofs/listing_lemmas {
  are_parties, are_products, lists_food, lists_slot, lists_slots, miss_no_party,
}
import ../proofs/sharing_lemmas
import ../rules/safety { can_share, can_share_any }

part proofs/variations

// Some variation suits each group. If `is_complete`, then whomever any variation suits are all in
// one of the groups.
pub data Variations { groups: List<Group>, is_complete: Bool }

pub spec fn Variations.are_of(self, kitchen: Kitchen, recipes: [FoodId]) -> Bool {
  are_parties(kitchen, recipes, @groups)
    and (not @is_complete or miss_no_party(kitchen, recipes, @groups))
}

// A recipe with 32 substitutions can have billions of masks. So each pass keeps only a quota of
// them for each diner, and the quota grows until nothing is left out or the budget is spent.
pub fn list(
  kitchen: Kitchen,
  folded: Folded,
  recipes: [FoodId],
  take budget: Budget,
) -> Variations {
  proved require folding.is_folded(kitchen, folded)
  claim result.are_of(kitchen, recipes)

  var found = Variations { groups: [], is_complete: false }, quota = 4
  while not found.is_complete {
    var pass = Pass { quota, budget }
    found = pass.run(kitchen, folded, recipes) catch _ { break }
    budget = pass.budget
    quota *= 6
  }

  found
}

// Masks are thinned out a chunk at a time, so that a large budget doesn't need as much memory.
// `room` is how many it may hold besides those of the foods that are done.
type Pass {
  quota: Int,
  budget: Budget,
  is_complete: Bool = true,
  chunk_size: Size = 1 << 18,
  room: Int = max_held_masks,
}
  claim every method { old @is_complete or not @is_complete }

fn Pass.run(edit self, kitchen: Kitchen, folded: Folded, recipes: [FoodId]) -> Variations {
  proved require folding.is_folded(kitchen, folded)
  claim if succeeds { result.are_of(kitchen, recipes) }

  needed = needed_foods(kitchen, recipes)
  var by_food = List<List<Group>>()
  for id, is_needed in needed {
    invariant by_food.size == id and are_listed(kitchen, needed, by_food, @is_complete)

    proof sharing_lemmas.options_come_first(kitchen, id)
    by_food.push(if is_needed { @masks_of(kitchen, folded, by_food, id) } else { [] })
    @room -= by_food[id].size
  }

  var masks = recipes.flat_map(recipe => by_food[recipe])
  proof recipes_make_the_course(kitchen, recipes, by_food, @is_complete, masks)
  spec all = masks
  @keep_widest(edit masks)
  proof if @is_complete { listing_lemmas.thinning_keeps_parties(all, masks) }
  Variations { groups: masks, is_complete: @is_complete }
}

// `by_food` has the masks of each earlier food.
fn Pass.masks_of(
  edit self,
  kitchen: Kitchen,
  folded: Folded,
  by_food: [List<Group>],
  id: FoodId,
) -> List<Group> {
  proved require folding.is_folded(kitchen, folded)
  proved require every slot in kitchen.foods.choices(id) {
    is_listed(kitchen, slot, by_food, @is_complete)
  }

  claim if succeeds { are_masks_of(kitchen, id, result, @is_complete) }

  // Starting without the diners whom no variation suits makes more of the masks coincide.
  suited = folded.suited_by(kitchen, id)
  if suited == 0 {
    proof listing_lemmas.slots_make_the_food(kitchen, id, [], suited, [], [])
    return []
  }

  spec choices = kitchen.foods.choices(id)
  var masks: List<Group> = [suited]
  for at, slot in kitchen.foods.slots(id) {
    invariant old @is_complete or not @is_complete
    invariant are_masks_so_far(kitchen, choices[..at], suited, masks, @is_complete)

    spec before = masks
    if not slot.is_optional and not masks.is_empty() {
      // An option counts once, so there are no more fillings than the budget has paid to make.
      fillings = Set.of(slot.options).keys().flat_map(option => by_food[option])
      @fill(edit masks, fillings)
      proof options_make_the_slot(
        kitchen,
        slot,
        choices[at],
        suited,
        by_food,
        @is_complete,
        fillings,
      )
      proof slot_is_filled(
        kitchen,
        choices[..at],
        choices[at],
        suited,
        before,
        fillings,
        masks,
        @is_complete,
      )
    } else {
      proof slot_is_skipped(kitchen, id, choices[..at], choices[at], suited, masks, @is_complete)
    }
  }

  proof masks_are_done(kitchen, id, suited, masks, @is_complete)
  masks
}

fn needed_foods(kitchen: Kitchen, recipes: [FoodId]) -> List<Bool> {
  claim result.size == kitchen.foods.all.size
    and every id in recipes { id < result.size and result[id] }
  claim every id, is_needed in result {
    if is_needed { has_needs(kitchen.foods.choices(id), result) }
  }

  var is_needed = List.filled(kitchen.foods.all.size, false)
  for recipe in recipes { is_needed[recipe] = true }
  for id in reverse 0..kitchen.foods.all.size {
    invariant every done in id..is_needed.size {
      if is_needed[done] { has_needs(kitchen.foods.choices(done), is_needed) }
    }

    if is_needed[id] { add_needs(kitchen, id, edit is_needed) }
  }

  is_needed
}

fn add_needs(kitchen: Kitchen, id: FoodId, edit is_needed: [Bool]) {
  claim has_needs(kitchen.foods.choices(id), is_needed) and only_adds(old is_needed, is_needed, id)

  proof sharing_lemmas.options_come_first(kitchen, id)
  for slot in kitchen.foods.slots(id) {
    if slot.is_optional { continue }
    for option in slot.options { is_needed[option] = true }
  }
}

// Replaces each mask with what's left of it after each way of filling a slot.
fn Pass.fill(edit self, edit masks: List<Group>, fillings: [Group]) {
  claim if succeeds { are_narrowed(old masks, fillings, masks, @is_complete) }

  @budget.spend(50 + fillings.size * masks.size)
  if masks.all(mask => groups.find_superset(fillings, mask) is not none) { return }

  @budget.spend(sorting_cost * fillings.size * masks.size)
  var narrowed = List<Group>(), limit = @chunk_size
  for at, mask in masks {
    spec before = narrowed
    add_products(mask, fillings, edit narrowed)
    proof one_more_mask(masks[..at], mask, fillings, before, narrowed, @is_complete)
    if narrowed.size > limit {
      spec chunk = narrowed
      @keep_widest(edit narrowed)
      proof still_narrowed(masks[..at + 1], fillings, chunk, narrowed, @is_complete)
      limit = 2 * narrowed.size + @chunk_size
    }
  }

  @keep_widest(edit narrowed)
  masks = narrowed
}

inline fn add_products(mask: Group, fillings: [Group], edit products: List<Group>) {
  claim has_products(mask, fillings, old products, products)

  for filling in fillings {
    if mask & filling != 0 { products.push(mask & filling) }
  }
}

const sorting_cost = 25

// Keeps the masks that no other contains, widest first, as long as they have a diner who's still
// within the quota.
fn Pass.keep_widest(edit self, edit masks: List<Group>) {
  claim if succeeds { are_kept(old masks, masks, @is_complete) }

  if masks.size > @room { fail Spent {} }
  masks.sort_by_int(mask => 64 - mask.count_ones())
  var kept = GroupIndex(), counts = [0; 64], wanting = u64.max_value()
  for at, mask in masks {
    invariant are_kept(masks[..at], kept.all, @is_complete)

    is_wanted = mask & wanting != 0
    if not is_wanted and not @is_complete { continue }
    if kept.has_superset(mask, edit @budget) { continue }
    if not is_wanted {
      @is_complete = false
      continue
    }

    @budget.spend(mask.count_ones())
    kept.add(mask)
    groups.each_member(mask & wanting, diner => {
      counts[diner] += 1
      if counts[diner] == @quota { wanting &= ~groups.only(diner) }
    })
  }

  masks = kept.all
}
