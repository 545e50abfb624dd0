// Finds a variation of a recipe that suits a whole party, without listing the variations.
import ../core/groups { Group, joined }
import ../core/kitchen { FoodId, Kitchen, Option, is_rising }
import ./folding { Folded, Recipes, are_eaters, has_eaters, is_folded }
import ../proofs/sharing_lemmas { can_fill, can_fill_all }
import ../proofs/slot_lemmas { ended_slots, open_slot, slots_in }
import ../rules/safety { can_share, can_share_any }

part proofs/tailor

// `masks` has whom one variation of each inner food suits. A sauce is only made another way when it
// no longer suits the party, so asking about a party that grows a diner at a time costs little.
// `scratch` is the same list for `Tailor.sharers`.
pub type Tailor { masks: List<Group>, scratch: List<Group>, sauces: List<FoodId> }

// `at` is a position in a course's recipes, and `suits` is whom one variation of that recipe suits.
pub data Fit { at: Size, suits: Group }

// True if each mask is a group that can share its food. Unless that's a recipe, there's only one
// way to make it, and the mask has everyone who can eat it.
pub spec fn Tailor.is_for(self, kitchen: Kitchen) -> Bool {
  are_sauces(kitchen, @sauces) and are_variations(kitchen, @masks) and are_fixed(kitchen, @scratch)
}

// True if the masks say just which inner foods the party can share.
pub spec fn Tailor.is_fitted(self, kitchen: Kitchen, party: Group) -> Bool {
  are_fitted(kitchen, @masks, party, kitchen.foods.all.size)
}

pub fn Tailor.new(kitchen: Kitchen, folded: Folded) -> Tailor {
  proved require is_folded(kitchen, folded)
  claim result.is_for(kitchen)

  proof folded_masks_are_a_start(kitchen, folded)
  Tailor {
    masks: folded.unchanged,
    scratch: folded.suited,
    sauces: kitchen.inner.filter(id => kitchen.foods.all[id].kind.is_recipe()),
  }
}

// Returns the first recipe, at or after `from`, that has a variation which suits the party.
pub fn Tailor.find(
  edit self,
  kitchen: Kitchen,
  folded: Folded,
  recipes: Recipes,
  party: Group,
  from: Size = 0,
) -> Fit? {
  proved require is_folded(kitchen, folded), recipes.are_right(kitchen), @is_for(kitchen)
  claim @is_for(kitchen) and @is_fitted(kitchen, party)
  claim if result is some(fit) {
    from <= fit.at < recipes.ids.size
      and groups.has_all(fit.suits, party)
      and can_share(kitchen, fit.suits, recipes.ids[fit.at])
  }

  claim every nth, id in recipes.ids {
    if nth >= from and can_share(kitchen, party, id) { result is some(fit) and fit.at <= nth }
  }

  fit_sauces(kitchen, folded, @sauces, edit @masks, party)

  var at = from
  loop {
    invariant at >= from and every nth, id in recipes.ids {
      if from <= nth < at { not can_share(kitchen, party, id) }
    }

    proof suited_have_sharers(kitchen, recipes, party)
    at += try groups.find_superset(recipes.suited[at..], party)
    suits = variation(kitchen, recipes.ids[at], @masks, recipes.suited[at], party)
    if groups.has_all(suits, party) { return Fit { at, suits } }
    at += 1
  }
}

inline fn fit_sauces(
  kitchen: Kitchen,
  folded: Folded,
  sauces: [FoodId],
  edit masks: [Group],
  party: Group,
) {
  proved require is_folded(kitchen, folded),
    are_sauces(kitchen, sauces),
    are_variations(kitchen, masks)
  claim are_variations(kitchen, masks) and are_fitted(kitchen, masks, party, kitchen.foods.all.size)

  for nth, id in sauces {
    proof earlier_foods_are_fitted(kitchen, sauces, masks, party, nth, id)
    proof sharing_lemmas.sharers_are_eaters(kitchen, party, id, folded.suited[id])
    proof sharing_lemmas.fewer_can_share(kitchen, masks[id], party, id)
    if groups.has_all(folded.suited[id], party) & (not groups.has_all(masks[id], party)) {
      masks[id] = variation(kitchen, id, masks, folded.suited[id], party)
    }
  }

  proof earlier_foods_are_fitted(kitchen, sauces, masks, party, sauces.size, kitchen.foods.all.size)
}

// After `find` for the same party, this says whether an inner food can be made to suit it.
pub inline fn Tailor.suits(self, food: FoodId, party: Group) -> Bool {
  groups.has_all(@masks[food], party)
}

// Returns the diners who could each share a variation with the party, of a recipe at or after
// `from`.
pub fn Tailor.sharers(
  edit self,
  kitchen: Kitchen,
  folded: Folded,
  recipes: Recipes,
  party: Group,
  from: Size = 0,
) -> Group {
  proved require is_folded(kitchen, folded), recipes.are_right(kitchen), @is_for(kitchen)
  claim @is_for(kitchen) and can_each_join(kitchen, recipes.ids, party, result)

  find_joiners(kitchen, folded, @sauces, edit @scratch, party)

  var found: Group = 0, at = from
  loop {
    at += groups.find_superset(recipes.suited[at..], party) else return found
    found |= any_variation(kitchen, recipes.ids[at], @scratch, recipes.suited[at], party)
    at += 1
  }
}

pub spec fn can_each_join(
  kitchen: Kitchen,
  recipes: [FoodId],
  party: Group,
  others: Group,
) -> Bool {
  every diner in 0..64 {
    if has_bit(others, diner) { can_share_any(kitchen, joined(party, diner), recipes) }
  }
}

inline fn find_joiners(
  kitchen: Kitchen,
  folded: Folded,
  sauces: [FoodId],
  edit masks: [Group],
  party: Group,
) {
  proved require is_folded(kitchen, folded), are_sauces(kitchen, sauces), are_fixed(kitchen, masks)
  claim are_fixed(kitchen, masks) and have_joiners(kitchen, masks, party, kitchen.foods.all.size)

  for nth, id in sauces {
    proof earlier_foods_have_joiners(kitchen, sauces, masks, party, nth, id)
    masks[id] = if groups.has_all(folded.suited[id], party) {
      any_variation(kitchen, id, masks, folded.suited[id], party)
    } else {
      0
    }
  }
}

// Returns whom one variation suits that suits the party, or nobody if there's none.
fn variation(kitchen: Kitchen, id: FoodId, masks: [Group], suited: Group, party: Group) -> Group {
  proved require are_eaters(kitchen, id, suited)
  proved require are_variations(kitchen, masks), are_fitted(kitchen, masks, party, id)
  claim can_share(kitchen, result, id)
  claim groups.has_all(result, party) == can_share(kitchen, party, id)

  mask = fill_slots(kitchen.foods.options_of(id), masks, suited, party, :one)
  proof filled_is_variation(kitchen, id, masks, suited, mask)
  proof sharers_can_fill(kitchen, id, masks, suited, party)
  proof sharing_lemmas.fewer_can_share(kitchen, mask, party, id)
  mask
}

// Returns whom any of the variations that suit the party suits.
fn any_variation(
  kitchen: Kitchen,
  id: FoodId,
  masks: [Group],
  suited: Group,
  party: Group,
) -> Group {
  proved require are_eaters(kitchen, id, suited), groups.has_all(suited, party)
  proved require have_joiners(kitchen, masks, party, id)
  claim are_joiners(kitchen, result, party, id)

  mask = fill_slots(kitchen.foods.options_of(id), masks, suited, party, :all)
  proof filled_are_joiners(kitchen, id, masks, suited, party, mask)
  mask
}

// Which of a slot's options count, of those that suit the party.
type Counted = one | all

inline fn fill_slots(
  options: [Option],
  masks: [Group],
  suited: Group,
  party: Group,
  counted: Counted,
) -> Group {
  claim is_filled(slots_in(options), masks, suited, party, counted, result)

  var mask = suited, slot: Group = 0
  for at, option in options {
    invariant is_filled(ended_slots(options, at), masks, suited, party, counted, mask)
    invariant is_offer(open_slot(options, at), masks, party, counted, slot)

    spec before = slot
    offered = masks[option.food()]
    fitting = offered & groups.all_if(groups.has_all(offered, party))
    slot = if counted == :one { max(slot, fitting) } else { slot | fitting }
    proof one_more_option(
      open_slot(options, at),
      option.food(),
      masks,
      party,
      counted,
      before,
      slot,
    )
    proof one_more_slot(
      ended_slots(options, at),
      open_slot(options, at) + [option.food()],
      masks,
      suited,
      party,
      counted,
      mask,
      slot,
    )
    unfinished = groups.all_if(not option.is_last())
    mask &= slot | unfinished
    slot &= unfinished
  }

  mask
}
