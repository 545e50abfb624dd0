// What the tailor's masks mean as it works, and why each step keeps that true.
part of tailor

spec fn are_sauces(kitchen: Kitchen, sauces: [FoodId]) -> Bool {
  is_rising(sauces)
    and (every id in sauces { kitchen.inner.has(id) and kitchen.foods.is_recipe(id) })
    and every id in kitchen.inner {
      if kitchen.foods.is_recipe(id) { sauces.has(id) }
    }
}

spec fn are_variations(kitchen: Kitchen, masks: [Group]) -> Bool {
  every id in kitchen.inner {
    id < masks.size
      and can_share(kitchen, masks[id], id)
      and (kitchen.foods.is_recipe(id) or has_eaters(kitchen, id, masks[id]))
  }
}

spec fn are_fixed(kitchen: Kitchen, masks: [Group]) -> Bool {
  every id in kitchen.inner {
    id < masks.size and (kitchen.foods.is_recipe(id) or can_share(kitchen, masks[id], id))
  }
}

spec fn is_fitted(kitchen: Kitchen, masks: [Group], party: Group, id: FoodId) -> Bool {
  id < masks.size and groups.has_all(masks[id], party) == can_share(kitchen, party, id)
}

spec fn are_fitted(kitchen: Kitchen, masks: [Group], party: Group, below: Int) -> Bool {
  every id in kitchen.inner {
    if id < below { is_fitted(kitchen, masks, party, id) }
  }
}

spec fn are_joiners(kitchen: Kitchen, mask: Group, party: Group, id: FoodId) -> Bool {
  every diner in 0..64 {
    if has_bit(mask, diner) { can_share(kitchen, joined(party, diner), id) }
  }
}

spec fn has_joiners(kitchen: Kitchen, masks: [Group], party: Group, id: FoodId) -> Bool {
  id < masks.size
    and (not groups.has_all(masks[id], party) or are_joiners(kitchen, masks[id], party, id))
}

spec fn have_joiners(kitchen: Kitchen, masks: [Group], party: Group, below: Int) -> Bool {
  every id in kitchen.inner {
    if id < below { has_joiners(kitchen, masks, party, id) }
  }
}

proof fn folded_masks_are_a_start(kitchen: Kitchen, folded: Folded) {
  require is_folded(kitchen, folded)
  claim are_variations(kitchen, folded.unchanged) and are_fixed(kitchen, folded.suited)

  prove every id in kitchen.inner {
    if not kitchen.foods.is_recipe(id) { can_share(kitchen, folded.suited[id], id) }
  } by {
    sharing_lemmas.fewer_can_share(kitchen, folded.unchanged[id], folded.suited[id], id)
  }
}

proof fn suited_have_sharers(kitchen: Kitchen, recipes: Recipes, party: Group) {
  require recipes.are_right(kitchen)
  claim every at, id in recipes.ids {
    if can_share(kitchen, party, id) { groups.has_all(recipes.suited[at], party) }
  } by {
    sharing_lemmas.sharers_are_eaters(kitchen, party, id, recipes.suited[at])
  }
}

proof fn earlier_foods_are_fitted(
  kitchen: Kitchen,
  sauces: [FoodId],
  masks: [Group],
  party: Group,
  count: Size,
  below: Int,
) {
  require are_sauces(kitchen, sauces), are_variations(kitchen, masks)
  require count == sauces.size or (count < sauces.size and below == sauces[count])
  require every done in 0..count { is_fitted(kitchen, masks, party, sauces[done]) }
  claim are_fitted(kitchen, masks, party, below)

  prove every id in kitchen.inner {
    if not kitchen.foods.is_recipe(id) { is_fitted(kitchen, masks, party, id) }
  } by {
    sharing_lemmas.sharers_are_eaters(kitchen, party, id, masks[id])
    sharing_lemmas.fewer_can_share(kitchen, masks[id], party, id)
  }
}

proof fn earlier_foods_have_joiners(
  kitchen: Kitchen,
  sauces: [FoodId],
  masks: [Group],
  party: Group,
  count: Size,
  below: Int,
) {
  require are_sauces(kitchen, sauces), are_fixed(kitchen, masks)
  require count == sauces.size or (count < sauces.size and below == sauces[count])
  require every done in 0..count { has_joiners(kitchen, masks, party, sauces[done]) }
  claim have_joiners(kitchen, masks, party, below)

  prove every id in kitchen.inner {
    if not kitchen.foods.is_recipe(id) and groups.has_all(masks[id], party) {
      are_joiners(kitchen, masks[id], party, id)
    }
  } by {
    prove every diner in 0..64 {
      if has_bit(masks[id], diner) { can_share(kitchen, joined(party, diner), id) }
    } by {
      sharing_lemmas.fewer_can_share(kitchen, masks[id], joined(party, diner), id)
    }
  }
}

// What `fill_slots` knows of one slot.
spec fn is_offer(
  slot: [FoodId],
  masks: [Group],
  party: Group,
  counted: Counted,
  offer: Group,
) -> Bool {
  (groups.has_all(offer, party) or (offer == 0 and not can_fill(masks, slot, party)))
    and match counted {
      :one => offer == 0 or can_fill(masks, slot, offer)
      :all => every diner in 0..64 {
        if has_bit(offer, diner) { can_fill(masks, slot, joined(party, diner)) }
      }
    }
}

// What it knows of them all.
spec fn is_filled(
  slots: [[FoodId]],
  masks: [Group],
  suited: Group,
  party: Group,
  counted: Counted,
  mask: Group,
) -> Bool {
  groups.has_all(suited, mask)
    and (not groups.has_all(suited, party)
      or not can_fill_all(masks, slots, party)
      or groups.has_all(mask, party))
    and match counted {
      :one => mask == 0 or can_fill_all(masks, slots, mask)
      :all => every diner in 0..64 {
        if has_bit(mask, diner) { can_fill_all(masks, slots, joined(party, diner)) }
      }
    }
}

proof fn one_more_option(
  slot: [FoodId],
  id: FoodId,
  masks: [Group],
  party: Group,
  counted: Counted,
  before: Group,
  after: Group,
) {
  require id < masks.size, is_offer(slot, masks, party, counted, before)

  fitting = masks[id] & groups.all_if(groups.has_all(masks[id], party))

  require after == if counted == :one { max(before, fitting) } else { before | fitting }

  claim is_offer(slot + [id], masks, party, counted, after)
}

proof fn one_more_slot(
  slots: [[FoodId]],
  slot: [FoodId],
  masks: [Group],
  suited: Group,
  party: Group,
  counted: Counted,
  mask: Group,
  offer: Group,
) {
  require is_filled(slots, masks, suited, party, counted, mask),
    is_offer(slot, masks, party, counted, offer)
  claim is_filled(slots + [slot], masks, suited, party, counted, mask & offer)
}

proof fn filled_is_variation(
  kitchen: Kitchen,
  id: FoodId,
  masks: [Group],
  suited: Group,
  mask: Group,
) {
  require id < kitchen.foods.all.size,
    are_eaters(kitchen, id, suited),
    are_variations(kitchen, masks)
  require groups.has_all(suited, mask),
    mask == 0 or can_fill_all(masks, kitchen.foods.choices(id), mask)
  claim can_share(kitchen, mask, id)

  if mask == 0 {
    sharing_lemmas.empty_party_can_share(kitchen, id)
  } else {
    sharing_lemmas.shares_by_masks(kitchen, masks, mask, id)
  }
}

proof fn sharers_can_fill(
  kitchen: Kitchen,
  id: FoodId,
  masks: [Group],
  suited: Group,
  party: Group,
) {
  require are_eaters(kitchen, id, suited), are_fitted(kitchen, masks, party, id)
  claim if can_share(kitchen, party, id) {
    groups.has_all(suited, party) and can_fill_all(masks, kitchen.foods.choices(id), party)
  }

  sharing_lemmas.sharers_are_eaters(kitchen, party, id, suited)
  sharing_lemmas.options_come_first(kitchen, id)
  sharing_lemmas.shares_by_slots(kitchen, party, id)
}

proof fn filled_are_joiners(
  kitchen: Kitchen,
  id: FoodId,
  masks: [Group],
  suited: Group,
  party: Group,
  mask: Group,
) {
  require id < kitchen.foods.all.size,
    are_eaters(kitchen, id, suited),
    groups.has_all(suited, party)
  require have_joiners(kitchen, masks, party, id)
  require is_filled(kitchen.foods.choices(id), masks, suited, party, :all, mask)
  claim are_joiners(kitchen, mask, party, id)

  sharing_lemmas.options_come_first(kitchen, id)
  prove every diner in 0..64 {
    if has_bit(mask, diner) { can_share(kitchen, joined(party, diner), id) }
  } by {
    larger = joined(party, diner)
    sharing_lemmas.eaters_accept(kitchen, larger, id, suited)
    sharing_lemmas.shares_by_slots(kitchen, larger, id)
    prove every other in kitchen.inner {
      if other < id and groups.has_all(masks[other], larger) { can_share(kitchen, larger, other) }
    }
  }
}
