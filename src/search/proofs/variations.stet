// A pass's masks are always groups that can share, and miss no party while it's complete.
part of variations

spec fn are_masks_of(kitchen: Kitchen, id: FoodId, masks: [Group], is_complete: Bool) -> Bool {
  (every mask in masks { can_share(kitchen, mask, id) })
    and (not is_complete or lists_food(kitchen, id, [], masks))
}

spec fn are_listed(
  kitchen: Kitchen,
  needed: [Bool],
  by_food: [List<Group>],
  is_complete: Bool,
) -> Bool {
  every id, masks in by_food {
    if needed.get(id) == true { are_masks_of(kitchen, id, masks, is_complete) }
  }
}

spec fn is_listed(
  kitchen: Kitchen,
  slot: [FoodId],
  by_food: [List<Group>],
  is_complete: Bool,
) -> Bool {
  slot.has(nothing) or every id in slot {
    id < by_food.size and are_masks_of(kitchen, id, by_food[id], is_complete)
  }
}

spec fn has_needs(slots: [[FoodId]], is_needed: [Bool]) -> Bool {
  every slot in slots {
    slot.has(nothing) or every id in slot { id < is_needed.size and is_needed[id] }
  }
}

spec fn only_adds(before: [Bool], after: [Bool], below: Int) -> Bool {
  after.size == before.size
    and every id, was in before { after[id] == was or (id < below and after[id]) }
}

spec fn are_masks_so_far(
  kitchen: Kitchen,
  slots: [[FoodId]],
  suited: Group,
  masks: [Group],
  is_complete: Bool,
) -> Bool {
  (every mask in masks { listing_lemmas.fits_slots(kitchen, slots, suited, mask) })
    and (not is_complete or lists_slots(kitchen, slots, suited, [], masks))
}

spec fn are_narrowed(
  masks: [Group],
  fillings: [Group],
  products: [Group],
  is_complete: Bool,
) -> Bool {
  (every group in products { is_inside(masks, group) and is_inside(fillings, group) })
    and (not is_complete or are_products(masks, fillings, [], products))
}

spec fn are_kept(before: [Group], after: [Group], is_complete: Bool) -> Bool {
  (every group in after { before.has(group) }) and (not is_complete or is_thinned(before, after))
}

spec fn has_products(mask: Group, fillings: [Group], before: [Group], after: [Group]) -> Bool {
  (every group in before { after.has(group) })
    and (every group in after {
      before.has(group) or (has_all(mask, group) and is_inside(fillings, group))
    })
    and every filling in fillings { mask & filling == 0 or after.has(mask & filling) }
}

proof fn one_more_mask(
  masks: [Group],
  mask: Group,
  fillings: [Group],
  before: [Group],
  after: [Group],
  is_complete: Bool,
) {
  require are_narrowed(masks, fillings, before, is_complete),
    has_products(mask, fillings, before, after)
  claim are_narrowed(masks + [mask], fillings, after, is_complete)

  prove every party: Group {
    if party != 0 and has_all(mask, party) and is_inside(fillings, party) {
      is_inside(after, party)
    }
  }
}

proof fn still_narrowed(
  masks: [Group],
  fillings: [Group],
  before: [Group],
  after: [Group],
  is_complete: Bool,
) {
  require are_narrowed(masks, fillings, before, is_complete), are_kept(before, after, is_complete)
  claim are_narrowed(masks, fillings, after, is_complete)

  if is_complete { listing_lemmas.thinning_keeps_parties(before, after) }
}

proof fn options_make_the_slot(
  kitchen: Kitchen,
  slot: Slot,
  foods: [FoodId],
  suited: Group,
  by_food: [List<Group>],
  is_complete: Bool,
  fillings: [Group],
) {
  require slot.offers(foods), not slot.is_optional, is_listed(kitchen, foods, by_food, is_complete)
  require fillings == Set.of(slot.options).keys().flat_map(option => by_food[option])
  claim every group in fillings { can_share_any(kitchen, group, foods) }
  claim not is_complete or lists_slot(kitchen, foods, suited, [], fillings)

  recipes_make_the_course(kitchen, Set.of(slot.options).keys(), by_food, is_complete, fillings)
}

proof fn recipes_make_the_course(
  kitchen: Kitchen,
  recipes: [FoodId],
  by_food: [List<Group>],
  is_complete: Bool,
  masks: [Group],
) {
  require every id in recipes {
    id < by_food.size and are_masks_of(kitchen, id, by_food[id], is_complete)
  }

  require masks == recipes.flat_map(recipe => by_food[recipe])
  claim every group in masks { can_share_any(kitchen, group, recipes) }
  claim not is_complete or miss_no_party(kitchen, recipes, masks)

  prove every id in recipes {
    every group in by_food[id] { masks.has(group) }
  }
}

proof fn slot_is_filled(
  kitchen: Kitchen,
  slots: [[FoodId]],
  slot: [FoodId],
  suited: Group,
  masks: [Group],
  fillings: [Group],
  products: [Group],
  is_complete: Bool,
) {
  require are_masks_so_far(kitchen, slots, suited, masks, is_complete),
    are_narrowed(masks, fillings, products, is_complete)
  require every group in fillings { can_share_any(kitchen, group, slot) }
  require not is_complete or lists_slot(kitchen, slot, suited, [], fillings)
  claim are_masks_so_far(kitchen, slots + [slot], suited, products, is_complete)

  listing_lemmas.products_fit(kitchen, slots, slot, suited, masks, fillings, products)
}

proof fn slot_is_skipped(
  kitchen: Kitchen,
  id: FoodId,
  slots: [[FoodId]],
  slot: [FoodId],
  suited: Group,
  masks: [Group],
  is_complete: Bool,
) {
  require folding.are_eaters(kitchen, id, suited),
    are_masks_so_far(kitchen, slots, suited, masks, is_complete)
  require slot.has(nothing) or masks.size == 0
  claim are_masks_so_far(kitchen, slots + [slot], suited, masks, is_complete)

  if masks.size == 0 { return }
}

proof fn masks_are_done(
  kitchen: Kitchen,
  id: FoodId,
  suited: Group,
  masks: [Group],
  is_complete: Bool,
) {
  require id < kitchen.foods.all.size, folding.are_eaters(kitchen, id, suited)
  require are_masks_so_far(kitchen, kitchen.foods.choices(id), suited, masks, is_complete)
  claim are_masks_of(kitchen, id, masks, is_complete)

  listing_lemmas.sharers_fit_slots(kitchen, id, suited)
}
