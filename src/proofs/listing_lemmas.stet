// What lists of parties promise, from those of one slot up to a whole course's. Only claims use
// this.
import ../core/groups { Group, are_seated, has_all, is_inside, is_thinned }
import ../core/kitchen { FoodId, Kitchen }
import ../search/folding { Recipes, are_eaters }
import ./cover_lemmas { can_cover }
import ./sharing_lemmas
import ../rules/safety { can_share, can_share_any }

// True if each of the groups can share a variation of one of the recipes.
pub spec fn are_parties(kitchen: Kitchen, recipes: [FoodId], listed: [Group]) -> Bool {
  every group in listed { group == 0 or can_share_any(kitchen, group, recipes) }
}

// True if any diners who can share a variation of one of the recipes are all in one of the groups.
pub spec fn miss_no_party(kitchen: Kitchen, recipes: [FoodId], listed: [Group]) -> Bool {
  every party: Group {
    if party != 0 and can_share_any(kitchen, party, recipes) { is_inside(listed, party) }
  }
}

// True if fewer than `count` parties can't seat all of the diners.
pub spec fn takes_at_least(kitchen: Kitchen, recipes: [FoodId], diners: Group, count: Int) -> Bool {
  every rival: List<Group> {
    if are_parties(kitchen, recipes, rival) and are_seated(rival, diners) { rival.size >= count }
  }
}

pub proof fn nobody_takes_none(kitchen: Kitchen, recipes: [FoodId]) {
  claim not takes_at_least(kitchen, recipes, 0, 1)
}

pub proof fn takes_two(kitchen: Kitchen, recipes: [FoodId], diners: Group) {
  claim if diners != 0 { takes_at_least(kitchen, recipes, diners, 1) }
  claim if diners != 0 and not can_share_any(kitchen, diners, recipes) {
    takes_at_least(kitchen, recipes, diners, 2)
  }

  if diners == 0 { return }
  prove every rival: List<Group> {
    if rival.size == 1 and are_parties(kitchen, recipes, rival) and are_seated(rival, diners) {
      can_share_any(kitchen, diners, recipes)
    }
  } by {
    sharing_lemmas.fewer_can_share_any(kitchen, rival[0], diners, recipes)
  }
}

pub proof fn takes_a_cover(
  kitchen: Kitchen,
  recipes: [FoodId],
  listed: [Group],
  diners: Group,
  count: Int,
) {
  require miss_no_party(kitchen, recipes, listed), not can_cover(listed, diners, count - 1)
  claim takes_at_least(kitchen, recipes, diners, count)

  prove every rival: List<Group> {
    if are_parties(kitchen, recipes, rival) and are_seated(rival, diners) { rival.size >= count }
  } by {
    cover_lemmas.parts_give_a_cover(listed, rival, diners, count - 1)
  }
}

pub proof fn parties_are_feedable(kitchen: Kitchen, recipes: Recipes, parties: [Group]) {
  require recipes.are_right(kitchen), are_parties(kitchen, recipes.ids, parties)
  claim every party in parties { are_seated(recipes.suited, party) }

  prove every party in parties {
    every at, id in recipes.ids {
      if can_share(kitchen, party, id) { has_all(recipes.suited[at], party) }
    }
  } by {
    sharing_lemmas.sharers_are_eaters(kitchen, party, id, recipes.suited[at])
  }
}

// True if the party isn't empty, and no seed has all of it and more.
pub spec fn is_unbeaten(seeds: [Group], party: Group) -> Bool {
  party != 0 and every seed in seeds { seed == party or not has_all(seed, party) }
}

// True if each group can share the food, and each unbeaten party that can is inside one.
pub spec fn lists_food(kitchen: Kitchen, id: FoodId, seeds: [Group], listed: [Group]) -> Bool {
  (every group in listed { can_share(kitchen, group, id) }) and every party: Group {
    if is_unbeaten(seeds, party) and can_share(kitchen, party, id) { is_inside(listed, party) }
  }
}

// The same for one slot, and for parties of those who are `suited`.
pub spec fn lists_slot(
  kitchen: Kitchen,
  slot: [FoodId],
  suited: Group,
  seeds: [Group],
  listed: [Group],
) -> Bool {
  (every group in listed { can_share_any(kitchen, group, slot) }) and every party: Group {
    if is_unbeaten(seeds, party)
        and has_all(suited, party)
        and can_share_any(kitchen, party, slot) {
      is_inside(listed, party)
    }
  }
}

pub spec fn fits_slots(kitchen: Kitchen, slots: [[FoodId]], suited: Group, party: Group) -> Bool {
  has_all(suited, party) and every slot in slots { can_share_any(kitchen, party, slot) }
}

// The same for the slots of a food that have been filled so far.
pub spec fn lists_slots(
  kitchen: Kitchen,
  slots: [[FoodId]],
  suited: Group,
  seeds: [Group],
  listed: [Group],
) -> Bool {
  (every group in listed { fits_slots(kitchen, slots, suited, group) }) and every party: Group {
    if is_unbeaten(seeds, party) and fits_slots(kitchen, slots, suited, party) {
      is_inside(listed, party)
    }
  }
}

// True if each product is inside both a mask and a filling, and each unbeaten party that's inside
// both is inside a product.
pub spec fn are_products(
  masks: [Group],
  fillings: [Group],
  seeds: [Group],
  products: [Group],
) -> Bool {
  (every group in products { is_inside(masks, group) and is_inside(fillings, group) })
    and every party: Group {
      if is_unbeaten(seeds, party) and is_inside(masks, party) and is_inside(fillings, party) {
        is_inside(products, party)
      }
    }
}

pub proof fn products_fill_a_slot(
  kitchen: Kitchen,
  slots: [[FoodId]],
  slot: [FoodId],
  suited: Group,
  seeds: [Group],
  masks: [Group],
  fillings: [Group],
  products: [Group],
) {
  require lists_slots(kitchen, slots, suited, seeds, masks),
    lists_slot(kitchen, slot, suited, seeds, fillings)
  require are_products(masks, fillings, seeds, products)
  claim lists_slots(kitchen, slots + [slot], suited, seeds, products)

  products_fit(kitchen, slots, slot, suited, masks, fillings, products)
}

pub proof fn products_fit(
  kitchen: Kitchen,
  slots: [[FoodId]],
  slot: [FoodId],
  suited: Group,
  masks: [Group],
  fillings: [Group],
  products: [Group],
) {
  require every mask in masks { fits_slots(kitchen, slots, suited, mask) }
  require every filling in fillings { can_share_any(kitchen, filling, slot) }
  require every group in products { is_inside(masks, group) and is_inside(fillings, group) }
  claim every group in products { fits_slots(kitchen, slots + [slot], suited, group) }

  prove every group in products {
    every filling in fillings {
      if has_all(filling, group) { can_share_any(kitchen, group, slot) }
    }
  } by {
    sharing_lemmas.fewer_can_share_any(kitchen, filling, group, slot)
  }
}

pub proof fn slot_loses_nobody(
  kitchen: Kitchen,
  slots: [[FoodId]],
  slot: [FoodId],
  suited: Group,
  seeds: [Group],
  masks: [Group],
) {
  require lists_slots(kitchen, slots, suited, seeds, masks), can_share_any(kitchen, suited, slot)
  claim lists_slots(kitchen, slots + [slot], suited, seeds, masks)

  prove every mask in masks { can_share_any(kitchen, mask, slot) } by {
    sharing_lemmas.fewer_can_share_any(kitchen, suited, mask, slot)
  }
}

// A food's list is done once all its slots are filled, or once it's empty.
pub proof fn slots_make_the_food(
  kitchen: Kitchen,
  id: FoodId,
  slots: [[FoodId]],
  suited: Group,
  seeds: [Group],
  masks: [Group],
) {
  require id < kitchen.foods.all.size,
    are_eaters(kitchen, id, suited),
    lists_slots(kitchen, slots, suited, seeds, masks)
  require slots == kitchen.foods.choices(id)
    or (masks.size == 0 and slots.is_prefix_of(kitchen.foods.choices(id)))
  claim lists_food(kitchen, id, seeds, masks)

  sharers_fit_slots(kitchen, id, suited)
}

pub proof fn sharers_fit_slots(kitchen: Kitchen, id: FoodId, suited: Group) {
  require id < kitchen.foods.all.size, are_eaters(kitchen, id, suited)
  claim every party: Group {
    can_share(kitchen, party, id) == fits_slots(kitchen, kitchen.foods.choices(id), suited, party)
  } by {
    sharing_lemmas.shares_by_slots(kitchen, party, id)
    sharing_lemmas.sharers_are_eaters(kitchen, party, id, suited)
  }
}

pub proof fn thinning_keeps_parties(before: [Group], after: [Group]) {
  require is_thinned(before, after)
  claim every party: Group {
    party == 0 or is_inside(after, party) == is_inside(before, party)
  }
}
