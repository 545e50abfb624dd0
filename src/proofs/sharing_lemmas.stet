// Lemmas about who can eat and share a food, for the proofs about masks.
import ../core/groups { Group, has_all }
import ../core/kitchen { FoodId, Kitchen, is_in_order, nothing }
import ../search/dishes { Dish }
import ../search/folding { are_eaters }
import ./slot_lemmas
import ../rules/safety { accepts, can_eat, can_share, can_share_any }

// True if one of the foods has a mask with the whole group in it.
pub spec fn can_fill(masks: [Group], slot: [FoodId], group: Group) -> Bool {
  any id in slot { id < masks.size and has_all(masks[id], group) }
}

pub spec fn can_fill_all(masks: [Group], slots: [[FoodId]], group: Group) -> Bool {
  every slot in slots { can_fill(masks, slot, group) }
}

pub proof fn fewer_can_fill(masks: [Group], slots: [[FoodId]], group: Group, fewer: Group) {
  claim if can_fill_all(masks, slots, group) and has_all(group, fewer) {
    can_fill_all(masks, slots, fewer)
  }
}

pub proof fn options_come_first(kitchen: Kitchen, id: FoodId) {
  claim every option in kitchen.foods.stored(id) {
    option.food() < id and kitchen.inner.has(option.food())
  }

  claim every slot in kitchen.foods.choices(id) {
    slot.size > 0 and every option in slot { option < id and kitchen.inner.has(option) }
  }

  slot_lemmas.slots_have_options(kitchen.foods.stored(id), kitchen.foods.stored(id).size)
}

// Anyone can eat `nothing`, so it needs no special case.
pub proof fn eats_by_slots(kitchen: Kitchen, at: Size, id: FoodId) {
  require at < kitchen.diners.size, id < kitchen.foods.all.size

  diner = kitchen.diners[at]
  claim can_eat(kitchen, diner, id)
    == (not safety.refuses(diner, id, kitchen.foods.all[id])
      and every slot in kitchen.foods.choices(id) {
        any option in slot { can_eat(kitchen, diner, option) }
      })

  options_come_first(kitchen, id)
}

pub proof fn shares_by_slots(kitchen: Kitchen, party: Group, id: FoodId) {
  claim can_share(kitchen, party, id)
    == (accepts(kitchen, party, id) and every slot in kitchen.foods.choices(id) {
      any option in slot { can_share(kitchen, party, option) }
    })

  options_come_first(kitchen, id)
}

pub proof fn fewer_can_share(kitchen: Kitchen, party: Group, fewer: Group, id: FoodId) {
  decreases id
  claim if can_share(kitchen, party, id) and has_all(party, fewer) { can_share(kitchen, fewer, id) }

  if not (can_share(kitchen, party, id) and has_all(party, fewer)) { return }
  prove every option in 0..id {
    if can_share(kitchen, party, option) { can_share(kitchen, fewer, option) }
  } by {
    fewer_can_share(kitchen, party, fewer, option)
  }
}

pub proof fn fewer_can_share_any(kitchen: Kitchen, party: Group, fewer: Group, recipes: [FoodId]) {
  claim if can_share_any(kitchen, party, recipes) and has_all(party, fewer) {
    can_share_any(kitchen, fewer, recipes)
  }

  prove every id in recipes {
    if can_share(kitchen, party, id) and has_all(party, fewer) { can_share(kitchen, fewer, id) }
  } by {
    fewer_can_share(kitchen, party, fewer, id)
  }
}

pub proof fn empty_party_can_share(kitchen: Kitchen, id: FoodId) {
  require id < kitchen.foods.all.size
  decreases id
  claim can_share(kitchen, 0, id)

  options_come_first(kitchen, id)
  prove every slot in kitchen.foods.choices(id) { can_share(kitchen, 0, slot[0]) } by {
    empty_party_can_share(kitchen, slot[0])
  }
}

pub proof fn sharer_can_eat(kitchen: Kitchen, party: Group, at: Size, id: FoodId) {
  require can_share(kitchen, party, id), has_bit(party, at)
  decreases id
  claim at < kitchen.diners.size and can_eat(kitchen, kitchen.diners[at], id)

  prove every option in 0..id {
    if can_share(kitchen, party, option) { can_eat(kitchen, kitchen.diners[at], option) }
  } by {
    sharer_can_eat(kitchen, party, at, option)
  }
}

pub proof fn sharers_are_eaters(kitchen: Kitchen, party: Group, id: FoodId, eaters: Group) {
  require are_eaters(kitchen, id, eaters)
  claim if can_share(kitchen, party, id) { has_all(eaters, party) }

  if not can_share(kitchen, party, id) { return }
  prove every at in 0..64 {
    if has_bit(party, at) { has_bit(eaters, at) }
  } by {
    sharer_can_eat(kitchen, party, at, id)
  }
}

pub proof fn eaters_accept(kitchen: Kitchen, party: Group, id: FoodId, eaters: Group) {
  require id < kitchen.foods.all.size, are_eaters(kitchen, id, eaters), has_all(eaters, party)
  claim accepts(kitchen, party, id)
}

// A party that accepts a food can share it, if each slot has an option that a wider group can.
pub proof fn shares_by_masks(kitchen: Kitchen, masks: [Group], party: Group, id: FoodId) {
  require accepts(kitchen, party, id), can_fill_all(masks, kitchen.foods.choices(id), party)
  require every other in kitchen.inner {
    if other < id {
      other < masks.size and can_share(kitchen, masks[other], other)
    }
  }

  claim can_share(kitchen, party, id)

  options_come_first(kitchen, id)
  prove every other in kitchen.inner {
    if other < id and has_all(masks[other], party) { can_share(kitchen, party, other) }
  } by {
    fewer_can_share(kitchen, masks[other], party, other)
  }
}

// Only a recipe has substitutes.
pub proof fn eats_all_contents(kitchen: Kitchen, at: Size, id: FoodId) {
  require at < kitchen.diners.size, can_eat(kitchen, kitchen.diners[at], id)
  require not kitchen.foods.is_recipe(id)

  options = kitchen.foods.stored(id)
  claim every option in options { can_eat(kitchen, kitchen.diners[at], option.food()) }

  slot_lemmas.each_is_a_slot(options, options.size)
}

// So `can_share` leaves out no dish that could really be served.
pub proof fn dish_is_shared(kitchen: Kitchen, dish: Dish, id: FoodId) {
  require safety.is_whole(kitchen, dish.recipe, dish.parts), safety.is_safe(kitchen, dish)
  require safety.has_part(dish.parts, id)
  decreases id

  party = dish.diners & groups.first(kitchen.diners.size)
  claim can_share(kitchen, party, id)

  options_come_first(kitchen, id)
  prove every other in 0..id {
    if safety.has_part(dish.parts, other) { can_share(kitchen, party, other) }
  } by {
    dish_is_shared(kitchen, dish, other)
  }
}
