// Folds restrictions and ingredients into masks. Every mask is a set of diners, so it's one word
// however many foods the kitchen has.
import ./groups { Group }
import ./kitchen { FoodId, Kitchen, Slot }
import ./safety { can_eat, refuses }

pub spec fn are_refusers(kitchen: Kitchen, masks: [Group]) -> Bool {
  masks.size == kitchen.foods.size and every id, food in kitchen.foods {
    every at, diner in kitchen.diners { has_bit(masks[id], at) == refuses(diner, id, food) }
  }
}

// True if a food only has sharers when nobody in the party refuses it, and each slot that it needs
// has an option with sharers.
pub spec fn are_sound(kitchen: Kitchen, refusers: [Group], party: Group, sharers: [Group]) -> Bool {
  sharers.size <= kitchen.foods.size
    and sharers.size <= refusers.size
    and every id, mask in sharers {
      if mask != 0 {
        refusers[id] & party == 0
          and every slot in kitchen.foods[id].slots { can_fill(slot, sharers[..id]) }
      }
    }
}

pub spec fn can_fill(slot: Slot, sharers: [Group]) -> Bool {
  slot.is_optional or any option in slot.options { option < sharers.size and sharers[option] != 0 }
}

spec fn can_fill_for(diner: Int, slot: Slot, sharers: [Group]) -> Bool {
  slot.is_optional
    or any option in slot.options { option < sharers.size and has_bit(sharers[option], diner) }
}

// True if each food's mask has every diner who can eat it.
spec fn miss_nobody(kitchen: Kitchen, masks: [Group]) -> Bool {
  every id, mask in masks {
    every at, diner in kitchen.diners {
      if can_eat(kitchen, diner, id) { has_bit(mask, at) }
    }
  }
}

// Returns, for each food, the diners who refuse that food itself, whatever goes into it.
pub fn refusers(kitchen: Kitchen) -> List<Group> {
  claim are_refusers(kitchen, result)

  var masks = List<Group>.filled(kitchen.foods.size, 0), allergic: Group = 0
  for at, diner in kitchen.diners {
    invariant every nth, other in kitchen.diners {
      has_bit(allergic, nth) == (nth < at and other.allergies.size > 0)
    }

    invariant every id, mask in masks {
      every nth, other in kitchen.diners {
        has_bit(mask, nth) == (nth < at and (other.allergies.has(id) or other.dislikes.has(id)))
      }
    }

    add_refuser(edit masks, diner.allergies, at)
    add_refuser(edit masks, diner.dislikes, at)
    if not diner.allergies.is_empty() { allergic |= groups.only(at) }
  }

  for id, food in kitchen.foods {
    if food.kind == :undeclared { masks[id] |= allergic }
  }

  masks
}

fn add_refuser(edit masks: List<Group>, foods: [FoodId], diner: Int) {
  require 0 <= diner < 64
  claim masks.size == old masks.size
  claim every id, mask in masks {
    every nth in 0..64 {
      has_bit(mask, nth) == (has_bit((old masks)[id], nth) or (nth == diner and foods.has(id)))
    }
  }

  for food in foods { masks[food] |= groups.only(diner) }
}

// Returns, for each food, the diners who could share one variation of it with all of `party`.
// That's nobody if no variation suits `party`. For an empty party, it's everyone whom some
// variation suits.
pub fn sharers(kitchen: Kitchen, refusers: [Group], party: Group) -> List<Group> {
  claim result.size == kitchen.foods.size and are_sound(kitchen, refusers, party, result)
  claim if party == 0 and are_refusers(kitchen, refusers) { miss_nobody(kitchen, result) }

  everyone = groups.first(kitchen.diners.size)
  var masks = List<Group>()
  for id, food in kitchen.foods {
    invariant masks.size == id and are_sound(kitchen, refusers, party, masks)
    invariant if party == 0 and are_refusers(kitchen, refusers) { miss_nobody(kitchen, masks) }

    willing: Group = if refusers[id] & party == 0 { everyone & ~refusers[id] } else { 0 }
    masks.push(narrowed(willing, food.slots, masks))
  }

  masks
}

// Returns those of the diners for whom all of the slots can be filled, or left out.
inline fn narrowed(diners: Group, slots: [Slot], sharers: [Group]) -> Group {
  claim if result != 0 {
    diners != 0 and every slot in slots { can_fill(slot, sharers) }
  }

  claim every diner in 0..64 {
    if has_bit(diners, diner) and every slot in slots { can_fill_for(diner, slot, sharers) } {
      has_bit(result, diner)
    }
  }

  var mask = diners
  for slot in slots { mask &= slot_sharers(slot, sharers) }
  mask
}

// Returns the diners for whom a slot can be filled, or left out.
pub inline fn slot_sharers(slot: Slot, sharers: [Group]) -> Group {
  claim if result != 0 { can_fill(slot, sharers) }
  claim every diner in 0..64 { has_bit(result, diner) == can_fill_for(diner, slot, sharers) }

  if slot.is_optional { return u64.max_value() }
  var mask: Group = 0
  for option in slot.options { mask |= sharers[option] }
  mask
}

// Returns the diners who could share a variation of one of the recipes with all of `party`.
pub fn sharers_of_any(
  kitchen: Kitchen,
  refusers: [Group],
  recipes: [FoodId],
  party: Group,
) -> Group {
  claim if party == 0 and are_refusers(kitchen, refusers) {
    every at, diner in kitchen.diners {
      every recipe in recipes {
        if can_eat(kitchen, diner, recipe) { has_bit(result, at) }
      }
    }
  }

  masks = sharers(kitchen, refusers, party)
  var mask: Group = 0
  for recipe in recipes { mask |= masks[recipe] }
  mask
}

// Returns the members of each household.
pub fn households(kitchen: Kitchen) -> List<Group> {
  var masks = List<Group>.filled(kitchen.households.size, 0)
  for at, diner in kitchen.diners { masks[diner.household] |= groups.only(at) }
  masks
}
