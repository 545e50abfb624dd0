// Folds restrictions and ingredients into masks. Every mask is a set of diners, so it's one word
// however many foods the kitchen has.
import ./groups { Group }
import ./kitchen { FoodId, Kitchen, Slot }

// Returns, for each food, the diners who refuse that food itself, whatever goes into it.
pub fn refusers(kitchen: Kitchen) -> List<Group> {
  var masks = List<Group>.filled(kitchen.foods.size, 0), allergic: Group = 0
  for at, diner in kitchen.diners {
    add_refuser(edit masks, diner.allergies, at)
    add_refuser(edit masks, diner.dislikes, at)
    if not diner.allergies.is_empty() { allergic |= groups.only(at) }
  }

  for id, food in kitchen.foods {
    if food.kind == :undeclared { masks[id] |= allergic }
  }

  masks
}

fn add_refuser(edit masks: List<Group>, foods: [FoodId], diner: Int) {
  require 0 <= diner < 64

  for food in foods { masks[food] |= groups.only(diner) }
}

// Returns, for each food, the diners who could share one variation of it with all of `party`.
// That's nobody if no variation suits `party`. For an empty party, it's everyone whom some
// variation suits.
pub fn sharers(kitchen: Kitchen, refusers: [Group], party: Group) -> List<Group> {
  everyone = groups.first(kitchen.diners.size)
  var masks = List<Group>()
  for id, food in kitchen.foods {
    willing: Group = if refusers[id] & party == 0 { everyone & ~refusers[id] } else { 0 }
    masks.push(narrowed(willing, food.slots, masks))
  }

  masks
}

// Returns those of the diners for whom all of the slots can be filled, or left out.
inline fn narrowed(diners: Group, slots: [Slot], sharers: [Group]) -> Group {
  var mask = diners
  for slot in slots { mask &= slot_sharers(slot, sharers) }
  mask
}

// Returns the diners for whom a slot can be filled, or left out.
pub inline fn slot_sharers(slot: Slot, sharers: [Group]) -> Group {
  if slot.is_optional { return u64.max_value() }
  var mask: Group = 0
  for option in slot.options { mask |= sharers[option] }
  mask
}

// Returns the diners who could share a variation of one of the recipes with all of `party`.
pub fn sharers_of_any(
  kitchen: Kitchen,
  refusers: [Group],
  recipes: [FoodId],
  party: Group,
) -> Group {
  masks = sharers(kitchen, refusers, party)
  var mask: Group = 0
  for recipe in recipes { mask |= masks[recipe] }
  mask
}

// Returns the members of each household.
pub fn households(kitchen: Kitchen) -> List<Group> {
  var masks = List<Group>.filled(kitchen.households.size, 0)
  for at, diner in kitchen.diners { masks[diner.household] |= groups.only(at) }
  masks
}
