// Folds restrictions and ingredients into masks. Every mask is a set of diners, so it's one word
// however many foods the kitchen has.
import ./groups { Group }
import ./kitchen { FoodId, Kitchen, Option }
import ./safety { can_eat, refuses }

pub spec fn are_refusers(kitchen: Kitchen, masks: [Group]) -> Bool {
  masks.size == kitchen.foods.all.size and every id, food in kitchen.foods.all {
    every at, diner in kitchen.diners { has_bit(masks[id], at) == refuses(diner, id, food) }
  }
}

// True if each food's mask has every diner who can eat it.
spec fn miss_nobody(kitchen: Kitchen, masks: [Group]) -> Bool {
  every id, mask in masks {
    every at, diner in kitchen.diners {
      if can_eat(kitchen, diner, id) { has_bit(mask, at) }
    }
  }
}

// Returns, for each food, the diners who refuse that food itself, whatever goes into it.
pub fn refusers(kitchen: Kitchen) -> List<Group> {
  tested claim are_refusers(kitchen, result)

  var masks = List<Group>.filled(kitchen.foods.all.size, 0), allergic: Group = 0
  for at, diner in kitchen.diners {
    add_refuser(edit masks, diner.allergies, at)
    add_refuser(edit masks, diner.dislikes, at)
    if not diner.allergies.is_empty() { allergic |= groups.only(at) }
  }

  for id, food in kitchen.foods.all {
    if food.kind == :undeclared { masks[id] |= allergic }
  }

  masks
}

fn add_refuser(edit masks: List<Group>, foods: [FoodId], diner: Int) {
  require 0 <= diner < 64
  tested claim masks.size == old masks.size
  tested claim every id, mask in masks {
    every nth in 0..64 {
      has_bit(mask, nth) == (has_bit((old masks)[id], nth) or (nth == diner and foods.has(id)))
    }
  }

  for food in foods { masks[food] |= groups.only(diner) }
}

// Returns, for each food, the diners who could share one variation of it with all of `party`.
// That's nobody if no variation suits `party`. For an empty party, it's everyone whom some
// variation suits.
pub fn sharers(kitchen: Kitchen, refusers: [Group], party: Group) -> List<Group> {
  tested claim if party == 0 and are_refusers(kitchen, refusers) { miss_nobody(kitchen, result) }

  everyone = groups.first(kitchen.diners.size)
  var masks = List<Group>()
  for id in 0..kitchen.foods.all.size {
    willing: Group = if refusers[id] & party == 0 { everyone & ~refusers[id] } else { 0 }
    masks.push(narrowed(willing, kitchen.foods.options_of(id), masks))
  }

  masks
}

// Returns those of the diners for whom all of the slots can be filled, or left out. Where a slot
// ends is hard to predict, so there's no branch on it.
inline fn narrowed(diners: Group, options: [Option], sharers: [Group]) -> Group {
  var mask = diners, slot: Group = 0
  for option in options {
    slot |= sharers[option.food()]
    unfinished = groups.all_if(not option.is_last())
    mask &= slot | unfinished
    slot &= unfinished
  }

  mask
}

// Returns the diners who could share a variation of one of the recipes with all of `party`.
pub fn sharers_of_any(
  kitchen: Kitchen,
  refusers: [Group],
  recipes: [FoodId],
  party: Group,
) -> Group {
  tested claim if party == 0 and are_refusers(kitchen, refusers) {
    every at, diner in kitchen.diners {
      every recipe in recipes {
        if can_eat(kitchen, diner, recipe) { has_bit(result, at) }
      }
    }
  }

  masks = sharers(kitchen, refusers, party)
  var mask: Group = 0
  for recipe in recipes { mask |= masks[recipe] }
  mask
}

// Returns the members of each household.
pub fn households(kitchen: Kitchen) -> List<Group> {
  var masks = List<Group>.filled(kitchen.households.size, 0)
  for at, diner in kitchen.diners { masks[diner.household] |= groups.only(at) }
  masks
}
