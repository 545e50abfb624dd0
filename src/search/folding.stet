// Folds restrictions and ingredients into masks. Every mask is a set of diners, so it's one word
// however many foods the kitchen has.
import ../core/groups { Group }
import ../core/kitchen { Course, FoodId, Kitchen, Option, is_in_order, nothing }
import ../proofs/sharing_lemmas { can_fill, can_fill_all }
import ../proofs/slot_lemmas { ended_slots, open_slot }
import ../rules/safety { can_eat, can_share, refuses }

// Each list is indexed by a food's id. `suited` is whom some variation suits, and `unchanged` is
// whom the food suits with no substitution at any depth. Those two only cover the inner foods.
pub data Folded { refusers: List<Group>, suited: List<Group>, unchanged: List<Group> }

// A course's recipes in the order of the file, and whom some variation of each suits.
pub data Recipes { ids: List<FoodId>, suited: List<Group> }

pub spec fn are_refusers(kitchen: Kitchen, masks: [Group]) -> Bool {
  masks.size == kitchen.foods.all.size and every id, food in kitchen.foods.all {
    every at, diner in kitchen.diners { has_bit(masks[id], at) == refuses(diner, id, food) }
  }
}

// True if the mask has exactly the diners whom some variation of the food suits.
pub spec fn are_eaters(kitchen: Kitchen, id: FoodId, mask: Group) -> Bool {
  every at in 0..64 {
    has_bit(mask, at) == (at < kitchen.diners.size and can_eat(kitchen, kitchen.diners[at], id))
  }
}

pub spec fn is_folded(kitchen: Kitchen, folded: Folded) -> Bool {
  are_refusers(kitchen, folded.refusers) and every id in kitchen.inner { folded.knows(kitchen, id) }
}

pub spec fn Folded.knows(self, kitchen: Kitchen, id: FoodId) -> Bool {
  id < @suited.size
    and are_eaters(kitchen, id, @suited[id])
    and id < @unchanged.size
    and can_share(kitchen, @unchanged[id], id)
    and (kitchen.foods.is_recipe(id) or has_eaters(kitchen, id, @unchanged[id]))
}

spec fn Folded.is_ready_for(self, kitchen: Kitchen, food: FoodId) -> Bool {
  are_refusers(kitchen, @refusers) and every id in kitchen.inner {
    if id < food { @knows(kitchen, id) }
  }
}

pub spec fn has_eaters(kitchen: Kitchen, id: FoodId, mask: Group) -> Bool {
  every at, diner in kitchen.diners {
    if can_eat(kitchen, diner, id) { has_bit(mask, at) }
  }
}

pub spec fn Recipes.are_right(self, kitchen: Kitchen) -> Bool {
  @suited.size == @ids.size and every at, id in @ids {
    id < kitchen.foods.all.size and are_eaters(kitchen, id, @suited[at])
  }
}

// Returns, for each food, the diners who refuse that food itself, whatever goes into it.
pub fn refusers(kitchen: Kitchen) -> List<Group> {
  claim are_refusers(kitchen, result)

  var masks = List<Group>.filled(kitchen.foods.all.size, 0), allergic: Group = 0
  for at, diner in kitchen.diners {
    invariant every nth, other in kitchen.diners {
      has_bit(allergic, nth) == (nth < at and other.allergies.size > 0)
    }

    invariant every id, mask in masks {
      every nth, other in kitchen.diners {
        has_bit(mask, nth) == (nth < at and (other.allergies.has(id) or other.dislikes.has(id)))
      }
    }

    add_refuser(edit masks, diner.allergies, at)
    add_refuser(edit masks, diner.dislikes, at)
    if not diner.allergies.is_empty() { allergic |= groups.only(at) }
  }

  for id, food in kitchen.foods.all {
    if food.kind == :unknown_contents { masks[id] |= allergic }
  }

  masks
}

fn add_refuser(edit masks: List<Group>, foods: [FoodId], diner: Int) {
  require 0 <= diner < 64
  claim masks.size == old masks.size
  claim every id, mask in masks {
    every nth in 0..64 {
      has_bit(mask, nth) == (has_bit((old masks)[id], nth) or (nth == diner and foods.has(id)))
    }
  }

  for food in foods { masks[food] |= groups.only(diner) }
}

pub fn fold(kitchen: Kitchen) -> Folded {
  claim is_folded(kitchen, result)

  nobody = List<Group>.filled((kitchen.inner.last() else 0) + 1, 0)
  var folded = Folded { refusers: refusers(kitchen), suited: nobody, unchanged: nobody }
  for id in kitchen.inner {
    folded.suited[id] = folded.suited_by(kitchen, id)
    folded.unchanged[id] = folded.suited_unchanged(kitchen, id)
  }

  folded
}

pub fn Folded.recipes(self, kitchen: Kitchen, course: Course) -> Recipes {
  proved require is_folded(kitchen, self)
  claim result.are_right(kitchen)
  claim every id, food in kitchen.foods.all {
    if food.kind == :dish(course) { result.ids.has(id) }
  }

  claim every id in result.ids {
    id < kitchen.foods.all.size and kitchen.foods.all[id].kind == :dish(course)
  }

  ids = kitchen.recipes(course)
  var suited = List<Group>.filled(ids.size, 0)
  suited.parallel_chunks(1024, (start, edit chunk) => {
    for at, edit mask in chunk { mask = @suited_by(kitchen, ids[start + at]) }
  })

  Recipes { ids, suited }
}

// Returns the diners whom some variation of the food suits. Where a slot ends is hard to predict,
// so there's no branch on it.
pub inline fn Folded.suited_by(self, kitchen: Kitchen, food: FoodId) -> Group {
  proved require @is_ready_for(kitchen, food)
  claim are_eaters(kitchen, food, result)

  spec options = kitchen.foods.stored(food)
  var mask = groups.first(kitchen.diners.size) & ~@refusers[food], slot: Group = 0
  spec willing = mask
  for at, option in kitchen.foods.options_of(food) {
    invariant every diner in 0..64 {
      has_bit(slot, diner) == is_offered(@suited, open_slot(options, at), diner)
    }

    invariant every diner in 0..64 {
      has_bit(mask, diner)
        == (has_bit(willing, diner)
          and every foods in ended_slots(options, at) { is_offered(@suited, foods, diner) })
    }

    slot |= @suited[option.food()]
    prove every diner in 0..64 {
      has_bit(slot, diner) == is_offered(@suited, open_slot(options, at) + [option.food()], diner)
    }

    unfinished = groups.all_if(not option.is_last())
    mask &= slot | unfinished
    slot &= unfinished
  }

  proof offers_find_eaters(kitchen, self, food, willing, mask)
  mask
}

// True if one of the foods' masks has the diner.
spec fn is_offered(masks: [Group], foods: [FoodId], diner: Int) -> Bool {
  any id in foods { id < masks.size and has_bit(masks[id], diner) }
}

proof fn offers_find_eaters(
  kitchen: Kitchen,
  folded: Folded,
  food: FoodId,
  willing: Group,
  mask: Group,
) {
  require food < kitchen.foods.all.size, folded.is_ready_for(kitchen, food)
  require willing == groups.first(kitchen.diners.size) & ~folded.refusers[food]
  require every diner in 0..64 {
    has_bit(mask, diner)
      == (has_bit(willing, diner)
        and every foods in kitchen.foods.choices(food) { is_offered(folded.suited, foods, diner) })
  }

  claim are_eaters(kitchen, food, mask)

  sharing_lemmas.options_come_first(kitchen, food)
  prove every at, diner in kitchen.diners {
    has_bit(mask, at) == can_eat(kitchen, diner, food)
  } by {
    sharing_lemmas.eats_by_slots(kitchen, at, food)
    prove has_bit(willing, at) != refuses(diner, food, kitchen.foods.all[food])
    prove every foods in kitchen.foods.choices(food) {
      every id in foods {
        id < folded.suited.size and has_bit(folded.suited[id], at) == can_eat(kitchen, diner, id)
      }
    }
  }
}

// Returns the diners whom the food suits with no substitution at any depth.
pub fn Folded.suited_unchanged(self, kitchen: Kitchen, food: FoodId) -> Group {
  proved require @is_ready_for(kitchen, food)
  claim can_share(kitchen, result, food)
  claim kitchen.foods.is_recipe(food) or has_eaters(kitchen, food, result)

  willing = groups.first(kitchen.diners.size) & ~@refusers[food]
  mask = narrowed_by_first_options(willing, kitchen.foods.options_of(food), @unchanged)
  proof {
    sharing_lemmas.shares_by_masks(kitchen, @unchanged, mask, food)
    if not kitchen.foods.is_recipe(food) {
      prove is_in_order(kitchen.foods, kitchen.inner, food)

      prove every at, diner in kitchen.diners {
        if can_eat(kitchen, diner, food) { has_bit(mask, at) }
      } by {
        sharing_lemmas.eats_all_contents(kitchen, at, food)
      }
    }
  }

  mask
}

inline fn narrowed_by_first_options(diners: Group, options: [Option], masks: [Group]) -> Group {
  claim groups.has_all(diners, result)
    and can_fill_all(masks, slot_lemmas.slots_in(options), result)
  claim every diner in 0..64 {
    if has_bit(diners, diner) and every option in options {
      option.food() < masks.size and has_bit(masks[option.food()], diner)
    } {
      has_bit(result, diner)
    }
  }

  var mask = diners, is_substitute = false
  for at, option in options {
    invariant can_fill_all(masks, ended_slots(options, at), mask)
    invariant if is_substitute { can_fill(masks, open_slot(options, at), mask) }

    mask &= masks[option.food()] | groups.all_if(is_substitute)
    prove can_fill_all(masks, ended_slots(options, at), mask)
    is_substitute = not option.is_last()
  }

  mask
}

pub spec fn are_households(kitchen: Kitchen, masks: [Group]) -> Bool {
  masks.size == kitchen.households.size and every household, mask in masks {
    every at in 0..64 {
      has_bit(mask, at) == (kitchen.diners.get(at)?.household == household)
    }
  }
}

// Returns the members of each household.
pub fn households(kitchen: Kitchen) -> List<Group> {
  claim are_households(kitchen, result)

  var masks = List<Group>.filled(kitchen.households.size, 0)
  for at, diner in kitchen.diners { masks[diner.household] |= groups.only(at) }
  masks
}
