// Why a pass over the foods in each direction finds all that an allergen is made of.
part of exposing

spec fn is_marked(masks: [Group], id: FoodId, diner: Int) -> Bool {
  id < masks.size and has_bit(masks[id], diner)
}

spec fn are_allergic(kitchen: Kitchen, masks: [Group]) -> Bool {
  every at, diner in kitchen.diners {
    every id: FoodId { is_marked(masks, id, at) == diner.allergies.has(id) }
  }
}

spec fn are_served(menus: [Menu], masks: [Group]) -> Bool {
  every id in 0..masks.size {
    every diner in 0..64 { is_marked(masks, id, diner) == gets(menus, diner, id) }
  }
}

spec fn adds_eaters(before: [Group], served: [Dish], after: [Group]) -> Bool {
  every id in 0..after.size {
    every diner in 0..64 {
      is_marked(after, id, diner)
        == (is_marked(before, id, diner) or any dish in served {
          has_bit(dish.diners, diner) and safety.has_part(dish.parts, id)
        })
    }
  }
}

spec fn are_in_both(first: [Group], second: [Group], diner: Int, foods: [FoodId]) -> Bool {
  every id: FoodId {
    foods.has(id) == (is_marked(first, id, diner) and is_marked(second, id, diner))
  }
}

spec fn has_marked_contents(kitchen: Kitchen, masks: [Group], whole: FoodId, diner: Int) -> Bool {
  any food: FoodId {
    is_marked(masks, food, diner) and is_made_of(kitchen, whole, food)
  }
}

spec fn is_spread_outward(kitchen: Kitchen, masks: [Group], spread: [Group]) -> Bool {
  every whole, mask in spread {
    every diner in 0..64 {
      has_bit(mask, diner) == has_marked_contents(kitchen, masks, whole, diner)
    }
  }
}

spec fn is_in_either(masks: [Group], spread: [Group], id: FoodId, diner: Int) -> Bool {
  is_marked(masks, id, diner) or is_marked(spread, id, diner)
}

spec fn is_union(masks: [Group], spread: [Group], options: [Option], diners: Group) -> Bool {
  every diner in 0..64 {
    has_bit(diners, diner)
      == any option in options { is_in_either(masks, spread, option.food(), diner) }
  }
}

proof fn one_more_outward(kitchen: Kitchen, masks: [Group], spread: [Group], diners: Group) {
  require is_spread_outward(kitchen, masks, spread)
  require is_union(masks, spread, kitchen.foods.stored(spread.size), diners)
  claim every diner in 0..64 {
    has_bit(diners, diner) == has_marked_contents(kitchen, masks, spread.size, diner)
  }

  sharing_lemmas.options_come_first(kitchen, spread.size)
}

// True if the diners of all that's made of a food have reached it, or are on their way, at one of
// the first `left` foods.
spec fn is_spread_inward(kitchen: Kitchen, masks: [Group], spread: [Group], left: Size) -> Bool {
  spread.size == masks.size and every food: FoodId {
    every diner in 0..64 {
      is_in_marked(kitchen, masks, food, diner)
        == will_reach(kitchen, masks, spread, left, food, diner)
    }
  }
}

spec fn is_in_marked(kitchen: Kitchen, masks: [Group], food: FoodId, diner: Int) -> Bool {
  any whole: FoodId {
    is_marked(masks, whole, diner) and is_made_of(kitchen, whole, food)
  }
}

spec fn will_reach(
  kitchen: Kitchen,
  masks: [Group],
  spread: [Group],
  left: Size,
  food: FoodId,
  diner: Int,
) -> Bool {
  is_marked(spread, food, diner) or any whole in 0..left {
    is_in_either(masks, spread, whole, diner) and is_made_of(kitchen, whole, food)
  }
}

proof fn one_more_inward(
  kitchen: Kitchen,
  masks: [Group],
  before: [Group],
  after: [Group],
  whole: FoodId,
) {
  require whole < masks.size
  require every id: FoodId {
    every diner in 0..64 {
      is_marked(after, id, diner)
        == (is_marked(before, id, diner)
          or (is_in_either(masks, before, whole, diner)
            and slot_lemmas.has_food(kitchen.foods.stored(whole), id)))
    }
  }

  claim every food: FoodId {
    every diner in 0..64 {
      will_reach(kitchen, masks, after, whole, food, diner)
        == will_reach(kitchen, masks, before, whole + 1, food, diner)
    }
  }
}

proof fn masks_find_exposure(
  kitchen: Kitchen,
  menus: [Menu],
  at: Size,
  exposure: Exposure,
  allergic: [Group],
  served: [Group],
  served_contents: [Group],
  in_allergens: [Group],
) {
  require at < kitchen.diners.size,
    served.size == allergic.size,
    served_contents.size == allergic.size
  require are_allergic(kitchen, allergic), is_spread_inward(kitchen, allergic, in_allergens, 0)
  require are_served(menus, served), is_spread_outward(kitchen, served, served_contents)
  require are_in_both(allergic, served_contents, at, exposure.allergies)
  require are_in_both(served, in_allergens, at, exposure.foods)
  claim wording.is_exposure(kitchen, menus, at, exposure)

  prove every whole in kitchen.diners[at].allergies {
    every food: FoodId {
      if is_made_of(kitchen, whole, food) { food < served.size }
    }
  }
}
