// The spec's rules about who may be served what, in its own terms and with no folding. Only claims
// use them.
import ../core/groups { Group }
import ../core/kitchen { Diner, Food, FoodId, Kitchen, nothing }
import ../search/dishes { Dish, Part }
import ../search/planning { Menu }

// True if the diner excludes this very food, or has an allergy and can't know what's in it.
pub spec fn refuses(diner: Diner, id: FoodId, food: Food) -> Bool {
  diner.allergies.has(id)
    or diner.dislikes.has(id)
    or (food.kind == :unknown_contents and diner.allergies.size > 0)
}

// True if none of the dish's diners refuses any of its parts.
pub spec fn is_safe(kitchen: Kitchen, dish: Dish) -> Bool {
  every part in dish.parts {
    part.food < kitchen.foods.all.size and every at, diner in kitchen.diners {
      if has_bit(dish.diners, at) { not refuses(diner, part.food, kitchen.foods.all[part.food]) }
    }
  }
}

// True if the parts make an allowed variation of the recipe, and hide nothing: whatever goes into a
// part is a part too, so `is_safe` reaches every depth.
pub spec fn is_whole(kitchen: Kitchen, recipe: FoodId, parts: [Part]) -> Bool {
  has_part(parts, recipe)
    and (every part in parts { is_allowed(kitchen, part) })
    and every part in parts {
      every pick in part.picks {
        if pick is some(food) { has_part(parts, food) }
      }
    }
}

pub spec fn has_part(parts: [Part], food: FoodId) -> Bool {
  any part in parts { part.food == food }
}

// True if each of the part's slots has one of its options, or is optional and left out.
pub spec fn is_allowed(kitchen: Kitchen, part: Part) -> Bool {
  part.food < kitchen.foods.all.size
    and part.picks.size == kitchen.foods.choices(part.food).size
    and every at, slot in kitchen.foods.choices(part.food) { may_fill(slot, part.picks[at]) }
}

pub spec fn may_fill(slot: [FoodId], pick: FoodId?) -> Bool {
  if pick is some(food) { food != nothing and slot.has(food) } else { slot.has(nothing) }
}

// True if there's some way to make the food that has nothing in it that the diner refuses.
pub spec fn can_eat(kitchen: Kitchen, diner: Diner, id: FoodId) -> Bool {
  decreases id

  id < kitchen.foods.all.size
    and not refuses(diner, id, kitchen.foods.all[id])
    and every slot in kitchen.foods.choices(id) {
      any option in slot {
        option == nothing or (option < id and can_eat(kitchen, diner, option))
      }
    }
}

// True if everyone in the party is a diner, and none of them refuses this very food.
pub spec fn accepts(kitchen: Kitchen, party: Group, id: FoodId) -> Bool {
  id < kitchen.foods.all.size and every at in 0..64 {
    if has_bit(party, at) {
      at < kitchen.diners.size and not refuses(kitchen.diners[at], id, kitchen.foods.all[id])
    }
  }
}

// True if there's one way to make the food that suits the whole party.
pub spec fn can_share(kitchen: Kitchen, party: Group, id: FoodId) -> Bool {
  opaque

  decreases id

  accepts(kitchen, party, id) and every slot in kitchen.foods.choices(id) {
    any option in slot {
      option == nothing or (option < id and can_share(kitchen, party, option))
    }
  }
}

pub spec fn can_share_any(kitchen: Kitchen, party: Group, recipes: [FoodId]) -> Bool {
  any id in recipes { can_share(kitchen, party, id) }
}

// True if the whole's line lists the food, even as a substitute, or lists one that's made of it.
pub spec fn is_made_of(kitchen: Kitchen, whole: FoodId, food: FoodId) -> Bool {
  decreases whole

  any option in kitchen.foods.stored(whole) {
    option.food() == food or (option.food() < whole and is_made_of(kitchen, option.food(), food))
  }
}

// True if the food is one of the diner's own dishes, or is in one as it's cooked.
pub spec fn gets(menus: [Menu], diner: Int, food: FoodId) -> Bool {
  any menu in menus {
    any dish in menu.dishes { has_bit(dish.diners, diner) and has_part(dish.parts, food) }
  }
}
