// Chooses a recipe and its substitutions for a party of diners who are to share one dish.
import ./folding { Folded, Recipes }
import ./groups { Group }
import ./kitchen { FoodId, Kitchen, Slot }
import ./safety { has_part, is_allowed, is_safe, is_whole }
import ./tailor { Tailor }

// A food that's in a dish, and what fills each of its slots. A pick is none if it's left out.
pub data Part { food: FoodId, picks: List<FoodId?> }

// One variation of a recipe. `parts` has every food that's in it, once, from the recipe inward.
pub data Dish { recipe: FoodId, parts: List<Part>, diners: Group }

// Returns none if no variation of any of the recipes suits the whole party. It prefers the first
// recipe that needs no change, and then the first that can be changed to suit.
pub fn cook_for(kitchen: Kitchen, folded: Folded, recipes: Recipes, party: Group) -> Dish? {
  proved require folding.is_folded(kitchen, folded)
  claim if result is some(dish) {
    dish.diners == party
      and recipes.ids.has(dish.recipe)
      and is_whole(kitchen, dish.recipe, dish.parts)
      and is_safe(kitchen, dish)
  }

  var tailor = Tailor(kitchen, folded)
  first = try tailor.find(kitchen, folded, recipes, party)
  recipe = first_unchanged(kitchen, folded, recipes, party, first.at) else recipes.ids[first.at]
  Dish { recipe, parts: parts_of(kitchen, folded.refusers, tailor, recipe, party), diners: party }
}

fn first_unchanged(
  kitchen: Kitchen,
  folded: Folded,
  recipes: Recipes,
  party: Group,
  from: Size,
) -> FoodId? {
  proved require folding.is_folded(kitchen, folded)
  claim if result is some(id) { recipes.ids.has(id) }

  var at = from
  loop {
    at += try groups.find_superset(recipes.suited[at..], party)
    id = recipes.ids[at]
    if groups.has_all(folded.suited_unchanged(kitchen, id), party) { return id }
    at += 1
  }
}

// Fills each slot with its first option that can be made to suit the party. The tailor's masks
// aren't trusted: each part is checked against the diners' own restrictions.
fn parts_of(
  kitchen: Kitchen,
  refusers: [Group],
  tailor: Tailor,
  recipe: FoodId,
  party: Group,
) -> List<Part> {
  claim is_whole(kitchen, recipe, result)
  claim every part in result {
    part.food < refusers.size and refusers[part.food] & party == 0
  }

  var parts = List<Part>(), is_used = List.filled(recipe + 1, false)
  is_used[recipe] = true
  for food in reverse 0..recipe + 1 {
    invariant is_used.size == recipe + 1 and is_used[recipe]
    invariant every id in food..recipe + 1 {
      if is_used[id] { has_part(parts, id) }
    }

    invariant every part in parts { is_allowed(kitchen, part) }
    invariant every part in parts {
      part.food < refusers.size and refusers[part.food] & party == 0
    }

    invariant every part in parts {
      every pick in part.picks {
        if pick is some(id) { id <= recipe and is_used[id] }
      }
    }

    if not is_used[food] { continue }
    if refusers[food] & party != 0 { panic("nobody in the party refuses a part") }
    part = fill(kitchen, tailor, food, party)
    for pick in part.picks {
      if pick is some(used) { is_used[used] = true }
    }

    parts.push(part)
  }

  parts
}

fn fill(kitchen: Kitchen, tailor: Tailor, food: FoodId, party: Group) -> Part {
  claim result.food == food and is_allowed(kitchen, result)
  claim every pick in result.picks {
    if pick is some(id) { id < food }
  }

  if food >= kitchen.foods.all.size { panic("the food is in the kitchen") }
  Part { food, picks: kitchen.foods.slots(food).map(slot => pick_for(slot, tailor, food, party)) }
}

fn pick_for(slot: Slot, tailor: Tailor, food: FoodId, party: Group) -> FoodId? {
  claim if result is some(id) { slot.options.has(id) } else { slot.is_optional }
  claim if result is some(id) { id < food }

  pick = slot.options.first_where(id => tailor.suits(id, party))
  match pick {
    some(id) => if id >= food { panic("a food comes after all that can go into it") }
    none => if not slot.is_optional { panic("every slot that's needed can be filled") }
  }

  pick
}

// A dish has one portion for each of its diners, and a container for each of their households.
pub data Container { household: Size, diners: Group }

pub fn Dish.containers(self, households: [Group]) -> List<Container> {
  var containers = List<Container>()
  for household, members in households {
    if members & @diners != 0 {
      containers.push(Container { household, diners: members & @diners })
    }
  }

  containers
}

// Returns the diners who refuse something that's in the dish.
pub fn Dish.refusers(self, refusers: [Group]) -> Group {
  var mask: Group = 0
  for part in @parts { mask |= refusers[part.food] }
  mask
}
