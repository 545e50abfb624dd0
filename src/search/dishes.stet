// Chooses a recipe and its substitutions for a party of diners who are to share one dish.
import ../core/groups { Group }
import ../core/kitchen { FoodId, Kitchen }
import ./folding { Folded, Recipes }
import ./tailor { Tailor }
import ../proofs/sharing_lemmas
import ../rules/safety { can_share, can_share_any, has_part, is_allowed, is_safe, is_whole }

// A food that's in a dish, and what fills each of its slots. A pick is none if it's left out.
pub data Part { food: FoodId, picks: List<FoodId?> }

// One variation of a recipe. `parts` has every food that's in it, once, from the recipe inward.
pub data Dish { recipe: FoodId, parts: List<Part>, diners: Group }

// Returns none if no variation of any of the recipes suits the whole party. It prefers the first
// recipe that needs no change, and then the first that can be changed to suit.
pub fn cook_for(kitchen: Kitchen, folded: Folded, recipes: Recipes, party: Group) -> Dish? {
  proved require folding.is_folded(kitchen, folded), recipes.are_right(kitchen)
  claim (result is not none) == can_share_any(kitchen, party, recipes.ids)
  claim if result is some(dish) {
    dish.diners == party
      and recipes.ids.has(dish.recipe)
      and is_whole(kitchen, dish.recipe, dish.parts)
      and is_safe(kitchen, dish)
  }

  var tailor = Tailor(kitchen, folded)
  first = try tailor.find(kitchen, folded, recipes, party)
  recipe = first_unchanged(kitchen, folded, recipes, party, first.at) else recipes.ids[first.at]
  proof sharing_lemmas.fewer_can_share(kitchen, first.suits, party, recipes.ids[first.at])
  parts = parts_of(kitchen, tailor, recipe, party)
  prove every part in parts { safety.accepts(kitchen, party, part.food) }

  Dish { recipe, parts, diners: party }
}

fn first_unchanged(
  kitchen: Kitchen,
  folded: Folded,
  recipes: Recipes,
  party: Group,
  from: Size,
) -> FoodId? {
  proved require folding.is_folded(kitchen, folded)
  claim if result is some(id) { recipes.ids.has(id) and can_share(kitchen, party, id) }

  var at = from
  loop {
    at += try groups.find_superset(recipes.suited[at..], party)
    id = recipes.ids[at]
    unchanged = folded.suited_unchanged(kitchen, id)
    proof sharing_lemmas.fewer_can_share(kitchen, unchanged, party, id)
    if groups.has_all(unchanged, party) { return id }
    at += 1
  }
}

// Fills each slot with its first option that can be made to suit the party.
fn parts_of(kitchen: Kitchen, tailor: Tailor, recipe: FoodId, party: Group) -> List<Part> {
  proved require tailor.is_fitted(kitchen, party), can_share(kitchen, party, recipe)
  claim is_whole(kitchen, recipe, result)
  claim every part in result { can_share(kitchen, party, part.food) }

  var parts = List<Part>(), is_used = List.filled(recipe + 1, false)
  is_used[recipe] = true
  for food in reverse 0..recipe + 1 {
    invariant is_used.size == recipe + 1 and is_used[recipe]
    invariant every id in food..recipe + 1 {
      if is_used[id] { has_part(parts, id) }
    }

    invariant every part in parts { is_allowed(kitchen, part) }
    invariant every part in parts { can_share(kitchen, party, part.food) }
    invariant every id, used in is_used {
      if used { can_share(kitchen, party, id) }
    }

    invariant every part in parts {
      every pick in part.picks {
        if pick is some(id) { id <= recipe and is_used[id] }
      }
    }

    if not is_used[food] { continue }
    part = fill(kitchen, tailor, food, party)
    for pick in part.picks {
      if pick is some(used) { is_used[used] = true }
    }

    parts.push(part)
  }

  parts
}

fn fill(kitchen: Kitchen, tailor: Tailor, food: FoodId, party: Group) -> Part {
  proved require tailor.is_fitted(kitchen, party), can_share(kitchen, party, food)
  claim result.food == food and is_allowed(kitchen, result)
  claim every pick in result.picks {
    if pick is some(id) { id < food and can_share(kitchen, party, id) }
  }

  proof sharing_lemmas.options_come_first(kitchen, food)
  proof sharing_lemmas.shares_by_slots(kitchen, party, food)
  slots = kitchen.foods.slots(food)
  Part { food, picks: slots.map(slot => slot.options.first_where(id => tailor.suits(id, party))) }
}

// A dish has one portion for each of its diners, and a container for each of their households.
pub data Container { household: Size, diners: Group }

pub fn Dish.containers(self, households: [Group]) -> List<Container> {
  claim every box in result {
    box.household < households.size and box.diners == households[box.household] & @diners
  }

  claim result.map(box => Int(box.household))
    == range_list(0, households.size).filter(at => households[at] & @diners != 0)

  var containers = List<Container>()
  for household, members in households {
    if members & @diners != 0 {
      containers.push(Container { household, diners: members & @diners })
    }
  }

  containers
}

// Returns the diners who refuse something that's in the dish.
pub fn Dish.refusers(self, refusers: [Group]) -> Group {
  claim every diner in 0..64 {
    has_bit(result, diner) == any part in @parts {
      part.food < refusers.size and has_bit(refusers[part.food], diner)
    }
  }

  var mask: Group = 0
  for part in @parts { mask |= refusers[part.food] }
  mask
}
