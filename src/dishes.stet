// Chooses a recipe and its substitutions for a party of diners who are to share one dish.
import ./folding { Folded, Recipes }
import ./groups { Group }
import ./kitchen { FoodId, Kitchen }
import ./safety { is_safe, is_whole }
import ./tailor { Tailor }

// A food that's in a dish, and what fills each of its slots. A pick is none if it's left out.
pub data Part { food: FoodId, picks: List<FoodId?> }

// One variation of a recipe. `parts` has every food that's in it, once, from the recipe inward.
pub data Dish { recipe: FoodId, parts: List<Part>, diners: Group }

// Returns none if no variation of any of the recipes suits the whole party. It prefers the first
// recipe that needs no change, and then the first that can be changed to suit.
pub fn cook_for(kitchen: Kitchen, folded: Folded, recipes: Recipes, party: Group) -> Dish? {
  proved require folding.are_refusers(kitchen, folded.refusers)
  tested claim if result is some(dish) {
    dish.diners == party
      and recipes.ids.has(dish.recipe)
      and is_whole(kitchen, dish.recipe, dish.parts)
      and is_safe(kitchen, dish)
  }

  var tailor = Tailor(kitchen, folded)
  first = try tailor.find(kitchen, folded, recipes, party)
  recipe = first_unchanged(kitchen, folded, recipes, party, first.at) else recipes.ids[first.at]
  Dish { recipe, parts: parts_of(kitchen, tailor, recipe, party), diners: party }
}

fn first_unchanged(
  kitchen: Kitchen,
  folded: Folded,
  recipes: Recipes,
  party: Group,
  from: Size,
) -> FoodId? {
  var at = from
  loop {
    at += try groups.find_superset(recipes.suited[at..], party)
    id = recipes.ids[at]
    if groups.has_all(folded.suited_unchanged(kitchen, id), party) { return id }
    at += 1
  }
}

// Fills each slot with its first option that can be made to suit the party.
fn parts_of(kitchen: Kitchen, tailor: Tailor, recipe: FoodId, party: Group) -> List<Part> {
  var parts = List<Part>(), is_used = List.filled(recipe + 1, false), next: FoodId? = recipe
  while next is some(food) {
    picks =
      kitchen.foods.slots(food).map(slot => slot.options.first_where(id => tailor.suits(id, party)))
    for pick in picks {
      if pick is some(used) { is_used[used] = true }
    }

    parts.push(Part { food, picks })
    next = is_used[..food].find_last_where(used => used)
  }

  parts
}

// A dish has one portion for each of its diners, and a container for each of their households.
pub data Container { household: Size, diners: Group }

pub fn Dish.containers(self, households: [Group]) -> List<Container> {
  var containers = List<Container>()
  for household, members in households {
    if members & @diners != 0 {
      containers.push(Container { household, diners: members & @diners })
    }
  }

  containers
}

// Returns the diners who refuse something that's in the dish.
pub fn Dish.refusers(self, refusers: [Group]) -> Group {
  var mask: Group = 0
  for part in @parts { mask |= refusers[part.food] }
  mask
}
