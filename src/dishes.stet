// Chooses a recipe and its substitutions for a party of diners who are to share one dish.
import ./folding
import ./groups { Group }
import ./kitchen { FoodId, Kitchen }
import ./safety { is_safe, is_whole }

// A food that's in a dish, and what fills each of its slots. A pick is none if it's left out.
pub data Part { food: FoodId, picks: List<FoodId?> }

// One variation of a recipe. `parts` has every food that's in it, once, from the recipe inward.
pub data Dish { recipe: FoodId, parts: List<Part>, diners: Group }

// Returns none if no variation of any of the recipes suits the whole party. It prefers the first
// recipe that needs no change, and then the first that can be changed to suit.
pub fn cook_for(kitchen: Kitchen, refusers: [Group], recipes: [FoodId], party: Group) -> Dish? {
  proved require folding.are_refusers(kitchen, refusers)
  tested claim if result is some(dish) {
    dish.diners == party
      and recipes.has(dish.recipe)
      and is_whole(kitchen, dish.recipe, dish.parts)
      and is_safe(kitchen, dish)
  }

  sharers = folding.sharers(kitchen, refusers, party)
  suits_unchanged = suit_unchanged(kitchen, refusers, party)
  possible = recipes.filter(recipe => sharers[recipe] != 0)
  recipe = try (possible.first_where(id => suits_unchanged[id]) else possible.first())
  Dish { recipe, parts: parts_of(kitchen, sharers, recipe), diners: party }
}

// Returns, for each food, whether it suits the party with no substitution at any depth.
fn suit_unchanged(kitchen: Kitchen, refusers: [Group], party: Group) -> List<Bool> {
  var suits = List<Bool>()
  for id in 0..kitchen.foods.all.size {
    suits.push(
      refusers[id] & party == 0 and kitchen.foods.slots(id).all(slot => suits[slot.options[0]])
    )
  }

  suits
}

// Fills each slot with its first option that can be made to suit the party.
fn parts_of(kitchen: Kitchen, sharers: [Group], recipe: FoodId) -> List<Part> {
  var parts = List<Part>(), is_used = List.filled(recipe + 1, false)
  is_used[recipe] = true
  for food in reverse 0..recipe + 1 {
    if not is_used[food] { continue }
    picks = kitchen.foods.slots(food).map(slot => slot.options.first_where(id => sharers[id] != 0))
    for pick in picks {
      if pick is some(used) { is_used[used] = true }
    }

    parts.push(Part { food, picks })
  }

  parts
}

// A dish has one portion for each of its diners, and a container for each of their households.
pub data Container { household: Size, diners: Group }

pub fn Dish.containers(self, households: [Group]) -> List<Container> {
  var containers = List<Container>()
  for household, members in households {
    if members & @diners != 0 {
      containers.push(Container { household, diners: members & @diners })
    }
  }

  containers
}

// Returns the diners who refuse something that's in the dish.
pub fn Dish.refusers(self, refusers: [Group]) -> Group {
  var mask: Group = 0
  for part in @parts { mask |= refusers[part.food] }
  mask
}
