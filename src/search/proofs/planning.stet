// How facts about parties become facts about dishes.
part of planning

// True if everyone who can be fed is in just one party, and each party can share a dish.
spec fn is_seating(kitchen: Kitchen, recipes: Recipes, seated: [Group]) -> Bool {
  parties.is_division(kitchen, recipes, seated)
    and groups.are_apart(seated)
    and every party in seated {
      party != 0 and groups.has_all(groups.first(kitchen.diners.size), party)
    }
}

spec fn is_variation(kitchen: Kitchen, recipes: Recipes, dish: Dish) -> Bool {
  recipes.ids.has(dish.recipe)
    and is_whole(kitchen, dish.recipe, dish.parts)
    and is_safe(kitchen, dish)
}

proof fn parts_divide_too(
  kitchen: Kitchen,
  recipes: Recipes,
  households: [Group],
  overlapping: [Group],
  seated: [Group],
) {
  require recipes.are_right(kitchen), folding.are_households(kitchen, households)
  require parties.is_division(kitchen, recipes, overlapping)
  require every party in seated { party != 0 and groups.is_inside(overlapping, party) }
  require groups.are_seated(seated, groups.union(households) & groups.union(overlapping))
  claim parties.is_division(kitchen, recipes, seated)
  claim every party in seated { groups.has_all(groups.first(kitchen.diners.size), party) }

  prove every party in seated {
    every group in overlapping {
      if groups.has_all(group, party) { safety.can_share_any(kitchen, party, recipes.ids) }
    }
  } by {
    sharing_lemmas.fewer_can_share_any(kitchen, group, party, recipes.ids)
  }

  prove every party in seated { groups.has_all(groups.first(kitchen.diners.size), party) } by {
    groups.has_each(groups.first(kitchen.diners.size), party)
  }

  prove every at, diner in kitchen.diners {
    has_bit(households[diner.household], at) and has_bit(groups.union(households), at)
  }
}

proof fn unsuited_cannot_be_fed(kitchen: Kitchen, course: Course, recipes: Recipes, unfed: Group) {
  require recipes.are_right(kitchen), unfed & groups.union(recipes.suited) == 0
  require every id, food in kitchen.foods.all {
    if food.kind == :dish(course) { recipes.ids.has(id) }
  }

  claim cannot_be_fed(kitchen, course, unfed)
  claim no_dish_suits(kitchen, course, unfed)

  prove every dish: Dish {
    every at, diner in kitchen.diners {
      if is_fit(kitchen, course, dish) and has_bit(dish.diners, at) {
        can_eat(kitchen, diner, dish.recipe)
      }
    }
  } by {
    sharing_lemmas.dish_is_shared(kitchen, dish, dish.recipe)
    sharing_lemmas.sharer_can_eat(
      kitchen,
      dish.diners & groups.first(kitchen.diners.size),
      at,
      dish.recipe,
    )
  }
}

proof fn dishes_are_parties(kitchen: Kitchen, recipes: Recipes, menu: Menu) {
  require recipes.are_right(kitchen), parties.is_least(kitchen, recipes, menu.dishes.size)
  require menu.unfed & groups.union(recipes.suited) == 0
  require every id, food in kitchen.foods.all {
    if food.kind == :dish(menu.course) { recipes.ids.has(id) }
  }

  claim has_fewest_dishes(kitchen, menu)

  prove every rival: List<Dish> {
    if feeds_the_rest(kitchen, menu.course, rival, menu.unfed) { rival.size >= menu.dishes.size }
  } by {
    seated = rival.map(dish => dish.diners & groups.first(kitchen.diners.size))
    prove every at, dish in rival {
      safety.can_share(kitchen, seated[at], dish.recipe) and recipes.ids.has(dish.recipe)
    } by {
      sharing_lemmas.dish_is_shared(kitchen, dish, dish.recipe)
    }
  }
}
