// Decides what to cook for each course, and who gets it.
import ../core/groups { Group }
import ../core/kitchen { Course, Kitchen }
import ./dishes { Dish }
import ./folding { Folded, Recipes }
import ./jobs
import ./parties
import ../proofs/listing_lemmas
import ../proofs/sharing_lemmas
import ../rules/safety { can_eat, is_safe, is_whole }

part proofs/planning

// `is_fewest` is false if a menu with fewer dishes wasn't ruled out.
pub data Menu { course: Course, dishes: List<Dish>, unfed: Group, is_fewest: Bool }

// True if the dish is an allowed variation of one of the course's recipes, with nothing in it, at
// any depth, that one of its diners refuses.
spec fn is_fit(kitchen: Kitchen, course: Course, dish: Dish) -> Bool {
  is_whole(kitchen, dish.recipe, dish.parts)
    and is_safe(kitchen, dish)
    and kitchen.foods.all[dish.recipe].kind == :dish(course)
}

// True if each diner has one portion or is named as unfed, and no portion is for anyone else.
spec fn portions_match(kitchen: Kitchen, served: [Dish], unfed: Group) -> Bool {
  every diner in 0..64 {
    served.count(dish => has_bit(dish.diners, diner)) + Int(has_bit(unfed, diner))
      == Int(diner < kitchen.diners.size)
  }
}

// True if no variation of any of the course's recipes suits any of these diners.
spec fn cannot_be_fed(kitchen: Kitchen, course: Course, unfed: Group) -> Bool {
  every at, diner in kitchen.diners {
    every id, food in kitchen.foods.all {
      if has_bit(unfed, at) and food.kind == :dish(course) { not can_eat(kitchen, diner, id) }
    }
  }
}

// The same from the diner's side, without `can_eat`: no dish that could be served has them.
spec fn no_dish_suits(kitchen: Kitchen, course: Course, unfed: Group) -> Bool {
  every dish: Dish {
    every at in 0..kitchen.diners.size {
      if is_fit(kitchen, course, dish) and has_bit(unfed, at) { not has_bit(dish.diners, at) }
    }
  }
}

// True if any fit dishes that feed all whom the menu does are at least as many as it has.
spec fn has_fewest_dishes(kitchen: Kitchen, menu: Menu) -> Bool {
  every rival: List<Dish> {
    if feeds_the_rest(kitchen, menu.course, rival, menu.unfed) { rival.size >= menu.dishes.size }
  }
}

spec fn feeds_the_rest(kitchen: Kitchen, course: Course, served: [Dish], unfed: Group) -> Bool {
  (every dish in served { is_fit(kitchen, course, dish) })
    and every diner in 0..kitchen.diners.size {
      has_bit(unfed, diner) or any dish in served { has_bit(dish.diners, diner) }
    }
}

// The search's budget for each course, which lasts about three seconds.
pub const usual_work = 3_000_000_000

// A main is never a side, so the smallest plan is the smallest menu for each course.
pub fn plan(kitchen: Kitchen, work: Size = usual_work) -> List<Menu> {
  claim result.size == 2 and result[0].course == :main and result[1].course == :side
  claim every menu in result {
    every dish in menu.dishes { is_fit(kitchen, menu.course, dish) }
  }

  claim every menu in result {
    every dish in menu.dishes { dish.diners != 0 }
  }

  claim every menu in result { portions_match(kitchen, menu.dishes, menu.unfed) }
  claim every menu in result { cannot_be_fed(kitchen, menu.course, menu.unfed) }
  claim every menu in result { no_dish_suits(kitchen, menu.course, menu.unfed) }
  claim every menu in result {
    if menu.is_fewest { has_fewest_dishes(kitchen, menu) }
  }

  folded = folding.fold(kitchen)
  jobs.run(2, kitchen.is_large(), at => menu_for(kitchen, folded, Course.all[at], work))
}

fn menu_for(kitchen: Kitchen, folded: Folded, course: Course, work: Size) -> Menu {
  proved require folding.is_folded(kitchen, folded)
  claim result.course == course and every dish in result.dishes { is_fit(kitchen, course, dish) }
  claim every dish in result.dishes { dish.diners != 0 }
  claim portions_match(kitchen, result.dishes, result.unfed)
  claim cannot_be_fed(kitchen, course, result.unfed)
  claim no_dish_suits(kitchen, course, result.unfed)
  claim if result.is_fewest { has_fewest_dishes(kitchen, result) }

  recipes = folded.recipes(kitchen, course)
  division = parties.divide(kitchen, folded, recipes, work)
  cooked = cook_for_households(kitchen, folded, recipes, division.groups)
  spec seated = cooked.map(dish => dish.diners)

  var served = List<Dish>(), unfed = groups.first(kitchen.diners.size)
  for nth, dish in cooked {
    // A party adds at most one dish, so the fewest parties give the fewest dishes.
    invariant served.size <= nth
    invariant every other in served { is_fit(kitchen, course, other) and other.diners != 0 }
    invariant portions_match(kitchen, served, unfed)
    invariant every diner in 0..64 {
      has_bit(unfed, diner)
        == (diner < kitchen.diners.size
          and every done in 0..nth { not has_bit(seated[done], diner) })
    }

    prove dish.diners == seated[nth]
    prove every diner in 0..64 {
      if has_bit(dish.diners, diner) { has_bit(unfed, diner) }
    }

    serve(edit served, dish)
    unfed &= ~dish.diners
  }

  // The parties had everyone whom some recipe suits.
  prove unfed & groups.union(recipes.suited) == 0
  proof unsuited_cannot_be_fed(kitchen, course, recipes, unfed)
  served.sort_by(dish => (-dish.diners.count_ones(), kitchen.foods.all[dish.recipe].line))
  menu = Menu { course, dishes: served, unfed, is_fewest: division.is_fewest }
  proof if menu.is_fewest { dishes_are_parties(kitchen, recipes, menu) }
  menu
}

// A dish may suit more diners than it was chosen for. So the households choose among the dishes,
// and those are made again for their new diners, until nobody moves. That ends, since a household
// only moves for a larger container.
fn cook_for_households(
  kitchen: Kitchen,
  folded: Folded,
  recipes: Recipes,
  overlapping: [Group],
) -> List<Dish> {
  proved require folding.is_folded(kitchen, folded), recipes.are_right(kitchen)
  proved require parties.is_division(kitchen, recipes, overlapping)
  claim result.size <= overlapping.size
    and is_seating(kitchen, recipes, result.map(dish => dish.diners))
  claim every dish in result { is_variation(kitchen, recipes, dish) }

  households = folding.households(kitchen)
  var seated = parties.separate(overlapping, overlapping, households)
  proof parts_divide_too(kitchen, recipes, households, overlapping, seated)
  loop {
    invariant seated.size <= overlapping.size and is_seating(kitchen, recipes, seated)

    cooked = seated.map(party => dish_for(kitchen, folded, recipes, party))
    suited = cooked.map(dish => suited_by(kitchen, folded, dish))
    moved = parties.separate(suited, seated, households)
    prove cooked.map(dish => dish.diners) == seated
    if moved == seated { return cooked }

    prove every at, party in seated { groups.has_all(suited[at], party) }
    proof parts_divide_too(kitchen, recipes, households, suited, moved)
    seated = moved
  }
}

fn dish_for(kitchen: Kitchen, folded: Folded, recipes: Recipes, party: Group) -> Dish {
  proved require folding.is_folded(kitchen, folded), recipes.are_right(kitchen)
  proved require safety.can_share_any(kitchen, party, recipes.ids)
  claim result.diners == party and is_variation(kitchen, recipes, result)

  cooked = dishes.cook_for(kitchen, folded, recipes, party)

  // So no slip in the masks can stop the plan here.
  prove cooked is not none

  cooked else panic("every party can share a dish")
}

// Returns everyone who could have the dish just as it's made.
fn suited_by(kitchen: Kitchen, folded: Folded, dish: Dish) -> Group {
  proved require folding.are_refusers(kitchen, folded.refusers)
  proved require is_whole(kitchen, dish.recipe, dish.parts), is_safe(kitchen, dish)
  claim safety.can_share(kitchen, result, dish.recipe)
  claim groups.has_all(result, dish.diners & groups.first(kitchen.diners.size))

  suited = groups.first(kitchen.diners.size) & ~dish.refusers(folded.refusers)
  proof sharing_lemmas.dish_is_shared(kitchen, Dish { ..dish, diners: suited }, dish.recipe)
  suited
}

// A division that isn't the smallest may have two parties that come to the same dish.
fn serve(edit served: List<Dish>, dish: Dish) {
  if served.find_where(other => other.parts == dish.parts) is some(at) {
    served[at].diners |= dish.diners
  } else {
    served.push(dish)
  }
}
