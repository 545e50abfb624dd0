// Decides what to cook for each course, and who gets it.
import ./dishes { Dish }
import ./folding
import ./groups { Group }
import ./kitchen { FoodId, Kitchen }
import ./parties
import ./syntax { Course }

// `is_fewest` is false if a menu with fewer dishes wasn't ruled out.
pub data Menu { course: Course, dishes: List<Dish>, unfed: Group, is_fewest: Bool }

// The search's budget for each course, which lasts about three seconds.
pub const usual_work = 3_000_000_000

// A main is never a side, so the smallest plan is the smallest menu for each course.
pub fn plan(kitchen: Kitchen, work: Size = usual_work) -> List<Menu> {
  Course.all.map(course => menu_for(kitchen, course, work))
}

fn menu_for(kitchen: Kitchen, course: Course, work: Size) -> Menu {
  refusers = folding.refusers(kitchen)
  recipes = kitchen.recipes(course)
  division = parties.divide(kitchen, refusers, recipes, work)

  var served = List<Dish>(), unfed = groups.first(kitchen.diners.size)
  for dish in cook_for_households(kitchen, refusers, recipes, division.groups) {
    party = dish.diners
    if not groups.has_all(unfed, party) { panic("no diner is in two parties") }
    unfed &= ~party
    serve(edit served, dish)
  }

  if unfed & folding.sharers_of_any(kitchen, refusers, recipes, 0) != 0 {
    panic("the search covers everyone who can be fed")
  }

  served.sort_by(dish => (-dish.diners.count_ones(), kitchen.foods[dish.recipe].line))
  Menu { course, dishes: served, unfed, is_fewest: division.is_fewest }
}

// The households choose among the dishes, and those are made again, until nobody moves.
fn cook_for_households(
  kitchen: Kitchen,
  refusers: [Group],
  recipes: [FoodId],
  overlapping: [Group],
) -> List<Dish> {
  households = folding.households(kitchen)
  var seated = parties.separate(overlapping, overlapping, households)
  loop {
    cooked = seated.map(party => {
      dishes.cook_for(kitchen, refusers, recipes, party) else panic("every party can share a dish")
    })

    moved = parties.separate(cooked.map(dish => ~dish.refusers(refusers)), seated, households)
    if moved == seated { return cooked }
    seated = moved
  }
}

// A division that isn't the smallest may have two parties that come to the same dish.
fn serve(edit served: List<Dish>, dish: Dish) {
  if served.find_where(other => other.parts == dish.parts) is some(at) {
    served[at].diners |= dish.diners
  } else {
    served.push(dish)
  }
}
