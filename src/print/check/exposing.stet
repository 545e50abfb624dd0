// Warns of diners who get something that one of their allergies is made of. Each list of masks is
// indexed by a food's id.
import ../../core/groups { Group }
import ../../core/kitchen { FoodId, Kitchen, Option, nothing }
import ../../core/names
import ../../search/dishes { Dish }
import ../../search/planning { Menu }
import ../../proofs/sharing_lemmas
import ../../proofs/slot_lemmas
import ../../rules/safety { gets, is_made_of }
import ../../rules/wording

part proofs/exposing

// What a diner gets that their allergies are made of, and which allergies those are.
pub data Exposure { allergies: List<FoodId>, foods: List<FoodId> }

// Returns the last paragraph of CHECK, if there's anyone to name in it.
pub fn warning(kitchen: Kitchen, menus: [Menu]) -> List<Text> {
  claim wording.name_the_exposed(kitchen, menus, result)

  exposures = find(kitchen, menus)
  var lines = ""
  for at, exposure in exposures {
    invariant lines == wording.questions(kitchen, exposures, at)

    lines.add(question(kitchen, at, exposure))
  }

  if lines.is_empty() { return [] }
  ["An allergy doesn't cover what the food is made of, so ask these diners:\n{lines}"]
}

fn question(kitchen: Kitchen, at: Size, exposure: Exposure) -> Text {
  claim result == wording.question(kitchen, at, exposure)

  if exposure.foods.is_empty() { return "" }
  diner = kitchen.diners[at]
  allergies = food_names(kitchen, exposure.allergies)
  foods = food_names(kitchen, exposure.foods)
  "  {diner.name} ({kitchen.households[diner.household]}): allergic to {allergies}; gets {foods}\n"
}

fn food_names(kitchen: Kitchen, foods: [FoodId]) -> Text {
  claim result == wording.food_names(kitchen, foods)

  foods.map(id => kitchen.foods.name(id)).join(", ")
}

fn find(kitchen: Kitchen, menus: [Menu]) -> List<Exposure> {
  claim wording.are_exposures(kitchen, menus, result)

  allergic = allergic_to(kitchen)
  served = served_with(menus, allergic.size)
  served_contents = spread_outward(kitchen, served)
  in_allergens = spread_inward(kitchen, allergic)
  allergies = in_both(kitchen, allergic, served_contents)
  foods = in_both(kitchen, served, in_allergens)
  exposures =
    List.filled_by(foods.size, at => Exposure { allergies: allergies[at], foods: foods[at] })
  prove every at, exposure in exposures { wording.is_exposure(kitchen, menus, at, exposure) } by {
    masks_find_exposure(
      kitchen, menus, at, exposure, allergic, served, served_contents, in_allergens,
    )
  }

  exposures
}

// Returns who's allergic to each food. It stops at the last allergen, since all that one is made of
// comes before it, and that usually leaves out all of a cookbook's dishes.
fn allergic_to(kitchen: Kitchen) -> List<Group> {
  claim are_allergic(kitchen, result)

  last = kitchen.diners.flat_map(diner => diner.allergies).max() else nothing
  var masks = List<Group>.filled(last + 1, 0)
  for at, diner in kitchen.diners {
    invariant every nth, other in kitchen.diners {
      every id: FoodId {
        is_marked(masks, id, nth) == (nth < at and other.allergies.has(id))
      }
    }

    mark(edit masks, diner.allergies, groups.only(at))
  }

  masks
}

// Returns who gets each of the first `count` foods.
fn served_with(menus: [Menu], count: Size) -> List<Group> {
  claim result.size == count and are_served(menus, result)

  var masks = List<Group>.filled(count, 0)
  for menu in menus {
    spec before = masks
    for at, dish in menu.dishes {
      invariant masks.size == count and adds_eaters(before, menu.dishes[..at], masks)

      foods = dish.parts.map(part => part.food).filter(id => id < count)
      prove every id in 0..count { foods.has(id) == safety.has_part(dish.parts, id) }
      mark(edit masks, foods, dish.diners)
    }
  }

  masks
}

fn mark(edit masks: [Group], foods: [FoodId], diners: Group) {
  claim every id: FoodId {
    every at in 0..64 {
      is_marked(masks, id, at)
        == (is_marked(old masks, id, at) or (has_bit(diners, at) and foods.has(id)))
    }
  }

  for food in foods { masks[food] |= diners }
}

// Gives each food the diners of all that it's made of.
fn spread_outward(kitchen: Kitchen, masks: [Group]) -> List<Group> {
  claim result.size == masks.size and is_spread_outward(kitchen, masks, result)

  var spread = List<Group>()
  for whole in 0..masks.size {
    var diners: Group = 0
    for at, option in kitchen.foods.options_of(whole) {
      invariant is_union(masks, spread, kitchen.foods.stored(whole)[..at], diners)

      diners |= masks[option.food()] | spread[option.food()]
    }

    proof one_more_outward(kitchen, masks, spread, diners)
    spread.push(diners)
  }

  spread
}

// Gives each food the diners of all that's made of it.
fn spread_inward(kitchen: Kitchen, masks: [Group]) -> List<Group> {
  claim is_spread_inward(kitchen, masks, result, 0)

  var spread = List<Group>.filled(masks.size, 0)
  for whole in reverse 0..masks.size {
    // A food comes after its contents, so it has all its diners before it passes them on.
    invariant is_spread_inward(kitchen, masks, spread, whole)

    spec before = spread
    diners = masks[whole] | spread[whole]
    if diners != 0 {
      mark(edit spread, kitchen.foods.options_of(whole).map(option => option.food()), diners)
    }

    proof one_more_inward(kitchen, masks, before, spread, whole)
  }

  spread
}

// Returns, for each diner, the foods that have them in both lists, sorted by name.
fn in_both(kitchen: Kitchen, first: [Group], second: [Group]) -> List<List<FoodId>> {
  claim result.size == kitchen.diners.size
    and every at, foods in result { are_in_both(first, second, at, foods) }

  var ids = List<FoodId>()
  for id in 0..first.size {
    invariant id <= second.size and every other: FoodId {
      ids.has(other) == (other < id and first[other] & second[other] != 0)
    }

    if first[id] & second[id] != 0 { ids.push(id) }
  }

  names.sort(edit ids, id => kitchen.foods.name(id))
  List.filled_by(
    kitchen.diners.size,
    at => ids.filter(id => groups.has(first[id] & second[id], at)),
  )
}
