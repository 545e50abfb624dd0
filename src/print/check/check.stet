// Writes CHECK, which points out what's allowed but may be a slip that leaves a diner unprotected.
import ../../core/kitchen { FoodId, Kitchen, Option }
import ../../core/names
import ../../search/planning { Menu }
import ./exposing
import ./longer_names
import ../../rules/wording

// Returns the paragraphs in their printed order. One that has nothing to list is left out.
pub fn paragraphs(kitchen: Kitchen, menus: [Menu]) -> List<Text> {
  claim wording.name_the_exposed(kitchen, menus, result)

  food_warnings(kitchen) + longer_names.warning(kitchen, menus) + exposing.warning(kitchen, menus)
}

// Warns of foods that are used though their contents are unknown, and then of unused allergens.
fn food_warnings(kitchen: Kitchen) -> List<Text> {
  var unknown = kitchen.inner.filter(id => kitchen.foods.all[id].kind == :unknown_contents)
  var allergens = Set.of(kitchen.diners.flat_map(diner => diner.allergies)).keys()
  allergens.retain(id => kitchen.foods.all[id].kind is not :dish(_))
  is_unused = find_unused(kitchen, unknown + allergens)
  unknown.retain(id => not is_unused[id])
  allergens.retain(id => is_unused[id])

  warning(
    kitchen,
    "These have no declared contents, so nobody with an allergy gets them:",
    unknown,
    ending: "Check their spelling, since a misspelled food gets past a dislike.\n",
  )
    + warning(
      kitchen,
      "Someone is allergic to these, but nothing is listed as containing them:",
      allergens,
    )
}

// Says, by id, which of these inner foods are in no other. Most are found early in the file.
fn find_unused(kitchen: Kitchen, foods: [FoodId]) -> List<Bool> {
  var is_unused = List.filled((kitchen.inner.last() else 0) + 1, false), left = copy foods
  for id in foods { is_unused[id] = true }
  for page in kitchen.foods.pages {
    if left.size > 8 {
      for option in page.options { is_unused[option.food()] = false }
    } else {
      for id in left { is_unused[id] &= not has_option(page.options, id) }
    }

    left.retain(id => is_unused[id])
  }

  is_unused
}

simd fn has_option(options: [Option], food: FoodId) -> Bool {
  (a, b) = (Option(food, false), Option(food, true))
  options.count(option => (option == a) | (option == b)) > 0
}

fn warning(kitchen: Kitchen, heading: Str, foods: [FoodId], ending: Str = "") -> List<Text> {
  if foods.is_empty() { return [] }
  var listed = foods.map(id => kitchen.foods.name(id))
  names.sort(edit listed, name => name)
  ["{heading}\n  {listed.join(", ")}\n{ending}"]
}
