// Says why a diner can't be fed, and points out what the chef should check in her file.
import unicode
import ./folding
import ./groups { Group }
import ./kitchen { Diner, FoodId, Kitchen }
import ./planning { Menu }

// Returns a paragraph for each diner who goes without the course, with a line for each recipe.
pub fn unfed(kitchen: Kitchen, menu: Menu) -> List<Text> {
  if menu.unfed == 0 { return [] }
  suited = folding.fold(kitchen).suited
  recipes = kitchen.recipes(menu.course)
  groups.members(menu.unfed).map(at => {
    diner = kitchen.diners[at]
    var text = "{diner.name} ({kitchen.households[diner.household]}) has no {menu.course.name}.\n"
    if recipes.is_empty() { text.add("  No {menu.course.plural} are listed.\n") }
    for recipe in recipes {
      reasons = obstacles(kitchen, suited, at, recipe)
      text.add("  {kitchen.foods.name(recipe)}: {reasons.join("; ")}\n")
    }

    text
  })
}

// Returns each food that the diner refuses and no substitution avoids, with the shortest way that
// it gets into the recipe. A refused food that could be swapped or left out isn't an obstacle.
fn obstacles(kitchen: Kitchen, suited: [Group], diner: Int, recipe: FoodId) -> List<Text> {
  var found = List<Text>(), queue = Deque<FoodId>(), parents = Map<FoodId, FoodId>()
  queue.push_back(recipe)
  while queue.pop_front() is some(food) {
    if objection(kitchen, kitchen.diners[diner], food) is some(reason) {
      found.push("{path_to(kitchen, parents, food)} ({reason})")
      continue
    }

    for slot in kitchen.foods.slots(food) {
      if slot.is_optional or slot.options.any(id => groups.has(suited[id], diner)) { continue }
      for option in slot.options {
        if parents.has(option) { continue }
        parents[option] = food
        queue.push_back(option)
      }
    }
  }

  found
}

fn objection(kitchen: Kitchen, diner: Diner, food: FoodId) -> Text? {
  if diner.allergies.has(food) { return "allergy" }
  if diner.dislikes.has(food) { return "dislike" }
  if kitchen.foods.all[food].kind == :undeclared and not diner.allergies.is_empty() {
    return "contents not declared"
  }

  none
}

// The recipe has no parent, and is only named if it's the obstacle itself.
fn path_to(kitchen: Kitchen, parents: Map<FoodId, FoodId>, food: FoodId) -> Text {
  var names = List<Str>(), at = food
  while parents.get(at) is some(parent) {
    names.push(kitchen.foods.name(at))
    at = parent
  }

  if names.is_empty() { kitchen.foods.name(food) } else { names.reversed().join(" > ") }
}

// Returns paragraphs on what's allowed, but may be a slip that leaves somebody unprotected.
pub fn warnings(kitchen: Kitchen) -> List<Text> {
  var is_used = kitchen.foods.all.map(food => food.kind is :dish(_))
  for page in kitchen.foods.pages {
    for option in page.options { is_used[option.food()] = true }
  }

  var undeclared = List<Text>(), unused = Set<Text>()
  for id, food in kitchen.foods.all {
    if is_used[id] and food.kind == :undeclared { undeclared.push(kitchen.foods.name(id)) }
  }

  for diner in kitchen.diners {
    for id in diner.allergies {
      if not is_used[id] { unused.add(kitchen.foods.name(id)) }
    }
  }

  warning("These have no declared contents, so nobody with an allergy gets them:", undeclared)
    + warning(
      "Someone is allergic to these, but nothing is listed as containing them:",
      unused.keys(),
    )
}

fn warning(heading: Str, names: [Text]) -> List<Text> {
  if names.is_empty() { return [] }
  ["{heading}\n  {names.sorted_by(name => unicode.name_key(name)).join(", ")}\n"]
}
