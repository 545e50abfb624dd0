// Says why a diner can't be fed, and points out what the chef should check in her file.
import unicode
import ./folding
import ./groups { Group }
import ./kitchen { Diner, FoodId, Kitchen }
import ./planning { Menu }
import ./syntax { key_of }

// Returns a paragraph for each diner who goes without the course, with a line for each recipe.
pub fn unfed(kitchen: Kitchen, menu: Menu) -> List<Text> {
  suited = folding.sharers(kitchen, folding.refusers(kitchen), 0)
  var lenient = copy kitchen
  for edit diner in lenient.diners { diner.dislikes.clear() }
  suited_leniently = folding.sharers(lenient, folding.refusers(lenient), 0)
  recipes = kitchen.recipes(menu.course)
  groups.members(menu.unfed).map(at => {
    diner = kitchen.diners[at]
    var text = "{diner.name} ({kitchen.households[diner.household]}) has no {menu.course.name}.\n"
    if recipes.is_empty() { text.add("  No {menu.course.plural} are listed.\n") }
    for recipe in recipes {
      found = obstacles(kitchen, suited, at, recipe)
      hidden = obstacles(lenient, suited_leniently, at, recipe).filter(
        later => not found.any(given => given.food == later.food and given.reason == later.reason)
      )
      reasons = (found + hidden).map(obstacle => "{obstacle.path} ({obstacle.reason})")
      text.add("  {kitchen.foods[recipe].name}: {reasons.join("; ")}\n")
    }

    text
  })
}

type Obstacle { food: FoodId, path: Text, reason: Text }

// Returns each food that the diner refuses and no substitution avoids, with the shortest way that
// it gets into the recipe. A refused food that could be swapped or left out isn't an obstacle.
fn obstacles(kitchen: Kitchen, suited: [Group], diner: Int, recipe: FoodId) -> List<Obstacle> {
  var found = List<Obstacle>(), queue = Deque<FoodId>(), parents = Map<FoodId, FoodId>()
  queue.push_back(recipe)
  while queue.pop_front() is some(food) {
    if objection(kitchen, kitchen.diners[diner], food) is some(reason) {
      found.push(Obstacle { food, path: path_to(kitchen, parents, food), reason })
      continue
    }

    for slot in kitchen.foods[food].slots {
      if groups.has(folding.slot_sharers(slot, suited), diner) { continue }
      for option in slot.options {
        if parents.has(option) { continue }
        parents[option] = food
        queue.push_back(option)
      }
    }
  }

  found
}

fn objection(kitchen: Kitchen, diner: Diner, food: FoodId) -> Text? {
  if diner.allergies.has(food) { return "allergy" }
  if diner.dislikes.has(food) { return "dislike" }
  if kitchen.foods[food].kind == :undeclared and not diner.allergies.is_empty() {
    return "contents not declared"
  }

  none
}

// The recipe has no parent, and is only named if it's the obstacle itself.
fn path_to(kitchen: Kitchen, parents: Map<FoodId, FoodId>, food: FoodId) -> Text {
  var names = List<Str>(), at = food
  while parents.get(at) is some(parent) {
    names.push(kitchen.foods[at].name)
    at = parent
  }

  if names.is_empty() { kitchen.foods[food].name } else { names.reversed().join(" > ") }
}

// Returns paragraphs on what's allowed, but may be a slip that leaves somebody unprotected.
pub fn warnings(kitchen: Kitchen) -> List<Text> {
  var is_used = kitchen.foods.map(food => food.kind is :dish(_))
  for food in kitchen.foods {
    for slot in food.slots {
      for option in slot.options { is_used[option] = true }
    }
  }

  var undeclared = List<Text>(), unused = Set<Text>()
  for id, food in kitchen.foods {
    if is_used[id] and food.kind == :undeclared { undeclared.push(food.name) }
  }

  for diner in kitchen.diners {
    for id in diner.allergies {
      if not is_used[id] { unused.add(kitchen.foods[id].name) }
    }
  }

  warning("These have no declared contents, so nobody with an allergy gets them:", undeclared).map(
    paragraph => paragraph + "Check their spelling, since a misspelled food gets past a dislike.\n"
  )
    + warning(
      "Someone is allergic to these, but nothing is listed as containing them:",
      unused.keys(),
    )
}

fn warning(heading: Str, names: [Text]) -> List<Text> {
  if names.is_empty() { return [] }
  ["{heading}\n  {in_order(names)}\n"]
}

fn in_order(names: [Text]) -> Text { names.sorted_by(name => unicode.name_key(name)).join(", ") }

// Returns a paragraph on the cooked choices that may be short for a longer name.
pub fn longer_names(kitchen: Kitchen, menus: [Menu]) -> List<Text> {
  var found = Set<List<Text>>()
  for part in menus.flat_map(menu => menu.dishes.flat_map(dish => dish.parts)) {
    recipe = kitchen.foods[part.food]
    for at, slot in recipe.slots {
      cooked = kitchen.foods[part.picks[at] else continue].name
      listed = slot.options.map(id => key_of(kitchen.foods[id].name))
      for later in listed[(listed.find(key_of(cooked)) else panic("it's a choice")) + 1..] {
        words = later.split(' ').list()
        longer = key_of("{cooked} {words[words.size - 1]}")
        if words.size < 2 or listed.has(longer) { continue }
        for food in kitchen.foods {
          if not food.is_only_named and key_of(food.name) == longer {
            found.add([recipe.name, cooked, food.name])
          }
        }
      }
    }
  }

  if found.is_empty() { return [] }
  lines = found.keys()
    .sorted_by(names => names.map(name => key_of(name)))
    .map(names => "  {names[0]}: {names[1]}, not {names[2]}\n")
  ["These are taken as written, so check that no longer name was meant:\n{lines.join("")}"]
}

// Returns a paragraph on the diners who get something that one of their allergies is made of.
pub fn questions(kitchen: Kitchen, menus: [Menu]) -> List<Text> {
  var lines = ""
  for at, diner in kitchen.diners {
    own = menus.flat_map(menu => menu.dishes.filter(dish => groups.has(dish.diners, at)))
    plate = own.flat_map(dish => dish.parts.map(part => part.food))
    var allergies = Set<Text>(), foods = Set<Text>()
    for allergy in diner.allergies {
      var contents = Set<FoodId>()
      add_contents(kitchen, allergy, edit contents)
      for food in plate.filter(id => contents.has(id)) {
        allergies.add(kitchen.foods[allergy].name)
        foods.add(kitchen.foods[food].name)
      }
    }

    if foods.is_empty() { continue }
    lines.add("  {diner.name} ({kitchen.households[diner.household]}): ")
    lines.add("allergic to {in_order(allergies.keys())}; gets {in_order(foods.keys())}\n")
  }

  if lines.is_empty() { return [] }
  ["An allergy doesn't cover what the food is made of, so ask these diners:\n{lines}"]
}

fn add_contents(kitchen: Kitchen, food: FoodId, edit contents: Set<FoodId>) {
  for slot in kitchen.foods[food].slots {
    for option in slot.options {
      if contents.add(option) { add_contents(kitchen, option, edit contents) }
    }
  }
}
