// Says why a diner can't be fed, and points out what the chef should check in her file.
import unicode
import ../core/groups { Group }
import ../core/kitchen { Diner, FoodId, Kitchen, Option }
import ../search/folding
import ../search/planning { Menu }
import ../rules/wording

// Every recipe may repeat every obstacle of a sauce, so the reasons can be far larger than the
// file. A paragraph stops after about 30 pages. Each option that's looked at counts as a byte too.
const paragraph_room = 100_000

table Reason | words: Str {
  allergy    | "allergy"
  dislike    | "dislike"
  undeclared | "contents not declared"
}

// A kitchen's diners, and whom some variation of each inner food suits.
type Diets { diners: List<Diner>, suited: List<Group> }

fn Diets.new(kitchen: Kitchen) -> Diets {
  Diets { diners: kitchen.diners, suited: folding.fold(kitchen).suited }
}

// Returns a paragraph for each diner who goes without the course, with a line for each recipe.
pub fn unfed(kitchen: Kitchen, menu: Menu) -> List<Text> {
  claim wording.name_the_unfed(kitchen, menu, result)

  if menu.unfed == 0 { return [] }
  (diets, allergies) = (Diets(kitchen), Diets(kitchen.without_dislikes()))
  recipes = kitchen.recipes(menu.course)
  groups.members(menu.unfed).map(at => excuse(kitchen, menu, diets, allergies, recipes, at))
}

// `allergies` is the diets as they'd be if nobody had dislikes.
fn excuse(
  kitchen: Kitchen,
  menu: Menu,
  diets: Diets,
  allergies: Diets,
  recipes: [FoodId],
  at: Int,
) -> Text {
  claim wording.going_without(kitchen, menu, at).is_prefix_of(result)

  diner = kitchen.diners[at]
  var text = "{diner.name} ({kitchen.households[diner.household]}) has no {menu.course.name}.\n"
  if recipes.is_empty() { text.add("  No {menu.course.plural} are listed.\n") }
  var room = paragraph_room
  for nth, recipe in recipes {
    if room <= 0 {
      text.add("  And so on, for {(recipes.size - nth).with_noun("more {menu.course.name}")}.\n")
      break
    }

    var line = Line {}
    line.add_obstacles(kitchen, diets, at, recipe, edit room)

    // The chef may overrule a dislike, so she has to see what's behind it.
    if not line.is_cut_short and not diner.allergies.is_empty() and line.has_dislike() {
      line.add_obstacles(kitchen, allergies, at, recipe, edit room)
    }

    room -= kitchen.foods.name(recipe).size
    ending = if line.is_cut_short { "; and more" } else { "" }
    text.add("  {kitchen.foods.name(recipe)}: {line.obstacles.join("; ")}{ending}\n")
  }

  text
}

// What stands in the way of one recipe. `given` has the food and the reason of each obstacle.
type Line {
  obstacles: List<Text> = [],
  given: Set<(FoodId, Reason)> = Set(),
  is_cut_short: Bool = false,
}

fn Line.has_dislike(self) -> Bool { @given.any(((_, reason)) => reason == :dislike) }

// Adds each food that the diner refuses and no substitution avoids, with the shortest way that it
// gets into the recipe, unless the line gives it for that reason already. A refused food that could
// be swapped or left out isn't an obstacle. The first is given even if there's no room.
fn Line.add_obstacles(
  edit self,
  kitchen: Kitchen,
  diets: Diets,
  diner: Int,
  recipe: FoodId,
  edit room: Int,
) {
  var queue = Deque<FoodId>(), parents = Map<FoodId, FoodId>()
  queue.push_back(recipe)
  while queue.pop_front() is some(food) {
    if objection(kitchen, diets.diners[diner], food) is some(reason) {
      if not @given.add((food, reason)) { continue }
      @is_cut_short = room <= 0 and not @obstacles.is_empty()
      if @is_cut_short { return }
      obstacle = "{path_to(kitchen, parents, food)} ({reason.words})"
      room -= obstacle.size
      @obstacles.push(obstacle)
      continue
    }

    room -= kitchen.foods.options_of(food).size
    for slot in kitchen.foods.slots(food) {
      if slot.is_optional or slot.options.any(id => groups.has(diets.suited[id], diner)) {
        continue
      }

      for option in slot.options {
        if parents.has(option) { continue }
        parents[option] = food
        queue.push_back(option)
      }
    }
  }
}

fn objection(kitchen: Kitchen, diner: Diner, food: FoodId) -> Reason? {
  if diner.allergies.has(food) { return :allergy }
  if diner.dislikes.has(food) { return :dislike }
  if kitchen.foods.all[food].kind == :undeclared and not diner.allergies.is_empty() {
    return :undeclared
  }

  none
}

// The recipe has no parent, and is only named if it's the obstacle itself.
fn path_to(kitchen: Kitchen, parents: Map<FoodId, FoodId>, food: FoodId) -> Text {
  var names = List<Str>(), at = food
  while parents.get(at) is some(parent) {
    names.push(kitchen.foods.name(at))
    at = parent
  }

  if names.is_empty() { kitchen.foods.name(food) } else { names.reversed().join(" > ") }
}

// Returns paragraphs on what's allowed, but may be a slip that leaves somebody unprotected.
pub fn warnings(kitchen: Kitchen) -> List<Text> {
  var undeclared = kitchen.inner.filter(id => kitchen.foods.all[id].kind == :undeclared)
  var allergens = Set.of(kitchen.diners.flat_map(diner => diner.allergies)).keys()
  allergens.retain(id => kitchen.foods.all[id].kind is not :dish(_))
  is_unused = find_unused(kitchen, undeclared + allergens)
  undeclared.retain(id => not is_unused[id])
  allergens.retain(id => is_unused[id])

  warning(
    kitchen,
    "These have no declared contents, so nobody with an allergy gets them:",
    undeclared,
    ending: "Check their spelling, since a misspelled food gets past a dislike.\n",
  )
    + warning(
      kitchen,
      "Someone is allergic to these, but nothing is listed as containing them:",
      allergens,
    )
}

// Says, by id, which of these inner foods are in no other. Most are found early in the file.
fn find_unused(kitchen: Kitchen, foods: [FoodId]) -> List<Bool> {
  var is_unused = List.filled((kitchen.inner.last() else 0) + 1, false), left = copy foods
  for id in foods { is_unused[id] = true }
  for page in kitchen.foods.pages {
    if left.size > 8 {
      for option in page.options { is_unused[option.food()] = false }
    } else {
      for id in left { is_unused[id] &= not has_option(page.options, id) }
    }

    left.retain(id => is_unused[id])
  }

  is_unused
}

simd fn has_option(options: [Option], food: FoodId) -> Bool {
  (a, b) = (Option(food, false), Option(food, true))
  options.count(option => (option == a) | (option == b)) > 0
}

fn warning(kitchen: Kitchen, heading: Str, foods: [FoodId], ending: Str = "") -> List<Text> {
  if foods.is_empty() { return [] }
  names = foods.map(id => copy kitchen.foods.name(id))
  ["{heading}\n  {names.sorted_by(name => unicode.name_key(name)).join(", ")}\n{ending}"]
}
