// Writes CANNOT FEED, which says what keeps a diner from each recipe of a course.
import ../core/groups { Group }
import ../core/kitchen { Diner, FoodId, Kitchen }
import ../search/folding
import ../search/planning { Menu }
import ../rules/wording

// Every recipe may repeat every obstacle of a sauce, so the reasons can be far larger than the
// file. A paragraph stops after about 30 pages. Each option that's looked at counts as a byte too.
const paragraph_room = 100_000

table Reason       | words: Str {
  allergy          | "allergy"
  dislike          | "dislike"
  unknown_contents | "contents not declared"
}

// A kitchen's diners, and whom some variation of each inner food suits.
type Diets { diners: List<Diner>, suited: List<Group> }

fn Diets.new(kitchen: Kitchen) -> Diets {
  Diets { diners: kitchen.diners, suited: folding.fold(kitchen).suited }
}

// Returns a paragraph for each diner who goes without the course, with a line for each recipe.
pub fn paragraphs(kitchen: Kitchen, menu: Menu) -> List<Text> {
  claim wording.name_the_unfed(kitchen, menu, result)

  if menu.unfed == 0 { return [] }
  (diets, allergies) = (Diets(kitchen), Diets(kitchen.without_dislikes()))
  recipes = kitchen.recipes(menu.course)
  groups.members(menu.unfed).map(at => excuse(kitchen, menu, diets, allergies, recipes, at))
}

// `allergies` is the diets as they'd be if nobody had dislikes.
fn excuse(
  kitchen: Kitchen,
  menu: Menu,
  diets: Diets,
  allergies: Diets,
  recipes: [FoodId],
  at: Int,
) -> Text {
  claim wording.going_without(kitchen, menu, at).is_prefix_of(result)

  diner = kitchen.diners[at]
  var text = "{diner.name} ({kitchen.households[diner.household]}) has no {menu.course.name}.\n"
  if recipes.is_empty() { text.add("  No {menu.course.plural} are listed.\n") }
  var room = paragraph_room
  for nth, recipe in recipes {
    if room <= 0 {
      text.add("  And so on, for {(recipes.size - nth).with_noun("more {menu.course.name}")}.\n")
      break
    }

    var line = Line {}
    line.add_obstacles(kitchen, diets, at, recipe, edit room)

    // The chef may overrule a dislike, so she has to see what's behind it.
    if not line.is_cut_short and not diner.allergies.is_empty() and line.has_dislike() {
      line.add_obstacles(kitchen, allergies, at, recipe, edit room)
    }

    room -= kitchen.foods.name(recipe).size
    ending = if line.is_cut_short { "; and more" } else { "" }
    text.add("  {kitchen.foods.name(recipe)}: {line.obstacles.join("; ")}{ending}\n")
  }

  text
}

// What stands in the way of one recipe. `given` has the food and the reason of each obstacle.
type Line {
  obstacles: List<Text> = [],
  given: Set<(FoodId, Reason)> = Set(),
  is_cut_short: Bool = false,
}

fn Line.has_dislike(self) -> Bool { @given.any(((_, reason)) => reason == :dislike) }

// Adds each food that the diner refuses and no substitution avoids, with the shortest way that it
// gets into the recipe, unless the line gives it for that reason already. A refused food that could
// be swapped or left out isn't an obstacle. The first is given even if there's no room.
fn Line.add_obstacles(
  edit self,
  kitchen: Kitchen,
  diets: Diets,
  diner: Int,
  recipe: FoodId,
  edit room: Int,
) {
  var queue = Deque<FoodId>(), parents = Map<FoodId, FoodId>()
  queue.push_back(recipe)
  while queue.pop_front() is some(food) {
    if objection(kitchen, diets.diners[diner], food) is some(reason) {
      if not @given.add((food, reason)) { continue }
      @is_cut_short = room <= 0 and not @obstacles.is_empty()
      if @is_cut_short { return }
      obstacle = "{path_to(kitchen, parents, food)} ({reason.words})"
      room -= obstacle.size
      @obstacles.push(obstacle)
      continue
    }

    room -= kitchen.foods.options_of(food).size
    for slot in kitchen.foods.slots(food) {
      if slot.is_optional or slot.options.any(id => groups.has(diets.suited[id], diner)) {
        continue
      }

      for option in slot.options {
        if parents.has(option) { continue }
        parents[option] = food
        queue.push_back(option)
      }
    }
  }
}

fn objection(kitchen: Kitchen, diner: Diner, food: FoodId) -> Reason? {
  if diner.allergies.has(food) { return :allergy }
  if diner.dislikes.has(food) { return :dislike }
  if kitchen.foods.all[food].kind == :unknown_contents and not diner.allergies.is_empty() {
    return :unknown_contents
  }

  none
}

// The recipe has no parent, and is only named if it's the obstacle itself.
fn path_to(kitchen: Kitchen, parents: Map<FoodId, FoodId>, food: FoodId) -> Text {
  var names = List<Str>(), at = food
  while parents.get(at) is some(parent) {
    names.push(kitchen.foods.name(at))
    at = parent
  }

  if names.is_empty() { kitchen.foods.name(food) } else { names.reversed().join(" > ") }
}
