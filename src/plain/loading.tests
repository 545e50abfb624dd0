// Turns a kitchen file into a Kitchen, by looking up its names and putting its foods in order.
import graph { Graph }
import ./kitchen { Diner, Food, FoodId, Kind, Kitchen, Slot, max_diners }
import ./ledger
import ./syntax { Choice, Line, Mistake, key_of }

pub type NoDiners {}

pub fn load(bytes: [u8]) -> Kitchen {
  line = syntax.first_without_diet(bytes) else return assemble(bytes)
  _ = assemble(bytes) catch Mistake(other) {
    if other.line <= line { fail other }
  }

  fail Mistake {
    line,
    message: "write a diner as in 'diner Ada: allergic to milk' or 'diner Ben: eats anything'",
  }
}

fn assemble(bytes: [u8]) -> Kitchen {
  lines = syntax.parse(bytes)
  var pantry = Pantry {}
  for line in lines { pantry.declare_foods(line) }
  for line in lines { pantry.fill_slots(line) }
  pantry.sort()
  ledger.check(lines, pantry.foods)

  var guests = Guests {}
  for line in lines { guests.add(line, pantry) }
  if guests.diners.is_empty() { fail NoDiners {} }

  Kitchen { foods: pantry.foods, households: guests.households, diners: guests.diners }
}

// `declared` and `only_named` map a name's key to its food. The second has the foods that appear in
// others but have no declaration of their own.
type Pantry {
  foods: List<Food> = [],
  declared: Map<Text, FoodId> = Map(),
  only_named: Map<Text, FoodId> = Map(),
}

fn Pantry.declare_foods(edit self, line: Line) {
  match line.statement {
    :plain(names) => for name in names { @declare(name, :plain, line.number) }
    :ingredient(name, []) => @declare(name, :undeclared, line.number)
    :ingredient(name, _) => @declare(name, :bought, line.number)
    :recipe(name, some(course), _, _) => @declare(name, :dish(course), line.number)
    :recipe(name, none, _, _) => @declare(name, :sauce, line.number)
    :supplies(_, _) | :household(_) | :diner(_, _, _) => {}
  }
}

fn Pantry.declare(edit self, name: Str, kind: Kind, line: Int) {
  if @find(name) is some(id) {
    fail Mistake { line, message: "'{name}' is already declared on line {@foods[id].line}" }
  }

  @declared[key_of(name)] = @foods.size
  @foods.push(Food { name, kind, line, slots: [] })
}

fn Pantry.find(self, name: Str) -> FoodId? { @declared.get(key_of(name)) }

fn Pantry.find_or_add(edit self, name: Str, line: Int) -> FoodId {
  key = key_of(name)
  if (@declared.get(key) else @only_named.get(key)) is some(id) { return id }
  id = @foods.size
  @only_named[key] = id
  @foods.push(Food { name, kind: :undeclared, line, slots: [], is_only_named: true })
  id
}

fn Pantry.fill_slots(edit self, line: Line) {
  (name, slots) = match line.statement {
    :ingredient(name, contents) => (name, contents.map(part => @content_slot(part, line.number)))
    :recipe(name, _, choices, _) => (name, choices.map(choice => @recipe_slot(choice, line.number)))
    :plain(_) | :supplies(_, _) | :household(_) | :diner(_, _, _) => return
  }

  id = @find(name) else panic("every food is declared before any is filled")
  @foods[id].slots = slots
}

fn Pantry.content_slot(edit self, name: Str, line: Int) -> Slot {
  id = @find_or_add(name, line)

  // Otherwise a plan could count on a substitution inside a jar that's already been filled.
  if @foods[id].is_recipe() {
    fail Mistake { line, message: "'{name}' is a recipe, so it can't be in a bought ingredient" }
  }

  Slot { options: [id], is_optional: false }
}

fn Pantry.recipe_slot(edit self, choice: Choice, line: Int) -> Slot {
  Slot {
    options: choice.names.map(name => @find_or_add(name, line)),
    is_optional: choice.is_optional,
  }
}

// Moves each food after all that can go into it.
fn Pantry.sort(edit self) {
  uses = Graph.of(@foods, (edit edges, food) => {
    for slot in food.slots { edges.add_all(slot.options) }
  })

  order = uses.reverse_toposort() catch cycle {
    first = @foods[cycle.nodes[0]]
    path = cycle.nodes.map(id => @foods[id].name).join(" > ")
    fail Mistake { line: first.line, message: "a food contains itself: {path} > {first.name}" }
  }

  var new_ids = List<FoodId>.filled(order.size, 0)
  for new_id, old_id in order { new_ids[old_id] = new_id }
  @foods = order.map(old_id => @foods[old_id])
  for edit food in @foods {
    for edit slot in food.slots {
      for edit option in slot.options { option = new_ids[option] }
    }
  }

  for _, edit id in @declared { id = new_ids[id] }
  for _, edit id in @only_named { id = new_ids[id] }
}

// A misspelled restriction would protect nobody, so it has to name a declared food.
fn Pantry.restrictions(self, names: [Text], line: Int) -> List<FoodId> {
  names.map(name => @find(name) else fail Mistake {
    line,
    message: "'{name}' isn't declared. Check its spelling, or add it to a 'plain:' line",
  })
}

type Guests {
  households: List<Text> = [],
  household_keys: Set<Text> = Set(),
  diners: List<Diner> = [],
}

fn Guests.add(edit self, line: Line, pantry: Pantry) {
  match line.statement {
    :household(name) => {
      if not @household_keys.add(key_of(name)) {
        fail Mistake { line: line.number, message: "there's already a household called '{name}'" }
      }

      @households.push(name)
    }
    :diner(name, allergies, dislikes) => @diners.push(Diner {
      name,
      household: @household_for(name, line.number),
      allergies: pantry.restrictions(allergies, line.number),
      dislikes: pantry.restrictions(dislikes, line.number),
    })
    :plain(_) | :ingredient(_, _) | :recipe(_, _, _, _) | :supplies(_, _) => {}
  }
}

// Returns the household that a new diner joins, or fails if they can't be added.
fn Guests.household_for(self, name: Str, line: Int) -> Size {
  household = Size.of(@households.size - 1)
    else fail Mistake { line, message: "put a household line above the first diner" }
  key = key_of(name)
  if @diners.any(other => other.household == household and key_of(other.name) == key) {
    fail Mistake { line, message: "this household already has a diner called '{name}'" }
  }

  if @diners.size == max_diners {
    fail Mistake { line, message: "there can be at most {max_diners} diners" }
  }

  household
}
