// Collects a file's foods as its lines are read, and looks up the names in them.
import graph { Graph }
import ./kitchen { Food, FoodId, Foods, Kind, Option, Page, nothing }
import ./names { Index }
import ./spellings { Spellings }
import ./syntax { Choice, Mistake, Statement }

// A food that's named before it's declared gets a stand-in, with no declared contents. `stand_ins`
// maps each to the food that was declared later, or to itself while there's none.
//
// `clash` is the first food that's declared twice. It's kept until the end of the file, since a
// line that can't be read is reported first.
pub type Pantry {
  foods: Foods,
  index: Index,
  pub readonly spellings: Spellings,
  stand_ins: Map<FoodId, FoodId> = Map(),
  nested_dishes: Set<FoodId> = Set(),
  contents: List<Content> = [],
  clash: Mistake? = none,
}

// Something in a bought ingredient that is a recipe, or may turn out to be one.
type Content { food: FoodId, name: Text, line: Int }

pub fn Pantry.new() -> Pantry {
  Pantry { foods: Foods(), index: Index(), spellings: Spellings() }
}

pub fn Pantry.reserve(edit self, food_count: Size) { @foods.all.reserve_exact(food_count) }

pub fn Pantry.add(edit self, statement: Statement, line: Int) {
  match statement {
    :plain(listed) => for name in listed { @declare(name, :plain, line, []) }
    :ingredient(name, []) => @declare(name, :undeclared, line, [])
    :ingredient(name, contents) =>
      @declare(name, :bought, line, contents.map(part => Option(@content(part, line), true)))
    :recipe(name, some(course), choices) =>
      @declare(name, :dish(course), line, @options_of(choices, line))
    :recipe(name, none, choices) => @declare(name, :sauce, line, @options_of(choices, line))
    :household(_) | :diner(_, _, _) => {}
  }
}

pub fn Pantry.declare(edit self, name: Str, kind: Kind, line: Int, options: [Option]) {
  @foods.add(name, kind, line, options)
  @file_last(kind, names.hash(name))
}

// Returns the page's number, for `declare_in_page`.
pub fn Pantry.add_page(edit self, take page: Page) -> u32 {
  @foods.pages.push(page)
  u32(@foods.pages.size - 1)
}

pub inline fn Pantry.declare_in_page(edit self, food: Food, name_hash: u32) {
  @foods.all.push(food)
  @file_last(food.kind, name_hash)
}

// Makes the food that was just added known by its name.
inline fn Pantry.file_last(edit self, kind: Kind, name_hash: u32) {
  id = @foods.all.size - 1
  if @index.put(@foods, id, name_hash) is some(earlier) { @redeclare(earlier, id) }

  // Few dishes go into others, so a dish's spelling waits until it's used.
  if kind is not :dish(_) { @spellings.add(@foods.name(id), id) }
}

fn Pantry.redeclare(edit self, earlier: FoodId, id: FoodId) {
  if @stand_ins.has(earlier) {
    @stand_ins[earlier] = id
    if @foods.all[id].kind is :dish(_) { @nested_dishes.add(id) }
  } else if @clash is none {
    @clash = Mistake {
      line: @foods.all[id].line,
      message: "'{@foods.name(id)}' is already declared on line {@foods.all[earlier].line}",
    }
  }
}

fn Pantry.options_of(edit self, choices: [Choice], line: Int) -> List<Option> {
  var options = List<Option>()
  for choice in choices {
    for at, name in choice.names {
      is_last = at == choice.names.size - 1 and not choice.is_optional
      options.push(Option(@find_or_add(name, line), is_last))
    }

    if choice.is_optional { options.push(Option(nothing, true)) }
  }

  options
}

fn Pantry.content(edit self, name: Str, line: Int) -> FoodId {
  food = @find_or_add(name, line)
  if @foods.all[food].kind is not :plain | :bought { @contents.push(Content { food, name, line }) }
  food
}

fn Pantry.find_or_add(edit self, name: Str, line: Int) -> FoodId {
  if @index.find(@foods, name, names.hash(name)) is some(id) {
    if @foods.all[id].kind is :dish(_) { @nested_dishes.add(id) }
    @spellings.add(name, id)
    return id
  }

  id = @foods.all.size
  @declare(name, :undeclared, line, [])
  @stand_ins[id] = id
  id
}

pub fn Pantry.find_declared(self, name: Str) -> FoodId? {
  id = try @index.find(@foods, name, names.hash(name))
  if @foods.all[id].kind == :undeclared and @stand_ins.has(id) { none } else { id }
}

fn Pantry.resolved(self, id: FoodId) -> FoodId { @stand_ins.get(id) else id }

// Once every line is in, this fails if the foods contradict each other, and otherwise moves each
// after all that can go into it.
pub fn Pantry.settle(edit self) {
  if @clash is some(mistake) { fail mistake }

  // Otherwise a plan could count on a substitution inside a jar that's already been filled.
  for content in @contents {
    if not @foods.all[@resolved(content.food)].kind.is_recipe() { continue }
    fail Mistake {
      line: content.line,
      message: "'{content.name}' is a recipe, so it can't be in a bought ingredient",
    }
  }

  // Most files declare each food before they use it, and `sort` would leave those as they are.
  if @stand_ins.any((id, declared) => id != declared) { @sort() }
}

fn Pantry.sort(edit self) {
  var nodes = List.filled_by(@foods.all.size, id => FoodId(id)).filter(id => not @stand_ins.has(id))
  for id, declared in @stand_ins {
    if id == declared { nodes.push(id) }
  }

  node_of = @positions_in(nodes)
  uses = Graph.of(nodes, (edit edges, id) => {
    for option in @foods.options_of(id) { edges.add(node_of[option.food()]) }
  })

  order = uses.reverse_toposort() catch cycle {
    first = nodes[cycle.nodes[0]]
    path = cycle.nodes.map(node => copy @foods.name(nodes[node])).join(" > ")
    fail Mistake {
      line: @foods.all[first].line,
      message: "a food contains itself: {path} > {@foods.name(first)}",
    }
  }

  @renumber(order.map(node => nodes[node]))
}

// Returns each food's position in a list that has them all, apart from replaced stand-ins.
fn Pantry.positions_in(self, ids: [FoodId]) -> List<FoodId> {
  var positions = List<FoodId>.filled(@foods.all.size, 0)
  for at, id in ids { positions[id] = at }
  for id, declared in @stand_ins { positions[id] = positions[declared] }
  positions
}

// `order` starts with `nothing`, which every list of foods has already.
fn Pantry.renumber(edit self, order: [FoodId]) {
  new_ids = @positions_in(order)
  var sorted = Pantry()
  for id in order[1..] {
    options = @foods.options_of(id).map(option => Option(new_ids[option.food()], option.is_last()))
    sorted.declare(@foods.name(id), @foods.all[id].kind, @foods.all[id].line, options)
    if @stand_ins.has(id) { sorted.stand_ins[new_ids[id]] = new_ids[id] }
  }

  for id in @nested_dishes { sorted.nested_dishes.add(new_ids[id]) }
  self = sorted
}

// Returns every food but the mains and sides that are in no other.
pub fn Pantry.inner(self) -> List<FoodId> {
  var inner = @nested_dishes.keys()
  for id, food in @foods.all {
    if food.kind is not :dish(_) { inner.push(id) }
  }

  if not @nested_dishes.is_empty() { inner.sort() }
  inner
}

pub fn Pantry.into_foods(take self) -> Foods { take @foods }
