// Collects a file's foods as its lines are read, and looks up the names in them.
import graph { Graph }
import ../core/kitchen { Food, FoodId, Foods, Kind, Option, Page, nothing }
import ../core/names { Index, key }
import ./spellings { Spellings }
import ./syntax { Choice, Mistake, Statement }
import ../rules/grammar { Entry, Word }

part proofs/pantry

// A food that's named before it's declared gets a stand-in, which isn't declared and has unknown
// contents. If a later line declares that name, `replacements` maps the stand-in to the new food.
//
// `clash` is the first food that's declared twice. It's kept until the end of the file, since a
// line that can't be read is reported first.
pub type Pantry {
  pub readonly foods: Foods,
  index: Index,
  pub readonly spellings: Spellings,
  replacements: Map<FoodId, FoodId> = Map(),
  nested_dishes: Set<FoodId> = Set(),
  contents: List<Content> = [],
  clash: Mistake? = none,
}

// Something in a bought ingredient that is a recipe, or may turn out to be one.
type Content { food: FoodId, name: Text, line: Int }

// True if a declared food is just as the entry says.
pub spec fn Pantry.declares(self, entry: Entry) -> Bool {
  any id in 1..@foods.all.size { @foods.all[id].is_declared and @foods.records(id, entry) }
}

pub spec fn have_own_names(foods: Foods) -> Bool {
  every later in 1..foods.all.size {
    every earlier in 1..later { foods.key(earlier) != foods.key(later) }
  }
}

pub fn Pantry.new() -> Pantry {
  claim result.is_valid()
    and result.foods.all.size == 1
    and result.is_settled()
    and result.replacements.is_empty()

  Pantry { foods: Foods(), index: Index(), spellings: Spellings() }
}

pub fn Pantry.reserve(edit self, food_count: Size) {
  claim identical(self, old self)

  @foods.all.reserve_exact(food_count)
}

pub fn Pantry.add(edit self, statement: Statement, line: Int) {
  proved require @is_valid()
  claim @is_valid() and @extends(old self)
  claim every entry in statement.entries() { @declares(entry) }
  claim statement.guest() is none

  match statement {
    :plain(listed) => @declare_plain(listed, line)
    :ingredient(name, []) => @declare(name, :unknown_contents, line, [])
    :ingredient(name, contents) => @declare(name, :bought, line, @contents_of(contents, line))
    :recipe(name, some(course), choices, _) =>
      @declare(name, :dish(course), line, @options_of(choices, line))
    :recipe(name, none, choices, _) => @declare(name, :sauce, line, @options_of(choices, line))
    :have(_) | :packs(_) => {}  // They add no food, so they can't change the plan.
    :household(_) | :diner(_, _) => panic("the guests wait until all the foods are known")
  }
}

fn Pantry.declare_plain(edit self, listed: [Str], line: Int) {
  proved require @is_valid()
  claim @is_valid() and @extends(old self)
  claim every name in listed { @declares(Entry { kind: :plain, name, words: [] }) }

  for name in listed {
    spec before = self
    @declare(name, :plain, line, [])
    proof adding_keeps_entries(before, self)
  }
}

pub fn Pantry.declare(edit self, name: Str, kind: Kind, line: Int, options: [Option]) {
  proved require @is_valid()
  claim @is_valid() and @extends(old self)
  claim if (old @foods).has_all(options) {
    @declares(Entry { kind, name, words: (old @foods).words(options) })
  }

  spec before = self
  @foods.add(name, kind, line, options)
  proof one_more_food(before, self, name, options)
  @file_last(kind, names.hash(name))
  proof last_is_declared(before, self, name, options)
}

// Returns the page's number, for `declare_in_page`.
pub fn Pantry.add_page(edit self, take page: Page) -> u32 {
  proved require @is_valid()
  claim @is_valid() and @extends(old self)
  claim @foods.pages.get(result) == page

  @foods.pages.push(page)
  u32(@foods.pages.size - 1)
}

// `name` and `options` are what the food's spans have.
pub inline fn Pantry.declare_in_page(
  edit self,
  food: Food,
  name_hash: u32,
  name: ProofOnly<List<u8>>,
  options: ProofOnly<List<Option>>,
) {
  proved require @foods.pages.get(food.page) is some(page)
    and page.has((food.name, food.options), name, options)
  proved require name_hash == names.hash_of(key(name)), @foods.has_all(options)
  proved require @is_valid(), food.is_declared
  claim @is_valid() and @extends(old self)
  claim @declares(Entry { kind: food.kind, name, words: (old @foods).words(options) })

  spec before = self
  @foods.all.push(food)
  proof one_more_food(before, self, name, options)
  @file_last(food.kind, name_hash)
  proof last_is_declared(before, self, name, options)
}

// Makes the food that was just added known by its name.
inline fn Pantry.file_last(edit self, kind: Kind, name_hash: u32) {
  proved require @has_filed(@foods.all.size - 1),
    name_hash == names.hash_of(@foods.key(@foods.all.size - 1))
  proved require @foods.all[@foods.all.size - 1].is_declared
  claim @is_valid() and @foods == old @foods

  spec before = self
  id = @foods.all.size - 1
  if @index.put(@foods, id, name_hash) is some(earlier) {
    proof only_itself_resolves_to(before, earlier)
    @redeclare(earlier, id)
  }

  // Few dishes go into others, so a dish's spelling waits until it's used.
  if kind is not :dish(_) { @spellings.add(@foods.name(id), id) }
}

// Adds a food whose name no other has.
fn Pantry.add_new(
  edit self,
  name: Str,
  kind: Kind,
  line: Int,
  options: [Option],
  is_declared: Bool,
) -> FoodId {
  proved require @is_valid()
  claim @is_valid() and @extends(old self)
  claim result == old @foods.all.size and @foods.all.size == result + 1
  claim @foods.all[result].kind == kind
    and @foods.stored_name(result) == name
    and @foods.stored(result) == options
  claim @foods.all[result].is_declared == is_declared
    and (@is_settled() or not (old self).is_settled())

  spec before = self
  id = @foods.all.size
  @foods.add(name, kind, line, options, is_declared)
  proof one_more_food(before, self, name, options)
  if @index.put(@foods, id, names.hash(name)) is not none { panic("the name is new") }
  id
}

fn Pantry.redeclare(edit self, earlier: FoodId, id: FoodId) {
  if not @foods.all[earlier].is_declared {
    @replacements[earlier] = id
    if @foods.all[id].kind is :dish(_) { @nested_dishes.add(id) }
  } else if @clash is none {
    @clash = Mistake {
      line: @foods.all[id].line,
      message: "'{@foods.name(id)}' is already declared on line {@foods.all[earlier].line}",
    }
  }
}

fn Pantry.options_of(edit self, choices: [Choice], line: Int) -> List<Option> {
  proved require @is_valid()
  claim @is_valid() and @extends(old self)
  claim are_named(@foods, result, choices.flat_map(choice => choice.words()))

  var options = List<Option>()
  for choice in choices {
    invariant @is_valid() and @extends(old self)

    @add_slot(choice, line, edit options)
  }

  options
}

fn Pantry.add_slot(edit self, choice: Choice, line: Int, edit options: List<Option>) {
  proved require @foods.has_all(options)
  proved require @is_valid()
  claim @is_valid() and @extends(old self)
  claim are_named(@foods, options, (old @foods).words(old options) + choice.words())

  spec earlier = @foods.words(options)
  for at, name in choice.names {
    invariant @is_valid()
      and @extends(old self)
      and are_named(@foods, options, earlier + choice.words()[..at])

    is_last = at == choice.names.size - 1 and not choice.is_optional
    prove choice.words()[..at + 1] == choice.words()[..at] + [Word { key: key(name), is_last }]
    _ = @add_option(name, is_last, line, edit options)
  }

  if choice.is_optional { options.push(Option(nothing, true)) }
}

fn Pantry.contents_of(edit self, contents: [Str], line: Int) -> List<Option> {
  proved require @is_valid()
  claim @is_valid() and @extends(old self)
  claim are_named(@foods, result, contents.map(food => Word { key: key(food), is_last: true }))

  var options = List<Option>()
  for at, name in contents {
    invariant are_named(@foods, options, contents[..at].map(done => Word {
      key: key(done),
      is_last: true,
    }))

    food = @add_option(name, true, line, edit options)
    if @foods.all[food].kind is not :plain | :bought {
      @contents.push(Content { food, name, line })
    }
  }

  options
}

fn Pantry.add_option(
  edit self,
  name: Str,
  is_last: Bool,
  line: Int,
  edit options: List<Option>,
) -> FoodId {
  proved require @foods.has_all(options)
  proved require @is_valid()
  claim @is_valid() and @extends(old self)
  claim are_named(
    @foods,
    options,
    (old @foods).words(old options) + [Word { key: key(name), is_last }],
  )

  spec before = @foods
  food = @find_or_add(name, line)
  proof adding_keeps_words(before, @foods, options)
  options.push(Option(food, is_last))
  food
}

fn Pantry.find_or_add(edit self, name: Str, line: Int) -> FoodId {
  proved require @is_valid()
  claim @is_valid() and @extends(old self)
  claim result < @foods.all.size and @foods.key(result) == key(name)
  claim every id in old @foods.all.size..@foods.all.size {
    @foods.all[id].kind == :unknown_contents and not @foods.all[id].is_declared
  }

  id = @index.find(@foods, name, names.hash(name))
    else @add_new(name, :unknown_contents, line, [], is_declared: false)
  if @foods.all[id].kind is :dish(_) { @nested_dishes.add(id) }
  @spellings.add(name, id)
  id
}

pub fn Pantry.find(self, name: Str) -> FoodId? { @index.find(@foods, name, names.hash(name)) }

pub fn Pantry.find_declared(self, name: Str) -> FoodId? {
  claim if result is some(id) { 0 < id < @foods.all.size and @foods.key(id) == key(name) }

  @index.find_declared(@foods, name)
}

fn Pantry.resolved(self, id: FoodId) -> FoodId { @replacements.get(id) else id }

// Once every line is in, this fails if the foods contradict each other, and otherwise moves each
// after all that can go into it.
pub fn Pantry.settle(edit self) {
  proved require @is_valid()
  claim @is_valid()
  claim if succeeds { have_own_names(@foods) and @has_entries_of(old self) }

  if @clash is some(mistake) { fail mistake }

  // Otherwise a plan could count on a substitution inside a jar that's already been filled.
  for content in @contents {
    if not @foods.all[@resolved(content.food)].kind.is_recipe() { continue }
    fail Mistake {
      line: content.line,
      message: "'{content.name}' is a recipe, so it can't be in a bought ingredient",
    }
  }

  // Most files declare each food before they use it, and `sort` would leave those as they are.
  if not @replacements.is_empty() { @sort() }
}

fn Pantry.sort(edit self) {
  proved require @is_valid(), @clash is none
  claim @is_valid()
  claim if succeeds { @is_settled() and @has_entries_of(old self) }

  nodes = @lasting_foods()
  node_of = @positions_in(nodes)
  uses = Graph.of(nodes, (edit edges, id) => {
    for option in @foods.options_of(id) { edges.add(node_of[option.food()]) }
  })

  order = uses.reverse_toposort() catch cycle {
    first = nodes[cycle.nodes[0]]
    path = cycle.nodes.map(node => copy @foods.name(nodes[node])).join(" > ")
    fail Mistake {
      line: @foods.all[first].line,
      message: "a food contains itself: {path} > {@foods.name(first)}",
    }
  }

  sorted = order.map(node => nodes[node])
  prove every at, id in nodes { order.has(u32(at)) and sorted.has(id) }
  @renumber(sorted)
}

// Returns the declared foods, and then the stand-ins that none has replaced.
fn Pantry.lasting_foods(self) -> List<FoodId> {
  claim @are_all_lasting(result)

  ids = List.filled_by(@foods.all.size, id => FoodId(id))
  ids.filter(id => @foods.all[id].is_declared)
    + ids.filter(id => not @foods.all[id].is_declared and @resolved(id) == id)
}

// Returns each food's position in a list that has them all, apart from replaced stand-ins.
fn Pantry.positions_in(self, ids: [FoodId]) -> List<FoodId> {
  proved require @is_valid(), @are_all_lasting(ids)
  claim @are_positions(ids, result)

  var positions = List<FoodId>.filled(@foods.all.size, 0)
  for at, id in ids {
    invariant every done in ids[..at] { done < positions.size and ids.get(positions[done]) == done }

    positions[id] = at
  }

  List.filled_by(positions.size, id => positions[@resolved(id)])
}

// `order` starts with `nothing`, which every list of foods has already.
fn Pantry.renumber(edit self, order: [FoodId]) {
  require order.first() == nothing
  proved require @is_valid(), @clash is none, @are_all_lasting(order)
  claim @is_valid() and @is_settled() and @has_entries_of(old self)

  new_ids = @positions_in(order)
  var sorted = Pantry()
  for at in 1..order.size {
    invariant sorted.is_valid() and sorted.is_settled() and sorted.foods.all.size == at
    invariant every done in 1..at { is_copy(self, order[done], sorted, done, new_ids) }

    id = order[at]
    options = @foods.options_of(id).map(option => Option(new_ids[option.food()], option.is_last()))
    spec before = sorted
    _ = sorted.add_new(
      @foods.name(id),
      @foods.all[id].kind,
      @foods.all[id].line,
      options,
      @foods.all[id].is_declared,
    )
    proof kitchen.adding_changes_no_food(before.foods, sorted.foods)
    prove is_copy(self, id, sorted, at, new_ids)
  }

  proof copies_keep_entries(self, sorted, order, new_ids)
  for id in @nested_dishes { sorted.nested_dishes.add(new_ids[id]) }
  self = sorted
}

// Returns every food but the mains and sides that are in no other.
pub fn Pantry.inner(self) -> List<FoodId> {
  var inner = @nested_dishes.keys()
  for id, food in @foods.all {
    if food.kind is not :dish(_) { inner.push(id) }
  }

  if not @nested_dishes.is_empty() { inner.sort() }
  inner
}

// The pantry has to be settled, so that no replaced stand-in is left.
pub fn Pantry.into_foods(take self) -> (Foods, Index) { (take @foods, take @index) }
