// Everything that the chef has listed, with each name replaced by a position in a list.
import ./names { Index }
import ../proofs/slot_lemmas { ended_slots, open_slot, slots_in }
import ../rules/grammar { Entry, Word }

pub const max_diners = 64

// A position in `Foods.all`.
pub type FoodId = Size

// A slot that may be left out has this as its last option. Nobody refuses it, so a fold over a
// food's options needs no special case.
pub const nothing: FoodId = 0

pub table Course | plural: Str | letter: Str {
  main           | "mains"     | "M"
  side           | "sides"     | "S"
}

pub type Kind =
  | plain             // It contains only itself.
  | bought            // Its contents are declared, and can't be changed.
  | unknown_contents  // Nobody has said what's in it, though a line may declare its name.
  | sauce
  | dish(Course)

pub fn Kind.is_recipe(self) -> Bool { self is :sauce | :dish(_) }

// A food that may fill a slot, and whether it's the slot's last.
pub type Option { bits: u32 }

pub inline fn Option.new(food: FoodId, is_last: Bool) -> Option {
  claim result.food() == food and result.is_last() == is_last

  Option { bits: u32(2 * food + Int(is_last)) }
}

pub inline fn Option.food(self) -> FoodId { Int(@bits >> 1) }

pub inline fn Option.is_last(self) -> Bool { @bits & 1 != 0 }

// One place in a food, with what may fill it, in order of preference.
pub data Slot { options: List<FoodId>, is_optional: Bool } where options.size > 0

// The names and options of many foods, end to end. A large cookbook has 200,000 options, and pages
// let the cores fill them in side by side, with no list that's copied as it grows.
pub data Page { names: Text = "", options: List<Option> = [] }

pub data Span { start: u32, end: u32 }

// True if the spans are in the page, and have this name and these options.
pub spec fn Page.has(self, spans: (Span, Span), name: [u8], options: [Option]) -> Bool {
  spans.0.start <= spans.0.end <= @names.size
    and @names.bytes[spans.0.start..spans.0.end] == name
    and spans.1.start <= spans.1.end <= @options.size
    and @options[spans.1.start..spans.1.end] == options
}

pub spec fn Page.extends(self, before: Page) -> Bool {
  before.names.bytes.is_prefix_of(@names) and before.options.is_prefix_of(@options)
}

// Returns where the name and the options went.
pub inline fn Page.add(edit self, name: Str, options: [Option]) -> (Span, Span) {
  claim @extends(old self) and @has(result, name, options)

  name_span = Span { start: u32(@names.size), end: u32(@names.size + name.size) }
  options_span = Span { start: u32(@options.size), end: u32(@options.size + options.size) }
  @names.add(name)
  @options.extend(options)
  (name_span, options_span)
}

// `is_declared` is false for a food that only appears in others' lists. `line` is where the food is
// declared, or else where it's first named.
pub data Food { kind: Kind, is_declared: Bool, line: Int, page: u32, name: Span, options: Span }

// `open_page` is the page that `add` writes to.
pub data Foods { all: List<Food>, pages: List<Page>, open_page: Size }

// True if each food's spans are in its page.
pub spec fn Foods.is_packed(self) -> Bool {
  every id in 0..@all.size { @has(id, @stored_name(id), @stored(id)) }
}

pub spec fn Foods.has(self, id: Int, name: [u8], options: [Option]) -> Bool {
  @all.get(id) is some(food)
    and @pages.get(food.page) is some(page)
    and page.has((food.name, food.options), name, options)
}

pub proof fn stores_what_it_has(foods: Foods, id: Int, name: [u8], options: [Option]) {
  require foods.has(id, name, options)
  claim foods.stored_name(id) == name and foods.stored(id) == options
}

// True if foods and pages have only been added to.
pub spec fn Foods.extends(self, before: Foods) -> Bool {
  before.all.is_prefix_of(@all)
    and before.pages.size <= @pages.size
    and every at, page in before.pages { @pages[at].extends(page) }
}

pub proof fn adding_changes_no_food(before: Foods, after: Foods) {
  require before.is_packed(), after.extends(before)
  claim every id in 0..before.all.size {
    after.has(id, before.stored_name(id), before.stored(id))
      and after.stored_name(id) == before.stored_name(id)
      and after.stored(id) == before.stored(id)
  }
}

// True if the food is just as a line declared it.
pub spec fn Foods.records(self, id: Int, entry: Entry) -> Bool {
  0 < id < @all.size
    and @all[id].kind == entry.kind
    and @stored_name(id) == entry.name
    and @has_all(@stored(id))
    and @words(@stored(id)) == entry.words
}

pub fn Foods.new() -> Foods {
  claim result.is_packed() and result.all.size == 1 and result.stored_name(nothing) == "nothing"

  var foods = Foods { all: [], pages: [Page {}], open_page: 0 }
  foods.add("nothing", :plain, 0, [])
  foods
}

const page_size = 4000

pub fn Foods.add(
  edit self,
  name: Str,
  kind: Kind,
  line: Int,
  options: [Option],
  is_declared: Bool = true,
) {
  claim @extends(old self) and @all.size == old @all.size + 1
  claim @all[@all.size - 1].kind == kind and @has(@all.size - 1, name, options)
  claim @all[@all.size - 1].is_declared == is_declared

  if @pages[@open_page].options.size + @pages[@open_page].names.size > page_size {
    @open_page = @pages.size
    @pages.push(Page {})
  }

  spans = @pages[@open_page].add(name, options)
  @all.push(Food {
    kind,
    is_declared,
    line,
    page: u32(@open_page),
    name: spans.0,
    options: spans.1,
  })
}

pub spec fn Foods.stored_name(self, id: Int) -> [u8] {
  opaque
  food = @all.get(id) else return []
  page = @pages.get(food.page) else return []
  if not (food.name.start <= food.name.end <= page.names.size) { return [] }
  page.names.bytes[food.name.start..food.name.end]
}

pub spec fn Foods.key(self, id: Int) -> [u8] { names.key(@stored_name(id)) }

pub spec fn Foods.has_all(self, options: [Option]) -> Bool {
  every option in options { option.food() < @all.size }
}

// The options as a line would name them.
pub spec fn Foods.words(self, options: [Option]) -> [Word] {
  options.map(option => Word { key: @key(option.food()), is_last: option.is_last() })
}

pub fn Foods.name(self, id: FoodId) -> Str {
  claim id < @all.size and result == @stored_name(id)

  food = @all[id]
  @pages[food.page].names[food.name.start..food.name.end]
}

// The options that are stored for a food, or none if there's no such food.
pub spec fn Foods.stored(self, id: Int) -> [Option] {
  opaque
  food = @all.get(id) else return []
  page = @pages.get(food.page) else return []
  if not (food.options.start <= food.options.end <= page.options.size) { return [] }
  page.options[food.options.start..food.options.end]
}

// Returns the options of all the food's slots, one slot after another.
pub inline fn Foods.options_of(self, id: FoodId) -> [Option] {
  claim id < @all.size and result == @stored(id)

  food = @all[id]
  @pages[food.page].options[food.options.start..food.options.end]
}

// A food's slots, as the claims see them.
pub spec fn Foods.choices(self, id: Int) -> [[FoodId]] { slots_in(@stored(id)) }

// True if the slot offers just these foods, in this order.
pub spec fn Slot.offers(self, foods: [FoodId]) -> Bool {
  @options == foods.filter(food => food != nothing) and @is_optional == foods.has(nothing)
}

// Unpacks a food's options, for code that looks at only a few foods.
pub fn Foods.slots(self, id: FoodId) -> List<Slot> {
  claim id < @all.size and result.size == @choices(id).size
  claim every at, slot in result { slot.offers(@choices(id)[at]) }

  var slots = List<Slot>(), options = List<FoodId>(), is_optional = false
  for at, option in @options_of(id) {
    spec ended = ended_slots(@stored(id), at)

    invariant options == open_slot(@stored(id), at).filter(food => food != nothing)
    invariant is_optional == open_slot(@stored(id), at).has(nothing)
    invariant slots.size == ended.size and every nth, slot in slots { slot.offers(ended[nth]) }

    if option.food() == nothing { is_optional = true } else { options.push(option.food()) }
    if option.is_last() {
      slots.push(Slot { options: options.take(), is_optional: replace(edit is_optional, false) })
    }
  }

  slots
}

// `household` is a position in `Kitchen.households`.
pub data Diner { name: Text, household: Size, allergies: List<FoodId>, dislikes: List<FoodId> }

// Each food comes after all that can go into it, so one pass over the list sees through any depth
// of nesting. `inner` lists, in that order, every food but the mains and sides that are in no
// other.
pub type Kitchen {
  pub readonly foods: Foods,
  pub readonly inner: List<FoodId>,
  pub readonly households: List<Text>,
  pub readonly diners: List<Diner>,
  index: Index,
} where diners.size <= max_diners
  claim @foods.all.size > 0 and @foods.all[nothing].kind == :plain
  claim is_rising(@inner) and every id in @inner { id < @foods.all.size }
  claim every id in 0..@foods.all.size { is_in_order(@foods, @inner, id) }
  claim every diner in @diners {
    diner.household < @households.size
      and not diner.allergies.has(nothing)
      and not diner.dislikes.has(nothing)
  }

pub spec fn is_rising(ids: [FoodId]) -> Bool {
  every later in 0..ids.size {
    every earlier in 0..later { ids[earlier] < ids[later] }
  }
}

// True if all that can go into the food is an earlier, inner food, and its last slot is ended.
// Unless it's a recipe, it also has no substitutes, and no recipe in it.
pub spec fn is_in_order(foods: Foods, inner: [FoodId], id: Int) -> Bool {
  options = foods.stored(id)
  (every option in options { option.food() < id and inner.has(option.food()) })
    and (options.size == 0 or options[options.size - 1].is_last())
    and (foods.is_recipe(id)
      or every option in options { option.is_last() and not foods.is_recipe(option.food()) })
}

pub spec fn Foods.is_recipe(self, id: Int) -> Bool {
  0 <= id < @all.size and @all[id].kind.is_recipe()
}

// The only way to make a kitchen. It panics if the loader has broken one of the rules above.
pub fn Kitchen.new(
  take foods: Foods,
  take index: Index,
  take inner: List<FoodId>,
  take households: List<Text>,
  take diners: List<Diner>,
) -> Kitchen {
  require foods.all.size > 0 and foods.all[nothing].kind == :plain
  require every at in 1..inner.size { inner[at - 1] < inner[at] }
  require every id in inner { id < foods.all.size }
  require every diner in diners {
    diner.household < households.size
      and not diner.allergies.has(nothing)
      and not diner.dislikes.has(nothing)
  }

  claim result.foods == foods and result.households == households and result.diners == diners

  if not are_in_order(foods, inner) { panic("each food comes after all that can go into it") }
  Kitchen { foods, inner, households, diners, index }
}

fn are_in_order(foods: Foods, inner: [FoodId]) -> Bool {
  claim if result {
    every id in 0..foods.all.size { is_in_order(foods, inner, id) }
  }

  var is_inner = List.filled(foods.all.size, false)
  for id in inner { is_inner[id] = true }

  // Most pages use only foods from before the first dish, which settles all their recipes at once.
  first_outer = is_inner.find_where(is_in => not is_in) else is_inner.size
  latest = foods.pages.map(page => latest_food(page.options))
  prove every id, is_in in is_inner {
    if is_in { inner.has(id) }
  }

  for id, food in foods.all {
    options = foods.options_of(id)
    is_ready = latest[food.page] < min(id, first_outer)
      or options.all(option => option.food() < id and is_inner[option.food()])
    if not is_ready or not is_well_formed(foods, food.kind, options) { return false }
  }

  true
}

inline fn is_well_formed(foods: Foods, kind: Kind, options: [Option]) -> Bool {
  claim if result {
    (options.size == 0 or options[options.size - 1].is_last())
      and (kind.is_recipe()
        or every option in options { option.is_last() and not foods.is_recipe(option.food()) })
  }

  if kind.is_recipe() { return options.last()?.is_last() else true }
  options.all(option => option.is_last() and not foods.all[option.food()].kind.is_recipe())
}

simd fn latest_food(options: [Option]) -> FoodId {
  claim every option in options { option.food() <= result }

  var bits: u32 = 0
  for option in options { bits = max(bits, option.bits) }
  Option { bits }.food()
}

pub fn Kitchen.without_dislikes(self) -> Kitchen {
  diners = @diners.map(diner => Diner { ..diner, dislikes: [] })
  Kitchen(@foods, @index, @inner, @households, diners)
}

pub fn Kitchen.find_declared(self, name: Str) -> FoodId? { @index.find_declared(@foods, name) }

// True if planning is likely to take long enough to pay for starting threads.
pub fn Kitchen.is_large(self) -> Bool { @foods.pages.sum(page => page.options.size) > 8000 }

// Returns the recipes for a course, in the order of the file.
pub fn Kitchen.recipes(self, course: Course) -> List<FoodId> {
  claim every id in result {
    id < @foods.all.size and @foods.all[id].kind == :dish(course)
  }

  claim every id, food in @foods.all {
    if food.kind == :dish(course) { result.has(id) }
  }

  var recipes = List<FoodId>(), last_line = 0, is_sorted = true
  for id, food in @foods.all {
    if food.kind != :dish(course) { continue }
    recipes.push(id)
    is_sorted &= last_line <= food.line
    last_line = food.line
  }

  if not is_sorted { recipes.sort_by_int(id => @foods.all[id].line) }
  recipes
}
