// Everything that the chef has listed, with each name replaced by a position in a list.
import ./syntax { Course }

pub const max_diners = 64

// A position in `Foods.all`.
pub type FoodId = Size

// A slot that may be left out has this as its last option. Nobody refuses it, so a fold over a
// food's options needs no special case.
pub const nothing: FoodId = 0

pub type Kind =
  | plain       // It contains only itself.
  | bought      // Its contents are declared, and can't be changed.
  | undeclared  // Nobody has said what's in it.
  | sauce
  | dish(Course)

pub fn Kind.is_recipe(self) -> Bool { self is :sauce | :dish(_) }

// A food that may fill a slot, and whether it's the slot's last.
pub type Option { bits: u32 }

pub inline fn Option.new(food: FoodId, is_last: Bool) -> Option {
  Option { bits: u32(2 * food + Int(is_last)) }
}

pub inline fn Option.food(self) -> FoodId { Int(@bits >> 1) }

pub inline fn Option.is_last(self) -> Bool { @bits & 1 != 0 }

// One place in a food, with what may fill it, in order of preference.
pub data Slot { options: List<FoodId>, is_optional: Bool } where options.size > 0

// `line` is where the food is declared, or else where it's first named. Its name and its options
// start where those of the food before it end.
pub data Food { kind: Kind, line: Int, name_end: Size, options_end: Size }

// A large cookbook has 200,000 options, so all the foods share one list of them.
pub data Foods { all: List<Food>, names: Text, options: List<Option> }

pub fn Foods.new() -> Foods {
  Foods {
    all: [Food { kind: :plain, line: 0, name_end: 0, options_end: 0 }],
    names: "",
    options: [],
  }
}

pub fn Foods.add(edit self, name: Str, kind: Kind, line: Int, options: [Option]) {
  @names.add(name)
  @options.extend(options)
  @all.push(Food { kind, line, name_end: @names.size, options_end: @options.size })
}

pub fn Foods.name(self, id: FoodId) -> Str {
  if id == nothing { "nothing" } else { @names[@all[id - 1].name_end..@all[id].name_end] }
}

// Returns the options of all the food's slots, one slot after another.
pub inline fn Foods.options_of(self, id: FoodId) -> [Option] {
  start = if id == nothing { 0 } else { @all[id - 1].options_end }
  @options[start..@all[id].options_end]
}

// Unpacks a food's options, for code that looks at only a few foods.
pub fn Foods.slots(self, id: FoodId) -> List<Slot> {
  var slots = List<Slot>(), options = List<FoodId>()
  for option in @options_of(id) {
    is_optional = option.food() == nothing
    if not is_optional { options.push(option.food()) }
    if option.is_last() { slots.push(Slot { options: options.take(), is_optional }) }
  }

  slots
}

// `household` is a position in `Kitchen.households`.
pub data Diner { name: Text, household: Size, allergies: List<FoodId>, dislikes: List<FoodId> }

// Each food comes after all that can go into it, so one pass over the list sees through any depth
// of nesting. `inner` lists, in that order, every food but the mains and sides that are in no
// other.
pub data Kitchen { foods: Foods, inner: List<FoodId>, households: List<Text>, diners: List<Diner> }
  where diners.size <= max_diners

// True if planning is likely to take long enough to pay for starting threads.
pub fn Kitchen.is_large(self) -> Bool { @foods.options.size > 8000 }

// Returns the recipes for a course, in the order of the file.
pub fn Kitchen.recipes(self, course: Course) -> List<FoodId> {
  tested claim every id in result {
    id < @foods.all.size and @foods.all[id].kind == :dish(course)
  }

  tested claim every id, food in @foods.all {
    if food.kind == :dish(course) { result.has(id) }
  }

  var recipes = List<FoodId>(), last_line = 0, is_sorted = true
  for id, food in @foods.all {
    if food.kind != :dish(course) { continue }
    recipes.push(id)
    is_sorted &= last_line <= food.line
    last_line = food.line
  }

  if not is_sorted { recipes.sort_by_int(id => @foods.all[id].line) }
  recipes
}
