// Everything that the chef has listed, with each name replaced by a position in a list.
import ./syntax { Course }

pub const max_diners = 64

// A position in `Kitchen.foods`.
pub type FoodId = Size

pub type Kind =
  | plain       // It contains only itself.
  | bought      // Its contents are declared, and can't be changed.
  | undeclared  // Nobody has said what's in it.
  | sauce
  | dish(Course)

// One place in a food, with what may fill it, in order of preference.
pub data Slot { options: List<FoodId>, is_optional: Bool } where options.size > 0

// `line` is where the food is declared, or else where it's first named.
pub data Food { name: Text, kind: Kind, line: Int, slots: List<Slot>, is_only_named: Bool = false }

// `household` is a position in `Kitchen.households`.
pub data Diner { name: Text, household: Size, allergies: List<FoodId>, dislikes: List<FoodId> }

// Each food comes after all that can go into it, so one pass over the list sees through any depth
// of nesting.
pub data Kitchen { foods: List<Food>, households: List<Text>, diners: List<Diner> }
  where diners.size <= max_diners,
    every id, food in foods {
      every slot in food.slots {
        every option in slot.options { option < id }
      }
    }

pub fn Food.is_recipe(self) -> Bool { @kind is :sauce | :dish(_) }

// Returns the recipes for a course, in the order of the file.
pub fn Kitchen.recipes(self, course: Course) -> List<FoodId> {
  var recipes = List<FoodId>()
  for id, food in @foods {
    if food.kind == :dish(course) { recipes.push(id) }
  }

  recipes.sort_by_int(id => @foods[id].line)
  recipes
}
