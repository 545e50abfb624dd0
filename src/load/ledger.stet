// The file's amounts, by food. They're kept out of the Kitchen, so the planner can't see them.
import ../core/amounts { Amount, Measure, Quantity }
import ../core/kitchen { FoodId }
import ./pantry { Pantry }
import ./syntax { Measured, Mistake, Statement }

// `slots` has an amount for each option of each of the recipe's slots.
pub data Formula { makes: Amount, slots: List<List<Amount>> }

// `formulas` has just the recipes with amounts.
pub type Ledger {
  pub readonly formulas: Map<FoodId, Formula> = Map(),
  pub readonly stock: Map<FoodId, Quantity> = Map(),
  pub readonly packs: Map<FoodId, Quantity> = Map(),
  first_uses: Map<FoodId, Use> = Map(),
}

type Use { measure: Measure, line: Int }

pub fn Ledger.new() -> Ledger { Ledger {} }

pub fn Ledger.measure_of(self, food: FoodId) -> Measure {
  @first_uses.get(food)?.measure else panic("the food has an amount")
}

// Takes the lines in the file's order, once the pantry is settled.
pub fn Ledger.add(edit self, statement: Statement, line: Int, pantry: Pantry) {
  match statement {
    :recipe(name, _, choices, some(makes)) => {
      for choice in choices {
        for at, amount in choice.amounts {
          _ = @enter(Measured { amount, name: choice.names[at] }, line, pantry)
        }
      }

      recipe = @enter(Measured { amount: makes, name }, line, pantry)
      @formulas[recipe] = Formula { makes, slots: choices.map(choice => choice.amounts) }
    }
    :have(foods) => for food in foods {
      id = find_supply(food, line, pantry)
      if pantry.foods.all[id].kind is :dish(course) {
        fail Mistake { line, message: "'{food.name}' is a {course.name}, so it can't be stocked" }
      }

      _ = @enter(food, line, pantry)
      if @stock.has(id) {
        fail Mistake { line, message: "'{food.name}' already has its stock" }
      }

      @stock[id] = food.amount.quantity
    }
    :packs(foods) => for food in foods {
      id = find_supply(food, line, pantry)
      if pantry.foods.all[id].kind.is_recipe() {
        fail Mistake { line, message: "'{food.name}' is a recipe, so it can't have a pack size" }
      }

      _ = @enter(food, line, pantry)
      if @packs.has(id) {
        fail Mistake { line, message: "'{food.name}' already has its pack size" }
      }

      @packs[id] = food.amount.quantity
    }
    else => panic("the line has amounts")
  }
}

fn find_supply(food: Measured, line: Int, pantry: Pantry) -> FoodId {
  pantry.find(food.name)
    else fail Mistake { line, message: "'{food.name}' isn't declared or used. Check its spelling" }
}

// Returns the food's id, or fails if it has been measured another way.
fn Ledger.enter(edit self, food: Measured, line: Int, pantry: Pantry) -> FoodId {
  id = pantry.find(food.name) else panic("the pantry has all that a recipe names")
  first = @first_uses.get_or_insert(id, Use { measure: food.amount.measure, line })
  if first.measure != food.amount.measure {
    (here, there) = (food.amount.measure.manner, first.measure.manner)
    fail Mistake {
      line,
      message: "'{food.name}' is measured {here} here, but {there} on line {first.line}",
    }
  }

  id
}
