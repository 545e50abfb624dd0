// Scales each dish to its portions, and each batch to what its uses take.
import unicode
import ./amounts { Quantity }
import ./dishes { Dish }
import ./kitchen { FoodId, Kitchen }
import ./ledger { Ledger }
import ./mixing { Filling, Mix, Mixes }

// What's left out has a quantity of 0.
pub data Helping { filling: Filling, quantity: Quantity }

// A dish or a batch, with a helping for each slot of its recipe.
pub data Pot { recipe: FoodId, size: Quantity, helpings: List<Helping> }

// `needs` has each food in the pots that isn't a recipe.
pub data Sheet { batches: List<Pot>, dishes: List<Pot>, needs: Map<FoodId, Quantity> }

pub data CannotWeigh { message: Text }

pub spec fn Pot.takes(self, filling: Filling) -> Int {
  @helpings.sum(helping => if helping.filling == filling { helping.quantity } else { 0 })
}

pub spec fn taken_by(pots: [Pot], filling: Filling) -> Int { pots.sum(pot => pot.takes(filling)) }

pub spec fn Sheet.adds_up(self) -> Bool {
  pots = @batches + @dishes
  (every at, batch in @batches { batch.size == taken_by(pots, :batch(at)) })
    and every food: FoodId { (@needs.get(food) else 0) == taken_by(pots, :food(food)) }
}

pub fn weigh(kitchen: Kitchen, ledger: Ledger, cooked: [Dish]) -> Sheet {
  claim if succeeds { result.adds_up() }

  mixes = mixing.mixes_for(kitchen, cooked)
  check_formulas(kitchen, ledger, mixes)

  var totals = Totals { batches: List.filled(mixes.batches.size, 0), foods: Map() }
  var served = List<Pot>(), batches = List<Pot>()
  for at, mix in mixes.dishes {
    pot = scale(kitchen, ledger, mixes, mix, amounts.portions(cooked[at].diners.count_ones()))
    totals.add(kitchen, mixes, pot)
    served.push(pot)
  }

  // A batch is only used by dishes and later batches, so its total is complete when it's reached.
  for at, mix in reverse mixes.batches {
    pot = scale(kitchen, ledger, mixes, mix, totals.batches[at])
    totals.add(kitchen, mixes, pot)
    batches.push(pot)
  }

  batches.reverse()
  Sheet { batches, dishes: served, needs: totals.foods }
}

fn check_formulas(kitchen: Kitchen, ledger: Ledger, mixes: Mixes) {
  recipes = mixes.batches.map(mix => mix.recipe) + mixes.dishes.map(mix => mix.recipe)
  var names =
    Set.of(recipes.filter(id => not ledger.formulas.has(id))).map(id => kitchen.foods.name(id))
  if names.is_empty() { return }
  names.sort_by(name => unicode.name_key(name))
  fail CannotWeigh { message: "no amounts for {names.join(", ")}" }
}

fn scale(kitchen: Kitchen, ledger: Ledger, mixes: Mixes, mix: Mix, size: Quantity) -> Pot {
  formula = ledger.formulas.get(mix.recipe) else panic("every recipe that's cooked has amounts")
  slots = kitchen.foods.slots(mix.recipe)
  helpings = List.filled_by(mix.fillings.size, at => {
    filling = mix.fillings[at]
    food = mixes.food_in(filling) else return Helping { filling, quantity: 0 }
    option = slots[at].options.find(food) else panic("a slot is filled by one of its options")
    quantity = amounts.scaled(formula.slots[at][option].quantity, formula.makes.quantity, size)
      else fail too_much(kitchen, food)
    Helping { filling, quantity }
  })

  Pot { recipe: mix.recipe, size, helpings }
}

// How much of each batch and each other food has been taken so far.
type Totals { batches: List<Quantity>, foods: Map<FoodId, Quantity> }

fn Totals.add(edit self, kitchen: Kitchen, mixes: Mixes, pot: Pot) {
  for helping in pot.helpings {
    match helping.filling {
      :left_out => {}
      :food(id) => @foods[id] =
        Quantity.of((@foods.get(id) else 0) + helping.quantity) else fail too_much(kitchen, id)
      :batch(at) => @batches[at] = Quantity.of(@batches[at] + helping.quantity)
        else fail too_much(kitchen, mixes.batches[at].recipe)
    }
  }
}

fn too_much(kitchen: Kitchen, food: FoodId) -> CannotWeigh {
  CannotWeigh {
    message: "the plan needs too much {kitchen.foods.name(food)}: over {amounts.limit}",
  }
}
