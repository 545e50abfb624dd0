// Scales each dish to its portions, and each batch to what its uses take, less any that's in stock.
import ../core/amounts { Quantity }
import ../core/kitchen { FoodId, Kitchen }
import ../core/names
import ../load/ledger { Ledger }
import ../search/dishes { Dish }
import ./mixing { Filling, Mix, Mixes }

part proofs/weighing

// What's left out has a quantity of 0.
pub data Helping { filling: Filling, quantity: Quantity }

// A dish or a batch. It has a helping for each slot of its recipe, for the part that's made.
pub data Pot { recipe: FoodId, from_stock: Quantity = 0, made: Quantity, helpings: List<Helping> }

pub fn Pot.size(self) -> Int { @from_stock + @made }

// A batch has a size of 0 if stock leaves no use for it. `needs` has each food that the pots take
// some of, and that isn't a recipe.
pub data Sheet { batches: List<Pot>, dishes: List<Pot>, needs: Map<FoodId, Quantity> }

pub data CannotWeigh { message: Text }

pub spec fn Pot.takes(self, filling: Filling) -> Int { quantity_in(@helpings, filling) }

pub spec fn quantity_in(helpings: [Helping], filling: Filling) -> Int {
  helpings.sum(helping => if helping.filling == filling { helping.quantity } else { 0 })
}

pub spec fn taken_by(pots: [Pot], filling: Filling) -> Int { pots.sum(pot => pot.takes(filling)) }

pub spec fn Sheet.adds_up(self) -> Bool {
  pots = @batches + @dishes
  (every at, batch in @batches { batch.size() == taken_by(pots, :batch(at)) })
    and every food: FoodId { (@needs.get(food) else 0) == taken_by(pots, :food(food)) }
}

pub spec fn Pot.holds(self, mix: Mix) -> Bool {
  @recipe == mix.recipe and @helpings.map(helping => helping.filling) == mix.fillings
}

pub spec fn hold_each(pots: [Pot], mixes: [Mix]) -> Bool {
  pots.size == mixes.size and every at, pot in pots { pot.holds(mixes[at]) }
}

// True if each batch that's as written takes all the stock that it can use, and no other takes any.
pub spec fn use_stock_first(kitchen: Kitchen, ledger: Ledger, pots: [Pot], mixes: [Mix]) -> Bool {
  every at, pot in pots {
    pot.from_stock
      == if mixing.is_as_written(kitchen, mixes, at) {
        min(pot.size(), ledger.stock.get(pot.recipe) else 0)
      } else {
        0
      }
  }
}

pub spec fn stock_taken(pots: [Pot], sauce: FoodId) -> Int {
  pots.sum(pot => if pot.recipe == sauce { pot.from_stock } else { 0 })
}

pub fn weigh(kitchen: Kitchen, ledger: Ledger, cooked: [Dish]) -> Sheet {
  claim if succeeds { result.adds_up() }

  // However many batches a sauce has, they take no more of it than the chef has.
  claim if succeeds {
    every sauce: FoodId {
      stock_taken(result.batches, sauce) <= (ledger.stock.get(sauce) else 0)
    }
  }

  // The pots are those dishes and their batches, and a dish has a portion for each of its diners.
  claim if succeeds {
    any made: Mixes {
      made.are_for(kitchen, cooked)
        and hold_each(result.batches, made.batches)
        and hold_each(result.dishes, made.dishes)
        and use_stock_first(kitchen, ledger, result.batches, made.batches)
    }
  }

  claim if succeeds {
    result.dishes.size == cooked.size and every at, pot in result.dishes {
      pot.from_stock == 0 and pot.made == 1000 * cooked[at].diners.count_ones()
    }
  }

  mixes = mixing.mixes_for(kitchen, cooked)
  check_formulas(kitchen, ledger, mixes)

  var totals = Totals { batches: List.filled(mixes.batches.size, 0), foods: Map() }
  var served = List<Pot>()
  for at, mix in mixes.dishes {
    invariant totals.are_of(served) and hold_each(served, mixes.dishes[..at])
    invariant every done, other in served {
      other.from_stock == 0 and other.made == 1000 * cooked[done].diners.count_ones()
    }

    pot = scale(kitchen, ledger, mixes, mix, amounts.portions(cooked[at].diners.count_ones()))
    totals.add(kitchen, mixes, pot)
    served.push(pot)
  }

  sheet = with_batches(kitchen, ledger, mixes, served, totals)
  prove every sauce: FoodId {
    stock_taken(sheet.batches, sauce) <= (ledger.stock.get(sauce) else 0)
  } by {
    stock_is_taken_once(kitchen, ledger, sheet.batches, mixes.batches, sauce, sheet.batches.size)
  }

  sheet
}

// A batch is only used by dishes and later batches, so they're weighed from the last to the first.
fn with_batches(
  kitchen: Kitchen,
  ledger: Ledger,
  mixes: Mixes,
  take served: List<Pot>,
  take totals: Totals,
) -> Sheet {
  proved require mixing.are_in_order(mixes.batches), totals.are_of(served)
  claim if succeeds {
    result.adds_up() and result.dishes == served and hold_each(result.batches, mixes.batches)
  }

  claim if succeeds {
    use_stock_first(kitchen, ledger, result.batches, mixes.batches)
  }

  as_written = mixes.which_are_as_written(kitchen)
  var backward = List<Pot>()
  spec var done = List<Pot>()
  for at, mix in reverse mixes.batches {
    invariant totals.are_of(done + served)
    invariant every nth, batch in done { batch.size() == totals.of(:batch(at + nth)) }
    invariant every nth, batch in done {
      batch.from_stock
        == if as_written[at + nth] {
          min(batch.size(), ledger.stock.get(batch.recipe) else 0)
        } else {
          0
        }
    }

    // What's in stock was made as written, so it may have the very food that a change keeps out.
    stock = if as_written[at] { ledger.stock.get(mix.recipe) else 0 } else { 0 }
    from_stock = min(stock, totals.batches[at])
    pot = Pot { ..scale(kitchen, ledger, mixes, mix, totals.batches[at] - from_stock), from_stock }
    totals.add(kitchen, mixes, pot)
    spec done = [pot] + done
    backward.push(pot)
  }

  backward.reverse()
  prove backward == done
  Sheet { batches: backward, dishes: served, needs: totals.foods }
}

fn check_formulas(kitchen: Kitchen, ledger: Ledger, mixes: Mixes) {
  recipes = mixes.batches.map(mix => mix.recipe) + mixes.dishes.map(mix => mix.recipe)
  var lacking =
    Set.of(recipes.filter(id => not ledger.formulas.has(id))).map(id => kitchen.foods.name(id))
  if lacking.is_empty() { return }
  names.sort(edit lacking, name => name)
  fail CannotWeigh { message: "no amounts for {lacking.join(", ")}" }
}

fn scale(kitchen: Kitchen, ledger: Ledger, mixes: Mixes, mix: Mix, made: Quantity) -> Pot {
  claim if succeeds {
    result.holds(mix) and result.from_stock == 0 and result.made == made
  }

  formula = ledger.formulas.get(mix.recipe) else panic("every recipe that's cooked has amounts")
  slots = kitchen.foods.slots(mix.recipe)
  helpings = List.filled_by(mix.fillings.size, at => {
    filling = mix.fillings[at]
    food = mixes.food_in(filling) else return Helping { filling, quantity: 0 }
    option = slots[at].options.find(food) else panic("a slot is filled by one of its options")
    quantity = amounts.scaled(formula.slots[at][option].quantity, formula.makes.quantity, made)
      else fail too_much(kitchen, food)
    Helping { filling, quantity }
  })

  Pot { recipe: mix.recipe, made, helpings }
}

// How much of each batch and each other food has been taken so far.
type Totals { batches: List<Quantity>, foods: Map<FoodId, Quantity> }

spec fn Totals.of(self, filling: Filling) -> Int {
  match filling {
    :left_out => 0
    :food(id) => @foods.get(id) else 0
    :batch(at) => @batches.get(at) else 0
  }
}

spec fn Totals.are_of(self, pots: [Pot]) -> Bool {
  every filling: Filling {
    filling == :left_out or @of(filling) == taken_by(pots, filling)
  }
}

fn Totals.add(edit self, kitchen: Kitchen, mixes: Mixes, pot: Pot) {
  claim if succeeds {
    every filling: Filling {
      filling == :left_out or @of(filling) == (old self).of(filling) + pot.takes(filling)
    }
  }

  for slot, helping in pot.helpings {
    invariant every filling: Filling {
      filling == :left_out
        or @of(filling) == (old self).of(filling) + quantity_in(pot.helpings[..slot], filling)
    }

    if helping.quantity == 0 { continue }
    match helping.filling {
      :left_out => {}
      :food(id) => @foods[id] =
        Quantity.of((@foods.get(id) else 0) + helping.quantity) else fail too_much(kitchen, id)
      :batch(at) => @batches[at] = Quantity.of(@batches[at] + helping.quantity)
        else fail too_much(kitchen, mixes.batches[at].recipe)
    }
  }
}

fn too_much(kitchen: Kitchen, food: FoodId) -> CannotWeigh {
  CannotWeigh {
    message: "the plan needs too much {kitchen.foods.name(food)}: over {amounts.limit}",
  }
}
