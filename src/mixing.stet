// Finds the batches that the dishes need. Each recipe that's inside another is made as a batch,
// once for each way that it's made.
import graph { Graph }
import ./dishes { Dish, Part }
import ./kitchen { FoodId, Kitchen }

// What goes into one slot of a recipe. A batch is given by its position in `Mixes.batches`.
pub type Filling = left_out | food(FoodId) | batch(Size)

// One way to make a recipe. Its own recipes are given as batches, so two mixes are equal only if
// they're the same at every depth.
pub data Mix { recipe: FoodId, fillings: List<Filling> }

pub data Mixes { batches: List<Mix>, dishes: List<Mix> }

pub fn Mixes.food_in(self, filling: Filling) -> FoodId? {
  match filling {
    :left_out => none
    :food(id) => id
    :batch(at) => @batches[at].recipe
  }
}

// True if the mix is just what the plan chose for one of the dish's parts, all the way down.
pub spec fn is_made_as(kitchen: Kitchen, batches: [Mix], mix: Mix, dish: Dish) -> Bool {
  decreases batches.size

  (any part in dish.parts { has_picks(kitchen, batches, mix, part) })
    and every filling in mix.fillings {
      if filling is :batch(at) {
        at < batches.size and is_made_as(kitchen, batches[..at], batches[at], dish)
      }
    }
}

pub spec fn has_picks(kitchen: Kitchen, batches: [Mix], mix: Mix, part: Part) -> Bool {
  mix.recipe == part.food
    and mix.fillings.size == part.picks.size
    and every slot, pick in part.picks { is_pick(kitchen, batches, mix.fillings[slot], pick) }
}

pub spec fn is_pick(kitchen: Kitchen, batches: [Mix], filling: Filling, pick: FoodId?) -> Bool {
  match filling {
    :left_out => pick is none
    :food(id) => pick == id and not kitchen.foods.is_recipe(id)
    :batch(at) => at < batches.size and pick == batches[at].recipe
  }
}

pub spec fn Mix.uses_only_first(self, count: Int) -> Bool {
  every filling in @fillings {
    if filling is :batch(at) { at < count }
  }
}

pub spec fn are_in_order(batches: [Mix]) -> Bool {
  every at, batch in batches { batch.uses_only_first(at) }
}

pub fn mixes_for(kitchen: Kitchen, cooked: [Dish]) -> Mixes {
  claim result.dishes.size == cooked.size and every at, dish in cooked {
    result.dishes[at].recipe == dish.recipe
      and is_made_as(kitchen, result.batches, result.dishes[at], dish)
  }

  claim are_in_order(result.batches)

  var batches = Set<Mix>(), mixes = List<Mix>()
  for dish in cooked { mixes.push(mix_for(kitchen, dish, edit batches)) }
  Mixes { batches: batches.into_list(), dishes: mixes }
}

// Adds any batches that the dish is the first to need.
fn mix_for(kitchen: Kitchen, dish: Dish, edit batches: Set<Mix>) -> Mix {
  var batch_of = Map<FoodId, Size>()
  for at in innermost_first(dish) {
    part = dish.parts[at]
    if not kitchen.foods.all[part.food].kind.is_recipe() { continue }
    mix = Mix {
      recipe: part.food,
      fillings: part.picks.map(pick => filling_for(kitchen, batch_of, pick)),
    }

    if part.food == dish.recipe { return mix }
    batches.add(mix)
    batch_of[part.food] = batches.position(mix) else panic("it was just added")
  }

  panic("a dish's recipe is one of its parts")
}

fn filling_for(kitchen: Kitchen, batch_of: Map<FoodId, Size>, pick: FoodId?) -> Filling {
  food = pick else return :left_out
  if not kitchen.foods.all[food].kind.is_recipe() { return :food(food) }
  :batch(batch_of.get(food) else panic("a recipe is mixed after those inside it"))
}

// Returns the positions of the dish's parts, from left to right, each just after those inside it.
fn innermost_first(dish: Dish) -> List<u32> {
  foods = Set.of(dish.parts.map(part => part.food))
  uses = Graph.of(dish.parts, (edit edges, part) => {
    for pick in part.picks {
      if pick is some(food) {
        edges.add(foods.position(food) else panic("each pick is a part"))
      }
    }
  })

  // allow(slow-guard): there's only one start, which is the dish's own recipe.
  uses.postorder([0])
}
