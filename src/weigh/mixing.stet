// Finds the batches that the dishes need. Each recipe that's inside another is made as a batch,
// once for each way that it's made.
import graph { Graph }
import ../core/kitchen { FoodId, Kitchen, nothing }
import ../search/dishes { Dish, Part }
import ../rules/safety

part proofs/mixing

// What goes into one slot of a recipe. A batch is given by its position in `Mixes.batches`.
pub type Filling = left_out | food(FoodId) | batch(Size)

// One way to make a recipe. Its own recipes are given as batches, so two mixes are equal only if
// they're the same at every depth.
pub data Mix { recipe: FoodId, fillings: List<Filling> }

pub data Mixes { batches: List<Mix>, dishes: List<Mix> }

pub fn Mixes.food_in(self, filling: Filling) -> FoodId? {
  match filling {
    :left_out => none
    :food(id) => id
    :batch(at) => @batches[at].recipe
  }
}

// Returns whether each batch is just as its recipe is written, with no substitute or omission at
// any depth.
pub fn Mixes.which_are_as_written(self, kitchen: Kitchen) -> List<Bool> {
  proved require are_in_order(@batches)
  claim result.size == @batches.size
    and every at, answer in result { answer == is_as_written(kitchen, @batches, at) }

  var as_written = List<Bool>()
  for mix in @batches {
    usual = kitchen.foods.slots(mix.recipe).map(slot => slot.options[0])
    is_unchanged = mix.fillings.map(filling => @food_in(filling)) == usual.map(food => some(food))
      and mix.fillings.all(filling => if filling is :batch(at) { as_written[at] } else { true })
    prove usual == first_choices(kitchen, mix.recipe)
    as_written.push(is_unchanged)
  }

  as_written
}

pub spec fn first_choices(kitchen: Kitchen, recipe: FoodId) -> [FoodId] {
  kitchen.foods.choices(recipe)
    .map(slot => slot.filter(food => food != nothing).first() else nothing)
}

// True if each of the batch's slots has its first choice, all the way down.
pub spec fn is_as_written(kitchen: Kitchen, batches: [Mix], at: Int) -> Bool {
  decreases at

  mix = batches.get(at) else return false
  usual = first_choices(kitchen, mix.recipe)
  mix.fillings.size == usual.size and every slot, filling in mix.fillings {
    match filling {
      :left_out => false
      :food(id) => id == usual[slot]
      :batch(inner) => inner < at
        and batches[inner].recipe == usual[slot]
        and is_as_written(kitchen, batches, inner)
    }
  }
}

pub spec fn Mixes.are_for(self, kitchen: Kitchen, cooked: [Dish]) -> Bool {
  @dishes.size == cooked.size and every at, dish in cooked {
    @dishes[at].recipe == dish.recipe and is_made_as(kitchen, @batches, @dishes[at], dish)
  }
}

// True if the mix is just what the plan chose for one of the dish's parts, all the way down.
pub spec fn is_made_as(kitchen: Kitchen, batches: [Mix], mix: Mix, dish: Dish) -> Bool {
  decreases batches.size

  (any part in dish.parts { has_picks(kitchen, batches, mix, part) })
    and every filling in mix.fillings {
      if filling is :batch(at) {
        at < batches.size and is_made_as(kitchen, batches[..at], batches[at], dish)
      }
    }
}

pub spec fn has_picks(kitchen: Kitchen, batches: [Mix], mix: Mix, part: Part) -> Bool {
  mix.recipe == part.food
    and mix.fillings.size == part.picks.size
    and every slot, pick in part.picks { is_pick(kitchen, batches, mix.fillings[slot], pick) }
}

pub spec fn is_pick(kitchen: Kitchen, batches: [Mix], filling: Filling, pick: FoodId?) -> Bool {
  match filling {
    :left_out => pick is none
    :food(id) => pick == id and not kitchen.foods.is_recipe(id)
    :batch(at) => at < batches.size and pick == batches[at].recipe
  }
}

pub spec fn Mix.uses_only_first(self, count: Int) -> Bool {
  every filling in @fillings {
    if filling is :batch(at) { at < count }
  }
}

pub spec fn are_in_order(batches: [Mix]) -> Bool {
  every at, batch in batches { batch.uses_only_first(at) }
}

// True if the food is measured into the mix, or into a batch that goes into it.
pub spec fn goes_into(batches: [Mix], mix: Mix, food: FoodId) -> Bool {
  decreases batches.size

  any filling in mix.fillings {
    filling == :food(food)
      or (filling is :batch(at)
        and at < batches.size
        and goes_into(batches[..at], batches[at], food))
  }
}

// So sharing a batch never brings a diner a food that they refuse.
pub proof fn batches_are_safe(
  kitchen: Kitchen,
  batches: [Mix],
  mix: Mix,
  dish: Dish,
  food: FoodId,
) {
  require safety.is_whole(kitchen, dish.recipe, dish.parts), safety.is_safe(kitchen, dish)
  require is_made_as(kitchen, batches, mix, dish), goes_into(batches, mix, food)
  claim food < kitchen.foods.all.size and every at, diner in kitchen.diners {
    if has_bit(dish.diners, at) { not safety.refuses(diner, food, kitchen.foods.all[food]) }
  }

  batches_add_no_food(kitchen, batches, mix, dish, food)
}

// True if a jar of the recipe, made as written, has the food or is that food.
pub spec fn is_in_jar(kitchen: Kitchen, recipe: FoodId, food: FoodId) -> Bool {
  decreases recipe

  food == recipe
    or (kitchen.foods.is_recipe(recipe) and any inner in first_choices(kitchen, recipe) {
      inner < recipe and is_in_jar(kitchen, inner, food)
    })
}

// So a jar from stock, in place of a batch that's as written, brings nobody a food that they
// refuse.
pub proof fn stock_is_safe(kitchen: Kitchen, batches: [Mix], at: Size, dish: Dish, food: FoodId) {
  require safety.is_whole(kitchen, dish.recipe, dish.parts), safety.is_safe(kitchen, dish)
  require at < batches.size, is_made_as(kitchen, batches[..at], batches[at], dish)
  require is_as_written(kitchen, batches, at), is_in_jar(kitchen, batches[at].recipe, food)
  claim food < kitchen.foods.all.size and every nth, diner in kitchen.diners {
    if has_bit(dish.diners, nth) { not safety.refuses(diner, food, kitchen.foods.all[food]) }
  }

  jars_add_no_food(kitchen, batches, at, dish, food)
}

// True if each recipe that goes into the mix is given as a batch.
pub spec fn Mix.has_no_loose_recipe(self, kitchen: Kitchen) -> Bool {
  every filling in @fillings {
    if filling is :food(id) { not kitchen.foods.is_recipe(id) }
  }
}

pub spec fn are_of_recipes(kitchen: Kitchen, batches: [Mix]) -> Bool {
  every batch in batches {
    kitchen.foods.is_recipe(batch.recipe) and batch.has_no_loose_recipe(kitchen)
  }
}

pub spec fn has_one_as_written(kitchen: Kitchen, batches: [Mix]) -> Bool {
  every a, first in batches {
    every b, second in batches {
      if first.recipe == second.recipe
          and is_as_written(kitchen, batches, a)
          and is_as_written(kitchen, batches, b) {
        a == b
      }
    }
  }
}

pub fn mixes_for(kitchen: Kitchen, cooked: [Dish]) -> Mixes {
  claim result.are_for(kitchen, cooked)
  claim are_in_order(result.batches)

  // Whatever is made the same way is made just once.
  claim every at, batch in result.batches { not result.batches[..at].has(batch) }
  claim has_one_as_written(kitchen, result.batches)

  var batches = Set<Mix>(), mixes = List<Mix>()
  for at, dish in cooked {
    invariant mixes.size == at and are_in_order(batches.keys())

    mixes.push(mix_for(kitchen, dish, edit batches))
  }

  proof written_one_way(kitchen, batches.keys(), batches.size)
  Mixes { batches: batches.keys(), dishes: mixes }
}

// Adds any batches that the dish is the first to need.
fn mix_for(kitchen: Kitchen, dish: Dish, edit batches: Set<Mix>) -> Mix {
  proved require are_in_order(batches.keys()), are_of_recipes(kitchen, batches.keys())
  claim are_of_recipes(kitchen, batches.keys())
  claim (old batches).keys().is_prefix_of(batches.keys()) and are_in_order(batches.keys())
  claim result.recipe == dish.recipe and is_made_as(kitchen, batches.keys(), result, dish)

  var batch_of = Map<FoodId, Size>()
  for at in innermost_first(dish) {
    invariant (old batches).keys().is_prefix_of(batches.keys()) and are_in_order(batches.keys())
    invariant are_of_recipes(kitchen, batches.keys())
    invariant are_batches_of(kitchen, batches.keys(), batch_of, dish)

    part = dish.parts[at]
    if not kitchen.foods.all[part.food].kind.is_recipe() { continue }
    mix = Mix {
      recipe: part.food,
      fillings: part.picks.map(pick => filling_for(kitchen, batch_of, pick)),
    }

    prove has_picks(kitchen, batches.keys(), mix, part)
    prove is_made_as(kitchen, batches.keys(), mix, dish)
    if part.food == dish.recipe { return mix }
    spec before = batches.keys()
    batch = find_or_add(edit batches, mix)
    proof one_more_batch(kitchen, before, batches.keys(), batch, batch_of, dish)
    batch_of[part.food] = batch
  }

  panic("a dish's recipe is one of its parts")
}

fn find_or_add(edit batches: Set<Mix>, mix: Mix) -> Size {
  claim batches.keys().get(result) == mix
  claim batches.keys() == (old batches).keys() or batches.keys() == (old batches).keys() + [mix]

  batches.add(mix)
  batches.position(mix) else panic("it was just added")
}

fn filling_for(kitchen: Kitchen, batch_of: Map<FoodId, Size>, pick: FoodId?) -> Filling {
  food = pick else return :left_out
  if not kitchen.foods.all[food].kind.is_recipe() { return :food(food) }
  :batch(batch_of.get(food) else panic("a recipe is mixed after those inside it"))
}

// Returns the positions of the dish's parts, from left to right, each just after those inside it.
fn innermost_first(dish: Dish) -> List<u32> {
  foods = Set.of(dish.parts.map(part => part.food))
  uses = Graph.of(dish.parts, (edit edges, part) => {
    for pick in part.picks {
      if pick is some(food) {
        edges.add(foods.position(food) else panic("each pick is a part"))
      }
    }
  })

  // allow(slow-guard): there's only one start, which is the dish's own recipe.
  uses.postorder([0])
}
