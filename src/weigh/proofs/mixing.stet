// Why a batch that one dish has made is right for another that finds it.
part of mixing

spec fn is_batch_of(
  kitchen: Kitchen,
  batches: [Mix],
  at: Size,
  recipe: FoodId,
  dish: Dish,
) -> Bool {
  at < batches.size
    and batches[at].recipe == recipe
    and is_made_as(kitchen, batches[..at], batches[at], dish)
}

spec fn are_batches_of(
  kitchen: Kitchen,
  batches: [Mix],
  batch_of: Map<FoodId, Size>,
  dish: Dish,
) -> Bool {
  every recipe: FoodId {
    if batch_of.get(recipe) is some(at) { is_batch_of(kitchen, batches, at, recipe, dish) }
  }
}

proof fn one_more_batch(
  kitchen: Kitchen,
  before: [Mix],
  after: [Mix],
  at: Size,
  batch_of: Map<FoodId, Size>,
  dish: Dish,
) {
  require at < after.size, after == before or after == before + [after[at]]
  require are_in_order(before),
    are_batches_of(kitchen, before, batch_of, dish),
    is_made_as(kitchen, before, after[at], dish)
  claim are_in_order(after) and are_batches_of(kitchen, after, batch_of, dish)
  claim is_batch_of(kitchen, after, at, after[at].recipe, dish)
}

proof fn batches_add_no_food(kitchen: Kitchen, batches: [Mix], mix: Mix, dish: Dish, food: FoodId) {
  require safety.is_whole(kitchen, dish.recipe, dish.parts)
  decreases batches.size
  claim if is_made_as(kitchen, batches, mix, dish) and goes_into(batches, mix, food) {
    safety.has_part(dish.parts, food)
  }

  prove every at, batch in batches {
    if is_made_as(kitchen, batches[..at], batch, dish) and goes_into(batches[..at], batch, food) {
      safety.has_part(dish.parts, food)
    }
  } by {
    batches_add_no_food(kitchen, batches[..at], batch, dish, food)
  }
}

proof fn jars_add_no_food(kitchen: Kitchen, batches: [Mix], at: Size, dish: Dish, food: FoodId) {
  require safety.is_whole(kitchen, dish.recipe, dish.parts), at < batches.size
  decreases at
  claim if is_made_as(kitchen, batches[..at], batches[at], dish)
      and is_as_written(kitchen, batches, at)
      and is_in_jar(kitchen, batches[at].recipe, food) {
    safety.has_part(dish.parts, food)
  }

  prove every inner in 0..at {
    if is_made_as(kitchen, batches[..inner], batches[inner], dish)
        and is_as_written(kitchen, batches, inner)
        and is_in_jar(kitchen, batches[inner].recipe, food) {
      safety.has_part(dish.parts, food)
    }
  } by {
    jars_add_no_food(kitchen, batches, inner, dish, food)
  }
}

// Two batches of a recipe that are both as written have the same fillings, so they're one batch.
proof fn written_one_way(kitchen: Kitchen, batches: [Mix], count: Size) {
  require count <= batches.size, are_of_recipes(kitchen, batches)
  require every at, batch in batches { not batches[..at].has(batch) }
  decreases count
  claim every a in 0..count {
    every b in 0..count {
      if batches[a].recipe == batches[b].recipe
          and is_as_written(kitchen, batches, a)
          and is_as_written(kitchen, batches, b) {
        a == b
      }
    }
  }

  if count == 0 { return }
  last = count - 1
  written_one_way(kitchen, batches, last)
}
