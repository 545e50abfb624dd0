// Why a batch that one dish has made is right for another that finds it.
part of mixing

spec fn is_batch_of(
  kitchen: Kitchen,
  batches: [Mix],
  at: Size,
  recipe: FoodId,
  dish: Dish,
) -> Bool {
  at < batches.size
    and batches[at].recipe == recipe
    and is_made_as(kitchen, batches[..at], batches[at], dish)
}

spec fn are_batches_of(
  kitchen: Kitchen,
  batches: [Mix],
  batch_of: Map<FoodId, Size>,
  dish: Dish,
) -> Bool {
  every recipe: FoodId {
    if batch_of.get(recipe) is some(at) { is_batch_of(kitchen, batches, at, recipe, dish) }
  }
}

proof fn one_more_batch(
  kitchen: Kitchen,
  before: [Mix],
  after: [Mix],
  at: Size,
  batch_of: Map<FoodId, Size>,
  dish: Dish,
) {
  require at < after.size, after == before or after == before + [after[at]]
  require are_in_order(before),
    are_batches_of(kitchen, before, batch_of, dish),
    is_made_as(kitchen, before, after[at], dish)
  claim are_in_order(after) and are_batches_of(kitchen, after, batch_of, dish)
  claim is_batch_of(kitchen, after, at, after[at].recipe, dish)
}

proof fn batches_add_no_food(kitchen: Kitchen, batches: [Mix], mix: Mix, dish: Dish, food: FoodId) {
  require safety.is_whole(kitchen, dish.recipe, dish.parts)
  decreases batches.size
  claim if is_made_as(kitchen, batches, mix, dish) and goes_into(batches, mix, food) {
    safety.has_part(dish.parts, food)
  }

  prove every at, batch in batches {
    if is_made_as(kitchen, batches[..at], batch, dish) and goes_into(batches[..at], batch, food) {
      safety.has_part(dish.parts, food)
    }
  } by {
    batches_add_no_food(kitchen, batches[..at], batch, dish, food)
  }
}
