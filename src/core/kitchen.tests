const egg: FoodId = 1
const mayo: FoodId = 2
const pie: FoodId = 3

// Says whether a fourth food is in order, after an egg, a sauce and a main that isn't inner.
fn accepts(kind: Kind, options: [(FoodId, Bool)]) -> Bool {
  var foods = Foods()
  foods.add("egg", :plain, 1, [])
  foods.add("mayo", :sauce, 2, [Option(egg, true)])

  // A long name puts the next food on a page of its own.
  foods.add("pie".repeat(each(1, page_size)), :dish(:main), 3, [Option(mayo, true)])
  foods.add("fourth", kind, 4, options.map(((food, is_last)) => Option(food, is_last)))
  are_in_order(foods, [nothing, egg, mayo, 4])
}

test "the check of the order accepts what the folds can read" {
  expect accepts(:sauce, [(egg, true), (mayo, false), (nothing, true)])
  expect accepts(:bought, [(egg, true)])
}

test "the check of the order refuses a food that's too late or isn't inner, and a slot with no end" {
  expect not accepts(:sauce, [(egg, true), each((4, true), (5, true), (pie, true), (egg, false))])
}

test "the check of the order refuses a substitute or a recipe in something bought" {
  expect not accepts(:bought, [each((egg, false), (mayo, true)), (egg, true)])
}
