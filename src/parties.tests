import ./helpers { kitchen_of }

test "a household stays together where it can, and an unneeded group is dropped" {
  expect separate([0b00111, 0b11110, 0b00010], [0b00011, 0b11100]) == [0b00011, 0b11100]
  expect separate([0b001, 0b010], [0b111, 0]) == [0b001, 0b010]
  expect separate([], [0b1]).is_empty()
}

// Each A can share with any A, and with just one B. Taken in order, they pair off.
fn crown(pairs: Size) -> Kitchen {
  var choices = List<Text>(), rest = "household Lind\n"
  for a in 0..pairs {
    rest.add("plain: a{a}, b{a}\ndiner A{a}: dislikes a{a}\ndiner B{a}: dislikes b{a}\n")
    for b in 0..pairs {
      if a != b { choices.push("a{a} or b{b}") }
    }
  }

  kitchen_of("main stew: {choices.join(", ")}\n{rest}")
}

test "fitting the diners again in other orders can save parties" {
  loaded = crown(4)
  folded = folding.fold(loaded)
  recipes = folded.recipes(loaded, :main)
  var fitted = first_fit(loaded, folded, recipes, 0xff, groups.members(0xff))
  expect fitted == [0x03, 0x0c, 0x30, 0xc0]

  fitted = [0x03, 0x0c, 0x50, 0xa0]
  refit(loaded, folded, recipes, edit fitted, 100_000)
  expect fitted.sorted() == [0x55, 0xaa]
}
