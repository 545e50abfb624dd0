import ../helpers { load }

test "a household stays together where it can, and an unneeded group is dropped" {
  expect separate([0b00111, 0b11110, 0b00010], [0, 0, 0], [0b00011, 0b11100]) == [0b00011, 0b11100]
  expect separate([0b001, 0b010], [0, 0], [0b111, 0]) == [0b001, 0b010]
  expect separate([], [], [0b1]).is_empty()
}

test "a household doesn't move for nothing" {
  expect separate([0b111, 0b110], [0b001, 0b110], [0b001, 0b110]) == [0b001, 0b110]
}

// Each A can share with any A, and with just one B. Taken in order, they pair off.
fn crown(pairs: Size) -> Kitchen {
  var choices = List<Text>(), rest = "household Lind\n"
  for a in 0..pairs {
    rest.add("plain: a{a}, b{a}\ndiner A{a}: dislikes a{a}\ndiner B{a}: dislikes b{a}\n")
    for b in 0..pairs {
      if a != b { choices.push("a{a} or b{b}") }
    }
  }

  load("main stew: {choices.join(", ")}\n{rest}")
}

test "fitting the diners again in other orders can save parties" {
  loaded = crown(4)
  folded = folding.fold(loaded)
  recipes = folded.recipes(loaded, :main)
  var fitted = first_fit(loaded, folded, recipes, 0xff, groups.members(0xff))
  expect fitted == [0x03, 0x0c, 0x30, 0xc0]

  fitted = [0x03, 0x0c, 0x50, 0xa0]
  refit(loaded, folded, recipes, edit fitted, 800_000)
  expect fitted.sorted() == [0x55, 0xaa]
}

// Each of 100 mains suits a random quarter of the diners.
fn tangled() -> Kitchen {
  var rng = random.new(0), foods = List.filled_by(64, n => "f{n}")
  var text = "plain: {foods.join(", ")}\nhousehold Lind\n"
  for food in foods { text.add("diner {food}: dislikes {food}\n") }
  for n in 0..100 {
    rng.shuffle(edit foods)
    choices = foods[45..51].chunks(2).map(pair => pair.join(" or "))
    text.add("main m{n}: {(foods[..45] + choices).join(", ")}\n")
  }

  load(text)
}

test "listing in passes, refitting and covering share all the work" {
  steps: List<Step> = [:passes, :refitting, :covering]
  expect steps.sum(step => step.budget(1600).left) == 1600
}

test "a search that's cut short keeps the best plan that it has seen" {
  (loaded, work) = (tangled(), 1 << each(19..23))
  folded = folding.fold(loaded)
  recipes = folded.recipes(loaded, :main)
  fitted = first_fit(loaded, folded, recipes, groups.first(64), groups.members(groups.first(64)))
  quick = search_quickly(loaded, folded, recipes, fitted, work) else panic("there's work enough")
  expect divide(loaded, folded, recipes, work).groups.size <= quick.groups.size
}
