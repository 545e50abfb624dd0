import sim

const foods: List<Text> = ["nothing", "egg", "olive oil", "ore", "crème", "extra virgin olive oil"]

// Returns the options that the scanner finds, if it takes the line, after checking that the parser
// reads the same.
fn scanned(line: Str) -> List<Option>? {
  var spellings = Spellings(), scanner = Scanner()
  for id in 1..foods.size { spellings.add(foods[id], id) }
  text = "{line}\nmain next: egg, egg or egg\n{" ".repeat(margin)}"
  recipe = try scanner.scan(text, spellings)
  expect recipe.size == line.size + 1

  tidied = syntax.tidied(line)
  some(:recipe(name, course, choices, none)) = syntax.parse(tidied) else panic("it isn't a recipe")
  expect name == recipe.name
  expect recipe.kind == if course is some(served) { Kind.dish(served) } else { Kind.sauce }
  options = choices.flat_map(choice => {
    var ids = choice.names.map(option => foods.find_where(food => food == option) else 99)
    if choice.is_optional { ids.push(0) }
    List.filled_by(ids.size, at => Option(ids[at], at == ids.size - 1))
  })

  expect scanner.options_of(recipe) == options
  options
}

test "it takes the usual lines, wherever the blocks end" {
  name = each("x".repeat(each(1..64)), "crème brûlée", "orzo for two", "7 grain bread")
  body = "egg or olive oil or nothing,ore, crème, ".repeat(each(1, 20))
  line = "{each("main", "side", "sauce")} {name}: {body}extra virgin olive oil{each("", "\r")}"
  expect scanned(line) is not none
}

test "it leaves a mistake, a new food or a very long line to the parser" {
  name = each(
    "",
    "or",
    "a OR b",
    "a or",
    "Nothing",
    "a,b",
    "a;b",
    "a#",
    "a\u{7f}",
    "a\u{202e}",
    "a  b",
    "a ",
    "5 g pie",
    "5g pâté",
  )
  expect scanned("main {name}: egg") is none
  body = each(
    "",
    "kale",
    "egg,",
    "egg or",
    "egg or or ore",
    "egg or nothing",
    "egg, nothing",
    "egg, ore or nothing or egg",
    "egg: ore",
    "1 each egg",
    "egg; makes 1 portion",
    "1 each egg; makes 1 portion",
    "egg\r, ore",
    "egg, ".repeat(300) + "egg",
  )
  expect scanned("main pie: {body}") is none
}

test "whatever it takes, the parser reads the same way" (size: u8) {
  pieces = foods + [", ", ", ", " or ", " or ", ",", " ", "or", ":", "\r", "\t", "\u{a0}", "é"]
  for _ in 0..20 {
    var line = "main {sim.one_of(pieces)}{sim.one_of(pieces)}: "
    for _ in 0..size % 6 {
      line.add(sim.one_of(if Sim.below(8) == 0 { pieces } else { foods }))
      line.add(sim.one_of(if Sim.below(8) == 0 { pieces } else { [", ", " or "] }))
    }

    _ = scanned(line + sim.one_of(pieces))
  }
}
