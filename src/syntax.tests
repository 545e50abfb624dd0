fn statement(line: Str) -> Statement { parse(line)[0].statement }

fn complaint(text: [u8]) -> Text {
  _ = parse(text) catch e { return "{e.line}: {e.message}" }
  "accepted"
}

test "foods" {
  expect statement("plain: rice,  pine\tnuts") == :plain(["rice", "pine nuts"])
  expect statement("ingredient butter: milk, salt") == :ingredient("butter", ["milk", "salt"])
  expect statement("ingredient stock cube") == :ingredient("stock cube", [])
  expect statement("ingredient stock cube: ") == :ingredient("stock cube", [])
}

test "a recipe has substitutes, and ingredients that may be left out" {
  choices: List<Choice> = [
    Choice { names: ["orzo"], is_optional: false },
    Choice { names: ["butter", "olive oil"], is_optional: true },
  ]
  body = "orzo, butter OR olive oil or Nothing"
  expect statement("Main warm orzo: {body}") == :recipe("warm orzo", :main, choices)
  expect statement("side warm orzo: {body}") == :recipe("warm orzo", :side, choices)
  expect statement("sauce warm orzo: {body}") == :recipe("warm orzo", none, choices)
}

test "households and diners" {
  expect statement("household De Luca:") == :household("De Luca")
  expect statement("  diner Ada") == :diner("Ada", [], [])
  expect statement("diner Ada: dislikes kale; allergic to milk, egg; allergic to soy")
    == :diner("Ada", ["milk", "egg", "soy"], ["kale"])
}

test "comments, blank lines, CR LF and a byte order mark are skipped" {
  expect parse("\u{feff}# Friday\r\n\r\ndiner Ada\r\n")
    == [Line { number: 3, statement: :diner("Ada", [], []) }]
}

test "a line that could be misread is refused" {
  for (line, words) in [
    ("egg", "a line starts with"),
    (": egg", "a line starts with"),
    ("plain egg", "after a colon"),
    ("main toast", "after a colon"),
    ("main: toast", "a name is missing"),
    ("main toast: bread,", "a name is missing"),
    ("main toast: bread or", "a name is missing"),
    ("main toast: bread or nothing", "can't be left out"),
    ("main toast: bread, nothing or jam", "can only end a list"),
    ("main toast: bread; jam", "can't have ';'"),
    ("ingredient oil: peanut or sunflower", "only for a recipe's substitutes"),
    ("ingredient salt: nothing", "can only end a list"),
    ("household Lind: Ada", "on a line below"),
    ("diner Ada, Ben", "can't have ','"),
    ("diner Ada: milk", "write restrictions as in"),
    ("diner Ada: allergic to", "a name is missing"),
    ("diner Ada: allergic to red #40, milk", "can't have '#'"),
    ("# note\rdiner Ada", "control character"),
    ("diner \u{1b}[2J", "control character"),
  ] {
    expect complaint("\n{line}").starts_with("2: ") and complaint(line).contains(words)
  }

  expect complaint([0xff]) == "1: the line isn't UTF-8"
}
