import ../cookbooks
import ../helpers { complaint, load }

fn statement(line: Str) -> Statement { parse(line) else panic("the line is blank") }

test "foods" {
  line = tidied("plain: rice,  pine\tnuts")
  expect statement(line) == :plain(["rice", "pine nuts"])
  expect statement("ingredient butter: milk, salt") == :ingredient("butter", ["milk", "salt"])
  expect statement("ingredient 7 grain bread: 00 flour")
    == :ingredient("7 grain bread", ["00 flour"])
  expect statement("ingredient stock cube") == :ingredient("stock cube", [])
  expect statement("ingredient stock cube: ") == :ingredient("stock cube", [])
}

test "a recipe has substitutes, and ingredients that may be left out" {
  choices: List<Choice> = [
    Choice { names: ["orzo"], is_optional: false },
    Choice { names: ["butter", "olive oil"], is_optional: true },
  ]
  body = "orzo, butter OR olive oil or Nothing"
  expect statement("Main warm orzo: {body}") == :recipe("warm orzo", :main, choices, none)
  expect statement("side warm orzo: {body}") == :recipe("warm orzo", :side, choices, none)
  expect statement("sauce warm orzo: {body}") == :recipe("warm orzo", none, choices, none)
}

test "a recipe may have an amount for every food, and say what it makes" {
  butter = Amount { quantity: 20_000, measure: :weight }
  oil = Amount { quantity: 1500, measure: :volume }
  bread = Amount { quantity: 2000, measure: :count }
  choices: List<Choice> = [
    Choice { names: ["7 grain bread"], is_optional: false, amounts: [bread] },
    Choice { names: ["butter", "olive oil"], is_optional: true, amounts: [butter, oil] },
  ]
  foods = "2 each 7 grain bread, 20g butter or 1.5 ml olive oil or nothing"
  line = "sauce crumbs: {foods}{each("; makes 20 g", " ;MAKES 0.02kg")}"
  expect statement(line) == :recipe("crumbs", none, choices, butter)
}

test "households and diners" {
  expect statement("household De Luca:") == :household("De Luca")
  expect statement("household 4 G") == :household("4 G")
  expect statement("household Vallerga") == :household("Vallerga")
  line = tidied(each("  diner Ada: eats anything", "Diner Ada :EATS \t Anything ;"))
  expect statement(line) == :diner("Ada", Diet { allergies: [], dislikes: [] })
  expect statement(each("diner Ada", "diner Ada:", "diner Ada: ;")) == :diner("Ada", none)
  expect statement("diner Ada: dislikes kale; allergic to milk, egg; allergic to soy")
    == :diner("Ada", Diet { allergies: ["milk", "egg", "soy"], dislikes: ["kale"] })
}

test "comments, blank lines, CR LF and a byte order mark are skipped" {
  file = "\u{feff}# Friday\r\n\r\n"
  expect complaint("{file}diner Ada\r\n") == "3: put a household line above the first diner"
  expect load("{file}household Lind\r\ndiner Ada: eats anything\r\n").diners[0].name == "Ada"
}

test "a line that could be misread is refused" {
  for (line, words) in [
    ("egg", "a line starts with"),
    (": egg", "a line starts with"),
    ("plain egg", "after a colon"),
    ("main toast", "after a colon"),
    ("main: toast", "a name is missing"),
    ("main toast: bread,", "a name is missing"),
    ("main toast: bread or", "a name is missing"),
    ("main toast: bread or nothing", "can't be left out"),
    ("main toast: bread, nothing or jam", "can only end a list"),
    ("main toast: bread; jam", "can't have ';'"),
    ("ingredient oil: peanut or sunflower", "only for a recipe's substitutes"),
    ("ingredient salt: nothing", "can only end a list"),
    ("main pilaf: rice, 50g olives", "'50g olives' can't begin with an amount"),
    ("main pilaf: rice or 0 KG orzo", "can't begin with an amount"),
    ("main pilaf: rice, \u{200b}50\u{ad} g olives", "can't begin with an amount"),
    ("main 2 portions pilaf: rice", "can't begin with an amount"),
    ("plain: 1 l", "can't begin with an amount"),
    ("ingredient jam: 9999999 kg plums", "can't begin with an amount"),
    ("diner Ada: dislikes 1 each egg", "can't begin with an amount"),
    ("main toast: 1 g bread; 1 portion", "can't begin with an amount"),
    ("main toast: 1 g 2 g bread; makes 1 portion", "can't begin with an amount"),
    ("main toast: bread; makes 1 portion", "'bread' needs an amount"),
    ("main toast: 1 g bread or bun; makes 1 portion", "'bun' needs an amount"),
    ("main toast: 1,500 g bread; makes 1 portion", "'1' needs an amount"),
    ("main toast: 0.0001 g bread; makes 1 portion", "needs an amount"),
    ("main toast: 1 g; makes 1 portion", "a name is missing"),
    ("main toast: 1 g bread,; makes 1 portion", "a name is missing"),
    ("main toast: ; makes 1 portion", "after a colon"),
    ("main toast: 1 g bread, 1 g jam or 1 g nothing; makes 1 portion", "can only end a list"),
    ("main toast: 0 g bread; makes 1 portion", "zero"),
    ("main toast: 1 g bread; makes 0.000 portions", "zero"),
    ("main toast: 1000.001 kg bread; makes 1 portion", "over 1,000,000"),
    ("main toast: 1 g bread; makes 1000001 portions", "over 1,000,000"),
    ("main toast: 1 g bread; makes 1 g", "makes portions"),
    ("side toast: 1 g bread; makes 1 each", "makes portions"),
    ("main toast: 1 g bread; makes 4", "one amount"),
    ("main toast: 1 g bread; makes 1 portion , 1 g nuts", "one amount"),
    ("main toast: 1 g bread; makes 1 portion; makes 1 portion", "one amount"),
    ("have 1 g salt", "after a colon"),
    ("packs of salt: 1 g", "after a colon"),
    ("have:", "a name is missing"),
    ("have: salt", "needs an amount"),
    ("have: 1 g salt or 1 g soy", "only for a recipe's substitutes"),
    ("have: 1001 l milk", "over 1,000,000"),
    ("packs: 0 g salt", "zero"),
    ("household Lind: Ada", "on a line below"),
    ("diner Ada, Ben", "can't have ','"),
    ("diner Ada allergic to milk, egg", "and a colon"),
    ("diner Ada: milk", "write restrictions as in"),
    ("diner Ada: eats anything but nuts", "write restrictions as in"),
    ("diner Ada: eats anything; dislikes nuts", "write restrictions as in"),
    ("diner Ada: allergic to nuts; eats anything", "write restrictions as in"),
    ("diner Ada: eats anything; eats anything", "write restrictions as in"),
    ("diner Ada allergic to milk: eats anything", "and a colon"),
    ("diner Ada: allergic to", "a name is missing"),
    ("diner Ada: allergic to red #40, milk", "can't have '#'"),
    ("# note\rdiner Ada", "control character"),
    ("diner \u{1b}[2J", "control character"),
  ] {
    expect complaint("\n{line}").starts_with("2: ") and complaint(line).contains(words)
  }

  expect complaint([0xff]) == "1: the line isn't UTF-8"
}

const marks: List<Text> = [": ", "; ", ", ", "", " ", ". ", " - ", " (", "\t", "：", " is ", "\n"]

// The grammar can't judge this, since it says what a line means and not what the chef meant.
test "however a restriction is punctuated, it's kept or the file is refused" {
  restriction = each("allergic to egg", "Dislikes egg", "egg allergy", "ALLERGIES egg")
  ending = each("", ": dislikes kale", "; dislikes kale", ": eats anything")
  words = "{each(marks)}{restriction}{ending}"
  guests =
    each("household Lind\ndiner Ada{words}", "household Lind{words}\ndiner Ada: eats anything")
  loaded = load("plain: egg, kale\n{guests}") catch Mistake(_) { return }
  diner = loaded.diners[0]
  expect (diner.allergies + diner.dislikes).has(helpers.id_of(loaded, "egg"))
}

const pieces: List<Text> = ["nut", "é", ",", "~", "!", " ", " ", "\t", "\u{a0}", "\u{3000}"]

// The claims about a line start from what `tidied` returns.
test "tidying keeps each word, and puts one space between them" (chosen: List<u8>) {
  line = chosen.map(at => pieces[at % pieces.size]).join("")
  spaced = line.replace("\t", " ").replace("\u{a0}", " ").replace("\u{3000}", " ")
  expect tidied(line) == spaced.split(' ').filter(word => not word.is_empty()).join(" ")
}

// Returns the names in each of a recipe's lists, or else what's wrong with the line.
fn reading(line: Str) -> Text {
  parsed = parse(tidied(line)) catch e { return e.message }
  some(:recipe(_, _, choices, _)) = parsed else return "accepted"
  "{choices.map(choice => (choice.names, choice.is_optional))}"
}

test "'or' and 'nothing' are read the same wherever an invisible character is in them" {
  hidden = each(cookbooks.invisibles)
  for (before, word, after) in [
    ("main pie: egg ", "or", " kale"),
    ("main pie: rice, egg ", "OR", " nothing"),
    ("main pie: rice, egg or ", "Nothing", ""),
    ("main pie: 1 g egg ", "or", " 1 g kale; makes 1 portion"),
    ("main pie: 1 g rice, 1 g egg or ", "nothing", "; makes 1 portion"),
    ("main pie: egg or ", "nothing", ""),
    ("main pie: rice,", "or", " egg"),
    ("main pie: rice, egg ", "or", ",kale"),
    ("main pie: rice, ", "nothing", " or egg"),
    ("main pie: 1 g rice, 1 g egg or 1 g ", "nothing", "; makes 1 portion"),
    ("main this ", "or", " that: egg"),
    ("main ", "nothing", ": egg"),
    ("plain: ", "nothing", ""),
    ("plain: egg ", "or", " kale"),
    ("ingredient jam: ", "nothing", ", egg"),
    ("have: 1 g egg ", "or", " kale"),
    ("packs: 1 g ", "nothing", ""),
    ("diner Ada: dislikes egg ", "or", " kale"),
    ("diner Ada: allergic to ", "nothing", ""),
  ] {
    for at in 0..=word.size {
      expect reading("{before}{word[..at]}{hidden}{word[at..]}{after}")
        == reading("{before}{word}{after}")
    }
  }
}

test "'nothing' is matched as a name is, so no food can share its name" {
  word = each("\u{200b} nothing", "nothing \u{200b}", "NOTHİNG", "nothıng")
  expect reading("main pie: rice, egg or {word}") == reading("main pie: rice, egg or nothing")
  expect reading("plain: {word}") == reading("plain: nothing")
}

test "invisible characters aren't a name by themselves" {
  line = each(
    "main pie: egg or _",
    "main pie: _, egg",
    "plain: _",
    "household _",
    "diner _: eats anything",
  )
  expect reading(line.replace("_", each("\u{200b}", "\u{ad} \u{2060}"))) == "a name is missing"
}

test "a name keeps its invisible characters, and a mark of direction is still refused" {
  expect statement(tidied("plain: or\u{ad}zo, nothing\u{200b} fancy"))
    == :plain(["or\u{ad}zo", "nothing\u{200b} fancy"])
  expect statement(tidied("household O\u{ad}r")) == :household("O\u{ad}r")
  expect reading("main pie: rice, egg {each("\u{200e}or nothing", "or nothing\u{202c}")}")
    == "the line has a control character"
}
