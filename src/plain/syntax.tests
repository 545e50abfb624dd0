// Reads the lines of a kitchen file, one at a time. Names aren't looked up here.
import unicode
import ./amounts { Amount }

// A mistake in a kitchen file. Lines count from 1.
pub data Mistake { line: Int, message: Text }

pub table Course | plural: Str | letter: Str {
  main           | "mains"     | "M"
  side           | "sides"     | "S"
}

// One place in a recipe, such as `butter or olive oil or nothing`.
pub data Choice { names: List<Text>, is_optional: Bool, amounts: List<Amount> }

pub type Statement =
  | plain(names: List<Text>)
  | ingredient(name: Text, contents: List<Text>)
  // A sauce has no course.
  | recipe(name: Text, course: Course?, choices: List<Choice>, makes: Amount?)
  | supplies(what: Text, foods: List<(Text, Amount)>)
  | household(name: Text)
  | diner(name: Text, allergies: List<Text>, dislikes: List<Text>)

pub data Line { number: Int, statement: Statement }

// What's wrong with a line, before its number is known.
type BadLine { message: Text }

pub fn parse(bytes: [u8]) -> List<Line> {
  var lines = List<Line>(), number = 0
  for line in (bytes.strip_prefix("\u{feff}") else bytes).split('\n') {
    number += 1
    statement = parse_line(line) catch e { fail Mistake { line: number, message: e.message } }
    if statement is some(found) { lines.push(Line { number, statement: found }) }
  }

  lines
}

// Returns none for a blank line or a comment.
fn parse_line(bytes: [u8]) -> Statement? {
  line = unicode.trim(bytes.utf8() else fail BadLine { message: "the line isn't UTF-8" })

  // Comments are tested too, since an editor may show what follows a lone CR as a line of its own.
  for character in line.chars {
    if character != '\t' and character.is_unsafe_to_print() {
      fail BadLine { message: "the line has a control character" }
    }
  }

  if line.is_empty() or line.starts_with("#") { return none }

  (head, after_colon) = line.cut(':')
  body = after_colon else ""
  words = unicode.words(head).list()
  [keyword, ..] = words else fail unknown_keyword()
  match keyword.lower_ascii() {
    "plain" if words.size == 1 => :plain(parse_foods(body))
    "plain" => fail BadLine { message: "write plain foods after a colon, as in 'plain: rice, egg'" }
    "ingredient" => {
      contents = if unicode.trim(body).is_empty() { List<Text>() } else { parse_foods(body) }
      :ingredient(food_name(words[1..]), contents)
    }
    "sauce" => parse_recipe(food_name(words[1..]), none, body)
    "main" => parse_recipe(food_name(words[1..]), :main, body)
    "side" => parse_recipe(food_name(words[1..]), :side, body)
    "have" if words.size == 1 => :supplies("stock", parse_supplies(body, true))
    "packs" if words.size == 1 => :supplies("pack size", parse_supplies(body, false))
    "have" | "packs" => fail BadLine {
      message: "list foods after a colon, as in '{keyword}: 500 g pasta'",
    }
    "household" if unicode.trim(body).is_empty() => :household(guest_name(words[1..]))
    "household" => fail BadLine { message: "put each diner on a line below the household" }
    "diner" => parse_diner(guest_name(words[1..]), body)
    else => fail unknown_keyword()
  }
}

fn unknown_keyword() -> BadLine {
  BadLine {
    message: "a line starts with plain, ingredient, sauce, main, side, have, packs, household or diner",
  }
}

// Returns the number of the first diner's line that says nothing after a colon.
pub fn first_without_diet(bytes: [u8]) -> Int? {
  for at, line in bytes.utf8_lossy().trim_prefix("\u{feff}").lines() {
    (head, body) = line.cut(':')
    keyword = unicode.words(head).first() else continue
    if is_word(keyword, "diner") and clauses_in(body else "").is_empty() { return at + 1 }
  }

  none
}

fn clauses_in(body: Str) -> List<Text> {
  body.split(';').map(text => unicode.words(text).join(" ")).filter(text => not text.is_empty())
}

fn parse_diner(name: Str, body: Str) -> Statement {
  clauses = clauses_in(body)
  if clauses is [only] and is_word(only, "eats anything") { return :diner(name, [], []) }
  var allergies = List<Text>(), dislikes = List<Text>()
  for clause in clauses {
    words = unicode.words(clause).list()
    if words.size >= 2 and is_word(words[0], "allergic") and is_word(words[1], "to") {
      allergies.append(parse_foods(words[2..].join(" ")))
    } else if is_word(words[0], "dislikes") {
      dislikes.append(parse_foods(words[1..].join(" ")))
    } else {
      fail BadLine { message: "write restrictions as in 'allergic to milk, egg; dislikes olives'" }
    }
  }

  :diner(name, allergies, dislikes)
}

fn parse_recipe(name: Str, course: Course?, body: Str) -> Statement {
  (list, clause) = body.cut(';')
  words = unicode.words(clause else "").list()
  if words.is_empty() or not is_word(words[0], "makes") {
    return :recipe(name, course, parse_choices(body, false), none)
  }

  choices = parse_choices(list, true)
  some((makes, "")) = amounts.cut(words[1..].join(" "))
    else fail BadLine { message: "end the line with one amount, as in '; makes 4 portions'" }
  check_range(makes)
  if course is not none and makes.unit != "portions" {
    fail BadLine { message: "a main or a side makes portions" }
  }

  :recipe(name, course, choices, makes)
}

fn parse_supplies(body: Str, allows_zero: Bool) -> List<(Text, Amount)> {
  body.split(',').map(text => parse_measured(unicode.words(text).list(), allows_zero))
}

fn parse_measured(words: [Str], allows_zero: Bool = false) -> (Text, Amount) {
  (amount, rest) = amounts.cut(words.join(" "))
    else fail BadLine { message: "'{food_name(words)}' needs an amount, as in '0.125 kg rice'" }
  if amount.thousandths > 0 or not allows_zero { check_range(amount) }
  (food_name(unicode.words(rest).list()), amount)
}

fn check_range(amount: Amount) {
  if amount.thousandths > 1_000_000_000 {
    fail BadLine { message: "an amount can't be over 1,000,000 g, ml, each or portions" }
  }

  if amount.thousandths == 0 {
    fail BadLine { message: "only 'have' allows an amount of zero" }
  }
}

fn parse_choices(body: Str, has_amounts: Bool) -> List<Choice> {
  if unicode.trim(body).is_empty() {
    fail BadLine { message: "list the recipe's ingredients after a colon" }
  }

  choices = body.split(',').map(text => parse_choice(text, has_amounts))
  if choices.all(choice => choice.is_optional) {
    fail BadLine { message: "a recipe needs an ingredient that can't be left out" }
  }

  choices
}

fn parse_choice(text: Str, has_amounts: Bool) -> Choice {
  words = unicode.words(text).list()
  last_or = words.find_last_where(word => key_of(word) == "or")
  is_optional = last_or is some(at) and key_of(words[at + 1..].join(" ")) == "nothing"
  var names = List<Text>(), written = List<Amount>(), start = 0
  end = if is_optional and last_or is some(at) { at } else { words.size }
  for at in 0..=end {
    if at < end and key_of(words[at]) != "or" { continue }
    if has_amounts {
      (name, amount) = parse_measured(words[start..at])
      names.push(name)
      written.push(amount)
    } else {
      names.push(food_name(words[start..at]))
    }

    start = at + 1
  }

  Choice { names, is_optional, amounts: written }
}

fn parse_foods(list: Str) -> List<Text> {
  list.split(',').map(text => food_name(unicode.words(text).list()))
}

// A label's "peanut or sunflower oil" isn't the chef's choice to make, so only a recipe has `or`.
fn food_name(words: [Str]) -> Text {
  if words.any(word => key_of(word) == "or") {
    fail BadLine { message: "'or' is only for a recipe's substitutes, so list each food by itself" }
  }

  name = words.join(" ")
  if key_of(name) == "nothing" {
    fail BadLine { message: "'nothing' can only end a list of substitutes, as in 'egg or nothing'" }
  }

  if amounts.cut(key_of(name)) is not none {
    fail BadLine {
      message: "the name '{name}' can't begin with an amount. "
        + "A recipe with amounts ends as in '; makes 4 portions'",
    }
  }

  name_of(words)
}

fn guest_name(words: [Str]) -> Text {
  key = key_of(words.join(" "))
  if ["allergic", "allergy", "allergies", "dislike"].any(word => key.contains(word)) {
    fail BadLine {
      message: "restrictions go after a diner's name and a colon, as in 'diner Ada: dislikes egg'",
    }
  }

  name_of(words)
}

// Punctuation in a name is most likely a list or a comment that would otherwise be misread.
fn name_of(words: [Str]) -> Text {
  name = words.join(" ")
  if key_of(name).is_empty() { fail BadLine { message: "a name is missing" } }
  if name.find_in(punctuation) is some(at) {
    fail BadLine { message: "the name '{name}' can't have '{Char(name[at])}' in it" }
  }

  name
}

const punctuation = ascii_set(",:;#")

fn is_word(word: Str, keyword: Str) -> Bool { word.equals_no_case_ascii(keyword) }

// Two names are the same if they have the same key.
pub fn key_of(name: Str) -> Text {
  if name.is_ascii() { return unicode.name_key(unicode.words(name).join(" ")) }
  var visible = ""
  for character in name.chars {
    if not unicode.is_default_ignorable(character) { visible.push_char(character) }
  }

  var key = unicode.nfd(unicode.name_key(unicode.words(visible).join(" "))).replace("ı", "i")
  while key.contains("i\u{307}") { key = key.replace("i\u{307}", "i") }
  unicode.nfc(key)
}
