// Reads the lines of a kitchen file, one at a time. Names aren't looked up here.
import unicode
import ../core/amounts { Amount }
import ../core/kitchen { Course }
import ../core/names as food_names
import ../rules/grammar { Entry, Guest, Word }

// A mistake in a kitchen file. Lines count from 1.
pub data Mistake { line: Int, message: Text }

// One place in a recipe, such as `butter or olive oil or nothing`. If the recipe has `makes`,
// there's an amount for each name.
pub data Choice { names: List<Str>, is_optional: Bool, amounts: List<Amount> = [] }

// A food with its amount, such as `60 g basil`.
pub data Measured { amount: Amount, name: Str }

// Both lists are empty for a diner who eats anything.
pub data Diet { allergies: List<Str>, dislikes: List<Str> }

pub type Statement =
  | plain(names: List<Str>)
  | ingredient(name: Str, contents: List<Str>)
  // A sauce has no course.
  | recipe(name: Str, course: Course?, choices: List<Choice>, makes: Amount?)
  | have(foods: List<Measured>)
  | packs(foods: List<Measured>)
  | household(name: Str)
  // The diet is none if the line has neither a restriction nor "eats anything".
  | diner(name: Str, diet: Diet?)

pub fn Statement.has_amounts(self) -> Bool {
  self is :recipe(_, _, _, some(_)) | :have(_) | :packs(_)
}

pub spec fn Choice.words(self) -> [Word] {
  grammar.slot_of(if @is_optional { @names + ["nothing"] } else { @names })
}

pub spec fn Statement.entries(self) -> [Entry] {
  match self {
    :plain(listed) => listed.map(food => Entry { kind: :plain, name: food, words: [] })
    :ingredient(name, contents) => [grammar.ingredient(name, contents)]
    :recipe(name, course, choices, _) => [
      Entry {
        kind: if course is some(served) { :dish(served) } else { :sauce },
        name,
        words: choices.flat_map(choice => choice.words()),
      },
    ]
    :have(_) | :packs(_) | :household(_) | :diner(_, _) => []
  }
}

pub spec fn Statement.guest(self) -> Guest? {
  :diner(name, diet) = self else return none
  some(Diet { allergies, dislikes }) = diet else return Guest { name, allergies: [], dislikes: [] }
  Guest { name, allergies: grammar.keys(allergies), dislikes: grammar.keys(dislikes) }
}

// True if the statement has just what the line says.
pub spec fn is_read_as(line: [u8], parsed: Statement?) -> Bool {
  grammar.is_understood(line) and match parsed {
    some(statement) => grammar.entries_in(line) == statement.entries()
      and grammar.guest_in(line) == statement.guest()
      and (statement is :diner(_, none) or grammar.gives_diet(line))
    none => grammar.entries_in(line).size == 0 and grammar.guest_in(line) is none
  }
}

// What's wrong with a line, before its number is known.
pub data BadLine { message: Text }

// Returns the line with one space between its words and none at its ends, as `parse` needs it.
pub fn tidied(bytes: [u8]) -> Text {
  line = bytes.utf8() else fail BadLine { message: "the line isn't UTF-8" }
  if is_tidy_ascii(bytes) { return line }

  // Comments are tested too, since an editor may show what follows a lone CR as a line of its own.
  trimmed = unicode.trim(line)
  if is_tidy_ascii(trimmed) { return trimmed }
  for character in trimmed.chars {
    if character != '\t' and character.is_unsafe_to_print() {
      fail BadLine { message: "the line has a control character" }
    }
  }

  unicode.words(trimmed).join(" ")
}

simd fn is_tidy_ascii(line: [u8]) -> Bool {
  [first, ..] = line else return true
  var faults = u8(Int(first <= ' ' or first > '~' or line.ends_with(" ")))
  for at in 1..line.size {
    lowest: u8 = if line[at - 1] == ' ' { '!' } else { ' ' }
    faults |= if (line[at] < lowest) | (line[at] > '~') { 1 } else { 0 }
  }

  faults == 0
}

// Returns none for a blank line or a comment.
pub fn parse(line: Str) -> Statement? {
  claim if succeeds { is_read_as(line, result) }

  proof {
    unfold grammar.entries_in(line)
    unfold grammar.guest_in(line)
    unfold grammar.is_understood(line)
    unfold grammar.gives_diet(line)
  }

  if line.is_empty() or line.starts_with("#") { return none }

  (head, after_colon) = line.cut(':')
  body = after_colon else ""
  (keyword, name) = first_word(head.trim())
  match keyword.lower_ascii() {
    "plain" if name.is_empty() => :plain(parse_foods(body))
    "plain" => fail BadLine { message: "write plain foods after a colon, as in 'plain: rice, egg'" }
    "ingredient" => {
      contents = if body.trim().is_empty() { List<Str>() } else { parse_foods(body) }
      :ingredient(food_name(name), contents)
    }
    "sauce" => parse_recipe(food_name(name), none, body)
    "main" => parse_recipe(food_name(name), :main, body)
    "side" => parse_recipe(food_name(name), :side, body)
    "have" if name.is_empty() =>
      :have(body.split(',').map(food => parse_measured(food.trim(), allows_zero: true)))
    "packs" if name.is_empty() => :packs(body.split(',').map(food => parse_measured(food.trim())))
    "have" | "packs" => fail BadLine {
      message: "list foods after a colon, as in '{keyword}: 500 g pasta'",
    }
    "household" if body.trim().is_empty() => :household(guest_name(name))
    "household" => fail BadLine { message: "put each diner on a line below the household" }
    "diner" => parse_diner(guest_name(name), body)
    else => fail unknown_keyword()
  }
}

fn first_word(text: Str) -> (Str, Str) {
  (word, rest) = text.cut(' ')
  (word, rest else "")
}

fn unknown_keyword() -> BadLine {
  BadLine {
    message: "a line starts with plain, ingredient, sauce, main, side, have, packs, household or diner",
  }
}

fn parse_diner(name: Str, body: Str) -> Statement {
  spec clauses = body.parts(';')
  claim if succeeds {
    result.guest() == grammar.guest_of(name, clauses)
      and every clause in clauses { grammar.is_clause(clause.trim()) }
  }

  claim if succeeds and result is :diner(_, some(diet)) {
    diet.allergies.size + diet.dislikes.size > 0
      or any clause in clauses { grammar.is_eats_anything(clause.trim()) }
  }

  var allergies = List<Str>(), dislikes = List<Str>(), has_diet = false
  for at, clause in body.split(';').list() {
    invariant allergies == clauses[..at].flat_map(done => grammar.allergies_in(done.trim()))
    invariant dislikes == clauses[..at].flat_map(done => grammar.dislikes_in(done.trim()))
    invariant every done in 0..at { grammar.is_clause(clauses[done].trim()) }
    invariant has_diet
      == (allergies.size + dislikes.size > 0
        or any done in 0..at { grammar.is_eats_anything(clauses[done].trim()) })

    (first, after_first) = first_word(clause.trim())
    (second, after_second) = first_word(after_first)
    if first.is_empty() { continue }
    has_diet = true
    if is_word(first, "allergic") and is_word(second, "to") {
      allergies.append(parse_foods(after_second))
    } else if is_word(first, "dislikes") {
      dislikes.append(parse_foods(after_first))
    } else if not is_word(clause.trim(), "eats anything") or clause_count(body) > 1 {
      fail BadLine { message: "write restrictions as in 'allergic to milk, egg; dislikes olives'" }
    }
  }

  :diner(name, if has_diet { Diet { allergies, dislikes } } else { none })
}

fn clause_count(body: Str) -> Size {
  body.split(';').list().count(clause => not clause.trim().is_empty())
}

fn parse_recipe(name: Str, course: Course?, body: Str) -> Statement {
  claim if succeeds {
    result is :recipe(named, served, choices, _)
      and named == name
      and served == course
      and choices.flat_map(choice => choice.words()) == grammar.recipe_words(body)
  }

  (list, clause) = body.cut(';')
  (keyword, written) = first_word((clause else "").trim())
  if not is_word(keyword, "makes") {
    return :recipe(name, course, parse_choices(body, has_amounts: false), none)
  }

  :recipe(name, course, parse_choices(list, has_amounts: true), parse_makes(written, course))
}

fn parse_makes(text: Str, course: Course?) -> Amount {
  some(amounts.Cut { amount, rest: "" }) = amounts.cut(text)
    else fail BadLine { message: "end the line with one amount, as in '; makes 4 portions'" }
  makes = in_range(amount)
  if course is not none and makes.measure != :portions {
    fail BadLine { message: "a main or a side makes portions" }
  }

  makes
}

fn parse_measured(text: Str, allows_zero: Bool = false) -> Measured {
  claim if succeeds { result.name == grammar.without_amount(text) }

  found = amounts.cut(text)
    else fail BadLine { message: "'{food_name(text)}' needs an amount, as in '0.125 kg rice'" }
  Measured { amount: in_range(found.amount, allows_zero), name: food_name(found.rest) }
}

fn in_range(written: Amount?, allows_zero: Bool = false) -> Amount {
  amount = written else fail BadLine { message: "an amount can't be over {amounts.limit}" }
  if amount.quantity == 0 and not allows_zero {
    fail BadLine { message: "only 'have' allows an amount of zero" }
  }

  amount
}

fn parse_choices(body: Str, has_amounts: Bool) -> List<Choice> {
  claim if succeeds {
    result.flat_map(choice => choice.words()) == grammar.listed_words(body, has_amounts)
  }

  if body.trim().is_empty() {
    fail BadLine { message: "list the recipe's ingredients after a colon" }
  }

  choices = body.split(',').map(text => parse_choice(text, has_amounts))
  if choices.all(choice => choice.is_optional) {
    fail BadLine { message: "a recipe needs an ingredient that can't be left out" }
  }

  proof choices_have_the_words(choices, body.parts(','), has_amounts)
  choices
}

proof fn choices_have_the_words(choices: [Choice], slots: [[u8]], has_amounts: Bool) {
  require choices.size == slots.size
  require every at, choice in choices {
    choice.words() == grammar.slot_of(grammar.foods_in(slots[at], has_amounts))
  }

  claim choices.flat_map(choice => choice.words())
    == slots.flat_map(slot => grammar.slot_of(grammar.foods_in(slot, has_amounts)))

  if slots.size > 0 {
    choices_have_the_words(choices[..slots.size - 1], slots[..slots.size - 1], has_amounts)
  }
}

fn parse_choice(text: Str, has_amounts: Bool) -> Choice {
  claim if succeeds {
    result.words() == grammar.slot_of(grammar.foods_in(text, has_amounts))
  }

  var names = split_at_ors(text)
  spec options = names
  is_optional = names.size > 1 and food_names.is_read_as(names[names.size - 1], "nothing")
  prove if is_optional {
    food_names.key(options[options.size - 1]) == food_names.key("nothing")
  }

  if is_optional { _ = names.pop() }
  if has_amounts {
    foods = names.map(option => parse_measured(option))
    return Choice {
      names: foods.map(food => food.name),
      is_optional,
      amounts: foods.map(food => food.amount),
    }
  }

  for name in names { _ = food_name(name) }
  Choice { names, is_optional }
}

fn split_at_ors(text: Str) -> List<Str> {
  claim result == grammar.options_in(text)

  var names = List<Str>(), rest = text
  while find_or(rest) is some(at) {
    invariant names + grammar.options_in(rest) == grammar.options_in(text)

    names.push(rest[..at].trim())
    rest = rest[word_end(rest, at)..]
  }

  names.push(rest.trim())
  names
}

// Returns where the word "or" first starts.
fn find_or(text: [u8]) -> Size? {
  claim result == grammar.first_or(text, 0)

  var at = 0
  while at < text.size {
    invariant at == 0 or at > text.size or text[at - 1] <= ' '
    invariant every earlier in 0..at { not grammar.is_or_at(text, earlier) }

    end = word_end(text, at)
    if food_names.is_read_as(text[at..end], "or") { return at }
    at = end + 1
  }

  none
}

inline fn word_end(text: [u8], from: Size) -> Size {
  claim result == grammar.word_end(text, from)

  from + (text[from..].find_where(byte => byte <= ' ') else (text.size - from))
}

fn parse_foods(list: Str) -> List<Str> {
  claim if succeeds { result == grammar.listed_in(list) }

  list.split(',').map(text => food_name(text.trim()))
}

// A label's "peanut or sunflower oil" isn't the chef's choice to make, so only a recipe has `or`.
fn food_name(name: Str) -> Str {
  claim if succeeds { result == name }

  if find_or(name) is not none {
    fail BadLine { message: "'or' is only for a recipe's substitutes, so list each food by itself" }
  }

  if food_names.is_read_as(name, "nothing") {
    fail BadLine { message: "'nothing' can only end a list of substitutes, as in 'egg or nothing'" }
  }

  if begins_with_amount(name) {
    fail BadLine {
      message: "the name '{name}' can't begin with an amount. "
        + "A recipe with amounts ends as in '; makes 4 portions'",
    }
  }

  name_of(name)
}

// As a name, "50g olives" would get past a dislike of olives. The test is on the name's key, so an
// invisible character doesn't hide the amount.
fn begins_with_amount(name: Str) -> Bool {
  (first, _) = name.decode_char(0) else return false
  (first.is_digit() or unicode.is_default_ignorable(first))
    and amounts.cut(food_names.key_of(name)) is not none
}

// Returns true if the text is a food's name exactly as it stands.
pub fn is_food_name(text: Str) -> Bool {
  claim if result { grammar.is_name(text) }

  is_one_name(text) and ((food_name(text) == tidied(text)) catch _ { false })
}

pub fn is_one_name(text: [u8]) -> Bool {
  claim result == grammar.is_name(text)

  text.size > 0
    and text[0] > ' '
    and text[text.size - 1] > ' '
    and text.all(byte => byte is not ',' | ':' | ';' | '\n')
    and find_or(text) is none
}

// With its colon forgotten, a restriction would be taken for part of the name, and protect nobody.
fn guest_name(name: Str) -> Str {
  key = food_names.key_of(name)
  if restriction_words.any(word => key.contains(word)) {
    fail BadLine {
      message: "restrictions go after a diner's name and a colon, as in 'diner Ada: dislikes egg'",
    }
  }

  name_of(name)
}

const restriction_words: List<Text> = ["allergic", "allergy", "allergies", "dislike"]

// Punctuation in a name is most likely a list or a comment that would otherwise be misread.
fn name_of(name: Str) -> Str {
  if food_names.is_blank(name) { fail BadLine { message: "a name is missing" } }
  if name.find_in(punctuation) is some(at) {
    fail BadLine { message: "the name '{name}' can't have '{Char(name[at])}' in it" }
  }

  name
}

const punctuation = ascii_set(",:;#")

fn is_word(word: Str, keyword: Str) -> Bool { word.equals_no_case_ascii(keyword) }
