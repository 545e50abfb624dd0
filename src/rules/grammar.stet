// What a line of a kitchen file says. The parser and the scanner are both proved to read this. Only
// claims use it.
import ../core/kitchen { Kind }
import ../core/names { key, reads_as }

// A food that a line names, and whether it's the last of its slot's options.
pub spec data Word { key: List<u8>, is_last: Bool }

// A food that a line declares, and what may go into it.
pub spec data Entry { kind: Kind, name: List<u8>, words: List<Word> }

// A diner, with the keys of the foods that they exclude.
pub spec data Guest { name: List<u8>, allergies: List<List<u8>>, dislikes: List<List<u8>> }

pub spec fn first_word(text: [u8]) -> [u8] { text.cut(' ').0 }

pub spec fn later_words(text: [u8]) -> [u8] { text.cut(' ').1 else "" }

// A line is `KEYWORD NAME: BODY`.
pub spec fn keyword_in(line: [u8]) -> [u8] { first_word(line.cut(':').0.trim()).lower_ascii() }

pub spec fn name_in(line: [u8]) -> [u8] { later_words(line.cut(':').0.trim()) }

pub spec fn body_in(line: [u8]) -> [u8] { line.cut(':').1 else "" }

pub spec fn entries_in(line: [u8]) -> [Entry] {
  opaque
  if is_skipped(line) { return [] }
  (keyword, name, body) = (keyword_in(line), name_in(line), body_in(line))
  if recipe_kind(keyword) is some(kind) { return [Entry { kind, name, words: recipe_words(body) }] }
  if keyword == "plain" {
    return listed_in(body).map(food => Entry { kind: :plain, name: food, words: [] })
  }

  if keyword != "ingredient" { return [] }
  [ingredient(name, if body.trim().size == 0 { [] } else { listed_in(body) })]
}

pub spec fn recipe_kind(keyword: [u8]) -> Kind? {
  if keyword == "main" { return :dish(:main) }
  if keyword == "side" { return :dish(:side) }
  if keyword == "sauce" { :sauce } else { none }
}

pub spec fn ingredient(name: [u8], contents: [[u8]]) -> Entry {
  words = contents.map(food => Word { key: key(food), is_last: true })
  Entry { kind: if contents.size == 0 { :unknown_contents } else { :bought }, name, words }
}

pub spec fn listed_in(text: [u8]) -> [[u8]] { text.parts(',').map(food => food.trim()) }

pub spec fn keys(listed: [[u8]]) -> [[u8]] { listed.map(food => key(food)) }

// A recipe's foods have amounts if they're followed by `; makes`.
pub spec fn recipe_words(body: [u8]) -> [Word] {
  (list, clause) = body.cut(';')
  has_amounts = first_word((clause else "").trim()).equals_no_case_ascii("makes")
  if has_amounts { listed_words(list, true) } else { words_in(body) }
}

pub spec fn words_in(body: [u8]) -> [Word] { listed_words(body, false) }

pub spec fn listed_words(list: [u8], has_amounts: Bool) -> [Word] {
  list.parts(',').flat_map(slot => slot_of(foods_in(slot, has_amounts)))
}

pub spec fn foods_in(slot: [u8], has_amounts: Bool) -> [[u8]] {
  if has_amounts {
    options_in(slot).map(option => without_amount(option))
  } else {
    options_in(slot)
  }
}

// An amount is two words, or one if its unit is joined to its number. `nothing` has none.
pub spec fn without_amount(option: [u8]) -> [u8] {
  if option.first() is not some('0'..='9') { return option }
  is_spaced = every byte in first_word(option) { byte is '0'..='9' | '.' }
  if is_spaced { later_words(later_words(option)) } else { later_words(option) }
}

pub spec fn slot_of(options: [[u8]]) -> [Word] {
  range_list(0, options.size)
    .map(at => Word { key: key(options[at]), is_last: at == options.size - 1 })
}

// Splits a slot at each "or".
pub spec fn options_in(slot: [u8]) -> [[u8]] {
  decreases slot.size
  claim result.size > 0

  at = first_or(slot, 0) else return [slot.trim()]
  [slot[..at].trim()] + options_in(slot[word_end(slot, at)..])
}

pub spec fn first_or(text: [u8], from: Int) -> Int? {
  decreases max(text.size - from, 0)
  claim if result is some(at) { at >= from and is_or_at(text, at) }
  claim every at in from..(result else text.size) { not is_or_at(text, at) }

  if from >= text.size { return none }
  if is_or_at(text, from) { from } else { first_or(text, from + 1) }
}

pub spec fn is_or_at(text: [u8], at: Int) -> Bool {
  0 <= at < text.size
    and (at == 0 or text[at - 1] <= ' ')
    and reads_as(text[at..word_end(text, at)], "or")
}

pub spec fn word_end(text: [u8], from: Int) -> Int {
  decreases max(text.size - from, 0)
  claim if 0 <= from <= text.size {
    from <= result <= text.size
      and (result == text.size or text[result] <= ' ')
      and every at in from..result { text[at] > ' ' }
  }

  if text.get(from) is some(byte) and byte > ' ' { word_end(text, from + 1) } else { from }
}

pub spec fn guest_in(line: [u8]) -> Guest? {
  opaque
  if is_skipped(line) or keyword_in(line) != "diner" { return none }
  guest_of(name_in(line), body_in(line).parts(';'))
}

pub spec fn guest_of(name: [u8], clauses: [[u8]]) -> Guest {
  Guest {
    name,
    allergies: keys(clauses.flat_map(clause => allergies_in(clause.trim()))),
    dislikes: keys(clauses.flat_map(clause => dislikes_in(clause.trim()))),
  }
}

pub spec fn allergies_in(clause: [u8]) -> [[u8]] {
  rest = later_words(clause)
  is_allergy = first_word(clause).equals_no_case_ascii("allergic")
    and first_word(rest).equals_no_case_ascii("to")
  if is_allergy { listed_in(later_words(rest)) } else { [] }
}

pub spec fn dislikes_in(clause: [u8]) -> [[u8]] {
  if first_word(clause).equals_no_case_ascii("dislikes") {
    listed_in(later_words(clause))
  } else {
    []
  }
}

// True unless it's a diner's line that has no restriction, and doesn't say that they eat anything.
pub spec fn gives_diet(line: [u8]) -> Bool {
  opaque
  guest = guest_in(line) else return true
  guest.allergies.size + guest.dislikes.size > 0
    or any clause in body_in(line).parts(';') { is_eats_anything(clause.trim()) }
}

pub spec fn is_eats_anything(clause: [u8]) -> Bool { clause.equals_no_case_ascii("eats anything") }

// True if the line has a known keyword, and no restriction that the functions above would pass
// over.
pub spec fn is_understood(line: [u8]) -> Bool {
  opaque
  is_skipped(line)
    or entries_in(line).size > 0
    or keyword_in(line) == "have"
    or keyword_in(line) == "packs"
    or (keyword_in(line) == "household" and body_in(line).trim().size == 0)
    or (keyword_in(line) == "diner"
      and every clause in body_in(line).parts(';') { is_clause(clause.trim()) })
}

pub spec fn is_skipped(line: [u8]) -> Bool { line.size == 0 or line[0] == '#' }

pub spec fn is_clause(text: [u8]) -> Bool {
  text.size == 0
    or is_eats_anything(text)
    or allergies_in(text).size > 0
    or dislikes_in(text).size > 0
}

// True if the text would be read as one name, wherever it stood in a line.
pub spec fn is_name(text: [u8]) -> Bool {
  text.size > 0
    and text[0] > ' '
    and text[text.size - 1] > ' '
    and (every byte in text { byte is not ',' | ':' | ';' | '\n' })
    and first_or(text, 0) is none
}

pub spec fn declares_just(line: [u8], entry: Entry) -> Bool {
  is_understood(line) and entries_in(line) == [entry] and guest_in(line) is none
}
