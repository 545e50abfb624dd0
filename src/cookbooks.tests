// Random kitchen files that are too large for the model, to compare with the plain version on.
import random { Rng }

// Returns a file like a real one. It has up to 64 diners, who usually need several dishes.
pub fn cookbook(seed: u64, most_recipes: Int = 40, least_slots: Int = 3) -> Text {
  var rng = random.new(seed)
  plain = List.filled_by(40, n => food_name(n))
  var names = copy plain, text = "plain: {plain.join(", ")}\n"
  for n in 40..50 {
    contents = List.filled_by(rng.below(3), _ => pick(edit rng, names))
    text.add("ingredient {food_name(n)}: {contents.join(", ")}\n")
    names.push(food_name(n))
  }

  declared = copy names
  names.push("mystery")
  for (keyword, count) in [("sauce", 6), ("main", most_recipes), ("side", most_recipes)] {
    for n in 0..=rng.below(count) {
      slot_count = rng.below(4) + if keyword == "sauce" { 2 } else { least_slots }
      text.add("{keyword} {keyword} no. {n}: {random_slots(edit rng, names, slot_count)}\n")
      if keyword == "sauce" or rng.below(30) == 0 { names.push("{keyword} no. {n}") }
    }
  }

  spread = 2 + rng.below(8)
  for n in 0..min(8 + rng.below(80), 64) {
    if n % 4 == 0 { text.add("household Home {n / 4}\n") }
    dislikes = List.filled_by(2 + rng.below(spread), _ => pick(edit rng, declared))
    allergy = if rng.below(3) == 0 { "allergic to {pick(edit rng, plain[..5])}; " } else { "" }
    text.add("diner Guest {n}: {allergy}dislikes {dislikes.join(", ")}\n")
  }

  text
}

// The long names differ only in the middle, and some names have words that are nearly "or".
fn food_name(n: Int) -> Text {
  match n % 8 {
    0 => "f{n}"
    1 => "orzo {n} ore"
    2 => "crème {n}"
    3 => "extra virgin {n} cold pressed oil"
    4 => "Flor {n}"
    5 => "nothing {n} fancy"
    else => "food {n}{"x".repeat(n % 11)}"
  }
}

fn pick(edit rng: Rng, names: [Text]) -> Text { names[rng.below(names.size)] }

fn random_slots(edit rng: Rng, names: [Text], count: Int) -> Text {
  slots = List.filled_by(count, at => {
    var options = List.filled_by(1 + rng.below(3), _ => pick(edit rng, names))
    if at > 0 and rng.below(8) == 0 { options.push("nothing") }
    options.join(" or ")
  })

  slots.join(", ")
}

// Returns a file whose dishes are mostly nested sauces, some of which have to be changed.
pub fn saucy(seed: u64) -> Text {
  var rng = random.new(seed)
  plain = List.filled_by(8, n => "f{n}")
  var names = copy plain, text = "plain: {plain.join(", ")}\n"
  for n in 0..8 {
    keyword = if n < 5 { "sauce" } else if n == 5 { "side" } else { "main" }
    slots = List.filled_by(1 + rng.below(3), at => {
      other = if at > 0 and rng.below(3) == 0 { "nothing" } else { pick(edit rng, names) }
      "{pick(edit rng, names.last_items(5))} or {other}"
    })

    text.add("{keyword} {keyword}{n}: {slots.join(", ")}\n")
    names.push("{keyword}{n}")
  }

  text.add("household Lind\n")
  for n in 0..=rng.below(4) {
    text.add("diner Guest {n}: dislikes {pick(edit rng, names)}\n")
  }

  text
}

// Returns a file in which many names are others with a word added. Any of them may be a recipe,
// have no declared contents, or not be declared at all.
pub fn wordy(seed: u64) -> Text {
  var rng = random.new(seed), text = "plain: salt\n"
  var names: List<Text> = ["salt"], declared = copy names
  for start in ["soy", "Fish", "crème", "soy bean"] {
    for ending in ["", " sauce", " Stock"] {
      name = start + ending
      line = pick(edit rng, [
        "",
        "plain: {name}\n",
        "ingredient {name}\n",
        "ingredient {name}: salt\n",
        "sauce {name}: {random_slots(edit rng, names, 2)}\n",
      ])

      text.add(line)
      names.push(name)
      if not line.is_empty() { declared.push(name) }
    }
  }

  for dish in ["main main b", "main main C", "side side a", "side side D"] {
    text.add("{dish}: {random_slots(edit rng, names, 4)}\n")
  }

  text.add("household Lind\n")
  for n in 0..=rng.below(4) {
    restriction = pick(edit rng, ["allergic to", "dislikes", "dislikes"])
    text.add("diner Guest {n}: {restriction} {pick(edit rng, declared)}\n")
  }

  text
}

// Adds amounts, stock and packs to a tidy file. In a quarter of the files, some recipes get none.
pub fn with_amounts(file: Str, seed: u64) -> Text {
  var rng = random.new(seed), text = ""
  has_gaps = rng.below(4) == 0
  for line in file.lines() {
    (head, body) = line.cut_text(": ")
    (keyword, name) = head.cut(' ')
    if keyword == "plain" {
      for food in (body else "").split_text(", ") {
        if rng.below(3) == 0 {
          text.add("have: {random_amount(edit rng, food)} {food.upper_ascii()}\n")
        }

        if rng.below(3) == 0 { text.add("packs: {random_amount(edit rng, food)} {food}\n") }
      }
    }

    if keyword == "sauce" and name is some(sauce) and rng.below(2) == 0 {
      text.add("have: {random_amount(edit rng, sauce)} {sauce}\n")
    }

    if keyword is not "sauce" | "main" | "side" or (has_gaps and rng.below(4) == 0) {
      text.add("{line}\n")
      continue
    }

    slots = (body else "").split_text(", ").map(slot => {
      options = slot.split_text(" or ").map(food => {
        if food == "nothing" { copy food } else { "{random_amount(edit rng, food)} {food}" }
      })

      options.join(" or ")
    })

    text.add("{head}: {slots.join(", ")}; makes {random_amount(edit rng, name else "")}\n")
  }

  text
}

// A food's name decides its measure.
fn random_amount(edit rng: Rng, food: Str) -> Text {
  is_dish = food.starts_with("main") or food.starts_with("side")
  is_large_unit = rng.below(4) == 0
  number = "{1 + rng.below(40)}{pick(edit rng, ["", "", ".5", ".25", ".001"])}"
  fraction = "0.{(1 + rng.below(60)).zero_pad(3)}"
  space = pick(edit rng, [" ", " ", ""])
  match if is_dish { 3 } else { food.bytes.sum(byte => Int(byte)) % 4 } {
    0 => if is_large_unit { "{fraction}{space}kg" } else { "{number}{space}g" }
    1 => if is_large_unit { "{fraction}{space}L" } else { "{number}{space}ml" }
    2 => "{number}{space}each"
    else => "{number}{space}{pick(edit rng, ["portion", "Portions"])}"
  }
}

const respellings: List<(Text, Text)> = [
  (", ", ","),
  (", ", " , "),
  (" or ", " OR "),
  (" or ", "\tor  "),
  (" ", "\u{a0}"),
  ("food", "FOOD"),
  ("è", "e\u{300}"),
  ("ss", "ß"),
  ("virgin", "vırgİn"),
  ("main m", " Main M"),
  ("diner", "Diner"),
  ("\n", "\r\n"),
  ("\n", " \n\n# A note: this, or that\n"),
]

// Returns a file that means the same, with some lines spelled otherwise and the foods out of order.
pub fn untidied(file: Str, seed: u64) -> Text {
  var rng = random.new(seed)
  var lines = file.lines().map(line => {
    (from, to) = respellings[rng.below(respellings.size)]
    if rng.below(2) == 0 { "{line}\n".replace(from, to) } else { "{line}\n" }
  })

  guests = lines.find_where(line => line.starts_with("household")) else 0
  if rng.below(2) == 0 { rng.shuffle(edit lines[..guests]) }
  text = lines.join("")
  if rng.below(2) == 0 { "\u{feff}{text.trim()}" } else { text }
}

// A soft hyphen, a grapheme joiner, a zero-width space, two more joiners, a variation selector, a
// byte order mark and a tag.
pub const invisibles: List<Text> = [
  "\u{ad}",
  "\u{34f}",
  "\u{200b}",
  "\u{200d}",
  "\u{2060}",
  "\u{fe0f}",
  "\u{feff}",
  "\u{e0061}",
]

// Returns the file with a few invisible characters, most of them near an "or", a "nothing" or a
// comma.
pub fn with_invisibles(file: Str, seed: u64) -> Text {
  var rng = random.new(seed), text = copy file
  for _ in 0..=rng.below(8) {
    from = text.first_bytes(rng.below(text.size)).size
    start = from + (text[from..].find_bytes(pick(edit rng, [" or", "nothing", ", ", ""])) else 0)
    text.insert(text.first_bytes(start + rng.below(8)).size, pick(edit rng, invisibles))
  }

  text
}

const slips: List<Text> = [
  "",
  ",",
  ", ",
  ":",
  ";",
  "#",
  " ",
  "\n",
  "\r",
  "\t",
  "\u{0}",
  "\u{7f}",
  "\u{202e}",
  "é",
  " or",
  " or ",
  " or or ",
  "or ",
  " or nothing",
  ", nothing",
  "nothing or ",
  ", sauce no. 0",
  ", main no. 0",
  "\nplain: F0\n",
  "\nmain nothing: f0\n",
  "\nside a or b: f0\n",
  "\nmain : f0\n",
  "\nside x: f0 or nothing\n",
  "\nside x: nothing\n",
  "\nmain MAIN no. 0: f0\n",
  "\nhousehold home 0\n",
  "\ndiner guest 1\n",
  "\ndiner Al no f0\n",
  "\ndiner Al: ;\n",
  "\ndiner Al: Eats  anything\n",
  "; eats anything",
  "\ndiner Al: dislikes Mystery\n",
  "\ningredient Mystery: Sauce no. 0\n",
  "\nsauce mystery: sauce no. 0\n",
  "\nplain: MYSTERY\n",
  ", 5 g f0",
  ", 5 grains",
  "0",
  ".",
  "999999",
  "; makes 2 portions",
  "\nhave: 0 each f0, 1 g Mystery\n",
  "\nhave: 1 portion main no. 0\n",
  "\npacks: 2 each f0\n",
  "\npacks: 1 g sauce no. 0\n",
  "\npacks: 1 portion side no. 0\n",
  "\nside 1.5L x: f0\n",
]

// Returns the file with a few slips in it, most of which are mistakes.
pub fn damaged(file: Str, seed: u64) -> List<u8> {
  var rng = random.new(seed), bytes = copy file.bytes
  for _ in 0..=rng.below(3) {
    var at = rng.below(bytes.size)
    if rng.below(2) == 0 {
      at += bytes[at..].find_or_end(if rng.below(2) == 0 { ',' } else { '\n' })
    }

    removed = if rng.below(4) == 0 { rng.below(4) } else { 0 }
    slip = if rng.below(40) == 0 { concat([[0xff]]) } else { copy pick(edit rng, slips).bytes }
    bytes.replace_range(at, min(at + removed, bytes.size), slip)
  }

  bytes
}
