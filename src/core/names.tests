const spellings: List<Text> = [
  "kale",
  "KALE",
  "\u{212a}ale",
  "cress",
  "creß",
  "crème",
  "CRÈME",
  "cre\u{300}me",
  "creme",
  "a@",
  "a`",
  "extra virgin olive oil",
  "Extra Virgin Olive OIL",
]

test "names are the same when their keys are, and then so are their hashes" {
  (a, b) = (each(spellings), each(spellings))
  expect are_same(a, b) == (unicode.name_key(a) == unicode.name_key(b))
  if are_same(a, b) { expect hash(a) == hash(b) }
}

test "every letter matches its own capital and small forms" {
  for code in 0..0x2_0000 {
    letter = Char.of(u32(code)) else continue
    if unicode.upper_char(letter) == letter and unicode.lower_char(letter) == letter { continue }
    name = "a{letter}a"
    expect are_same(name, unicode.upper(name)) and are_same(name, unicode.lower(name))
  }
}

const forms_of_i: List<Text> = [
  "i",
  "I",
  "ı",
  "İ",
  "I\u{307}",
  "i\u{307}",
  "ı\u{307}",
  "I\u{ad}\u{307}",
]

test "i, I, ı and İ match one another, however they're typed and whatever accent they have" {
  accent = each("", "\u{301}", "\u{323}")
  for first in forms_of_i {
    for second in forms_of_i {
      (a, b) = (unicode.nfc("{first}{accent}nc{second}r"), "{second}{accent}nc{first}r")
      expect are_same(a, b) and hash(a) == hash(b)
      expect are_same(a, "incir") == accent.is_empty()
    }
  }
}

test "a missing space, another apostrophe or a dropped accent makes a different name" {
  for (a, b) in [
    ("pine nuts", "pinenuts"),
    ("goat's cheese", "goat’s cheese"),
    ("ελιές", "ΕΛΙΕΣ"),
    ("ıż", "ız"),
    ("şiş", "sis"),
  ] {
    expect not are_same(a, b)
  }
}

test "the index finds every food as it grows, even if the hashes collide" {
  hash_bits: u32 = each(0xffff_ffff, 0xff00_0000)
  var foods = Foods(), index = Index()
  for id in 1..1000 {
    foods.add("food {id}", :plain, 1, [])
    expect index.put(foods, id, hash(foods.name(id)) & hash_bits) is none
  }

  for id in 1..1000 {
    expect index.find(foods, "FOOD {id}", hash("FOOD {id}") & hash_bits) == id
  }

  expect index.find(foods, "food", hash("food") & hash_bits) is none
}

test "a printed list is sorted whatever its case, with ı after z" {
  var listed: List<Text> = ["ıspanak", "Zucchini", "Ispanak", "kale", "apple"]
  sort(edit listed, name => name)
  expect listed == ["apple", "Ispanak", "kale", "Zucchini", "ıspanak"]
}
