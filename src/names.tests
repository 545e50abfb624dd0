const spellings: List<Text> = [
  "kale",
  "KALE",
  "\u{212a}ale",
  "cress",
  "creß",
  "crème",
  "CRÈME",
  "cre\u{300}me",
  "creme",
  "a@",
  "a`",
  "extra virgin olive oil",
  "Extra Virgin Olive OIL",
]

test "names are the same when their keys are, and then so are their hashes" {
  (a, b) = (each(spellings), each(spellings))
  expect are_same(a, b) == (unicode.name_key(a) == unicode.name_key(b))
  if are_same(a, b) { expect hash(a) == hash(b) }
}

test "the index finds every food as it grows, even if the hashes collide" {
  hash_bits: u32 = each(0xffff_ffff, 0xff00_0000)
  var foods = Foods(), index = Index()
  for id in 1..1000 {
    foods.add("food {id}", :plain, 1, [])
    expect index.put(foods, id, hash(foods.name(id)) & hash_bits) is none
  }

  for id in 1..1000 {
    expect index.find(foods, "FOOD {id}", hash("FOOD {id}") & hash_bits) == id
  }

  expect index.find(foods, "food", hash("food") & hash_bits) is none
}
