import ../helpers { complaint, id_of, load_all }

const one_diner = "\nhousehold Lind\ndiner Ada: eats anything"

test "a recipe's amounts stay with it when the foods are sorted" {
  loaded = load_all("""
    main bowl: 1 g rice or 2 g orzo, 3 ml Pesto or nothing; makes 4 portions
    sauce pesto: basil{one_diner}
    """)
  expect loaded.ledger.formulas.keys() == [id_of(loaded.kitchen, "bowl")]
  formula = loaded.ledger.formulas.values()[0]
  expect formula.makes.text() == "4 portions"
  expect formula.slots.map(slot => slot.map(amount => amount.text())) == [["1 g", "2 g"], ["3 ml"]]
}

test "the first line to measure a food another way is the mistake" {
  bowl = "main bowl: 120 ml pesto; makes 4 portions\n"
  pesto = "sauce Pesto: 130 g basil; makes 130 g\n"
  expect complaint("{bowl}\n{pesto}{one_diner}")
    == "3: 'Pesto' is measured by weight here, but by volume on line 1"
  expect complaint("{pesto}{bowl}side leaves: 1 each basil; makes 1 portion{one_diner}")
    == "2: 'pesto' is measured by volume here, but by weight on line 1"
  expect complaint("sauce mayo: 1 each egg or 1 portion egg; makes 1 l{one_diner}")
    == "1: 'egg' is measured in portions here, but as each on line 1"
  expect complaint("{pesto}side leaves: 1 kg basil, 1 kg pesto; makes 1 portion{one_diner}")
    == "accepted"
}

test "a recipe without amounts has no measure of its own" {
  expect complaint("side mash: potato\nmain pie: 1 kg mash; makes 4 portions{one_diner}")
    == "accepted"
}

test "stock and packs may stand anywhere, for any food that's declared or used" {
  loaded = load_all("""
    Have: 0 g SALT, 1 l milk
    plain: salt
    packs: 6 each egg{one_diner}
    have:2each egg
    ingredient butter: milk
    main omelet: egg
    """)
  salt = id_of(loaded.kitchen, "salt")
  milk = id_of(loaded.kitchen, "milk")
  egg = id_of(loaded.kitchen, "egg")
  expect loaded.ledger.stock == Map.of_pairs([(salt, 0), (milk, 1_000_000), (egg, 2000)])
  expect loaded.ledger.packs == Map.of_pairs([(egg, 6000)])
}

test "stock and packs are of known foods, once each" {
  foods = "sauce pesto: 1 g basil; makes 1 g\nside leaves: basil"
  keyword = each("have", "packs")
  for (lines, mistake) in [
    ("{keyword}: 1 g basel\nhave: 1 g basel", "1: 'basel' isn't declared or used"),
    ("{keyword}: 1 g basil, 1 g Basil", "1: 'Basil' already has"),
    ("{keyword}: 1 g basil\n{keyword}: 2 g basil", "2: 'basil' already has"),
    ("{keyword}: 1 each basil", "2: 'basil' is measured by weight here, but as each on line 1"),
    ("have: 0 g basil\npacks: 1 l basil", "2: 'basil' is measured by volume"),
  ] {
    expect complaint("{lines}\n{foods}{one_diner}").starts_with(mistake)
  }
}

test "a sauce is stocked by the usual rules, but no dish is, and no recipe has a pack size" {
  foods = "sauce pesto: 1 g basil; makes 1 g\nsauce dip: basil\nside leaves: basil\nmain stew: dip"
  for (lines, mistake) in [
    ("have: 0 g pesto, 1 l dip", "accepted"),
    ("have: 1 g pesto\nhave: 1 kg Pesto", "2: 'Pesto' already has its stock"),
    ("have: 1 ml pesto", "2: 'pesto' is measured by weight here, but by volume on line 1"),
    ("have: 1 portion leaves", "1: 'leaves' is a side, so it can't be stocked"),
    ("have: 1 portion stew", "1: 'stew' is a main, so it can't be stocked"),
    ("packs: 1 g pesto", "1: 'pesto' is a recipe, so it can't have a pack size"),
    ("packs: 1 portion leaves", "1: 'leaves' is a recipe, so it can't have a pack size"),
  ] {
    expect complaint("{lines}\n{foods}{one_diner}") == mistake
  }
}
