import ./helpers { id_of, load_all }

const one_diner = "\nhousehold Lind\ndiner Ada: eats anything"

fn complaint(text: Str) -> Text {
  _ = load_all(text + one_diner) catch Mistake(e) { return "{e.line}: {e.message}" }
  "accepted"
}

test "a recipe's amounts stay with it when the foods are sorted" {
  loaded = load_all("""
    main bowl: 1 g rice or 2 g orzo, 3 ml Pesto or nothing; makes 4 portions
    sauce pesto: basil{one_diner}
    """)
  expect loaded.ledger.formulas.keys() == [id_of(loaded.kitchen, "bowl")]
  formula = loaded.ledger.formulas.values()[0]
  expect formula.makes.text() == "4 portions"
  expect formula.slots.map(slot => slot.map(amount => amount.text())) == [["1 g", "2 g"], ["3 ml"]]
}

test "the first line to measure a food another way is the mistake" {
  bowl = "main bowl: 120 ml pesto; makes 4 portions\n"
  pesto = "sauce Pesto: 130 g basil; makes 130 g\n"
  expect complaint("{bowl}\n{pesto}")
    == "3: 'Pesto' is measured by weight here, but by volume on line 1"
  expect complaint("{pesto}{bowl}side leaves: 1 each basil; makes 1 portion")
    == "2: 'pesto' is measured by volume here, but by weight on line 1"
  expect complaint("sauce mayo: 1 each egg or 1 portion egg; makes 1 l")
    == "1: 'egg' is measured in portions here, but as each on line 1"
  expect complaint("{pesto}side leaves: 1 kg basil, 1 kg pesto; makes 1 portion") == "accepted"
}

test "a recipe without amounts has no measure of its own" {
  expect complaint("side mash: potato\nmain pie: 1 kg mash; makes 4 portions") == "accepted"
}
