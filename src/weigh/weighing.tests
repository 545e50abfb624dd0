import ../helpers
import ../search/planning

const two_diners = "\nhousehold Lind\ndiner Ada: eats anything\ndiner Ben: eats anything"

// Returns the size of each batch and then each need, in thousandths, or why there are none.
fn totals(file: Str) -> Text {
  loaded = helpers.load_all(file + two_diners)
  cooked = planning.plan(loaded.kitchen).flat_map(menu => menu.dishes)
  sheet = weigh(loaded.kitchen, loaded.ledger, cooked) catch e { return e.message }
  sizes =
    sheet.batches.map(pot => (pot.recipe, pot.size())) + sheet.needs.map((id, need) => (id, need))
  sizes.map(((id, size)) => "{loaded.kitchen.foods.name(id)} {size}").join(", ")
}

test "a batch is the sum of its rounded uses, and isn't rounded again" {
  file = """
    sauce oil: 1 g herbs; makes 1 ml
    sauce dip: 1 ml oil; makes 3 g
    main grill: 20 ml oil, 2 g dip; makes 3 portions
    side leaves: 1 ml oil, 1 g herbs; makes 3 portions
    """
  expect totals(file) == "oil 15200, dip 1400, herbs 16700"
}

test "just the cooked recipes without amounts are named, once each and sorted" {
  file = """
    side Rice: water
    sauce pesto: basil
    sauce gravy: stock
    main bowl: 1000 kg pesto or 1 g gravy, 1 portion rice; makes 1 portion
    main stew: beef
    """
  expect totals(file) == "no amounts for pesto, Rice"
}

test "an amount, a batch or a need may reach 1,000,000, and no more" {
  dip = "sauce dip: 1 g salt; makes 1000 kg\n"
  expect totals("{dip}main bowl: 500 kg dip, 250 kg rice, 250 kg rice; makes 1 portion")
    == "dip 1000000000, rice 1000000000, salt 1000"
  food = each("dip", "rice")
  foods = each("500000.001 g {food}", "500 kg {food}, 0.001 g {food}")
  expect totals("{dip}main bowl: {foods}; makes 1 portion")
    == "the plan needs too much {food}: over 1,000,000 g, ml, each or portions"
}

test "the largest scaling is refused, and doesn't overflow" {
  expect totals("sauce dip: 1000 kg salt; makes 0.001 g\nmain bowl: 1000 kg dip; makes 2 portions")
    .contains("too much salt")
}

test "a changed sauce takes no stock, though an unchanged one inside it does" {
  file = """
    plain: nuts, herbs
    sauce oil: 1 g herbs; makes 1 g
    sauce pesto: 1 g oil, 1 g nuts or {each("nothing", "1 g oil")}; makes 1 g
    main bowl: 1 g pesto; makes 1 portion
    have: 1 kg pesto, 1 kg oil
    household Okafor
    diner Cy: allergic to nuts
    """
  loaded = helpers.load_all(file)
  cooked = planning.plan(loaded.kitchen).flat_map(menu => menu.dishes)
  sheet = weigh(loaded.kitchen, loaded.ledger, cooked)
  expect sheet.batches.map(pot => (pot.from_stock > 0, pot.made)) == [(true, 0), (false, 1000)]
}

test "a recipe inside a stocked sauce still needs its amounts" {
  file = """
    sauce mayo: egg
    sauce aioli: 1 ml mayo; makes 1 ml
    main grill: 1 ml aioli; makes 1 portion
    have: 1 l aioli
    """
  expect totals(file) == "no amounts for mayo"
}

test "the limit is on all of a batch, but on the ingredients of just the part that's made" {
  dip = "sauce dip: 1000 kg salt; makes 1 g\nhave: 999.999 kg dip\n"
  expect totals("{dip}main bowl: 1000 kg dip; makes 2 portions")
    == "dip 1000000000, salt 1000000000"
  expect totals("{dip}main bowl: 1000 kg dip, 0.001 g dip; makes 2 portions")
    .contains("too much dip")
}
