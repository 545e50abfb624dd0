import ../helpers { load }
import ../search/planning

// Returns the batches and then the dishes, with each batch that's used given by its position.
fn mixed(file: Str) -> List<Text> {
  loaded = load(file)
  mixes = mixes_for(loaded, planning.plan(loaded).flat_map(menu => menu.dishes))
  (mixes.batches + mixes.dishes).map(mix => {
    fillings = mix.fillings.map(filling => match filling {
      :food(id) => copy loaded.foods.name(id)
      :batch(at) => "{at}"
      :left_out => "-"
    })

    "{loaded.foods.name(mix.recipe)}: {fillings.join(" ")}"
  })
}

test "batches are numbered from left to right, each just after those inside it" {
  file = """
    sauce stock: bones
    sauce roux: flour
    sauce gravy: roux, stock
    side mash: potato
    main pie: gravy, mash, stock, gravy
    household Lind
    diner Ada: eats anything
    """
  expect mixed(file)
    == ["roux: flour", "stock: bones", "gravy: 0 1", "mash: potato", "pie: 2 3 1 2", "mash: potato"]
}

test "dishes share a batch just when it's the same all the way down" {
  file = """
    plain: egg, oil, herbs, beef, beans
    sauce mayo: oil, egg or nothing
    sauce aioli: mayo
    sauce rub: herbs
    main grill: beef or beans, aioli, rub
    household Lind
    diner Dag: dislikes beans
    diner Finn: dislikes beans
    diner Eva: allergic to egg; dislikes beef
    """
  expect mixed(file) == [
    "mayo: oil egg", "aioli: 0", "rub: herbs", "mayo: oil -", "aioli: 3", "grill: beef 1 2",
    "grill: beans 4 2",
  ]
}

test "a batch is as written only if nothing in it is changed, at any depth" {
  loaded = load("""
    plain: egg, tofu, oil, herbs
    sauce mayo: oil, egg or {each("tofu", "nothing", "rub")}
    sauce rub: herbs or oil, oil or nothing
    side slaw: mayo
    sauce dip: rub, slaw
    main grill: dip
    household Lind
    diner Eva: allergic to egg
    """)
  mixes = mixes_for(loaded, planning.plan(loaded).flat_map(menu => menu.dishes))
  expect mixes.batches.map(mix => loaded.foods.name(mix.recipe)) == ["rub", "mayo", "slaw", "dip"]
  expect mixes.which_are_as_written(loaded) == [true, false, false, false]
}
