import ../helpers { load }
import ../model { Sample }

fn check_menu(sample: Sample, kitchen: Kitchen, menu: Menu) {
  offers = sample.offers(menu.course.name)
  for at, diner in sample.diners {
    can_eat = offers.any(offer => groups.has(offer, at))
    own = menu.dishes.filter(dish => groups.has(dish.diners, at))
    expect own.size == Int(can_eat) and groups.has(menu.unfed, at) != can_eat
    for dish in own {
      contents = dish.parts.map(part => copy kitchen.foods.name(part.food)).sorted()
      expect sample.suits(diner, contents)
      expect sample.variations(kitchen.foods.name(dish.recipe)).has(contents)
    }
  }

  for dish in menu.dishes {
    expect kitchen.foods.all[dish.recipe].kind == :dish(menu.course)
    expect dish.diners != 0 and groups.has_all(groups.first(sample.diners.size), dish.diners)
  }

  if menu.is_fewest { expect menu.dishes.size == model.fewest(offers) }
  for household in Set.of(sample.diners.map(diner => diner.household)) {
    check_containers(sample, kitchen, menu, household)
  }
}

// The household has the dish that suits most of its members, and then likewise for the rest.
fn check_containers(sample: Sample, kitchen: Kitchen, menu: Menu, household: Str) {
  fed = menu.dishes.flat_map(dish => groups.members(dish.diners))
  var left = fed.filter(at => sample.diners[at].household == household)
  while not left.is_empty() {
    largest = menu.dishes.max_by(dish => left.count(at => groups.has(dish.diners, at)))
      else panic("they're fed")
    portions = left.count(at => groups.has(largest.diners, at))
    for dish in menu.dishes {
      contents = dish.parts.map(part => copy kitchen.foods.name(part.food))
      expect left.count(at => sample.suits(sample.diners[at], contents)) <= portions
    }

    left.retain(at => not groups.has(largest.diners, at))
  }
}

test "everyone who can be fed gets one dish of each course that suits them" (seed: u64) {
  sample = Sample(seed)
  loaded = load(sample.file())
  menus = plan(loaded)
  expect menus.map(menu => menu.course) == [:main, :side]
  for menu in menus {
    check_menu(sample, loaded, menu)
    expect menu.is_fewest
  }
}

test "a search that runs out of work still feeds everyone safely" (seed: u64, work: u16) {
  sample = Sample(seed)
  loaded = load(sample.file())
  for menu in plan(loaded, work / 8) { check_menu(sample, loaded, menu) }
}

// Taken in order, Ada and Ben would share, and the other two would each need a dish.
const misleading = """
  plain: egg, milk, nut
  main omelet: egg
  main custard: milk
  main roast: nut
  household Lind
  diner Ada: dislikes nut
  diner Ben: dislikes milk
  diner Cy: dislikes egg, nut
  diner Di: dislikes egg, milk
  """

test "it improves on filling the parties in order, or says that it may not have" {
  searched = plan(load(misleading))[0]
  expect searched.dishes.map(dish => dish.diners) == [0b0101, 0b1010] and searched.is_fewest
  hurried = plan(load(misleading), work: 0)[0]
  expect hurried.dishes.size == 3 and not hurried.is_fewest
}

test "a household isn't split when one of the dishes suits all of it" {
  loaded = load("""
    plain: egg, nut
    main omelet: egg
    main roast: nut
    household Lind
    diner Ada: dislikes nut
    household Okafor
    diner Ben: eats anything
    diner Cy: allergic to egg
    """)
  expect plan(loaded)[0].dishes.map(dish => dish.diners) == [0b110, 0b001]
}

test "a recipe with four billion variations is made two ways" {
  menu = plan(helpers.quarreling_pairs(32))[0]
  expect menu.dishes.size == 2 and menu.is_fewest and menu.unfed == 0
}

test "the 64th diner counts like any other" {
  others = List.filled_by(63, n => "diner {n}: dislikes kale\n").join("")
  menus = plan(
    load(
      "plain: egg, kale\nmain pie: egg or kale\nhousehold Lind\n{others}diner Ada: allergic to egg"
    )
  )
  expect menus[0].dishes.map(dish => dish.diners) == [groups.first(63), groups.only(63)]
  expect menus[1].dishes.is_empty() and menus[1].unfed == groups.first(64)
}

test "two parties that come to the same dish share one pot" {
  loaded = load(misleading)
  folded = folding.fold(loaded)
  var served = List<Dish>()
  for party in [0b0001, 0b1000, 0b0010] {
    dish = dishes.cook_for(loaded, folded, folded.recipes(loaded, :main), u64(party))
    serve(edit served, dish else panic("everyone can eat something"))
  }

  expect served.map(dish => dish.diners) == [0b0011, 0b1000]
}
