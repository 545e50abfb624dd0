import ./helpers { kitchen_of }
import ./model { Sample }

fn check_menu(sample: Sample, kitchen: Kitchen, menu: Menu) {
  offers = sample.offers(menu.course.name)
  for at, diner in sample.diners {
    can_eat = offers.any(offer => groups.has(offer, at))
    own = menu.dishes.filter(dish => groups.has(dish.diners, at))
    expect own.size == Int(can_eat) and groups.has(menu.unfed, at) != can_eat
    for dish in own {
      contents = dish.parts.map(part => kitchen.foods[part.food].name).sorted()
      expect sample.suits(diner, contents)
      expect sample.variations(kitchen.foods[dish.recipe].name).has(contents)
    }
  }

  for dish in menu.dishes {
    expect kitchen.foods[dish.recipe].kind == :dish(menu.course)
    expect dish.diners != 0 and groups.has_all(groups.first(sample.diners.size), dish.diners)
  }

  if menu.is_fewest { expect menu.dishes.size == model.fewest(offers) }
}

test "everyone who can be fed gets one dish of each course that suits them" (seed: u64) {
  sample = Sample(seed)
  loaded = kitchen_of(sample.file())
  menus = plan(loaded)
  expect menus.map(menu => menu.course) == [:main, :side]
  for menu in menus { check_menu(sample, loaded, menu) }
}

test "the 64th diner counts like any other" {
  others = List.filled_by(63, n => "diner {n}: dislikes kale\n").join("")
  menus = plan(
    kitchen_of(
      "plain: egg, kale\nmain pie: egg or kale\nhousehold Lind\n{others}diner Ada: allergic to egg"
    )
  )
  expect menus[0].dishes.map(dish => dish.diners) == [groups.first(63), groups.only(63)]
  expect menus[1].dishes.is_empty() and menus[1].unfed == groups.first(64)
}
