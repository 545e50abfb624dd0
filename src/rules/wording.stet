// What the printed plan has to say, in terms of diners and slots, with no masks to fold. Only
// claims use this.
import ../core/kitchen { FoodId, Kitchen, nothing }
import ../print/check/exposing { Exposure }
import ../print/report { Label }
import ../search/dishes { Dish, Part }
import ../search/planning { Menu }
import ./safety { gets, is_made_of, refuses }

pub spec data Serving { title: List<u8>, dish: Dish }

// The paragraphs whose words or order aren't fixed here.
pub spec data Paragraphs { excuses: List<Text>, warnings: List<Text>, labels: List<Label> }

pub spec fn is_report(kitchen: Kitchen, menus: [Menu], text: [u8]) -> Bool {
  any paragraphs: Paragraphs { is_report_with(kitchen, menus, paragraphs, text) }
}

pub spec fn is_report_with(
  kitchen: Kitchen,
  menus: [Menu],
  paragraphs: Paragraphs,
  text: [u8],
) -> Bool {
  served = servings(kitchen, menus)
  are_labels(kitchen, served, paragraphs.labels)
    and (every menu in menus { name_the_unfed(kitchen, menu, paragraphs.excuses) })
    and name_the_exposed(kitchen, menus, paragraphs.warnings)
    and text
      == summary(kitchen, menus)
        + section("CANNOT FEED", paragraphs.excuses)
        + section("CHECK", paragraphs.warnings)
        + section("COOK", served.map(serving => instructions(kitchen, serving.title, serving.dish)))
        + section("LABELS", paragraphs.labels.map(label => label.text))
}

pub spec fn section(heading: [u8], paragraphs: [[u8]]) -> [u8] {
  if paragraphs.size == 0 { return "" }
  "\n" + heading + "\n" + paragraphs.flat_map(paragraph => "\n" + paragraph)
}

pub spec fn servings(kitchen: Kitchen, menus: [Menu]) -> [Serving] {
  menus.flat_map(menu => servings_of(kitchen, menu, menu.dishes.size))
}

pub spec fn servings_of(kitchen: Kitchen, menu: Menu, count: Int) -> [Serving] {
  dish = menu.dishes.get(count - 1) else return []
  title = menu.course.letter + signed_decimal(count) + " " + kitchen.foods.stored_name(dish.recipe)
  servings_of(kitchen, menu, count - 1) + [Serving { title, dish }]
}

pub spec fn summary(kitchen: Kitchen, menus: [Menu]) -> [u8] {
  menus.map(menu => counted(menu.dishes.size, menu.course.name)).join(" and ")
    + " for "
    + counted(kitchen.diners.size, "diner")
    + ".\n"
    + (if menus.all(menu => menu.is_fewest) {
      "No plan feeds as many with fewer dishes.\n"
    } else {
      ""
    })
    + menus.flat_map(menu => caveats(menu))
}

pub spec fn caveats(menu: Menu) -> [u8] {
  stopped = "The search stopped early, so fewer " + menu.course.plural + " may be enough.\n"
  unfed = "No " + menu.course.name + " for " + counted(menu.unfed.count_ones(), "diner") + ".\n"
  (if menu.is_fewest { "" } else { stopped }) + if menu.unfed == 0 { "" } else { unfed }
}

// True if each diner who goes without the course has a paragraph that says so.
pub spec fn name_the_unfed(kitchen: Kitchen, menu: Menu, excuses: [Text]) -> Bool {
  every at in 0..kitchen.diners.size {
    if has_bit(menu.unfed, at) {
      any excuse in excuses { going_without(kitchen, menu, at).is_prefix_of(excuse) }
    }
  }
}

pub spec fn going_without(kitchen: Kitchen, menu: Menu, at: Int) -> [u8] {
  diner = kitchen.diners.get(at) else return ""
  diner.name
    + " ("
    + household_name(kitchen, diner.household)
    + ") has no "
    + menu.course.name
    + ".\n"
}

// True if the warnings end with a line for each diner who gets something that one of their
// allergies is made of.
pub spec fn name_the_exposed(kitchen: Kitchen, menus: [Menu], warnings: [Text]) -> Bool {
  opaque
  any exposures: List<Exposure> {
    are_exposures(kitchen, menus, exposures)
      and ends_with_questions(warnings, questions(kitchen, exposures, exposures.size))
  }
}

pub spec fn are_exposures(kitchen: Kitchen, menus: [Menu], exposures: [Exposure]) -> Bool {
  exposures.size == kitchen.diners.size
    and every at, exposure in exposures { is_exposure(kitchen, menus, at, exposure) }
}

pub spec fn is_exposure(kitchen: Kitchen, menus: [Menu], at: Int, exposure: Exposure) -> Bool {
  diner = kitchen.diners.get(at) else return false
  (every food: FoodId {
    exposure.foods.has(food)
      == (gets(menus, at, food)
        and any whole in diner.allergies { is_made_of(kitchen, whole, food) })
  })
    and every whole: FoodId {
      exposure.allergies.has(whole)
        == (diner.allergies.has(whole)
          and any food: FoodId { gets(menus, at, food) and is_made_of(kitchen, whole, food) })
    }
}

pub spec fn ends_with_questions(warnings: [Text], lines: [u8]) -> Bool {
  heading = "An allergy doesn't cover what the food is made of, so ask these diners:\n"
  lines.size == 0 or (warnings.last() is some(last) and last == heading + lines)
}

// The lines for the first `count` diners.
pub spec fn questions(kitchen: Kitchen, exposures: [Exposure], count: Int) -> [u8] {
  exposure = exposures.get(count - 1) else return ""
  questions(kitchen, exposures, count - 1) + question(kitchen, count - 1, exposure)
}

pub spec fn question(kitchen: Kitchen, at: Int, exposure: Exposure) -> [u8] {
  diner = kitchen.diners.get(at) else return ""
  if exposure.foods.size == 0 { return "" }
  "  "
    + diner.name
    + " ("
    + household_name(kitchen, diner.household)
    + "): allergic to "
    + food_names(kitchen, exposure.allergies)
    + "; gets "
    + food_names(kitchen, exposure.foods)
    + "\n"
}

pub spec fn food_names(kitchen: Kitchen, foods: [FoodId]) -> [u8] {
  foods.map(id => kitchen.foods.stored_name(id)).join(", ")
}

// True if there's one label for each dish and each household that gets it, and no other.
pub spec fn are_labels(kitchen: Kitchen, served: [Serving], labels: [Label]) -> Bool {
  (every label in labels {
    label.serving < served.size and is_label(kitchen, served[label.serving], label)
  })
    and every at, serving in served {
      every household in households_served(kitchen, serving.dish) {
        labels.count(label => label.serving == at and label.household == household) == 1
      }
    }
}

pub spec fn is_label(kitchen: Kitchen, serving: Serving, label: Label) -> Bool {
  households_served(kitchen, serving.dish).has(label.household) and any listed: List<Text> {
    are_contents(kitchen, serving.dish, listed)
      and label.text
        == address(kitchen, serving.title, serving.dish, label.household)
          + description(kitchen, serving.dish, listed)
  }
}

// The members of a household who get the dish, in the order of the file.
pub spec fn eaters(kitchen: Kitchen, dish: Dish, household: Int) -> [Int] {
  range_list(0, 64).filter(at => lives_in(kitchen, at, household) and has_bit(dish.diners, at))
}

// Those who refuse something that's in it.
pub spec fn at_risk(kitchen: Kitchen, dish: Dish, household: Int) -> [Int] {
  range_list(0, 64)
    .filter(at => lives_in(kitchen, at, household) and refuses_dish(kitchen, at, dish))
}

pub spec fn lives_in(kitchen: Kitchen, diner: Int, household: Int) -> Bool {
  kitchen.diners.get(diner) is some(found) and found.household == household
}

pub spec fn refuses_dish(kitchen: Kitchen, at: Int, dish: Dish) -> Bool {
  kitchen.diners.get(at) is some(diner) and any part in dish.parts {
    part.food < kitchen.foods.all.size and refuses(diner, part.food, kitchen.foods.all[part.food])
  }
}

pub spec fn counted(count: Int, noun: [u8]) -> [u8] {
  decimal_with_commas(count) + " " + noun + if count == 1 { "" } else { "s" }
}

pub spec fn names(kitchen: Kitchen, diners: [Int]) -> [u8] {
  diners.map(at => diner_name(kitchen, at)).join(", ")
}

pub spec fn diner_name(kitchen: Kitchen, at: Int) -> [u8] {
  if 0 <= at < kitchen.diners.size { kitchen.diners[at].name } else { "" }
}

pub spec fn household_name(kitchen: Kitchen, at: Int) -> [u8] {
  if 0 <= at < kitchen.households.size { kitchen.households[at] } else { "" }
}

// The top of a label: whose container it is, its portions, and whom it is and isn't for.
pub spec fn address(kitchen: Kitchen, title: [u8], dish: Dish, household: Int) -> [u8] {
  opaque
  served = eaters(kitchen, dish, household)
  warned = at_risk(kitchen, dish, household)
  household_name(kitchen, household)
    + ": "
    + title
    + ", "
    + counted(served.size, "portion")
    + "\n"
    + "  For: "
    + names(kitchen, served)
    + "\n"
    + if warned.size == 0 { "" } else { "  NOT for: " + names(kitchen, warned) + "\n" }
}

// The households that get a container of the dish.
pub spec fn households_served(kitchen: Kitchen, dish: Dish) -> [Int] {
  range_list(0, kitchen.households.size)
    .filter(household => eaters(kitchen, dish, household).size > 0)
}

pub spec fn share(kitchen: Kitchen, dish: Dish, household: Int) -> [u8] {
  household_name(kitchen, household) + " " + signed_decimal(eaters(kitchen, dish, household).size)
}

// The line that says how much of a dish to cook.
pub spec fn amount(kitchen: Kitchen, title: [u8], dish: Dish) -> [u8] {
  opaque
  total = range_list(0, 64).count(at => has_bit(dish.diners, at))
  shares = households_served(kitchen, dish).map(household => share(kitchen, dish, household))
  title + ": " + counted(total, "portion") + " (" + shares.join(", ") + ")\n"
}

pub spec fn instructions(kitchen: Kitchen, title: [u8], dish: Dish) -> [u8] {
  amount(kitchen, title, dish) + dish.parts.flat_map(part => method(kitchen, part))
}

// The line that says what goes into a recipe, in each of its slots.
pub spec fn method(kitchen: Kitchen, part: Part) -> [u8] {
  if not kitchen.foods.is_recipe(part.food) { return "" }
  fillings =
    range_list(0, kitchen.foods.choices(part.food).size).map(at => filling(kitchen, part, at))
  "  " + kitchen.foods.stored_name(part.food) + ": " + fillings.join(", ") + "\n"
}

pub spec fn usual_food(kitchen: Kitchen, part: Part, at: Int) -> FoodId {
  slot = kitchen.foods.choices(part.food).get(at) else return nothing
  slot.filter(food => food != nothing).first() else nothing
}

pub spec fn filling(kitchen: Kitchen, part: Part, at: Int) -> [u8] {
  usual = usual_food(kitchen, part, at)
  usual_name = kitchen.foods.stored_name(usual)
  some(some(id)) = part.picks.get(at) else return "NO " + usual_name
  if id == usual { usual_name } else { kitchen.foods.stored_name(id) + " INSTEAD OF " + usual_name }
}

pub spec fn description(kitchen: Kitchen, dish: Dish, contents: [Text]) -> [u8] {
  dish.parts.flat_map(part => changes(kitchen, dish, part, kitchen.foods.choices(part.food).size))
    + "  Contains: "
    + contents.join(", ")
    + "\n"
}

// A line for each of a part's first `count` slots that doesn't have its usual food.
pub spec fn changes(kitchen: Kitchen, dish: Dish, part: Part, count: Int) -> [u8] {
  if count <= 0 { return "" }
  earlier = changes(kitchen, dish, part, count - 1)
  if part.picks.get(count - 1) is some(some(id)) and id == usual_food(kitchen, part, count - 1) {
    return earlier
  }

  place = if part.food == dish.recipe { "" } else { " in " + kitchen.foods.stored_name(part.food) }
  earlier + "  Changed: " + filling(kitchen, part, count - 1) + place + "\n"
}

// True if the list names everything in the dish, at any depth, but the recipes themselves.
pub spec fn are_contents(kitchen: Kitchen, dish: Dish, listed: [Text]) -> Bool {
  (every part in dish.parts {
    kitchen.foods.is_recipe(part.food) or any name in listed { name == content(kitchen, part.food) }
  })
    and every name in listed {
      any part in dish.parts { name == content(kitchen, part.food) }
    }
}

pub spec fn content(kitchen: Kitchen, id: FoodId) -> [u8] {
  is_unknown = kitchen.foods.all.get(id) is some(food) and food.kind == :unknown_contents
  kitchen.foods.stored_name(id) + if is_unknown { " (contents not declared)" } else { "" }
}

// Whoever gets a safe dish is named on their own household's label and no other, and isn't warned
// off it.
pub proof fn label_reaches_its_diner(kitchen: Kitchen, dish: Dish, at: Size) {
  require safety.is_safe(kitchen, dish), at < kitchen.diners.size, has_bit(dish.diners, at)

  home = kitchen.diners[at].household
  claim households_served(kitchen, dish).has(home) and not at_risk(kitchen, dish, home).has(at)
  claim every household: Size {
    eaters(kitchen, dish, household).has(at) == (household == home)
  }

  prove eaters(kitchen, dish, home).has(at)
  prove eaters(kitchen, dish, home).size > 0
    and range_list(0, kitchen.households.size)[home] == home
}
