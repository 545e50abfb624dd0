// Writes a plan out for the chef: a summary, any problems, what to cook, and a label for each
// container.
import unicode
import ./dishes { Container, Dish }
import ./explaining
import ./folding
import ./groups { Group }
import ./kitchen { FoodId, Kitchen, Slot }
import ./planning { Menu }

// A dish with a title such as "M2 pesto pasta". The code tells two variations of a recipe apart.
type Pot { title: Text, dish: Dish, containers: List<Container> }

pub fn write(kitchen: Kitchen, menus: [Menu]) -> Text {
  households = folding.households(kitchen)
  var pots = List<Pot>()
  for menu in menus {
    for at, dish in menu.dishes {
      title = "{menu.course.letter}{at + 1} {kitchen.foods[dish.recipe].name}"
      pots.push(Pot { title, dish, containers: dish.containers(households) })
    }
  }

  warnings = explaining.warnings(kitchen)
    + explaining.longer_names(kitchen, menus)
    + explaining.questions(kitchen, menus)
  summary(kitchen, menus)
    + section("CANNOT FEED", menus.flat_map(menu => explaining.unfed(kitchen, menu)))
    + section("CHECK", warnings)
    + section("COOK", pots.map(pot => instructions(kitchen, pot)))
    + section("LABELS", labels(kitchen, households, pots))
}

fn section(heading: Str, paragraphs: [Text]) -> Text {
  if paragraphs.is_empty() { "" } else { "\n{heading}\n\n{paragraphs.join("\n")}" }
}

fn summary(kitchen: Kitchen, menus: [Menu]) -> Text {
  counts = menus.map(menu => menu.dishes.size.with_noun(menu.course.name)).join(" and ")
  var text = "{counts} for {kitchen.diners.size.with_noun("diner")}.\n"
  if menus.all(menu => menu.is_fewest) { text.add("No plan feeds as many with fewer dishes.\n") }
  for menu in menus {
    if not menu.is_fewest {
      text.add("The search stopped early, so fewer {menu.course.plural} may be enough.\n")
    }

    if menu.unfed != 0 {
      text.add("No {menu.course.name} for {menu.unfed.count_ones().with_noun("diner")}.\n")
    }
  }

  text
}

fn instructions(kitchen: Kitchen, pot: Pot) -> Text {
  shares =
    pot.containers.map(box => "{kitchen.households[box.household]} {box.diners.count_ones()}")
  var text = "{pot.title}: {portions(pot.dish.diners)} ({shares.join(", ")})\n"
  for part in pot.dish.parts {
    food = kitchen.foods[part.food]
    if not food.is_recipe() { continue }
    fillings =
      List.filled_by(food.slots.size, at => filling(kitchen, food.slots[at], part.picks[at]))
    text.add("  {food.name}: {fillings.join(", ")}\n")
  }

  text
}

fn filling(kitchen: Kitchen, slot: Slot, pick: FoodId?) -> Text {
  usual = kitchen.foods[slot.options[0]].name
  match pick {
    none => "NO {usual}"
    some(id) if id == slot.options[0] => usual
    some(id) => "{kitchen.foods[id].name} INSTEAD OF {usual}"
  }
}

// The labels are in order of household, as the bags are packed.
fn labels(kitchen: Kitchen, households: [Group], pots: [Pot]) -> List<Text> {
  refusers = folding.refusers(kitchen)
  var found = List<(Size, Text)>()
  for pot in pots {
    refused_by = pot.dish.refusers(refusers)
    description = changes(kitchen, pot.dish) + contents(kitchen, pot.dish)
    for box in pot.containers {
      var text = "{kitchen.households[box.household]}: {pot.title}, {portions(box.diners)}\n"
      text.add("  For: {names(kitchen, box.diners)}\n")
      at_risk = refused_by & households[box.household]
      if at_risk != 0 { text.add("  NOT for: {names(kitchen, at_risk)}\n") }
      found.push((box.household, text + description))
    }
  }

  found.sort_by_int(label => label.0)
  found.map(label => label.1)
}

fn changes(kitchen: Kitchen, dish: Dish) -> Text {
  var text = ""
  for part in dish.parts {
    food = kitchen.foods[part.food]
    for at, slot in food.slots {
      if part.picks[at] == slot.options[0] { continue }
      place = if part.food == dish.recipe { "" } else { " in {food.name}" }
      text.add("  Changed: {filling(kitchen, slot, part.picks[at])}{place}\n")
    }
  }

  text
}

fn contents(kitchen: Kitchen, dish: Dish) -> Text {
  var listed = List<Text>()
  for part in dish.parts {
    food = kitchen.foods[part.food]
    match food.kind {
      :plain | :bought => listed.push(food.name)
      :undeclared => listed.push("{food.name} (contents not declared)")
      :sauce | :dish(_) => {}
    }
  }

  listed.sort_by(name => unicode.name_key(name))
  "  Contains: {listed.join(", ")}\n"
}

fn portions(diners: Group) -> Text { diners.count_ones().with_noun("portion") }

fn names(kitchen: Kitchen, diners: Group) -> Text {
  groups.members(diners).map(at => kitchen.diners[at].name).join(", ")
}
