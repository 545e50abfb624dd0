// Writes a plan out for the chef: a summary, any problems, what to cook, and a label for each
// container.
import unicode
import ./dishes { Container, Dish }
import ./explaining
import ./folding
import ./groups { Group }
import ./kitchen { FoodId, Kitchen, Slot }
import ./planning { Menu }

// A dish with a title such as "M2 pesto pasta". The code tells two variations of a recipe apart.
type Pot { title: Text, dish: Dish, containers: List<Container> }

pub fn write(kitchen: Kitchen, menus: [Menu]) -> Text {
  households = folding.households(kitchen)
  var pots = List<Pot>()
  for menu in menus {
    for at, dish in menu.dishes {
      title = "{menu.course.letter}{at + 1} {kitchen.foods.name(dish.recipe)}"
      pots.push(Pot { title, dish, containers: dish.containers(households) })
    }
  }

  var text = summary(kitchen, menus)
  add_section(edit text, "CANNOT FEED", menus.flat_map(menu => explaining.unfed(kitchen, menu)))
  add_section(edit text, "CHECK", explaining.warnings(kitchen))
  add_section(edit text, "COOK", pots.map(pot => instructions(kitchen, pot)))
  add_section(edit text, "LABELS", labels(kitchen, households, pots))
  text
}

fn add_section(edit text: Text, heading: Str, paragraphs: [Text]) {
  if paragraphs.is_empty() { return }
  text.reserve(paragraphs.sum(paragraph => paragraph.size + 1))
  text.add("\n{heading}\n")
  for paragraph in paragraphs { text.add("\n{paragraph}") }
}

fn summary(kitchen: Kitchen, menus: [Menu]) -> Text {
  counts = menus.map(menu => menu.dishes.size.with_noun(menu.course.name)).join(" and ")
  var text = "{counts} for {kitchen.diners.size.with_noun("diner")}.\n"
  if menus.all(menu => menu.is_fewest) { text.add("No plan feeds as many with fewer dishes.\n") }
  for menu in menus {
    if not menu.is_fewest {
      text.add("The search stopped early, so fewer {menu.course.plural} may be enough.\n")
    }

    if menu.unfed != 0 {
      text.add("No {menu.course.name} for {menu.unfed.count_ones().with_noun("diner")}.\n")
    }
  }

  text
}

fn instructions(kitchen: Kitchen, pot: Pot) -> Text {
  shares =
    pot.containers.map(box => "{kitchen.households[box.household]} {box.diners.count_ones()}")
  var text = "{pot.title}: {portions(pot.dish.diners)} ({shares.join(", ")})\n"
  for part in pot.dish.parts {
    if not kitchen.foods.all[part.food].kind.is_recipe() { continue }
    slots = kitchen.foods.slots(part.food)
    fillings = List.filled_by(slots.size, at => filling(kitchen, slots[at], part.picks[at]))
    text.add("  {kitchen.foods.name(part.food)}: {fillings.join(", ")}\n")
  }

  text
}

fn filling(kitchen: Kitchen, slot: Slot, pick: FoodId?) -> Text {
  usual = kitchen.foods.name(slot.options[0])
  match pick {
    none => "NO {usual}"
    some(id) if id == slot.options[0] => usual
    some(id) => "{kitchen.foods.name(id)} INSTEAD OF {usual}"
  }
}

// The labels are in order of household, as the bags are packed.
fn labels(kitchen: Kitchen, households: [Group], pots: [Pot]) -> List<Text> {
  refusers = folding.refusers(kitchen)
  var found = List<(Size, Text)>()
  for pot in pots {
    refused_by = pot.dish.refusers(refusers)
    description = changes(kitchen, pot.dish) + contents(kitchen, pot.dish)
    for box in pot.containers {
      var text = "{kitchen.households[box.household]}: {pot.title}, {portions(box.diners)}\n"
      text.add("  For: {names(kitchen, box.diners)}\n")
      at_risk = refused_by & households[box.household]
      if at_risk != 0 { text.add("  NOT for: {names(kitchen, at_risk)}\n") }
      found.push((box.household, text + description))
    }
  }

  found.sort_by_int(label => label.0)
  found.map(label => label.1)
}

fn changes(kitchen: Kitchen, dish: Dish) -> Text {
  var text = ""
  for part in dish.parts {
    for at, slot in kitchen.foods.slots(part.food) {
      if part.picks[at] == slot.options[0] { continue }
      place = if part.food == dish.recipe { "" } else { " in {kitchen.foods.name(part.food)}" }
      text.add("  Changed: {filling(kitchen, slot, part.picks[at])}{place}\n")
    }
  }

  text
}

fn contents(kitchen: Kitchen, dish: Dish) -> Text {
  var listed = List<Text>()
  for part in dish.parts {
    name = kitchen.foods.name(part.food)
    match kitchen.foods.all[part.food].kind {
      :plain | :bought => listed.push(name)
      :undeclared => listed.push("{name} (contents not declared)")
      :sauce | :dish(_) => {}
    }
  }

  listed.sort_by(name => unicode.name_key(name))
  "  Contains: {listed.join(", ")}\n"
}

fn portions(diners: Group) -> Text { diners.count_ones().with_noun("portion") }

fn names(kitchen: Kitchen, diners: Group) -> Text {
  groups.members(diners).map(at => kitchen.diners[at].name).join(", ")
}
