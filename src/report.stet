// Writes a plan out for the chef: a summary, any problems, what to cook, and a label for each
// container.
import unicode
import ./dishes { Container, Dish }
import ./explaining
import ./folding
import ./groups { Group }
import ./kitchen { FoodId, Kitchen, Slot }
import ./planning { Menu }
import ./wording

part proofs/report

// A dish with a title such as "M2 pesto pasta". The code tells two variations of a recipe apart.
type Pot { title: Text, dish: Dish, containers: List<Container> }

// True if there's one container for each household with someone who gets the dish, and it's for
// just those members.
spec fn Pot.is_packed(self, kitchen: Kitchen) -> Bool {
  @containers.map(box => Int(box.household)) == wording.households_served(kitchen, @dish)
    and every box in @containers {
      has_members(box.diners, wording.eaters(kitchen, @dish, box.household))
    }
}

fn Pot.new(kitchen: Kitchen, households: [Group], take title: Text, dish: Dish) -> Pot {
  proved require folding.are_households(kitchen, households)
  claim result.title == title and result.dish == dish and result.is_packed(kitchen)

  proof masks_have_eaters(kitchen, households, dish)
  proof masks_find_households(kitchen, households, dish, households.size)
  Pot { title, dish, containers: dish.containers(households) }
}

pub fn write(kitchen: Kitchen, menus: [Menu]) -> Text {
  households = folding.households(kitchen)
  var pots = List<Pot>()
  for menu in menus {
    for at, dish in menu.dishes {
      title = "{menu.course.letter}{at + 1} {kitchen.foods.name(dish.recipe)}"
      pots.push(Pot(kitchen, households, title, dish))
    }
  }

  var text = summary(kitchen, menus)
  add_section(edit text, "CANNOT FEED", menus.flat_map(menu => explaining.unfed(kitchen, menu)))
  add_section(edit text, "CHECK", explaining.warnings(kitchen))
  add_section(edit text, "COOK", pots.map(pot => instructions(kitchen, pot)))
  add_section(edit text, "LABELS", labels(kitchen, households, pots))
  text
}

fn add_section(edit text: Text, heading: Str, paragraphs: [Text]) {
  if paragraphs.is_empty() { return }
  text.reserve(paragraphs.sum(paragraph => paragraph.size + 1))
  text.add("\n{heading}\n")
  for paragraph in paragraphs { text.add("\n{paragraph}") }
}

fn summary(kitchen: Kitchen, menus: [Menu]) -> Text {
  counts = menus.map(menu => menu.dishes.size.with_noun(menu.course.name)).join(" and ")
  var text = "{counts} for {kitchen.diners.size.with_noun("diner")}.\n"
  if menus.all(menu => menu.is_fewest) { text.add("No plan feeds as many with fewer dishes.\n") }
  for menu in menus {
    if not menu.is_fewest {
      text.add("The search stopped early, so fewer {menu.course.plural} may be enough.\n")
    }

    if menu.unfed != 0 {
      text.add("No {menu.course.name} for {menu.unfed.count_ones().with_noun("diner")}.\n")
    }
  }

  text
}

fn amount(kitchen: Kitchen, pot: Pot) -> Text {
  claim if pot.is_packed(kitchen) { result == wording.amount(kitchen, pot.title, pot.dish) }

  shares =
    pot.containers.map(box => "{kitchen.households[box.household]} {box.diners.count_ones()}")
  proof groups.members_are_bits(pot.dish.diners, 64)
  prove if pot.is_packed(kitchen) {
    shares == wording.households_served(kitchen, pot.dish)
      .map(household => wording.share(kitchen, pot.dish, household))
  }

  prove pot.dish.diners.count_ones() == range_list(0, 64).count(at => has_bit(pot.dish.diners, at))
  proof unfold wording.amount(kitchen, pot.title, pot.dish)
  "{pot.title}: {portions(pot.dish.diners)} ({shares.join(", ")})\n"
}

fn instructions(kitchen: Kitchen, pot: Pot) -> Text {
  var text = amount(kitchen, pot)
  for part in pot.dish.parts {
    if not kitchen.foods.all[part.food].kind.is_recipe() { continue }
    slots = kitchen.foods.slots(part.food)
    fillings = List.filled_by(slots.size, at => filling(kitchen, slots[at], part.picks[at]))
    text.add("  {kitchen.foods.name(part.food)}: {fillings.join(", ")}\n")
  }

  text
}

fn filling(kitchen: Kitchen, slot: Slot, pick: FoodId?) -> Text {
  usual = kitchen.foods.name(slot.options[0])
  match pick {
    none => "NO {usual}"
    some(id) if id == slot.options[0] => usual
    some(id) => "{kitchen.foods.name(id)} INSTEAD OF {usual}"
  }
}

// The labels are in order of household, as the bags are packed.
fn labels(kitchen: Kitchen, households: [Group], pots: [Pot]) -> List<Text> {
  refusers = folding.refusers(kitchen)
  var found = List<(Size, Text)>()
  for pot in pots {
    refused_by = pot.dish.refusers(refusers)
    description = changes(kitchen, pot.dish) + contents(kitchen, pot.dish)
    for box in pot.containers {
      text = address(kitchen, pot, box, refused_by & households[box.household])
      found.push((box.household, text + description))
    }
  }

  found.sort_by_int(label => label.0)
  found.map(label => label.1)
}

fn address(kitchen: Kitchen, pot: Pot, box: Container, at_risk: Group) -> Text {
  claim if has_members(box.diners, wording.eaters(kitchen, pot.dish, box.household))
      and has_members(at_risk, wording.at_risk(kitchen, pot.dish, box.household)) {
    result == wording.address(kitchen, pot.title, pot.dish, box.household)
  }

  proof unfold wording.address(kitchen, pot.title, pot.dish, box.household)
  var text = "{kitchen.households[box.household]}: {pot.title}, {portions(box.diners)}\n"
  text.add("  For: {names(kitchen, box.diners)}\n")
  if at_risk != 0 { text.add("  NOT for: {names(kitchen, at_risk)}\n") }
  text
}

fn changes(kitchen: Kitchen, dish: Dish) -> Text {
  var text = ""
  for part in dish.parts {
    for at, slot in kitchen.foods.slots(part.food) {
      if part.picks[at] == slot.options[0] { continue }
      place = if part.food == dish.recipe { "" } else { " in {kitchen.foods.name(part.food)}" }
      text.add("  Changed: {filling(kitchen, slot, part.picks[at])}{place}\n")
    }
  }

  text
}

fn contents(kitchen: Kitchen, dish: Dish) -> Text {
  var listed = List<Text>()
  for part in dish.parts {
    name = kitchen.foods.name(part.food)
    match kitchen.foods.all[part.food].kind {
      :plain | :bought => listed.push(name)
      :undeclared => listed.push("{name} (contents not declared)")
      :sauce | :dish(_) => {}
    }
  }

  listed.sort_by(name => unicode.name_key(name))
  "  Contains: {listed.join(", ")}\n"
}

fn portions(diners: Group) -> Text {
  claim result == wording.counted(diners.count_ones(), "portion")

  diners.count_ones().with_noun("portion")
}

fn names(kitchen: Kitchen, diners: Group) -> Text {
  claim result == wording.names(kitchen, groups.members_below(diners, 64))

  listed = groups.members(diners).map(at => kitchen.diners[at].name)
  prove listed == groups.members_below(diners, 64).map(at => wording.diner_name(kitchen, at))
  listed.join(", ")
}
