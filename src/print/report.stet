// Writes a plan out for the chef: a summary, any problems, what to cook, and a label for each
// container.
import ../core/groups { Group }
import ../core/kitchen { Kitchen, Slot }
import ../core/names
import ../search/dishes { Container, Dish, Part }
import ../search/folding
import ../search/planning { Menu }
import ./cannot_feed
import ./check/check
import ./phrases
import ../rules/wording { Paragraphs, Serving }

part proofs/report

// A dish with a title such as "M2 pesto pasta". The code tells two variations of a recipe apart.
type TitledDish { title: Text, dish: Dish, containers: List<Container> }

// `serving` is a position among all the menus' dishes.
pub data Label { serving: Size, household: Size, text: Text }

// True if there's one container for each household with someone who gets the dish, and it's for
// just those members.
spec fn TitledDish.is_packed(self, kitchen: Kitchen) -> Bool {
  @containers.map(box => Int(box.household)) == wording.households_served(kitchen, @dish)
    and every box in @containers {
      has_members(box.diners, wording.eaters(kitchen, @dish, box.household))
    }
}

fn TitledDish.new(
  kitchen: Kitchen,
  households: [Group],
  take title: Text,
  dish: Dish,
) -> TitledDish {
  proved require folding.are_households(kitchen, households)
  claim result.title == title and result.dish == dish and result.is_packed(kitchen)

  proof masks_have_eaters(kitchen, households, dish)
  proof masks_find_households(kitchen, households, dish, households.size)
  TitledDish { title, dish, containers: dish.containers(households) }
}

pub fn write(kitchen: Kitchen, menus: [Menu]) -> Text {
  claim wording.is_report(kitchen, menus, result)

  households = folding.households(kitchen)
  cooked = titled_dishes(kitchen, households, menus)
  excuses = menus.flat_map(menu => cannot_feed.paragraphs(kitchen, menu))
  prove every menu in menus { wording.name_the_unfed(kitchen, menu, excuses) }
  warnings = check.paragraphs(kitchen, menus)
  cooking = cooked.map(titled => instructions(kitchen, titled))
  labels = labels_for(kitchen, households, cooked)

  var text = summary(kitchen, menus)
  phrases.add_section(edit text, "CANNOT FEED", excuses)
  phrases.add_section(edit text, "CHECK", warnings)
  phrases.add_section(edit text, "COOK", cooking)
  phrases.add_section(edit text, "LABELS", labels.map(label => label.text))
  prove cooking == wording.servings(kitchen, menus)
    .map(serving => wording.instructions(kitchen, serving.title, serving.dish))
  prove wording.is_report_with(kitchen, menus, Paragraphs { excuses, warnings, labels }, text)
  text
}

fn titled_dishes(kitchen: Kitchen, households: [Group], menus: [Menu]) -> List<TitledDish> {
  proved require folding.are_households(kitchen, households)
  claim servings_in(result) == wording.servings(kitchen, menus)
    and every titled in result { titled.is_packed(kitchen) }

  var cooked = List<TitledDish>()
  for menu in menus {
    spec earlier = servings_in(cooked)
    for at, dish in menu.dishes {
      invariant servings_in(cooked) == earlier + wording.servings_of(kitchen, menu, at)
        and every titled in cooked { titled.is_packed(kitchen) }

      cooked.push(TitledDish(kitchen, households, phrases.title_of(kitchen, menu, at), dish))
    }
  }

  cooked
}

fn summary(kitchen: Kitchen, menus: [Menu]) -> Text {
  claim result == wording.summary(kitchen, menus)

  counts = menus.map(menu => menu.dishes.size.with_noun(menu.course.name))
  prove counts == menus.map(menu => wording.counted(menu.dishes.size, menu.course.name))
  var text = "{counts.join(" and ")} for {kitchen.diners.size.with_noun("diner")}.\n"
  if menus.all(menu => menu.is_fewest) { text.add("No plan feeds as many with fewer dishes.\n") }
  spec headline = text
  for at, menu in menus {
    invariant text == headline + menus[..at].flat_map(done => wording.caveats(done))

    text.add(caveats(menu))
  }

  text
}

fn caveats(menu: Menu) -> Text {
  claim result == wording.caveats(menu)

  var text = ""
  if not menu.is_fewest {
    text.add("The search stopped early, so fewer {menu.course.plural} may be enough.\n")
  }

  if menu.unfed != 0 {
    text.add("No {menu.course.name} for {menu.unfed.count_ones().with_noun("diner")}.\n")
  }

  text
}

fn amount(kitchen: Kitchen, titled: TitledDish) -> Text {
  claim if titled.is_packed(kitchen) {
    result == wording.amount(kitchen, titled.title, titled.dish)
  }

  shares =
    titled.containers.map(box => "{kitchen.households[box.household]} {box.diners.count_ones()}")
  prove if titled.is_packed(kitchen) {
    shares == wording.households_served(kitchen, titled.dish)
      .map(household => wording.share(kitchen, titled.dish, household))
  }

  prove titled.dish.diners.count_ones()
    == range_list(0, 64).count(at => has_bit(titled.dish.diners, at))
  proof unfold wording.amount(kitchen, titled.title, titled.dish)
  "{titled.title}: {portions(titled.dish.diners)} ({shares.join(", ")})\n"
}

fn instructions(kitchen: Kitchen, titled: TitledDish) -> Text {
  claim if titled.is_packed(kitchen) {
    result == wording.instructions(kitchen, titled.title, titled.dish)
  }

  var text = amount(kitchen, titled)
  spec headline = text
  for at, part in titled.dish.parts {
    invariant text
      == headline + titled.dish.parts[..at].flat_map(done => wording.method(kitchen, done))

    text.add(method(kitchen, part))
  }

  text
}

fn method(kitchen: Kitchen, part: Part) -> Text {
  claim result == wording.method(kitchen, part)

  if not kitchen.foods.all[part.food].kind.is_recipe() { return "" }
  slots = kitchen.foods.slots(part.food)
  fillings = List.filled_by(slots.size, at => filling(kitchen, part, at, slots[at]))
  prove fillings == range_list(0, slots.size).map(at => wording.filling(kitchen, part, at))
  "  {kitchen.foods.name(part.food)}: {fillings.join(", ")}\n"
}

fn filling(kitchen: Kitchen, part: Part, at: Int, slot: Slot) -> Text {
  claim if slot.options[0] == wording.usual_food(kitchen, part, at) {
    result == wording.filling(kitchen, part, at)
  }

  usual = slot.options[0]
  food = part.picks[at] else return phrases.left_out(kitchen, usual)
  phrases.picked(kitchen, usual, food, kitchen.foods.name(food))
}

// The labels are in order of household, as the bags are packed.
fn labels_for(kitchen: Kitchen, households: [Group], cooked: [TitledDish]) -> List<Label> {
  proved require folding.are_households(kitchen, households),
    every titled in cooked { titled.is_packed(kitchen) }
  claim wording.are_labels(kitchen, servings_in(cooked), result)

  refusers = folding.refusers(kitchen)
  var labels = List<Label>()
  for at, titled in cooked {
    more = titled.labels(kitchen, households, refusers, at)
    proof one_more_serving(kitchen, servings_in(cooked[..at]), titled.serving(), labels, more)
    labels.append(more)
  }

  labels.sort_by_int(label => label.household)
  labels
}

fn TitledDish.labels(
  self,
  kitchen: Kitchen,
  households: [Group],
  refusers: [Group],
  serving: Size,
) -> List<Label> {
  proved require folding.are_households(kitchen, households),
    folding.are_refusers(kitchen, refusers),
    @is_packed(kitchen)
  claim are_labels_of(kitchen, @serving(), serving, result)

  refused_by = @dish.refusers(refusers)
  proof masks_have_those_at_risk(kitchen, households, @dish, refused_by)
  listed = contents(kitchen, @dish)
  described = description(kitchen, @dish, listed)
  labels = @containers.map(box => Label {
    serving,
    household: box.household,
    text: address(kitchen, self, box, refused_by & households[box.household]) + described,
  })

  labels
}

fn address(kitchen: Kitchen, titled: TitledDish, box: Container, at_risk: Group) -> Text {
  claim if has_members(box.diners, wording.eaters(kitchen, titled.dish, box.household))
      and has_members(at_risk, wording.at_risk(kitchen, titled.dish, box.household)) {
    result == wording.address(kitchen, titled.title, titled.dish, box.household)
  }

  proof unfold wording.address(kitchen, titled.title, titled.dish, box.household)
  var text = "{kitchen.households[box.household]}: {titled.title}, {portions(box.diners)}\n"
  text.add("  For: {diner_names(kitchen, box.diners)}\n")
  if at_risk != 0 { text.add("  NOT for: {diner_names(kitchen, at_risk)}\n") }
  text
}

fn description(kitchen: Kitchen, dish: Dish, listed: [Text]) -> Text {
  claim result == wording.description(kitchen, dish, listed)

  var text = ""
  for part in dish.parts { text.add(changes(kitchen, dish, part)) }
  text + "  Contains: {listed.join(", ")}\n"
}

fn changes(kitchen: Kitchen, dish: Dish, part: Part) -> Text {
  claim result == wording.changes(kitchen, dish, part, kitchen.foods.choices(part.food).size)

  var text = ""
  for at, slot in kitchen.foods.slots(part.food) {
    if part.picks[at] == slot.options[0] { continue }
    place = if part.food == dish.recipe { "" } else { " in {kitchen.foods.name(part.food)}" }
    text.add("  Changed: {filling(kitchen, part, at, slot)}{place}\n")
  }

  text
}

fn contents(kitchen: Kitchen, dish: Dish) -> List<Text> {
  claim wording.are_contents(kitchen, dish, result)

  var listed = List<Text>()
  for at, part in dish.parts {
    invariant every done in dish.parts[..at] {
      kitchen.foods.is_recipe(done.food)
        or any entry in listed { entry == wording.content(kitchen, done.food) }
    }

    invariant every entry in listed {
      any other in dish.parts { entry == wording.content(kitchen, other.food) }
    }

    name = kitchen.foods.name(part.food)
    match kitchen.foods.all[part.food].kind {
      :plain | :bought => listed.push(name)
      :unknown_contents => listed.push("{name} (contents not declared)")
      :sauce | :dish(_) => {}
    }
  }

  names.sort(edit listed, entry => entry)
  listed
}

fn portions(diners: Group) -> Text {
  claim result == wording.counted(diners.count_ones(), "portion")

  diners.count_ones().with_noun("portion")
}

fn diner_names(kitchen: Kitchen, diners: Group) -> Text {
  claim result == wording.names(kitchen, groups.members_below(diners, 64))

  listed = groups.members(diners).map(at => kitchen.diners[at].name)
  prove listed == groups.members_below(diners, 64).map(at => wording.diner_name(kitchen, at))
  listed.join(", ")
}
