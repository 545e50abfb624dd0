import random
import ../helpers { load }
import ../model { Sample }

fn report_of(file: Str) -> Text {
  loaded = load(file)
  write(loaded, planning.plan(loaded))
}

test "two variations of one recipe are told apart in the kitchen and on the labels" {
  expect report_of("""
    plain: milk, nuts, seeds, pasta, kale
    ingredient parmesan: milk
    sauce pesto: nuts or seeds, parmesan or nothing
    main bowl: pasta, pesto
    side greens: kale, seasoning or nothing
    household Lind
    diner Ada: allergic to nuts, milk
    diner Ben: dislikes seeds
    household Okafor
    diner Cy: eats anything
    """)
    == """
      2 mains and 1 side for 3 diners.
      No plan feeds as many with fewer dishes.

      CHECK

      These have no declared contents, so nobody with an allergy gets them:
        seasoning
      Check their spelling, since a misspelled food gets past a dislike.

      COOK

      M1 bowl: 2 portions (Lind 1, Okafor 1)
        bowl: pasta, pesto
        pesto: seeds INSTEAD OF nuts, NO parmesan

      M2 bowl: 1 portion (Lind 1)
        bowl: pasta, pesto
        pesto: nuts, parmesan

      S1 greens: 3 portions (Lind 2, Okafor 1)
        greens: kale, NO seasoning

      LABELS

      Lind: M1 bowl, 1 portion
        For: Ada
        NOT for: Ben
        Changed: seeds INSTEAD OF nuts in pesto
        Changed: NO parmesan in pesto
        Contains: pasta, seeds

      Lind: M2 bowl, 1 portion
        For: Ben
        NOT for: Ada
        Contains: milk, nuts, parmesan, pasta

      Lind: S1 greens, 2 portions
        For: Ada, Ben
        Changed: NO seasoning
        Contains: kale

      Okafor: M1 bowl, 1 portion
        For: Cy
        Changed: seeds INSTEAD OF nuts in pesto
        Changed: NO parmesan in pesto
        Contains: pasta, seeds

      Okafor: S1 greens, 1 portion
        For: Cy
        Changed: NO seasoning
        Contains: kale

      """
}

test "a search that stopped early doesn't say that its plan is the smallest" {
  loaded = load("""
    plain: egg, milk, nut
    main pie: egg or milk or nut
    household Lind
    diner Ada: dislikes egg, milk
    diner Ben: dislikes milk, nut
    diner Cy: dislikes egg, nut
    """)
  expect summary(loaded, planning.plan(loaded, work: 0)).lines() == [
    "3 mains and 0 sides for 3 diners.",
    "The search stopped early, so fewer mains may be enough.",
    "No side for 3 diners.",
  ]
}

// Returns a section's paragraphs, each as a list of lines.
fn paragraphs(report: Str, heading: Str) -> List<List<Text>> {
  var found = List<List<Text>>(), is_inside = false
  for paragraph in report.split_text("\n\n") {
    if paragraph == paragraph.upper_ascii() {
      is_inside = paragraph == heading
    } else if is_inside {
      found.push(paragraph.lines().map(line => copy line.trim()))
    }
  }

  found
}

fn listed(lines: [Text], prefix: Str) -> List<Text> {
  line = lines.first_where(line => line.starts_with(prefix)) else return []
  line[prefix.size..].split_text(", ").map(name => copy name)
}

// Follows a dish's printed instructions as the chef would, and returns all that goes into the pot.
fn cook(sample: Sample, lines: [Text], name: Str) -> List<Text> {
  printed = listed(lines[1..], "{name}: ")
  slots = sample.slots(name)
  var inside: List<Text> = [name]
  for at, slot in slots {
    filling = if name.starts_with("ingredient") { slot[0] } else { printed[at] }
    used = if filling.starts_with("NO ") { "nothing" } else { filling.cut(' ').0 }
    expect slot.has(used)
    if used != "nothing" { inside.append(cook(sample, lines, used)) }
  }

  inside
}

test "what's printed is safe to cook, and its portions and labels match the diners" (seed: u64) {
  sample = Sample(seed)
  report = report_of(sample.file())
  all_labels = paragraphs(report, "LABELS")
  var servings = List<(Text, Text)>(), label_count = 0
  for lines in paragraphs(report, "COOK") {
    title = lines[0].cut(':').0
    recipe = title.cut(' ').1 else panic("a title has a code")
    inside = cook(sample, lines, recipe)
    var total = 0, shares = List<Text>()
    for label in all_labels.filter(label => label[0].contains(": {title}, ")) {
      household = label[0].cut(':').0
      members = sample.diners.filter(diner => diner.household == household)
      eaters = members.filter(diner => listed(label, "For: ").has(diner.name))
      expect listed(label, "For: ").size == eaters.size
      expect label[0].ends_with(", {eaters.size.with_noun("portion")}")
      expect eaters.all(diner => sample.suits(diner, inside))
      expect listed(label, "NOT for: ")
        == members.filter(diner => not sample.suits(diner, inside)).map(diner => diner.name)
      expect Set.of(listed(label, "Contains: ").map(name => copy name.cut(' ').0))
        == Set.of(inside.filter(name => name != recipe and not name.starts_with("sauce")))
      for diner in eaters { servings.push((diner.name, recipe[..4])) }
      shares.push("{household} {eaters.size}")
      total += eaters.size
      label_count += 1
    }

    expect lines[0] == "{title}: {total.with_noun("portion")} ({shares.join(", ")})"
  }

  expect label_count == all_labels.size
  excuses = paragraphs(report, "CANNOT FEED").map(lines => lines[0])
  for course in ["main", "side"] {
    offers = sample.offers(course)
    for at, diner in sample.diners {
      can_eat = offers.any(offer => groups.has(offer, at))
      expect servings.count(served => served.0 == diner.name and served.1 == course) == Int(can_eat)
      expect excuses.has("{diner.name} ({diner.household}) has no {course}.") != can_eat
    }
  }
}

test "CHECK ends by naming just those who get what their allergies are made of" (seed: u64) {
  // A sample has at most one allergy for a diner, and none to a dish.
  var sample = Sample(seed), rng = random.new(seed)
  for edit diner in sample.diners {
    for _ in 0..rng.below(4) {
      diner.allergies.push(sample.foods[rng.below(sample.foods.size)].name)
    }
  }

  report = report_of(sample.file())
  var expected = List<Text>()
  for diner in sample.diners {
    plate = plate_of(sample, report, diner.name)
    allergies = diner.allergies.filter(name => sample.made_of(name).any(food => plate.has(food)))
    foods = allergies.flat_map(name => sample.made_of(name)).filter(food => plate.has(food))
    if foods.is_empty() { continue }
    lists = "allergic to {in_order(allergies)}; gets {in_order(foods)}"
    expected.push("{diner.name} ({diner.household}): {lists}")
  }

  last = paragraphs(report, "CHECK").last() else []
  if expected.is_empty() {
    expect not report.contains("ask these diners")
  } else {
    expect last.size > 0 and last[0].ends_with("ask these diners:") and last[1..] == expected
  }
}

// Returns all that's in the containers that are labeled for the diner.
fn plate_of(sample: Sample, report: Str, diner: Str) -> List<Text> {
  labels = paragraphs(report, "LABELS").filter(label => listed(label, "For: ").has(diner))
  paragraphs(report, "COOK").flat_map(lines => {
    title = lines[0].cut(':').0
    if not labels.any(label => label[0].contains(": {title}, ")) { return List<Text>() }
    cook(sample, lines, title.cut(' ').1 else panic("a title has a code"))
  })
}

fn in_order(foods: [Text]) -> Text { Set.of(foods).keys().sorted().join(", ") }

test "wherever a misspelled food is served, CHECK lists it and says to check its spelling" (
  seed: u64,
) {
  var sample = Sample(seed), rng = random.new(seed)
  for edit food in sample.foods {
    for edit slot in food.slots {
      for edit name in slot {
        if rng.below(8) == 0 { name.add("x") }
      }
    }
  }

  report = report_of(sample.file())
  advice = "Check their spelling, since a misspelled food gets past a dislike."
  flagged = paragraphs(report, "CHECK")
    .filter(lines => lines.last() == advice)
    .flat_map(lines => listed(lines[1..], ""))
  for diner in sample.diners {
    for name in plate_of(sample, report, diner.name) {
      expect sample.foods.any(food => food.name == name) or flagged.has(name)
    }
  }
}
