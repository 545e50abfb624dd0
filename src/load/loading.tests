import sim
import ../cookbooks { cookbook, untidied }
import ../core/kitchen { Slot }
import ../helpers { complaint, id_of, load }
import ../model { Sample, SampleDiner }

const ada = "\nhousehold Lind\ndiner Ada"
const one_diner = "{ada}: eats anything"

test "a food can be used above its declaration, in any case" {
  loaded = load("""
    household Lind
    diner Ada: allergic to CRÈME; dislikes Gravy
    main pie: gravy or crème, flour
    sauce gravy: cre\u{300}me
    plain: crème
    """)
  cream = id_of(loaded, "crème")
  gravy = id_of(loaded, "gravy")
  expect loaded.foods.slots(gravy) == [Slot { options: [cream], is_optional: false }]
  expect loaded.foods.slots(id_of(loaded, "pie"))[0].options[0] == gravy
  expect loaded.diners
    == [Diner { name: "Ada", household: 0, allergies: [cream], dislikes: [gravy] }]
}

test "a food with no declaration, or an empty one, has unknown contents" {
  loaded = load("ingredient cube\ningredient jam: fruit\nmain pie: jam, Fruit, lard" + one_diner)
  unknown = helpers.names_of(loaded)
    .filter(name => loaded.foods.all[id_of(loaded, name)].kind == :unknown_contents)
  expect unknown.sorted() == ["cube", "fruit", "lard"]
}

test "a food is declared if it has a line of its own, above or below its uses" {
  (cube, pie) = ("ingredient cube\n", "main pie: cube, lard\n")
  foods = each("{cube}{pie}", "{pie}{cube}")
  loaded = load(foods + one_diner)
  expect loaded.find_declared("Cube") == id_of(loaded, "cube")
  expect loaded.find_declared(each("lard", "suet")) is none
}

test "a course's recipes keep the file's order" {
  loaded = load("main a: c\nside b: c\nmain c: d" + one_diner)
  expect loaded.recipes(:main).map(id => copy loaded.foods.name(id)) == ["a", "c"]
}

test "a restriction has to name a declared food" {
  advice = "isn't declared. Check its spelling, or add it to a 'plain:' line"
  foods = "plain: peanut\nmain satay: peanuts"
  expect complaint("{foods}{ada}: allergic to peanuts") == "4: 'peanuts' {advice}"
  expect complaint("{foods}{ada}: dislikes penut") == "4: 'penut' {advice}"
}

test "foods that contradict each other are refused" {
  expect complaint("plain: egg\ningredient Egg: milk") == "2: 'Egg' is already declared on line 1"
  expect complaint("sauce a: x or b\nsauce b: a") == "1: a food contains itself: a > b > a"
  expect complaint("side rice: rice") == "1: a food contains itself: rice > rice"
  expect complaint("ingredient jar: pesto\nsauce pesto: nuts or seeds")
    == "1: 'pesto' is a recipe, so it can't be in a bought ingredient"
}

test "every diner can be told apart on a label" {
  diet = each("", ": eats anything")
  expect complaint("diner Ada{diet}") == "1: put a household line above the first diner"
  expect complaint("household A\nhousehold a") == "2: there's already a household called 'a'"
  expect complaint("{one_diner}\ndiner ada{diet}")
    == "4: this household already has a diner called 'ada'"
  expect complaint("{one_diner}\nhousehold Okafor\ndiner Ada: eats anything") == "accepted"
}

test "a diner with no diet is reported in the order of the lines" {
  other = each("egg", "plain: egg, egg", "diner Cy: dislikes egg", "diner Cy: egg", "diner Cy")
  expect complaint("{one_diner}\n{other}\ndiner Ben") == complaint("{one_diner}\n{other}")
  expect complaint("{one_diner}\ndiner Ben\n{other}").starts_with("4: write a diner as in")
}

test "a later line's mistake gives way to a missing diet, even if that diner's name is repeated" {
  twin = "{one_diner}\ndiner ada"
  expect complaint(twin).starts_with("4: this household already has")
  expect complaint("{twin}\n{each("egg", "plain: egg, egg", "have: 1 g egg", "household")}")
    .starts_with("4: write a diner as in")
}

test "names that look the same are the same, wherever they stand" (seed: u64) {
  // A soft hyphen, a zero-width space, two joiners, a variation selector and a byte order mark.
  hidden = sim.one_of(["\u{ad}", "\u{200b}", "\u{200d}", "\u{2060}", "\u{fe0f}", "\u{feff}"])
  name = sim.one_of(["pine nuts", "crème fraîche"])
  start = name.first_bytes(Int(seed % 16))
  twin = "{start}{hidden}{if start.ends_with(" ") { " " } else { "" }}{name[start.size..]}"

  for (used, excluded) in [(copy name, twin), (twin, copy name)] {
    file = "plain: {name}\nmain pie: {used}{ada}: allergic to {excluded}\n"
    loaded = load_by(sim.one_of(Route.all), file)
    expect loaded.foods.slots(id_of(loaded, "pie"))[0].options == loaded.diners[0].allergies
  }

  expect complaint("plain: {name}, {twin}").contains("already declared")
  expect complaint("household {name}\nhousehold {twin}").contains("already a household")
  expect complaint("{one_diner}\ndiner {name}: eats anything\ndiner {twin}: eats anything")
    .contains("already has a diner")
}

test "there are from 1 to 64 diners" {
  full = "household Lind\n" + List.filled_by(64, n => "diner {n}: eats anything\n").join("")
  expect load(full).diners.size == 64
  expect complaint("{full}diner Ada{each("", ": eats anything")}")
    == "66: there can be at most 64 diners"
  expect load("plain: egg") fails NoDiners {}
}

test "each food comes after all that can go into it, however the file is ordered" (seed: u64) {
  loaded = load(untidied(cookbook(seed, most_recipes: 10), seed))
  for id in 0..loaded.foods.all.size {
    expect loaded.foods.options_of(id)
      .all(option => option.food() < id and loaded.inner.has(option.food()))
  }
}

type Route = parser | scanner | shares

// The scanner leaves an indented line to the parser, and needs some bytes after one that it takes.
fn load_by(route: Route, file: Str) -> Kitchen {
  text = if route == :parser { " " + file.replace("\n", "\n ") } else { file + " ".repeat(100) }
  var loader = Loader()
  cut = text.find_bytes("\nmain ") else -1
  loader.add(text[..cut + 1])
  loader.add(text[cut + 1..], worth_sharing: if route == :shares { 0 } else { text.size + 1 })
  loader.finish().kitchen
}

fn named(loaded: Kitchen, ids: [FoodId]) -> List<Text> { ids.map(id => copy loaded.foods.name(id)) }

// The claims say that nothing is lost. This also says that nothing is added, repeated or moved.
test "by each route, the kitchen has just the file's foods, households and diners" (
  seed: u64,
  is_in_order: Bool,
) {
  var sample = Sample(seed)
  if is_in_order {
    keywords: List<Text> = ["plain", "ingredient", "sauce", "main", "side"]
    sample.foods.sort_by(food => (keywords.find(food.keyword) else 0, food.name))
  }

  loaded = load_by(each(Route.all), sample.file())
  declared = sample.foods.map(food => food.name)
  used = sample.foods.flat_map(food => food.slots.flatten())
  expect helpers.names_of(loaded).sorted() == Set.of(declared + used + ["nothing"]).keys().sorted()
  for id, name in helpers.names_of(loaded) {
    expect sample.slots(name) == loaded.foods.slots(id).map(slot => {
      named(loaded, if slot.is_optional { slot.options + [kitchen.nothing] } else { slot.options })
    })

    has_contents = sample.foods.any(
      food => food.name == name and (food.keyword == "plain" or food.slots.size > 0)
    )
    expect (loaded.foods.all[id].kind != :unknown_contents) == (has_contents or name == "nothing")
  }

  expect loaded.households == Set.of(sample.diners.map(diner => diner.household)).keys()
  expect sample.diners == loaded.diners.map(diner => SampleDiner {
    household: loaded.households[diner.household],
    name: diner.name,
    allergies: named(loaded, diner.allergies),
    dislikes: named(loaded, diner.dislikes),
  })
}

test "two households can each have a diner with the very same line" {
  file = "plain: egg\nmain pie: egg{one_diner}\nhousehold Okafor\ndiner Ada: eats anything\n"
  expect load_by(each(Route.all), file).diners.map(diner => diner.household) == [0, 1]
}
