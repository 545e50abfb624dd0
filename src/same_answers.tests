// Compares all that the program prints with what the plain version does.
import ./cookbooks { cookbook, damaged, untidied, with_amounts, with_invisibles, wordy }
import ./core/names
import ./helpers
import ./load/loading
import ./load/syntax
import ./model { Sample }
import ./plain/command as plain
import ./plain/loading as plain_loading
import ./plain/planning as plain_planning
import ./print/report
import ./search/planning

const friday: [u8] = embed "../examples/friday.txt"

fn output(file: [u8]) -> Text {
  kitchen = helpers.load(file) catch e {
    return match e {
      syntax.Mistake(mistake) => "line {mistake.line}: {mistake.message}"
      loading.NoDiners(_) => "no diners"
    }
  }

  report.write(kitchen, planning.plan(kitchen))
}

test "the example gets the plain version's plan" { expect output(friday) == plain.output(friday) }

test "a small kitchen gets the plain version's plan" (seed: u64) {
  file = Sample(seed).file()
  expect output(file) == plain.output(file)
}

test "diners who are hard to feed get the plain version's reasons" (seed: u64) {
  file = model.picky_sample(seed).file()
  expect output(file) == plain.output(file)
}

test "a cookbook gets the plain version's plan" (seed: u64) {
  set_time_limit(120s)
  file = cookbook(seed)
  expect output(file) == plain.output(file)
}

// At the usual effort, the plain version runs out of work on the first of these.
test "a cookbook that's large enough for the threads gets the plain version's plan" {
  set_time_limit(120s)
  file = cookbook(each(5, 7), most_recipes: 500, least_slots: 9)
  expect helpers.load(file).is_large() and output(file) == plain.output(file)
}

test "an untidy file gets the plain version's plan" (seed: u64) {
  set_time_limit(120s)
  file = untidied(cookbook(seed, most_recipes: 15), seed)
  expect output(file) == plain.output(file)
}

test "where names start with other names, the warnings are the plain version's" (seed: u64) {
  set_time_limit(120s)
  tidy = wordy(seed)
  expect output(tidy) == plain.output(tidy)
  file = untidied(with_amounts(tidy, seed), seed)
  expect output(file) == plain.output(file)
}

test "a damaged file gets the plain version's complaint, or its plan" (seed: u64) {
  set_time_limit(120s)
  tidy = cookbook(seed, most_recipes: 6)
  file = damaged(if seed % 4 == 0 { untidied(tidy, seed) } else { tidy }, seed)
  expect output(file) == plain.output(file)
}

test "amounts, stock and packs never change the plan" (seed: u64) {
  set_time_limit(120s)
  file = if seed % 4 == 0 { cookbook(seed, most_recipes: 15) } else { Sample(seed).file() }
  expect output(with_amounts(file, seed)) == output(file)
}

// Returns each dish's diners and the keys of all that's in it, or none if the file is refused.
fn servings(file: Str) -> List<(u64, List<Text>)>? {
  kitchen = helpers.load(file) catch _ { return none }
  planning.plan(kitchen).flat_map(menu => menu.dishes).map(dish => {
    (dish.diners, dish.parts.map(part => names.key_of(kitchen.foods.name(part.food))))
  })
}

test "an invisible character may be refused, but never changes who's served what" (seed: u64) {
  set_time_limit(120s)
  tidy = if seed % 2 == 0 { wordy(seed) } else { with_amounts(wordy(seed), seed) }
  clean = if seed % 3 == 0 { damaged(tidy, seed).utf8_lossy() } else { tidy }
  file = with_invisibles(clean, seed)
  expect servings(file) is none or servings(file) == servings(clean)
  expect output(file) == plain.output(file)
}

test "a damaged file with amounts gets the plain version's complaint, or its plan" (seed: u64) {
  set_time_limit(120s)
  tidy = with_amounts(cookbook(seed, most_recipes: 4), seed)
  file = damaged(if seed % 4 == 0 { untidied(tidy, seed) } else { tidy }, seed)
  expect output(file) == plain.output(file)
}

// The budget counts work, so a quicker search can get further on it.
test "short of work, it does at least as well as the plain version" (seed: u64, scale: u8) {
  set_time_limit(120s)
  file = cookbook(seed, most_recipes: 15)
  work = 1 << (8 + scale % 16)
  before = plain_planning.plan(plain_loading.load(file), work)
  for at, menu in planning.plan(helpers.load(file), work) {
    expect menu.dishes.size <= before[at].dishes.size and menu.unfed == before[at].unfed
    expect menu.is_fewest or not before[at].is_fewest
  }
}
