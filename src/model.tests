// A slow and obvious model of the spec, and small random kitchens to try it on. It works on names,
// lists every variation in full, and calls nothing in the program.
import random { Rng }

// A slot lists names, and may end with "nothing".
pub data SampleFood { keyword: Text, name: Text, slots: List<List<Text>> }
pub data SampleDiner { household: Text, name: Text, allergies: List<Text>, dislikes: List<Text> }
pub data Sample { foods: List<SampleFood>, diners: List<SampleDiner> }

const plain_names: List<Text> = ["egg", "milk", "nut", "soy", "kale", "rice", "fish"]

pub fn Sample.new(seed: u64) -> Sample {
  var rng = random.new(seed), names = copy plain_names
  var foods = plain_names.map(name => SampleFood { keyword: "plain", name, slots: [] })
  for (keyword, most) in [("ingredient", 3), ("sauce", 2), ("main", 4), ("side", 3)] {
    for n in 0..=rng.below(most) {
      slots = random_slots(edit rng, keyword, names)
      foods.push(SampleFood { keyword, name: "{keyword}{n}", slots })
      if keyword is "ingredient" | "sauce" { names.push("{keyword}{n}") }
    }
  }

  household_size = 1 + rng.below(4)
  diners = List.filled_by(1 + rng.below(7), n => SampleDiner {
    household: "home{n / household_size}",
    name: "diner{n}",
    allergies: List.filled_by(rng.below(2), _ => pick(edit rng, names)),
    dislikes: List.filled_by(rng.below(3), _ => pick(edit rng, names)),
  })

  rng.shuffle(edit foods)
  Sample { foods, diners }
}

// Returns a sample whose diners have more restrictions, some of them on dishes.
pub fn picky_sample(seed: u64) -> Sample {
  var sample = Sample(seed), rng = random.new(seed)
  foods = sample.foods.map(food => food.name)
  for edit diner in sample.diners {
    for _ in 0..rng.below(3) { diner.allergies.push(foods[rng.below(foods.size)]) }
    for _ in 0..rng.below(6) { diner.dislikes.push(foods[rng.below(foods.size)]) }
  }

  sample
}

fn pick(edit rng: Rng, names: [Text]) -> Text { names[rng.below(names.size)] }

fn random_slots(edit rng: Rng, keyword: Str, names: [Text]) -> List<List<Text>> {
  is_bought = keyword == "ingredient"
  List.filled_by(if is_bought { rng.below(3) } else { 1 + rng.below(3) }, at => {
    var slot = List.filled_by(if is_bought { 1 } else { 1 + rng.below(3) }, _ => {
      if rng.below(15) == 0 { "mystery" } else { pick(edit rng, names) }
    })

    if not is_bought and at > 0 and rng.below(5) == 0 { slot.push("nothing") }
    slot
  })
}

// Writes the kitchen file.
pub fn Sample.file(self) -> Text {
  var text = "", household = ""
  for food in @foods {
    if food.keyword == "plain" {
      text.add("plain: {food.name}\n")
    } else {
      text.add(
        "{food.keyword} {food.name}: {food.slots.map(slot => slot.join(" or ")).join(", ")}\n"
      )
    }
  }

  for diner in @diners {
    if diner.household != household { text.add("household {diner.household}\n") }
    household = diner.household
    clauses = diner.allergies.map(name => "allergic to {name}")
      + diner.dislikes.map(name => "dislikes {name}")
    diet = if clauses.is_empty() { "eats anything" } else { clauses.join("; ") }
    text.add("diner {diner.name}: {diet}\n")
  }

  text
}

pub fn Sample.slots(self, name: Str) -> List<List<Text>> {
  food = @foods.first_where(food => food.name == name) else return []
  food.slots
}

// Returns each way to make a food, as the sorted names of everything that's then in it.
pub fn Sample.variations(self, name: Str) -> List<List<Text>> {
  if name == "nothing" { return [[]] }
  var ways: List<List<Text>> = [[name]]
  for slot in @slots(name) {
    fillings = slot.flat_map(option => @variations(option))
    var next = Set<List<Text>>()
    for way in ways {
      for filling in fillings { next.add(Set.of(way + filling).keys().sorted()) }
    }

    ways = next.keys()
  }

  ways
}

// Returns all that's in any variation of a food, but the food itself.
pub fn Sample.made_of(self, name: Str) -> List<Text> {
  @variations(name).flatten().filter(other => other != name)
}

pub fn Sample.suits(self, diner: SampleDiner, contents: [Text]) -> Bool {
  contents.all(name => {
    is_declared = plain_names.has(name) or not @slots(name).is_empty()
    not diner.allergies.has(name)
      and not diner.dislikes.has(name)
      and (is_declared or diner.allergies.is_empty())
  })
}

// Returns, for each variation of a food, the diners whom it suits, with bit n for the nth.
pub fn Sample.suited(self, name: Str) -> List<u64> {
  @variations(name).map(contents => {
    var suited: u64 = 0
    for at, diner in @diners {
      if @suits(diner, contents) { suited += u64(2).pow(at) }
    }

    suited
  })
}

// Returns the diners whom each variation of each of a course's recipes suits.
pub fn Sample.offers(self, course: Str) -> List<u64> {
  @foods.filter(food => food.keyword == course).flat_map(food => @suited(food.name))
}

// Returns how few of the offers hold everyone who's in any, by trying every combination.
pub fn fewest(offers: [u64]) -> Int {
  var everyone: u64 = 0, reached = Set<u64>.of([0]), count = 0
  for offer in offers { everyone |= offer }
  while not reached.has(everyone) {
    reached = Set.of(reached.keys().flat_map(fed => offers.map(offer => fed | offer)))
    count += 1
  }

  count
}
