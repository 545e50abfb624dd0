import ../helpers { load }
import ../model { Sample }

fn contents(kitchen: Kitchen, party: Group) -> List<Text>? {
  folded = folding.fold(kitchen)
  dish = try cook_for(kitchen, folded, folded.recipes(kitchen, :main), party)
  dish.parts.map(part => copy kitchen.foods.name(part.food)).sorted()
}

test "it changes only what the party needs, and prefers a recipe that needs no change" {
  loaded = load("""
    plain: cheese, nut, seed, pasta, rice
    sauce pesto: nut or seed, cheese or nothing
    main bowl: pasta, pesto
    main pilaf: rice
    household Lind
    diner Ada: dislikes rice
    diner Ben: allergic to nut
    diner Cy: allergic to cheese
    diner Di: dislikes seed
    """)
  expect contents(loaded, 0b0001) == ["bowl", "cheese", "nut", "pasta", "pesto"]
  expect contents(loaded, 0b0010) == ["pilaf", "rice"]
  expect contents(loaded, 0b0011) == ["bowl", "cheese", "pasta", "pesto", "seed"]
  expect contents(loaded, 0b0111) == ["bowl", "pasta", "pesto", "seed"]
  expect contents(loaded, 0b1011) is none
}

test "a party gets an allowed variation that suits them all, whenever there is one" (seed: u64) {
  sample = Sample(seed)
  loaded = load(sample.file())
  allowed = sample.foods
    .filter(food => food.keyword == "main")
    .flat_map(food => sample.variations(food.name))
  for party in 1..=groups.first(min(sample.diners.size, 4)) {
    diners = groups.members(party).map(at => sample.diners[at])
    suitable = allowed.filter(foods => diners.all(diner => sample.suits(diner, foods)))
    if contents(loaded, party) is some(foods) {
      expect suitable.has(foods)
    } else {
      expect suitable.is_empty()
    }
  }
}
