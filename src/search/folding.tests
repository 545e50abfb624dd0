import ../helpers { id_of, load }
import ../model { Sample }
import ./tailor { Tailor }

const nested = """
  plain: milk, basil, nut, seed
  ingredient parmesan: milk
  ingredient paste: basil, flavoring
  sauce pesto: basil, nut or seed, parmesan
  sauce dressing: pesto, paste or nothing
  household Lind
  diner Ada: allergic to milk
  diner Ben: allergic to nut
  diner Cy: dislikes seed
  """

// Returns who can share a variation of the food with the party. For no party, that's anyone it
// suits.
fn sharers_of(name: Str, party: Group) -> Group {
  loaded = load(nested)
  folded = fold(loaded)
  id = id_of(loaded, name)
  suited = folded.suited_by(loaded, id)
  if party == 0 { return suited }
  var tailor = Tailor(loaded, folded)
  tailor.find(loaded, folded, Recipes { ids: [id], suited: [suited] }, party)?.suits else 0
}

test "an allergen is seen through sauces and bought ingredients" {
  expect sharers_of("dressing", 0) == 0b110
  expect sharers_of("dressing", 0b001) == 0
}

test "undeclared contents rule out anyone with an allergy, but not with a dislike" {
  expect sharers_of("paste", 0) == 0b100
}

test "two diners who need different substitutes can't share" {
  expect sharers_of("pesto", 0b010) == 0b010
  expect sharers_of("pesto", 0b110) == 0
}

test "the masks agree with a list of every variation" (seed: u64) {
  sample = Sample(seed)
  loaded = load(sample.file())
  folded = fold(loaded)
  var tailor = Tailor(loaded, folded)
  for id, name in helpers.names_of(loaded) {
    offers = sample.suited(name)
    alone = Recipes { ids: [id], suited: [folded.suited_by(loaded, id)] }
    expect alone.suited[0] == groups.union(offers)
    expect folded.suited_unchanged(loaded, id) == offers[0]
    for party in 1..=groups.first(min(sample.diners.size, 4)) {
      expect (tailor.find(loaded, folded, alone, party) is not none)
        == offers.any(offer => offer & party == party)
    }
  }
}
