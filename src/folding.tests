import ./helpers { id_of, kitchen_of }
import ./model { Sample }

const nested = """
  plain: milk, basil, nut, seed
  ingredient parmesan: milk
  ingredient paste: basil, flavoring
  sauce pesto: basil, nut or seed, parmesan
  sauce dressing: pesto, paste or nothing
  household Lind
  diner Ada: allergic to milk
  diner Ben: allergic to nut
  diner Cy: dislikes seed
  """

fn sharers_of(name: Str, party: Group) -> Group {
  loaded = kitchen_of(nested)
  sharers(loaded, refusers(loaded), party)[id_of(loaded, name)]
}

test "an allergen is seen through sauces and bought ingredients" {
  expect sharers_of("dressing", 0) == 0b110
  expect sharers_of("dressing", 0b001) == 0
}

test "undeclared contents rule out anyone with an allergy, but not with a dislike" {
  expect sharers_of("paste", 0) == 0b100
}

test "two diners who need different substitutes can't share" {
  expect sharers_of("pesto", 0b010) == 0b010
  expect sharers_of("pesto", 0b110) == 0
}

test "the masks agree with a list of every variation" (seed: u64) {
  sample = Sample(seed)
  loaded = kitchen_of(sample.file())
  refused = refusers(loaded)
  suited = helpers.names_of(loaded).map(name => sample.suited(name))
  for party in 0..=groups.first(min(sample.diners.size, 4)) {
    for id, mask in sharers(loaded, refused, party) {
      var expected: Group = 0
      for group in suited[id] {
        if group & party == party { expected |= group }
      }

      expect mask == expected
    }
  }
}
