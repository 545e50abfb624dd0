import random
import ../helpers { load }
import ../model { Sample }

test "it finds the first recipe that suits a party, whatever it was asked before" (seed: u64) {
  sample = Sample(seed)
  loaded = load(sample.file())
  folded = folding.fold(loaded)
  recipes = folded.recipes(loaded, :main)
  offers = recipes.ids.map(id => sample.suited(loaded.foods.name(id)))
  var tailor = Tailor(loaded, folded), rng = random.new(seed)
  for _ in 0..20 {
    party = u64(1 + rng.below(Int(groups.first(sample.diners.size))))
    fit = tailor.find(loaded, folded, recipes, party)
    expect fit?.at == offers.find_where(masks => masks.any(mask => mask & party == party))
    expect tailor.sharers(loaded, folded, recipes, party)
      == groups.union(offers.flatten().filter(mask => mask & party == party))
    if fit is some(found) {
      expect groups.has_all(found.suits, party) and offers[found.at].has(found.suits)
    }
  }
}
