import ../helpers { load, quarreling_pairs }
import ../model { Sample }

fn mains_of(kitchen: Kitchen, units: Int) -> Variations {
  list(kitchen, folding.fold(kitchen), kitchen.recipes(:main), Budget { left: units })
}

test "it finds exactly the masks that no other variation improves on" (seed: u64) {
  sample = Sample(seed)
  offers = Set.of(sample.offers("main")).keys()
  widest = offers.filter(offer => {
    offer != 0 and not offers.any(other => other != offer and other & offer == offer)
  })

  found = mains_of(load(sample.file()), 1_000_000_000)
  expect found.is_complete and found.groups.sorted() == widest.sorted()
}

test "a pass that drops a mask says so" (seed: u64, is_tight: Bool, has_chunks: Bool) {
  sample = Sample(seed)
  loaded = load(sample.file())
  offers = sample.offers("main")
  var pass = Pass { quota: if is_tight { 1 } else { 99 }, budget: Budget { left: 1_000_000_000 } }
  if has_chunks { pass.chunk_size = 1 }
  found = pass.run(loaded, folding.fold(loaded), loaded.recipes(:main))
  expect found.groups.all(group => offers.any(offer => offer & group == group))
  if found.is_complete {
    expect offers.all(offer => offer == 0 or found.groups.any(group => offer & group == offer))
  }
}

test "the quota grows until every variation is listed" {
  found = mains_of(quarreling_pairs(8), 1_000_000_000)
  expect found.is_complete and found.groups.size == 256
}

test "with too many variations to list, it keeps some for every diner" {
  found = mains_of(quarreling_pairs(32), 1_000_000)
  expect not found.is_complete
  for diner in 0..64 { expect found.groups.any(group => groups.has(group, diner)) }
  expect mains_of(quarreling_pairs(32), 0) == Variations { groups: [], is_complete: false }
}

test "whatever its budget, a pass gives up if one food's masks or all together outgrow its room" {
  loaded = quarreling_pairs(8)
  (folded, mains) = (folding.fold(loaded), loaded.recipes(:main))
  ample = Pass { quota: 999, budget: Budget { left: 1_000_000_000 } }
  var tight = Pass { ..ample, room: each(100, 400) }, roomy = Pass { ..ample, room: 600 }
  expect tight.run(loaded, folded, mains) fails Spent {}
  expect roomy.run(loaded, folded, mains).groups.size == 256
}
