// The seeds only cut off parties that a larger party contains, so the list misses none.
part of widest

spec fn FoodMasks.stored(self, id: FoodId) -> [Group] {
  if @has_place(id) { @masks[@starts[id]..@starts[id + 1]] } else { [] }
}

spec fn FoodMasks.has_place(self, id: FoodId) -> Bool {
  id + 1 < @starts.size and @starts[id] <= @starts[id + 1] <= @masks.size
}

spec fn FoodMasks.has(self, kitchen: Kitchen, id: FoodId) -> Bool {
  @has_place(id)
    and lists_food(kitchen, id, [], @stored(id))
    and id < @best.size
    and can_share(kitchen, @best[id], id)
}

spec fn FoodMasks.ends_at(self, end: Int) -> Bool {
  @best.size == end and @starts.size == end + 1 and @starts[end] == @masks.size
}

spec fn FoodMasks.extends(self, before: FoodMasks, id: FoodId, masks: [Group]) -> Bool {
  before.masks.is_prefix_of(@masks)
    and before.starts.is_prefix_of(@starts)
    and before.best.is_prefix_of(@best)
    and @has_place(id)
    and @stored(id) == masks
    and @best.get(id) == (masks.first() else 0)
}

proof fn one_more_food(
  kitchen: Kitchen,
  before: FoodMasks,
  after: FoodMasks,
  id: FoodId,
  masks: [Group],
) {
  require id < kitchen.foods.all.size,
    after.extends(before, id, masks),
    lists_food(kitchen, id, [], masks)
  claim after.has(kitchen, id)
  claim every other: FoodId {
    if before.has(kitchen, other) { after.has(kitchen, other) }
  }

  sharing_lemmas.empty_party_can_share(kitchen, id)
}

spec fn are_wider(seeds: [Group], row: Row, width: Int) -> Bool {
  every nth, seed in seeds {
    if sieve.is_among(row, nth) { seed.count_ones() > width }
  }
}

spec fn is_beaten(seeds: [Group], wider: [Row; 65], group: Group) -> Bool {
  any nth, seed in seeds {
    sieve.is_among(wider[group.count_ones()], nth) and has_all(seed, group)
  }
}

spec fn keeps_unbeaten(seeds: [Group], before: [Group], after: [Group]) -> Bool {
  (every group in after { before.has(group) }) and every party: Group {
    if is_unbeaten(seeds, party) and is_inside(before, party) { is_inside(after, party) }
  }
}

proof fn sifting_keeps_unbeaten(seeds: Seeds, before: [Group], after: [Group]) {
  require after == before.filter(group => not is_beaten(seeds.all.held, seeds.wider, group))
  claim keeps_unbeaten(seeds.all.held, before, after)

  prove every group in before {
    after.has(group) or any seed in seeds.all.held { seed != group and has_all(seed, group) }
  }
}

proof fn thinning_keeps_unbeaten(seeds: [Group], start: [Group], before: [Group], after: [Group]) {
  require keeps_unbeaten(seeds, start, before), is_thinned(before, after)
  claim keeps_unbeaten(seeds, start, after)
}

proof fn sorting_is_thinning(before: [Group], after: [Group]) {
  require antichain.have_same_groups(before, after)
  claim is_thinned(before, after)
}

spec fn foods_of(options: [Option]) -> [FoodId] { options.map(option => option.food()) }

// The masks of a slot's first `count` options, trimmed to those who are `suited`.
spec fn copies(by_food: FoodMasks, slot: [Option], suited: Group, count: Int) -> [Group] {
  if count <= 0 or count > slot.size { return [] }
  copies(by_food, slot, suited, count - 1)
    + by_food.stored(slot[count - 1].food()).map(mask => mask & suited)
}

proof fn copies_have_each_mask(by_food: FoodMasks, slot: [Option], suited: Group, count: Int) {
  require 0 <= count <= slot.size

  all = copies(by_food, slot, suited, count)
  claim every group in all { is_inside_an_option(by_food, slot, group) }
  claim every nth in 0..count {
    every mask in by_food.stored(slot[nth].food()) { all.has(mask & suited) }
  }

  if count > 0 { copies_have_each_mask(by_food, slot, suited, count - 1) }
}

spec fn is_inside_an_option(by_food: FoodMasks, slot: [Option], group: Group) -> Bool {
  any option in slot { is_inside(by_food.stored(option.food()), group) }
}

spec fn are_gathered(
  by_food: FoodMasks,
  slot: [Option],
  suited: Group,
  seeds: [Group],
  fillings: [Group],
) -> Bool {
  (every group in fillings { is_inside_an_option(by_food, slot, group) }) and every party: Group {
    if is_unbeaten(seeds, party)
        and has_all(suited, party)
        and is_inside_an_option(by_food, slot, party) {
      is_inside(fillings, party)
    }
  }
}

proof fn copies_are_gathered(
  by_food: FoodMasks,
  slot: [Option],
  suited: Group,
  seeds: [Group],
  all: [Group],
  kept: [Group],
) {
  require all == copies(by_food, slot, suited, slot.size), keeps_unbeaten(seeds, all, kept)
  claim are_gathered(by_food, slot, suited, seeds, kept)

  copies_have_each_mask(by_food, slot, suited, slot.size)
}

proof fn gathered_list_the_slot(
  kitchen: Kitchen,
  by_food: FoodMasks,
  slot: [Option],
  suited: Group,
  seeds: [Group],
  fillings: [Group],
) {
  require are_gathered(by_food, slot, suited, seeds, fillings),
    every option in slot { by_food.has(kitchen, option.food()) }
  claim lists_slot(kitchen, foods_of(slot), suited, seeds, fillings)

  prove every group in fillings {
    every option in slot {
      every mask in by_food.stored(option.food()) {
        if has_all(mask, group) { can_share(kitchen, group, option.food()) }
      }
    }
  } by {
    sharing_lemmas.fewer_can_share(kitchen, mask, group, option.food())
  }
}

spec fn products_of(mask: Group, fillings: [Group]) -> [Group] {
  if is_inside(fillings, mask) { [mask] } else { fillings.map(filling => mask & filling) }
}

proof fn one_more_mask(masks: [Group], mask: Group, fillings: [Group], before: [Group]) {
  require are_products(masks, fillings, [], before)
  claim are_products(masks + [mask], fillings, [], before + products_of(mask, fillings))

  prove are_products([mask], fillings, [], products_of(mask, fillings))
}

spec fn has_unbeaten(kitchen: Kitchen, id: FoodId, seeds: [Group], listed: [Group]) -> Bool {
  every party: Group {
    if is_unbeaten(seeds, party) and can_share(kitchen, party, id) { is_inside(listed, party) }
  }
}

spec fn lists_share(
  kitchen: Kitchen,
  recipes: [FoodId],
  seeds: [Group],
  share: Int,
  listed: [Group],
) -> Bool {
  opaque
  are_parties(kitchen, recipes, listed) and every at, id in recipes {
    if is_in_share(recipes.size, share, at) { has_unbeaten(kitchen, id, seeds, listed) }
  }
}

spec fn is_in_share(count: Int, share: Int, at: Int) -> Bool {
  share * count / share_count <= at < (share + 1) * count / share_count
}

proof fn each_is_in_a_share(count: Int, shares: Int, at: Int) {
  require 0 <= shares, 0 <= at < shares * count / share_count
  claim any share in 0..shares { is_in_share(count, share, at) }

  if shares > 0 and not is_in_share(count, shares - 1, at) {
    each_is_in_a_share(count, shares - 1, at)
  }
}

spec fn is_merged(lists: [List<Group>], merged: [Group]) -> Bool {
  (every group in merged {
    any list in lists { list.has(group) }
  })
    and every list in lists {
      every group in list { group == 0 or is_inside(merged, group) }
    }
}

proof fn shares_miss_no_party(
  kitchen: Kitchen,
  recipes: [FoodId],
  seeds: [Group],
  lists: [List<Group>],
  merged: [Group],
) {
  require lists.size == share_count, is_merged(lists, merged), are_parties(kitchen, recipes, seeds)
  require every share, listed in lists { lists_share(kitchen, recipes, seeds, share, listed) }
  claim are_parties(kitchen, recipes, merged)
    and listing_lemmas.miss_no_party(kitchen, recipes, merged)

  prove every listed in lists {
    every party: Group {
      if party != 0 and is_inside(listed, party) { is_inside(merged, party) }
    }
  }

  prove every at, id in recipes { has_unbeaten(kitchen, id, seeds, merged) } by {
    each_is_in_a_share(recipes.size, share_count, at)
  }

  prove every party: Group {
    if party != 0 and can_share_any(kitchen, party, recipes) { is_inside(merged, party) }
  } by {
    grows_until_unbeaten(kitchen, recipes, seeds, merged, party)
  }
}

proof fn grows_until_unbeaten(
  kitchen: Kitchen,
  recipes: [FoodId],
  seeds: [Group],
  listed: [Group],
  party: Group,
) {
  require are_parties(kitchen, recipes, seeds),
    every id in recipes { has_unbeaten(kitchen, id, seeds, listed) }
  require party != 0, can_share_any(kitchen, party, recipes)
  decreases u64.max_value() - party
  claim is_inside(listed, party)

  if seeds.first_where(other => other != party and has_all(other, party)) is some(seed) {
    grows_until_unbeaten(kitchen, recipes, seeds, listed, seed)
  }
}
