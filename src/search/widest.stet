// Lists, in one pass, whom each variation of a course's recipes can feed, leaving out any group
// that another contains. It gives the same list in the same order as `variations.list` does with no
// limit on its budget, or else it fails.
//
// Most variations can't be in that list, and most of those are seen early: a partly made recipe is
// dropped as soon as a wider group from any other recipe, a seed, contains its diners.
import ../core/groups { Group, has_all, is_inside, is_thinned }
import ../core/kitchen { FoodId, Kitchen, Option }
import ./antichain
import ./budget { Budget, Spent, max_held_masks }
import ./folding { Folded, Recipes, are_eaters, is_folded }
import ./jobs
import ./sieve { Row, Sieve }
import ./tailor { Fit }
import ../proofs/listing_lemmas {
  are_parties, are_products, is_unbeaten, lists_food, lists_slot, lists_slots,
}
import ../proofs/sharing_lemmas { can_fill, can_fill_all }
import ../proofs/slot_lemmas { ended_slots, open_slot }
import ../rules/safety { can_share, can_share_any }

part proofs/widest

// The widest groups of each inner food, widest first. They're in `masks`, from `starts[id]` up to
// `starts[id + 1]`. `best` has the first of them.
pub type FoodMasks { masks: List<Group>, starts: List<Size>, best: List<Group> }

// True if the masks are right for each inner food before `end`.
pub spec fn FoodMasks.is_ready_for(self, kitchen: Kitchen, end: Int) -> Bool {
  every id in kitchen.inner {
    if id < end { @has(kitchen, id) }
  }
}

pub fn FoodMasks.new(
  kitchen: Kitchen,
  folded: Folded,
  take budget: Budget,
  room: Size = max_held_masks,
) -> FoodMasks {
  proved require is_folded(kitchen, folded)
  claim if succeeds { result.is_ready_for(kitchen, kitchen.foods.all.size) }

  var by_food = FoodMasks { masks: [], starts: [0], best: [] }, multiplier = Multiplier { budget }
  seeds = Seeds([])
  for id in kitchen.inner {
    count = multiplier.multiply_out(kitchen, by_food, seeds, id, folded.suited[id])
    if by_food.masks.size + count > room { fail Spent {} }
    spec before = by_food
    by_food.add(id, multiplier.masks[..count])
    proof one_more_food(kitchen, before, by_food, id, multiplier.masks[..count])
  }

  by_food
}

fn FoodMasks.add(edit self, id: FoodId, masks: [Group]) {
  proved require @best.size <= id, @ends_at(@best.size)
  claim @ends_at(id + 1) and @extends(old self, id, masks)

  @starts.grow_to(id + 1, @masks.size)
  @best.grow_to(id, 0)
  @masks.extend(masks)
  @starts.push(@masks.size)
  @best.push(masks.first() else 0)
}

inline fn FoodMasks.masks_of(self, food: FoodId) -> [Group] {
  claim result == @stored(food)

  @masks[@starts[food]..@starts[food + 1]]
}

pub fn list(kitchen: Kitchen, by_food: FoodMasks, recipes: Recipes, budget: Budget) -> List<Group> {
  proved require by_food.is_ready_for(kitchen, kitchen.foods.all.size), recipes.are_right(kitchen)
  claim if succeeds {
    are_parties(kitchen, recipes.ids, result)
      and listing_lemmas.miss_no_party(kitchen, recipes.ids, result)
  }

  var multiplier = Multiplier { budget }
  seeds = find_seeds(kitchen, by_food, recipes, edit multiplier)
  shares = list_shares(kitchen, by_food, recipes, seeds, job_budget(budget))
  spec lists = shares
  found = widest_of(shares, edit multiplier.budget)
  proof shares_miss_no_party(kitchen, recipes.ids, seeds.all.held, lists, found)
  found
}

fn list_shares(
  kitchen: Kitchen,
  by_food: FoodMasks,
  recipes: Recipes,
  seeds: Seeds,
  budget: Budget,
) -> List<List<Group>> {
  proved require by_food.is_ready_for(kitchen, kitchen.foods.all.size), recipes.are_right(kitchen)
  claim if succeeds {
    result.size == share_count and every share, listed in result {
      lists_share(kitchen, recipes.ids, seeds.all.held, share, listed)
    }
  }

  jobs.run(
    share_count,
    kitchen.is_large(),
    share => list_share(kitchen, by_food, recipes, seeds, share, budget),
  )
}

fn list_share(
  kitchen: Kitchen,
  by_food: FoodMasks,
  recipes: Recipes,
  seeds: Seeds,
  share: Int,
  take budget: Budget,
) -> List<Group> {
  require 0 <= share < share_count
  proved require by_food.is_ready_for(kitchen, kitchen.foods.all.size), recipes.are_right(kitchen)
  claim if succeeds {
    lists_share(kitchen, recipes.ids, seeds.all.held, share, result)
  }

  var multiplier = Multiplier { budget }, found = List<Group>()
  start = share * recipes.ids.size / share_count
  for at in start..(share + 1) * recipes.ids.size / share_count {
    invariant every done in start..at {
      has_unbeaten(kitchen, recipes.ids[done], seeds.all.held, found)
    }

    multiplier.add_recipe(kitchen, by_food, recipes, seeds, at, edit found)
    if found.size > max_groups { fail Spent {} }
  }

  found
}

// The recipes are split into this many jobs, whatever the machine, and each has a budget of its
// own.
const share_count = 16

// Some recipes have far more variations than others, and the whole pass fails if one job runs out.
// So each may use four times an even share.
fn job_budget(whole: Budget) -> Budget { Budget { left: 4 * whole.left / share_count } }

fn widest_of(take lists: List<List<Group>>, edit budget: Budget) -> List<Group> {
  claim if succeeds { is_merged(lists, result) }

  var sorted = antichain.merge_widest_first(lists.take())
  sorted.truncate(antichain.drop_contained(edit sorted, sorted.size - antichain.spare, edit budget))
  sorted
}

// The widest groups of all come from a few recipes, and those do well when they're made greedily.
fn find_seeds(
  kitchen: Kitchen,
  by_food: FoodMasks,
  recipes: Recipes,
  edit multiplier: Multiplier,
) -> Seeds {
  proved require by_food.is_ready_for(kitchen, kitchen.foods.all.size), recipes.are_right(kitchen)
  claim if succeeds { are_parties(kitchen, recipes.ids, result.all.held) }

  var trials = greedy_trials(kitchen, by_food, recipes)
  trials.sort_by_int(trial => 64 - trial.suits.count_ones())
  var found = trials.map(trial => trial.suits), seeds = Seeds(found)
  for trial in trials.first_items(min(32, recipes.ids.size / 12)) {
    multiplier.add_recipe(kitchen, by_food, recipes, seeds, trial.at, edit found)
  }

  seeds.load(widest_of([found], edit multiplier.budget))
  seeds
}

// Makes each of the most promising recipes one way, with the option in each slot that loses fewest.
simd fn greedy_trials(kitchen: Kitchen, by_food: FoodMasks, recipes: Recipes) -> List<Fit> {
  proved require by_food.is_ready_for(kitchen, kitchen.foods.all.size), recipes.are_right(kitchen)
  claim every trial in result {
    trial.suits == 0 or can_share_any(kitchen, trial.suits, recipes.ids)
  }

  var counts = [0; 65], narrowest = 65, promising = 0
  for suited in recipes.suited { counts[suited.count_ones()] += 1 }
  while narrowest > 1 and promising < min(sieve.capacity, recipes.ids.size / 2) {
    narrowest -= 1
    promising += counts[narrowest]
  }

  var found = List<Fit>()
  for at, suited in recipes.suited {
    if suited.count_ones() < narrowest { continue }
    suits = made_greedily(kitchen.foods.options_of(recipes.ids[at]), by_food.best, suited)
    proof if suits != 0 {
      sharing_lemmas.eaters_accept(kitchen, suits, recipes.ids[at], suited)
      sharing_lemmas.shares_by_masks(kitchen, by_food.best, suits, recipes.ids[at])
    }

    found.push(Fit { at, suits })
  }

  found
}

inline fn made_greedily(options: [Option], best: [Group], suited: Group) -> Group {
  claim has_all(suited, result)
    and (result == 0 or can_fill_all(best, slot_lemmas.slots_in(options), result))

  var mask = suited, slot: Group = 0
  for at, option in options {
    invariant has_all(suited, mask)
    invariant mask == 0 or can_fill_all(best, ended_slots(options, at), mask)
    invariant slot == 0 or can_fill(best, open_slot(options, at), slot)

    offered = mask & best[option.food()]
    spec was_mask = mask
    slot = wider_of(slot, offered)
    prove slot == 0 or can_fill(best, open_slot(options, at) + [option.food()], slot)
    unfinished = groups.all_if(not option.is_last())
    mask &= slot | unfinished
    proof sharing_lemmas.fewer_can_fill(best, ended_slots(options, at), was_mask, mask)
    proof sharing_lemmas.fewer_can_fill(
      best,
      [open_slot(options, at) + [option.food()]],
      slot,
      mask,
    )
    slot &= unfinished
  }

  mask
}

// Returns the first if they're as wide, and has no branch.
inline fn wider_of(a: Group, b: Group) -> Group {
  claim result == a or result == b by { cases b.count_ones() > a.count_ones() }

  a ^ ((a ^ b) & groups.all_if(b.count_ones() > a.count_ones()))
}

// Wide groups that some variation suits. `wider[n]` says which have more than n diners. A group
// that only equals a seed is kept, since its place in the list depends on where it's found.
type Seeds { all: Sieve, wider: [Row; 65] }
  claim every width in 0..65 { are_wider(@all.held, @wider[width], width) }

fn Seeds.new(widest_first: [Group]) -> Seeds {
  claim every seed in result.all.held { widest_first.has(seed) }

  var seeds = Seeds { all: Sieve(), wider: [[0; 8]; 65] }
  if not widest_first.is_empty() { seeds.load(widest_first) }
  seeds
}

fn Seeds.load(edit self, widest_first: [Group]) {
  claim every seed in @all.held { widest_first.has(seed) }

  chosen = widest_first.first_items(sieve.capacity)
  @all.load(chosen)
  var count = 0
  for width in reverse 0..65 {
    invariant 0 <= count <= chosen.size
      and every nth in 0..count { chosen[nth].count_ones() > width }
    invariant every done in width..65 { are_wider(chosen, @wider[done], done) }

    count += chosen[count..].find_where(seed => seed.count_ones() <= width)
      else (chosen.size - count)
    @wider[width] = sieve.first(count)
  }
}

// Moves the groups that no wider seed contains to the front, and returns how many there are.
simd fn Seeds.sift(self, edit listed: [Group]) -> Int {
  claim 0 <= result <= listed.size and keeps_unbeaten(@all.held, old listed, listed[..result])

  spec given = listed
  var kept = 0
  for at in 0..listed.size {
    invariant 0 <= kept <= at and every later in at..given.size { listed[later] == given[later] }

    group = listed[at]
    listed[kept] = group
    kept += Int(not @all.has_superset(group, @wider[group.count_ones()]))
  }

  proof sifting_keeps_unbeaten(self, given, listed[..kept])
  kept
}

// Space for multiplying out one food's slots. The lists only grow, and counts say what's in use.
type Multiplier {
  budget: Budget,
  masks: List<Group> = List.filled(256, 0),
  fillings: List<Group> = List.filled(256, 0),
  products: List<Group> = List.filled(256, 0),
}

// A longer list is left to `variations.list`, which keeps its memory small.
const max_groups = 1 << 18

inline fn Multiplier.add_recipe(
  edit self,
  kitchen: Kitchen,
  by_food: FoodMasks,
  recipes: Recipes,
  seeds: Seeds,
  at: Size,
  edit found: List<Group>,
) {
  proved require by_food.is_ready_for(kitchen, kitchen.foods.all.size), recipes.are_right(kitchen)
  proved require are_parties(kitchen, recipes.ids, found)
  claim are_parties(kitchen, recipes.ids, found) and (old found).is_prefix_of(found)
  claim if succeeds {
    has_unbeaten(kitchen, recipes.ids[at], seeds.all.held, found)
  }

  count = @multiply_out(kitchen, by_food, seeds, recipes.ids[at], recipes.suited[at])
  found.extend(@masks[..count])
}

// Leaves a food's widest groups at the front of `masks`, and returns how many there are.
simd fn Multiplier.multiply_out(
  edit self,
  kitchen: Kitchen,
  by_food: FoodMasks,
  seeds: Seeds,
  id: FoodId,
  suited: Group,
) -> Int {
  spec held = seeds.all.held
  proved require by_food.is_ready_for(kitchen, id), are_eaters(kitchen, id, suited)
  claim if succeeds {
    0 <= result <= @masks.size and lists_food(kitchen, id, held, @masks[..result])
  }

  options = kitchen.foods.options_of(id)
  @masks[0] = suited
  if suited == 0 or seeds.sift(edit @masks[..1]) == 0 {
    proof listing_lemmas.slots_make_the_food(kitchen, id, [], suited, held, [])
    return 0
  }

  var count = 1, start = 0, loses_nobody = false
  for at, option in options {
    invariant not loses_nobody or can_share_any(kitchen, suited, open_slot(options, at))
    invariant 0 <= count <= @masks.size
      and lists_slots(kitchen, ended_slots(options, at), suited, held, @masks[..count])

    spec slots = ended_slots(options, at)
    spec slot = open_slot(options, at) + [option.food()]
    spec masks = @masks[..count]
    prove slot == foods_of(options[start..at + 1]) and by_food.has(kitchen, option.food())
    proof sharing_lemmas.fewer_can_share(
      kitchen,
      by_food.best[option.food()],
      suited,
      option.food(),
    )
    loses_nobody |= groups.has_all(by_food.best[option.food()], suited)
    if not option.is_last() { continue }
    if not loses_nobody {
      filling_count = @gather(by_food, seeds, options[start..at + 1], suited)
      spec fillings = @fillings[..filling_count]
      proof gathered_list_the_slot(kitchen, by_food, options[start..at + 1], suited, held, fillings)
      count = @multiply(seeds, count, filling_count)
      proof listing_lemmas.products_fill_a_slot(
        kitchen,
        slots,
        slot,
        suited,
        held,
        masks,
        fillings,
        @masks[..count],
      )
      if count == 0 {
        proof slot_lemmas.slots_only_grow(options, at + 1, options.size)
        proof listing_lemmas.slots_make_the_food(
          kitchen,
          id,
          slots + [slot],
          suited,
          held,
          @masks[..count],
        )
        return 0
      }
    }

    proof if loses_nobody {
      listing_lemmas.slot_loses_nobody(kitchen, slots, slot, suited, held, masks)
    }

    start = at + 1
    loses_nobody = false
  }

  proof listing_lemmas.slots_make_the_food(
    kitchen,
    id,
    kitchen.foods.choices(id),
    suited,
    held,
    @masks[..count],
  )
  count
}

// Leaves the ways to fill a slot at the front of `fillings`, and returns how many there are.
inline fn Multiplier.gather(
  edit self,
  by_food: FoodMasks,
  seeds: Seeds,
  slot: [Option],
  suited: Group,
) -> Int {
  claim @masks == old @masks
  claim if succeeds {
    0 <= result <= @fillings.size
      and are_gathered(by_food, slot, suited, seeds.all.held, @fillings[..result])
  }

  count = copy_fillings(by_food, slot, suited, edit @fillings)
  spec all = @fillings[..count]
  proof copies_are_gathered(by_food, slot, suited, seeds.all.held, all, all)
  if count <= 3 { return count }
  @budget.spend(5 * count)
  sifted_count = seeds.sift(edit @fillings[..count])
  spec sifted = @fillings[..sifted_count]
  kept = antichain.drop_contained(edit @fillings, sifted_count, edit @budget)
  proof thinning_keeps_unbeaten(seeds.all.held, all, sifted, @fillings[..kept])
  kept
}

inline fn copy_fillings(
  by_food: FoodMasks,
  slot: [Option],
  suited: Group,
  edit fillings: List<Group>,
) -> Int {
  claim if succeeds {
    0 <= result <= fillings.size and fillings[..result] == copies(by_food, slot, suited, slot.size)
  }

  var count = 0
  for nth, option in slot {
    invariant 0 <= count <= fillings.size
      and fillings[..count] == copies(by_food, slot, suited, nth)

    masks = by_food.masks_of(option.food())
    if count + masks.size > max_groups { fail Spent {} }
    fillings.grow_to(count + masks.size + antichain.spare, 0)
    for at, mask in masks {
      invariant fillings[..count]
        == copies(by_food, slot, suited, nth) + masks[..at].map(other => other & suited)

      fillings[count] = mask & suited
      count += 1
    }
  }

  count
}

// Replaces each mask with what's left of it after each filling, and returns the new count.
inline fn Multiplier.multiply(edit self, seeds: Seeds, count: Int, filling_count: Int) -> Int {
  claim if succeeds {
    0 <= result <= @masks.size
      and are_products(
        (old @masks)[..count],
        (old @fillings)[..filling_count],
        seeds.all.held,
        @masks[..result],
      )
  }

  most = count * filling_count
  if most > max_groups { fail Spent {} }
  @budget.spend(30 + 8 * most)
  @products.grow_to(most + 1, 0)

  var made = write_products(@masks[..count], @fillings[..filling_count], edit @products)
  spec products = @products[..made]
  made = seeds.sift(edit @products[..made])
  @masks.grow_to(made + antichain.spare, 0)
  antichain.sort_widest_first(@products[..made], edit @masks[..made])
  spec sorted = @masks[..made]
  kept = antichain.drop_contained(edit @masks, made, edit @budget)
  proof sorting_is_thinning(@products[..made], sorted)
  proof thinning_keeps_unbeaten(seeds.all.held, products, sorted, @masks[..kept])
  kept
}

inline fn write_products(masks: [Group], fillings: [Group], edit products: [Group]) -> Int {
  claim 0 <= result <= products.size and are_products(masks, fillings, [], products[..result])

  var made = 0
  for nth, mask in masks {
    invariant 0 <= made <= products.size
      and are_products(masks[..nth], fillings, [], products[..made])

    spec before = products[..made]
    var is_whole = false
    for at, filling in fillings {
      invariant made + at <= products.size and products[..made] == before
      invariant every done in 0..at { products[made + done] == mask & fillings[done] }
      invariant is_whole == is_inside(fillings[..at], mask)

      products[made + at] = mask & filling
      is_whole |= mask & filling == mask
    }

    // If one filling loses nobody, the others add nothing.
    products[made] |= mask & groups.all_if(is_whole)
    made += fillings.size - (fillings.size - 1) * Int(is_whole)
    prove products[..made] == before + products_of(mask, fillings) by { cases is_whole }
    proof one_more_mask(masks[..nth], mask, fillings, before)
    prove masks[..nth + 1] == masks[..nth] + [mask]
  }

  made
}
