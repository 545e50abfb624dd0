// Lists, in one pass, whom each variation of a course's recipes can feed, leaving out any group
// that another contains. It gives the same list in the same order as `variations.list` does with no
// limit on its budget, or else it fails.
//
// Most variations can't be in that list, and most of those are seen early: a partly made recipe is
// dropped as soon as a wider group from any other recipe, a seed, contains its diners.
import ./antichain
import ./budget { Budget, Spent }
import ./folding { Folded, Recipes }
import ./groups { Group }
import ./jobs
import ./kitchen { FoodId, Kitchen, Option }
import ./sieve { Row, Sieve }
import ./tailor { Fit }

// The widest groups of each inner food, widest first. They're in `masks`, from `starts[id]` up to
// `starts[id + 1]`. `best` has the first of them.
pub type Stock { masks: List<Group>, starts: List<Size>, best: List<Group> }

pub fn Stock.new(kitchen: Kitchen, folded: Folded, take budget: Budget) -> Stock {
  var stock = Stock { masks: [], starts: [0], best: [] }, mixer = Mixer { budget }
  seeds = Seeds([])
  for id in kitchen.inner {
    stock.starts.grow_to(id + 1, stock.masks.size)
    stock.best.grow_to(id, 0)
    count = mixer.mix(stock, seeds, kitchen.foods.options_of(id), folded.suited[id])
    stock.masks.extend(mixer.masks[..count])
    stock.starts.push(stock.masks.size)
    stock.best.push(mixer.masks[..count].first() else 0)
  }

  stock
}

inline fn Stock.masks_of(self, food: FoodId) -> [Group] { @masks[@starts[food]..@starts[food + 1]] }

pub fn list(kitchen: Kitchen, stock: Stock, recipes: Recipes, budget: Budget) -> List<Group> {
  var mixer = Mixer { budget }
  seeds = find_seeds(kitchen, stock, recipes, edit mixer)
  count = recipes.ids.size
  shares = jobs.run(share_count, kitchen.is_large(), share => {
    var own = Mixer { budget: Budget { left: budget.left / 4 } }, found = List<Group>()
    for at in share * count / share_count..(share + 1) * count / share_count {
      own.add_recipe(kitchen, stock, recipes, seeds, at, edit found)
      if found.size > max_groups { fail Spent {} }
    }

    found
  })

  widest_of(shares, edit mixer.budget)
}

// The recipes are split into this many jobs, whatever the machine, and each has a budget of its
// own.
const share_count = 16

fn widest_of(take lists: List<List<Group>>, edit budget: Budget) -> List<Group> {
  var sorted = antichain.merge_widest_first(lists.take())
  sorted.truncate(antichain.drop_contained(edit sorted, sorted.size - antichain.spare, edit budget))
  sorted
}

// The widest groups of all come from a few recipes, and those do well when they're made greedily.
fn find_seeds(kitchen: Kitchen, stock: Stock, recipes: Recipes, edit mixer: Mixer) -> Seeds {
  var trials = greedy_trials(kitchen, stock, recipes)
  trials.sort_by_int(trial => 64 - trial.suits.count_ones())
  var found = trials.map(trial => trial.suits), seeds = Seeds(found)
  for trial in trials.first_items(min(32, recipes.ids.size / 12)) {
    mixer.add_recipe(kitchen, stock, recipes, seeds, trial.at, edit found)
  }

  seeds.load(widest_of([found], edit mixer.budget))
  seeds
}

// Makes each of the most promising recipes one way, with the option in each slot that loses fewest.
simd fn greedy_trials(kitchen: Kitchen, stock: Stock, recipes: Recipes) -> List<Fit> {
  var counts = [0; 65], narrowest = 65, promising = 0
  for suited in recipes.suited { counts[suited.count_ones()] += 1 }
  while narrowest > 1 and promising < min(sieve.capacity, recipes.ids.size / 2) {
    narrowest -= 1
    promising += counts[narrowest]
  }

  var found = List<Fit>()
  for at, suited in recipes.suited {
    if suited.count_ones() < narrowest { continue }
    var mask = suited, slot: Group = 0
    for option in kitchen.foods.options_of(recipes.ids[at]) {
      offered = mask & stock.best[option.food()]
      slot ^= (slot ^ offered) & groups.all_if(offered.count_ones() > slot.count_ones())
      unfinished = groups.all_if(not option.is_last())
      mask &= slot | unfinished
      slot &= unfinished
    }

    found.push(Fit { at, suits: mask })
  }

  found
}

// Wide groups that some variation suits. `wider[n]` says which have more than n diners. A group
// that only equals a seed is kept, since its place in the list depends on where it's found.
type Seeds { all: Sieve, wider: [Row; 65] }

fn Seeds.new(widest_first: [Group]) -> Seeds {
  var seeds = Seeds { all: Sieve(), wider: [[0; 8]; 65] }
  if not widest_first.is_empty() { seeds.load(widest_first) }
  seeds
}

fn Seeds.load(edit self, widest_first: [Group]) {
  chosen = widest_first.first_items(sieve.capacity)
  @all.load(chosen)
  for width in 0..65 {
    @wider[width] = sieve.first(chosen.partition_point(seed => seed.count_ones() > width))
  }
}

// Moves the groups that no wider seed contains to the front, and returns how many there are.
simd fn Seeds.sift(self, edit listed: [Group]) -> Int {
  var kept = 0
  for at in 0..listed.size {
    group = listed[at]
    listed[kept] = group
    kept += Int(not @all.has_superset(group, @wider[group.count_ones()]))
  }

  kept
}

// Space for multiplying out one food's slots. The lists only grow, and counts say what's in use.
type Mixer {
  budget: Budget,
  masks: List<Group> = List.filled(256, 0),
  fillings: List<Group> = List.filled(256, 0),
  products: List<Group> = List.filled(256, 0),
}

// A longer list is left to `variations.list`, which keeps its memory small.
const max_groups = 1 << 18

inline fn Mixer.add_recipe(
  edit self,
  kitchen: Kitchen,
  stock: Stock,
  recipes: Recipes,
  seeds: Seeds,
  at: Size,
  edit found: List<Group>,
) {
  count = @mix(stock, seeds, kitchen.foods.options_of(recipes.ids[at]), recipes.suited[at])
  found.extend(@masks[..count])
}

// Leaves a food's widest groups at the front of `masks`, and returns how many there are.
simd fn Mixer.mix(edit self, stock: Stock, seeds: Seeds, options: [Option], suited: Group) -> Int {
  @masks[0] = suited
  if suited == 0 or seeds.sift(edit @masks[..1]) == 0 { return 0 }

  var count = 1, start = 0, loses_nobody = false
  for at, option in options {
    loses_nobody |= groups.has_all(stock.best[option.food()], suited)
    if not option.is_last() { continue }
    if not loses_nobody {
      count = @multiply(seeds, count, @gather(stock, seeds, options[start..at + 1], suited))
      if count == 0 { break }
    }

    start = at + 1
    loses_nobody = false
  }

  count
}

// Leaves the ways to fill a slot at the front of `fillings`, and returns how many there are.
inline fn Mixer.gather(
  edit self,
  stock: Stock,
  seeds: Seeds,
  slot: [Option],
  suited: Group,
) -> Int {
  var count = 0
  for option in slot {
    masks = stock.masks_of(option.food())
    @fillings.grow_to(count + masks.size + antichain.spare, 0)
    for mask in masks {
      @fillings[count] = mask & suited
      count += 1
    }
  }

  if count <= 3 { return count }
  @budget.spend(5 * count)
  antichain.drop_contained(edit @fillings, seeds.sift(edit @fillings[..count]), edit @budget)
}

// Replaces each mask with what's left of it after each filling, and returns the new count.
inline fn Mixer.multiply(edit self, seeds: Seeds, count: Int, filling_count: Int) -> Int {
  most = count * filling_count
  if most > max_groups { fail Spent {} }
  @budget.spend(30 + 8 * most)
  @products.grow_to(most + 1, 0)

  fillings = @fillings[..filling_count]
  var made = 0
  for mask in @masks[..count] {
    var is_whole = false
    for at, filling in fillings {
      @products[made + at] = mask & filling
      is_whole |= mask & filling == mask
    }

    // If one filling loses nobody, the others add nothing.
    @products[made] |= mask & groups.all_if(is_whole)
    made += filling_count - (filling_count - 1) * Int(is_whole)
  }

  made = seeds.sift(edit @products[..made])
  @masks.grow_to(made + antichain.spare, 0)
  antichain.sort_widest_first(@products[..made], edit @masks[..made])
  antichain.drop_contained(edit @masks, made, edit @budget)
}
