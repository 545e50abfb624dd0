// Finds a variation of a recipe that suits a whole party, without listing the variations.
import ./folding { Folded, Recipes }
import ./groups { Group }
import ./kitchen { FoodId, Kitchen, Option }

// `masks` has whom one variation of each inner food suits. A sauce is only made another way when it
// no longer suits the party, so asking about a party that grows a diner at a time costs little.
// `scratch` is the same list for `Tailor.sharers`.
pub type Tailor { masks: List<Group>, scratch: List<Group>, sauces: List<FoodId> }

// `at` is a position in a course's recipes, and `suits` is whom one variation of that recipe suits.
pub data Fit { at: Size, suits: Group }

pub fn Tailor.new(kitchen: Kitchen, folded: Folded) -> Tailor {
  Tailor {
    masks: folded.unchanged,
    scratch: folded.suited,
    sauces: kitchen.inner.filter(id => kitchen.foods.all[id].kind.is_recipe()),
  }
}

// Returns the first recipe, at or after `from`, that has a variation which suits the party.
pub fn Tailor.find(
  edit self,
  kitchen: Kitchen,
  folded: Folded,
  recipes: Recipes,
  party: Group,
  from: Size = 0,
) -> Fit? {
  for id in @sauces {
    if groups.has_all(folded.suited[id], party) & (not @suits(id, party)) {
      @masks[id] = variation(kitchen.foods.options_of(id), @masks, folded.suited[id], party)
    }
  }

  var at = from
  loop {
    at += try groups.find_superset(recipes.suited[at..], party)
    suits = variation(kitchen.foods.options_of(recipes.ids[at]), @masks, recipes.suited[at], party)
    if groups.has_all(suits, party) { return Fit { at, suits } }
    at += 1
  }
}

// After `find` for the same party, this says whether an inner food can be made to suit it.
pub inline fn Tailor.suits(self, food: FoodId, party: Group) -> Bool {
  groups.has_all(@masks[food], party)
}

// Returns the diners who could each share a variation with the party, of a recipe at or after
// `from`.
pub fn Tailor.sharers(
  edit self,
  kitchen: Kitchen,
  folded: Folded,
  recipes: Recipes,
  party: Group,
  from: Size = 0,
) -> Group {
  for id in @sauces {
    @scratch[id] = if groups.has_all(folded.suited[id], party) {
      any_variation(kitchen.foods.options_of(id), @scratch, folded.suited[id], party)
    } else {
      0
    }
  }

  var found: Group = 0, at = from
  loop {
    at += groups.find_superset(recipes.suited[at..], party) else return found
    found |= any_variation(
      kitchen.foods.options_of(recipes.ids[at]),
      @scratch,
      recipes.suited[at],
      party,
    )
    at += 1
  }
}

// Returns whom one variation suits that suits the party, or nobody if there's none.
fn variation(options: [Option], masks: [Group], suited: Group, party: Group) -> Group {
  fill_slots(options, masks, suited, party, (a, b) => max(a, b))
}

// Returns whom any of the variations that suit the party suits.
fn any_variation(options: [Option], masks: [Group], suited: Group, party: Group) -> Group {
  fill_slots(options, masks, suited, party, (a, b) => a | b)
}

inline fn fill_slots(
  options: [Option],
  masks: [Group],
  suited: Group,
  party: Group,
  combine: fn(Group, Group) -> Group,
) -> Group {
  var mask = suited, slot: Group = 0
  for option in options {
    offered = masks[option.food()]
    slot = combine(slot, offered & groups.all_if(groups.has_all(offered, party)))
    unfinished = groups.all_if(not option.is_last())
    mask &= slot | unfinished
    slot &= unfinished
  }

  mask
}
