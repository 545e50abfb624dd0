// Finds a variation of a recipe that suits a whole party, without listing the variations.
import ./folding { Folded, Recipes }
import ./groups { Group }
import ./kitchen { FoodId, Kitchen }

// `masks` has whom one variation of each inner food suits. A sauce is only made another way when it
// no longer suits the party, so asking about a party that grows a diner at a time costs little.
pub type Tailor { masks: List<Group>, sauces: List<FoodId> }

// `at` is a position in a course's recipes, and `suits` is whom one variation of that recipe suits.
pub data Fit { at: Size, suits: Group }

pub fn Tailor.new(kitchen: Kitchen, folded: Folded) -> Tailor {
  Tailor {
    masks: folded.unchanged,
    sauces: kitchen.inner.filter(id => kitchen.foods.all[id].kind.is_recipe()),
  }
}

// Returns the first recipe, at or after `from`, that has a variation which suits the party.
pub fn Tailor.find(
  edit self,
  kitchen: Kitchen,
  folded: Folded,
  recipes: Recipes,
  party: Group,
  from: Size = 0,
) -> Fit? {
  for id in @sauces {
    if groups.has_all(folded.suited[id], party) & (not @suits(id, party)) {
      @masks[id] = @variation(kitchen, id, folded.suited[id], party)
    }
  }

  var at = from
  loop {
    at += try groups.find_superset(recipes.suited[at..], party)
    suits = @variation(kitchen, recipes.ids[at], recipes.suited[at], party)
    if groups.has_all(suits, party) { return Fit { at, suits } }
    at += 1
  }
}

// After `find` for the same party, this says whether an inner food can be made to suit it.
pub inline fn Tailor.suits(self, food: FoodId, party: Group) -> Bool {
  groups.has_all(@masks[food], party)
}

// Returns whom some variation suits that suits the party, or nobody if there's none.
fn Tailor.variation(self, kitchen: Kitchen, food: FoodId, suited: Group, party: Group) -> Group {
  var mask = suited, slot: Group = 0
  for option in kitchen.foods.options_of(food) {
    offered = @masks[option.food()]
    slot = max(slot, offered & groups.all_if(groups.has_all(offered, party)))
    unfinished = groups.all_if(not option.is_last())
    mask &= slot | unfinished
    slot &= unfinished
  }

  mask
}
