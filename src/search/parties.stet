// Divides the diners into as few parties as it can, where each party can share one dish.
//
// It tries three ways, from the cheapest, and stops at one whose parties are known to be fewest:
// 1. `first_fit` fills one party at a time. That always gives a division, for the others to beat.
// 2. `search_quickly` lists whom each variation can feed in one pass, and searches that list for
//    the smallest cover. It gives up if there are too many variations.
// 3. `search_in_passes` lists as many as it can afford, and searches those.
import random
import ../core/groups { Group, are_apart, are_seated, has_all, is_inside }
import ../core/kitchen { Kitchen, nothing }
import ./budget { Budget }
import ./cover { Cover }
import ./folding { Folded, Recipes }
import ./tailor { Fit, Tailor, can_each_join }
import ./variations { Variations }
import ./widest { FoodMasks }
import ../proofs/listing_lemmas { are_parties, takes_at_least }
import ../proofs/sharing_lemmas
import ../rules/safety { can_share, can_share_any }

// True if each group can share a dish, and together they have everyone who can be fed.
pub spec fn is_division(kitchen: Kitchen, recipes: Recipes, parties: [Group]) -> Bool {
  are_parties(kitchen, recipes.ids, parties) and are_seated(parties, groups.union(recipes.suited))
}

// True if no division has fewer than `count` groups.
pub spec fn is_least(kitchen: Kitchen, recipes: Recipes, count: Int) -> Bool {
  takes_at_least(kitchen, recipes.ids, groups.union(recipes.suited), count)
}

// True if it's a division, and only says that it's the fewest if it is.
spec fn is_sound(kitchen: Kitchen, recipes: Recipes, found: Cover) -> Bool {
  is_division(kitchen, recipes, found.groups)
    and (not found.is_fewest or is_least(kitchen, recipes, found.groups.size))
}

// Each step's budget, in sixteenths of the work. The last three make up the whole. They're the
// plain version's too, so a search that's cut short does at least as well as that one. What a step
// doesn't use isn't passed on.
table Step  | sixteenths: Int {
  one_pass  | 1  // It nearly always works, so it gets a little extra time to find out.
  passes    | 8  // Listing is the slowest step, and the search needs a whole list to be sure.
  refitting | 2  // It's only a fallback, for a list that isn't whole.
  covering  | 6  // Each search for a cover gets all that the two above leave.
}

fn Step.budget(self, work: Size) -> Budget { Budget { left: work * @sixteenths / 16 } }

// If one dish could feed everyone, `first_fit` would have put them all in its first party. So once
// that has run, a division into two can't be beaten, however it was found.
fn is_too_few_to_beat(parties: [Group]) -> Bool { parties.size <= 2 }

// The groups may overlap. Together they hold everyone whom any variation suits.
pub fn divide(kitchen: Kitchen, folded: Folded, recipes: Recipes, work: Size) -> Cover {
  proved require folding.is_folded(kitchen, folded), recipes.are_right(kitchen)
  claim is_division(kitchen, recipes, result.groups)
  claim if result.is_fewest { is_least(kitchen, recipes, result.groups.size) }

  // Even if it's cut short, it ends with the best that any search found.
  claim every cover.smallest returned seen { result.groups.size <= seen.groups.size }

  feedable = groups.union(recipes.suited)
  fitted = first_fit(kitchen, folded, recipes, feedable, groups.members(feedable))
  proof listing_lemmas.takes_two(kitchen, recipes.ids, feedable)
  if is_too_few_to_beat(fitted) { return Cover { groups: fitted, is_fewest: true } }

  quick = search_quickly(kitchen, folded, recipes, fitted, work)
  if quick is some(found) and found.is_fewest { return found }

  search_in_passes(kitchen, folded, recipes, fitted, quick, work)
}

// Returns none if it can't list all the variations.
fn search_quickly(
  kitchen: Kitchen,
  folded: Folded,
  recipes: Recipes,
  fitted: [Group],
  work: Size,
) -> Cover? {
  proved require folding.is_folded(kitchen, folded), recipes.are_right(kitchen)
  proved require is_division(kitchen, recipes, fitted), is_least(kitchen, recipes, 2)
  claim if result is some(found) { is_sound(kitchen, recipes, found) }

  // The inner foods and the recipes each get this, and `widest.job_budget` is cut from it.
  brief = Step.one_pass.budget(work)
  listed = widest.list(kitchen, FoodMasks(kitchen, folded, brief), recipes, brief) catch _ {
    return none
  }

  search(kitchen, recipes, Variations { groups: listed, is_complete: true }, fitted, work)
}

// `quick` is what `search_quickly` found before it ran out of work, and is kept if it's better.
fn search_in_passes(
  kitchen: Kitchen,
  folded: Folded,
  recipes: Recipes,
  take fitted: List<Group>,
  quick: Cover?,
  work: Size,
) -> Cover {
  proved require folding.is_folded(kitchen, folded), recipes.are_right(kitchen)
  proved require is_division(kitchen, recipes, fitted), is_least(kitchen, recipes, 2)
  proved require if quick is some(earlier) { is_sound(kitchen, recipes, earlier) }
  claim is_sound(kitchen, recipes, result)

  listed = variations.list(kitchen, folded, recipes.ids, Step.passes.budget(work))

  // A whole list is the same as the one pass gave, so searching it again would find nothing new.
  if listed.is_complete and quick is some(earlier) { return earlier }

  if not listed.is_complete { refit(kitchen, folded, recipes, edit fitted, work) }
  found = search(kitchen, recipes, listed, fitted, work)
  if quick is some(earlier) and earlier.groups.size < found.groups.size { earlier } else { found }
}

// Looks for a smaller division than `fitted`, among its parties and those that are listed.
fn search(
  kitchen: Kitchen,
  recipes: Recipes,
  take listed: Variations,
  fitted: [Group],
  work: Size,
) -> Cover {
  proved require recipes.are_right(kitchen), listed.are_of(kitchen, recipes.ids)
  proved require is_division(kitchen, recipes, fitted), is_least(kitchen, recipes, 2)
  claim is_sound(kitchen, recipes, result)

  listed.groups.extend(fitted)
  found = cover.smallest(listed.groups, fitted, Step.covering.budget(work))
  proof {
    feedable = groups.union(recipes.suited)
    listing_lemmas.parties_are_feedable(kitchen, recipes, fitted)
    prove groups.union(fitted) == feedable
    listing_lemmas.nobody_takes_none(kitchen, recipes.ids)
    if listed.is_complete and found.is_fewest {
      listing_lemmas.takes_a_cover(kitchen, recipes.ids, listed.groups, feedable, found.groups.size)
    }
  }

  // A partial list may lack the very groups that a smaller cover needs.
  is_fewest = is_too_few_to_beat(found.groups) or (found.is_fewest and listed.is_complete)
  Cover { groups: found.groups, is_fewest }
}

// Fills one party at a time, with each diner in `order` who still fits. It never has to list the
// variations. Some variation has to suit each of the diners, and `order` has to list them all.
fn first_fit(
  kitchen: Kitchen,
  folded: Folded,
  recipes: Recipes,
  diners: Group,
  order: [Int],
) -> List<Group> {
  proved require folding.is_folded(kitchen, folded), recipes.are_right(kitchen)
  claim are_parties(kitchen, recipes.ids, result) and are_seated(result, diners)
  claim if diners == 0 { result.size == 0 }
  claim if can_all_join(kitchen, recipes, diners, order) { result.size <= 1 }

  var parties = List<Group>(), left = diners, tailor = Tailor(kitchen, folded)
  while left != 0 {
    invariant are_parties(kitchen, recipes.ids, parties) and are_seated(parties, diners & ~left)
    invariant if parties.size == 0 { left == diners } else { diners != 0 }
    invariant if can_all_join(kitchen, recipes, diners, order) {
      parties.size == 0 or (parties.size == 1 and left == 0)
    }

    party = fill_party(kitchen, folded, recipes, edit tailor, left, order)
    parties.push(party)
    left &= ~party
  }

  parties
}

spec fn can_all_join(kitchen: Kitchen, recipes: Recipes, diners: Group, order: [Int]) -> Bool {
  can_share_any(kitchen, diners, recipes.ids) and every diner in 0..64 {
    if has_bit(diners, diner) { order.has(diner) }
  }
}

fn fill_party(
  kitchen: Kitchen,
  folded: Folded,
  recipes: Recipes,
  edit tailor: Tailor,
  left: Group,
  order: [Int],
) -> Group {
  proved require folding.is_folded(kitchen, folded),
    recipes.are_right(kitchen),
    tailor.is_for(kitchen)
  claim tailor.is_for(kitchen) and (result == 0 or can_share_any(kitchen, result, recipes.ids))
  claim if can_all_join(kitchen, recipes, left, order) { has_all(result, left) }

  // At first nearly anyone fits, and it's enough to find one variation that has them. Once someone
  // doesn't, it's quicker to rule out all such diners together. The recipes before the last one
  // that was found can't fit a larger party.
  var party: Group = 0, can_join = left, fit = Fit { at: 0, suits: 0 }, is_tight = false
  for at, diner in order {
    invariant tailor.is_for(kitchen) and has_all(left, party) and has_all(left, can_join)
    invariant party == 0 or can_share_any(kitchen, party, recipes.ids)
    invariant fit.suits == 0 or can_share_any(kitchen, fit.suits, recipes.ids)
    invariant if is_tight { can_each_join(kitchen, recipes.ids, party, can_join) }
    invariant if not is_tight {
      can_join == left and has_all(fit.suits, party) and every done in order[..at] {
        if has_bit(left, done) { has_bit(party, done) }
      }
    }

    invariant every nth, id in recipes.ids {
      if can_share(kitchen, left, id) { not is_tight and fit.at <= nth }
    }

    if not groups.has(can_join, diner) { continue }
    larger = party | groups.only(diner)
    prove larger == groups.joined(party, diner) and has_all(left, larger)
    prove every id in recipes.ids {
      if can_share(kitchen, left, id) { can_share(kitchen, larger, id) }
    } by {
      sharing_lemmas.fewer_can_share(kitchen, left, larger, id)
    }

    if is_tight or groups.has(fit.suits, diner) {
      party = larger
    } else if tailor.find(kitchen, folded, recipes, larger, from: fit.at) is some(found) {
      (party, fit) = (larger, found)
    } else {
      is_tight = true
    }

    proof sharing_lemmas.fewer_can_share_any(kitchen, fit.suits, party, recipes.ids)
    if is_tight {
      can_join &= tailor.sharers(kitchen, folded, recipes, party, from: fit.at)
    }
  }

  proof groups.has_each(party, left)
  party
}

// Shuffles the parties and fits their diners again, which finds groups that a partial list of
// variations lacks. While each old party stays together in the order, there are never more parties.
fn refit(
  kitchen: Kitchen,
  folded: Folded,
  recipes: Recipes,
  edit parties: List<Group>,
  work: Size,
) {
  proved require folding.is_folded(kitchen, folded), recipes.are_right(kitchen)
  proved require is_division(kitchen, recipes, parties)
  claim is_division(kitchen, recipes, parties)

  cost = fold_cost(kitchen)
  feedable = groups.union(recipes.suited)
  var rng = random.new(0), budget = Step.refitting.budget(work)
  while not is_too_few_to_beat(parties) {
    rng.shuffle(edit parties)
    order = parties.flat_map(party => groups.members(party))
    budget.spend(order.size * (200 + cost)) catch _ { return }
    parties = first_fit(kitchen, folded, recipes, feedable, order)
  }
}

// What the budget is charged for a pass over the foods.
fn fold_cost(kitchen: Kitchen) -> Int {
  var cost = 4 * (kitchen.foods.all.size - 1)
  for page in kitchen.foods.pages {
    cost += page.options.sum(option => 2 * Int(option.is_last()) + Int(option.food() != nothing))
  }

  cost
}

// Keeps each diner in just one of the groups that they're in. A household goes into as few as a
// greedy choice finds, since each is another container. `current` has a part of each group, and in
// a tie the diners stay where that has them.
pub fn separate(overlapping: [Group], current: [Group], households: [Group]) -> List<Group> {
  proved require are_apart(households)
  claim result.size <= overlapping.size and are_apart(result)
  claim every party in result { party != 0 and is_inside(overlapping, party) }
  claim are_seated(result, groups.union(households) & groups.union(overlapping))

  var parties = List<Group>.filled(overlapping.size, 0)
  seated = groups.union(overlapping)
  spec var placed: Group = 0
  for at, household in households {
    invariant is_split(overlapping, parties, placed)
    invariant every diner in 0..64 {
      has_bit(placed, diner)
        == (has_bit(seated, diner) and any done in 0..at { has_bit(households[done], diner) })
    }

    place(household & seated, overlapping, current, edit parties, proof_only(placed))
    spec placed |= household & seated
  }

  parties.filter(party => party != 0)
}

// True if the parties are parts of the groups, and have each diner who's been placed just once.
spec fn is_split(overlapping: [Group], parties: [Group], placed: Group) -> Bool {
  parties.size == overlapping.size
    and are_apart(parties)
    and are_seated(parties, placed)
    and every at, party in parties { has_all(overlapping[at] & placed, party) }
}

fn place(
  members: Group,
  overlapping: [Group],
  current: [Group],
  edit parties: [Group],
  placed: ProofOnly<Group>,
) {
  proved require is_split(overlapping, parties, placed), members & placed == 0
  claim is_split(overlapping, parties, placed | members)

  var left = members
  while left != 0 {
    invariant has_all(members, left) and is_split(overlapping, parties, placed | (members & ~left))

    left_out = List.filled_by(overlapping.size, at => {
      ((left & ~overlapping[at]).count_ones(), (left & ~current[at]).count_ones())
    })

    best = left_out.find_min_by(counts => counts) else panic("someone is left, so there's a group")
    spec before = parties
    parties[best] |= left & overlapping[best]
    proof more_are_placed(
      overlapping,
      before,
      parties,
      placed | (members & ~left),
      best,
      left & overlapping[best],
    )
    prove placed | (members & ~left) | (left & overlapping[best])
      == placed | (members & ~(left & ~overlapping[best]))
    left &= ~overlapping[best]
  }
}

proof fn more_are_placed(
  overlapping: [Group],
  before: [Group],
  after: [Group],
  placed: Group,
  at: Size,
  more: Group,
) {
  require is_split(overlapping, before, placed),
    at < overlapping.size,
    has_all(overlapping[at] & ~placed, more)
  require after == before.with_item_at(at, before[at] | more)
  claim is_split(overlapping, after, placed | more)
}
