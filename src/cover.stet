// A branch-and-bound search for the fewest groups that hold everyone.
import ./budget { Budget }
import ./groups { Group }
import ./pairs
import ./prices { Prices, Values }

// `is_fewest` is false if a cover with fewer groups wasn't ruled out.
pub data Cover { groups: List<Group>, is_fewest: Bool }

// Looks among the candidates for a smaller cover of the diners in `known`, again and again, until
// it has shown that there's none or the budget is spent.
pub fn smallest(candidates: [Group], take known: List<Group>, take budget: Budget) -> Cover {
  everyone = groups.union(known)
  var best = known, search = Search { budget }
  while best.size > 1 {
    outcome = search.start(candidates, everyone, best.size - 1) catch _ {
      return Cover { groups: best, is_fewest: false }
    }

    // The search trims each group to those who were still left, so it's widened again here.
    found = outcome else break
    best = found.map(group => {
      candidates[groups.find_superset(candidates, group) else panic("it came from a candidate")]
    })
  }

  Cover { groups: best, is_fewest: true }
}

type Search { budget: Budget }

// How many rounds of tuning the prices get. A branch starts from its parent's, so it needs few.
const first_rounds = 300
const branch_rounds = 12

// With less room than this, trying the branches is quicker than tuning the prices.
const room_for_prices = 4

fn Search.start(edit self, candidates: [Group], everyone: Group, room: Int) -> List<Group>? {
  var useful = copy candidates
  keep_wide_enough(edit useful, everyone, room)
  var prices = Prices(useful)
  if room >= room_for_prices {
    prices.prune(edit useful, everyone, room, first_rounds, edit @budget)
  }

  @explore(useful, everyone, room, prices)
}

// Returns at most `room` parts of useful groups that hold everyone who's left, or none if there are
// no such parts.
fn Search.explore(
  edit self,
  take useful: List<Group>,
  left: Group,
  room: Int,
  inherited: Prices,
) -> List<Group>? {
  require room >= 1

  if left == 0 { return [] }
  @budget.spend(10 + useful.size / 4)
  if groups.find_superset(useful, left) is not none { return [left] }
  if room == 1 { return none }

  @budget.spend(100 + 3 * useful.size)
  keep_wide_enough(edit useful, left, room)
  var prices = inherited
  if room >= room_for_prices {
    prices.prune(edit useful, left, room, branch_rounds, edit @budget)
  }

  if groups.union(useful) != left { return none }

  // Somebody has to feed the diner with the fewest choices, so each of those is tried in turn.
  @budget.spend(useful.size * left.count_ones())
  diner = rarest_diner(useful, left)
  if room == 2 { return best_pair(useful, left, diner, prices) }
  branches = line_up_branches(edit useful, diner, prices)
  var tried = List<Group>()
  for branch in branches {
    // No cover has a branch that has failed, or a part of one, so later branches do without it.
    _ = useful.pop()
    @budget.spend(10 + tried.size / 4)
    if groups.find_superset(tried, branch) is not none { continue }
    if @explore(copy useful, left & ~branch, room - 1, prices) is some(rest) {
      return rest + [branch]
    }

    tried.push(branch)
  }

  none
}

// Returns what trying the branches in turn would: the first that leaves one group's worth of
// diners.
fn best_pair(useful: [Group], left: Group, diner: Int, prices: Prices) -> List<Group>? {
  possible = pairs.with_partners(useful, left, diner)
  if possible.is_empty() { return none }

  values = prices.values()
  soonest = try possible.map(group => turn_of(group, values)).min()
  tied = Set.of(possible.filter(group => turn_of(group, values) == soonest))
  branch = if tied.size == 1 {
    tied.keys()[0]
  } else {
    try useful.first_where(group => tied.has(group))
  }

  [left & ~branch, branch]
}

// Branches are tried most valuable first.
inline fn turn_of(branch: Group, values: Values) -> Int {
  -64 * values.of(branch) - branch.count_ones()
}

// Trims the candidates to those who are left, and drops any that would leave more diners than the
// rest of the room could hold.
simd fn keep_wide_enough(edit candidates: List<Group>, left: Group, room: Int) {
  needed = max(left.count_ones() - (room - 1) * groups.widest_within(candidates, left), 1)
  candidates.truncate(trim(edit candidates, left, needed))
}

inline fn trim(edit candidates: [Group], left: Group, needed: Int) -> Size {
  var count = 0
  for at in 0..candidates.size {
    group = candidates[at] & left
    candidates[count] = group
    count += Int(group.count_ones() >= needed)
  }

  count
}

fn rarest_diner(candidates: [Group], left: Group) -> Int {
  counts = groups.tally(candidates)
  groups.members(left).min_by(diner => counts[diner]) else panic("somebody is left")
}

// Returns the candidates that have the diner, most valuable first. They're also moved to the end of
// `candidates`, in the order that popping gives them.
fn line_up_branches(edit candidates: List<Group>, diner: Int, prices: Prices) -> List<Group> {
  alone = groups.only(diner)
  var branches = groups.select(candidates, group => group & alone != 0)
  values = prices.values()
  branches.sort_by_int(group => turn_of(group, values))
  candidates.retain(group => group & alone == 0)
  for branch in reverse branches { candidates.push(branch) }
  branches
}
