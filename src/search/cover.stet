// A branch-and-bound search for the fewest groups that hold everyone.
import ../core/groups { Group, are_seated, has_all, is_inside }
import ./antichain
import ./budget { Budget }
import ./pairs
import ./prices { Prices, Values }
import ../proofs/cover_lemmas { can_cover, is_hopeless }

part proofs/cover

// `is_fewest` is false if a cover with fewer groups wasn't ruled out.
pub data Cover { groups: List<Group>, is_fewest: Bool }

// Looks among the candidates for a smaller cover of the diners in `known`, again and again, until
// it has shown that there's none or the budget is spent.
pub fn smallest(candidates: [Group], take known: List<Group>, take budget: Budget) -> Cover {
  claim are_seated(result.groups, groups.union(known))
  claim every group in result.groups { known.has(group) or candidates.has(group) }
  claim if result.is_fewest and groups.union(known) != 0 {
    not can_cover(candidates, groups.union(known), result.groups.size - 1)
  }

  everyone = groups.union(known)
  var best = known, search = Search { budget }
  while best.size > 1 {
    outcome = search.start(candidates, everyone, best.size - 1) catch _ {
      return Cover { groups: best, is_fewest: false }
    }

    // The search trims each group to those who were still left, so it's widened again here.
    found = outcome else break
    best = found.map(group => {
      candidates[groups.find_superset(candidates, group) else panic("it came from a candidate")]
    })

    prove every at, group in found { has_all(best[at], group) }
  }

  Cover { groups: best, is_fewest: true }
}

type Search { budget: Budget }

// How many rounds of tuning the prices get. A branch starts from its parent's, so it needs few.
const first_rounds = 300
const branch_rounds = 12

// With less room than this, trying the branches is quicker than tuning the prices.
const room_for_prices = 4

fn Search.start(edit self, candidates: [Group], everyone: Group, room: Int) -> List<Group>? {
  claim if succeeds { is_answer(candidates, everyone, room, result) }

  var useful = copy candidates
  keep_wide_enough(edit useful, everyone, room)
  var prices = Prices(useful)
  if room >= room_for_prices {
    prices.prune(edit useful, everyone, room, first_rounds, edit @budget)
  }

  spec pruned = useful
  found = @explore(useful, everyone, room, prices)
  proof answer_carries_over(candidates, pruned, everyone, room, found)
  found
}

// True if the answer is parts of candidates that hold everyone who's left, or is none and no cover
// fits the room.
spec fn is_answer(candidates: [Group], left: Group, room: Int, answer: List<Group>?) -> Bool {
  parts = answer else return not can_cover(candidates, left, room)
  parts.size <= room
    and are_seated(parts, left)
    and every part in parts { is_inside(candidates, part) }
}

// True if `after` has only parts of `before`'s groups, trimmed to those who are left, and still has
// a cover if there was one.
spec fn is_pruned(before: [Group], after: [Group], left: Group, room: Int) -> Bool {
  (every group in after { has_all(left, group) and is_inside(before, group) })
    and (not can_cover(before, left, room) or can_cover(after, left, room))
}

// Returns at most `room` parts of useful groups that hold everyone who's left, or none if there are
// no such parts.
fn Search.explore(
  edit self,
  take useful: List<Group>,
  left: Group,
  room: Int,
  inherited: Prices,
) -> List<Group>? {
  require room >= 1
  claim if succeeds { is_answer(useful, left, room, result) }

  spec given = useful
  if left == 0 { return [] }
  @budget.spend(10 + useful.size / 4)
  if groups.find_superset(useful, left) is not none { return [left] }
  if room == 1 { return none }

  @budget.spend(100 + 3 * useful.size)
  keep_wide_enough(edit useful, left, room)
  var prices = inherited
  if room >= room_for_prices {
    prices.prune(edit useful, left, room, branch_rounds, edit @budget)
  }

  spec pruned = useful
  found = @try_branches(useful, left, room, prices)
  proof answer_carries_over(given, pruned, left, room, found)
  found
}

fn Search.try_branches(
  edit self,
  take useful: List<Group>,
  left: Group,
  room: Int,
  prices: Prices,
) -> List<Group>? {
  require room >= 2
  proved require every group in useful { has_all(left, group) }
  claim if succeeds { is_answer(useful, left, room, result) }

  spec given = useful
  reached = groups.union(useful)
  proof cover_reaches_everyone(useful, left, room, reached)
  if reached != left { return none }

  // Somebody has to feed the diner with the fewest choices, so each of those is tried in turn.
  @budget.spend(useful.size * left.count_ones())
  diner = rarest_diner(useful, left)
  if room == 2 { return @best_pair(useful, left, diner, prices) }
  branches = line_up_branches(edit useful, diner, prices)
  proof cover_lemmas.easier_cover(given, useful, left, left, room, room)
  var tried = List<Group>()
  for branch in branches {
    // Only hopeless branches are dropped, so a cover is never lost.
    invariant every group in tried { is_hopeless(useful, left, room, group) }
    invariant if can_cover(given, left, room) { can_cover(useful, left, room) }

    // No cover has a branch that has failed, or a part of one, so later branches do without it.
    spec before = useful
    _ = useful.pop()
    proof without_branch(before, useful, branch, tried, left, room)
    @budget.spend(10 + tried.size / 4)
    if groups.find_superset(tried, branch) is not none { continue }
    if @explore(copy useful, left & ~branch, room - 1, prices) is some(rest) {
      proof branch_completes_answer(given, useful, left, room, rest, branch)
      return rest + [branch]
    }

    tried.push(branch)
  }

  proof cover_lemmas.someone_has(useful, left, room, diner)
  none
}

// Returns what trying the branches in turn would: the first that leaves one group's worth of
// diners.
fn Search.best_pair(
  edit self,
  useful: [Group],
  left: Group,
  diner: Int,
  prices: Prices,
) -> List<Group>? {
  proved require has_bit(left, diner), every group in useful { has_all(left, group) }
  claim if succeeds { is_answer(useful, left, 2, result) }

  proof pair_has_a_branch(useful, left, diner)
  possible = pairs.with_partners(useful, left, diner, edit @budget)
  if possible.is_empty() { return none }

  branch = first_in_turn(possible, useful, prices.values())
  [left & ~branch, branch]
}

// Branches that tie are tried in the order that they have in `useful`.
fn first_in_turn(branches: [Group], useful: [Group], values: Values) -> Group {
  claim branches.has(result)

  soonest = branches.map(group => turn_of(group, values)).min() else panic("there's a branch")
  tied = Set.of(branches.filter(group => turn_of(group, values) == soonest))
  if tied.size == 1 { return tied.keys()[0] }
  useful.first_where(group => tied.has(group)) else panic("each branch is useful")
}

// Branches are tried most valuable first.
inline fn turn_of(branch: Group, values: Values) -> Int {
  -64 * values.of(branch) - branch.count_ones()
}

// Trims the candidates to those who are left, and drops any that would leave more diners than the
// rest of the room could hold.
simd fn keep_wide_enough(edit candidates: List<Group>, left: Group, room: Int) {
  claim is_pruned(old candidates, candidates, left, room)

  spec given = candidates
  widest = groups.widest_within(candidates, left)
  needed = max(left.count_ones() - (room - 1) * widest, 1)
  candidates.truncate(trim(edit candidates, left, needed))
  proof cover_lemmas.narrow_groups_are_hopeless(given, left, room, widest)
  prove every group in given {
    cover_lemmas.is_matched(candidates, left, group) or is_hopeless(given, left, room, group)
  } by {
    prove (group & left).count_ones() >= 1 or group & left == 0
  }

  proof cover_lemmas.drop_hopeless(given, candidates, left, room)
}

spec fn is_trimmed(before: [Group], after: [Group], left: Group, needed: Int) -> Bool {
  (every group in after { has_all(left, group) and is_inside(before, group) })
    and every group in before {
      (group & left).count_ones() < needed or after.has(group & left)
    }
}

inline fn trim(edit candidates: [Group], left: Group, needed: Int) -> Size {
  claim result <= candidates.size and is_trimmed(old candidates, candidates[..result], left, needed)

  spec given = candidates
  var count = 0
  for at in 0..candidates.size {
    invariant 0 <= count <= at
      and every later in at..given.size { candidates[later] == given[later] }

    group = candidates[at] & left
    candidates[count] = group
    count += Int(group.count_ones() >= needed)
  }

  count
}

fn rarest_diner(candidates: [Group], left: Group) -> Int {
  claim has_bit(left, result)

  counts = groups.tally(candidates)
  groups.members(left).min_by(diner => counts[diner]) else panic("somebody is left")
}

// Returns the candidates that have the diner, most valuable first. They're also moved to the end of
// `candidates`, in the order that popping gives them.
fn line_up_branches(edit candidates: List<Group>, diner: Int, prices: Prices) -> List<Group> {
  claim antichain.have_same_groups(old candidates, candidates) and result.size <= candidates.size
  claim every nth, branch in result { candidates[candidates.size - 1 - nth] == branch }
  claim every at in 0..candidates.size - result.size { not has_bit(candidates[at], diner) }

  alone = groups.only(diner)
  var branches = groups.select(candidates, group => group & alone != 0)
  values = prices.values()
  branches.sort_by_int(group => turn_of(group, values))
  candidates.retain(group => group & alone == 0)
  spec others = candidates
  for branch in reverse branches { candidates.push(branch) }
  prove candidates == others + branches.reversed()
  branches
}
