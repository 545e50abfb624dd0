// The last two levels of the search, for all of a node's branches at once.
import ../core/groups { Group, has_all, is_inside }
import ./antichain
import ./budget { Budget }
import ./sieve { Sieve }

// Returns each group with the diner that makes up `left` along with one other. The groups have to
// be trimmed to `left`.
pub simd fn with_partners(
  useful: [Group],
  left: Group,
  diner: Int,
  edit budget: Budget,
) -> List<Group> {
  proved require every group in useful { has_all(left, group) }
  claim fails or every group in result { useful.has(group) and is_inside(useful, left & ~group) }
  claim fails or every group in useful {
    if has_bit(group, diner) and is_inside(useful, left & ~group) { result.has(group) }
  }

  alone = groups.only(diner)
  var needs = groups.select(useful, group => group & alone != 0), sorted = copy needs
  spec branches = needs
  for edit group in needs { group = left & ~group }
  prove every at, group in branches {
    useful.has(group) and needs[at] == left & ~group and left & ~needs[at] == group
  }

  antichain.sort_widest_first(needs, edit sorted)
  prove every group in useful {
    if has_bit(group, diner) { sorted.has(left & ~group) }
  }

  is_met = are_met(sorted, useful, left.count_ones() / 2, edit budget)

  var found = List<Group>()
  for at, need in sorted {
    invariant every done in 0..at {
      if is_met[done] { found.has(left & ~sorted[done]) }
    }

    if is_met[at] { found.push(left & ~need) }
  }

  prove every group in useful { left & ~(left & ~group) == group }
  found
}

// Most branches need more than half of the diners, and few groups have that many.
inline fn are_met(needs: [Group], useful: [Group], half: Int, edit budget: Budget) -> List<Bool> {
  proved require antichain.is_widest_first(needs)
  claim if succeeds {
    result.size == needs.size and every at, need in needs { result[at] == is_inside(useful, need) }
  }

  large = needs.partition_point(need => need.count_ones() > half)
  wide = groups.select(useful, group => group.count_ones() > half)
  prove every at in 0..large { is_inside(wide, needs[at]) == is_inside(useful, needs[at]) }

  var is_met = List.filled(needs.size, false)
  mark_contained(needs[..large], wide, edit is_met[..large], edit budget)
  mark_contained(needs[large..], useful, edit is_met[large..], edit budget)
  is_met
}

// With fewer needs than this, looking through a block for each is quicker than loading a sieve.
const worth_a_sieve = 24

// Marks each need that one of the candidates contains. The needs are sorted widest first.
simd fn mark_contained(
  needs: [Group],
  candidates: [Group],
  edit is_met: [Bool],
  edit budget: Budget,
) {
  proved require antichain.is_widest_first(needs), is_met.size == needs.size
  claim fails or every at, need in needs {
    is_met[at] == ((old is_met)[at] or is_inside(candidates, need))
  }

  if needs.is_empty() { return }
  var loaded: Sieve? = none
  var start = 0
  while start < candidates.size {
    end = min(start + sieve.capacity, candidates.size)
    looked_for = mark_in_block(needs, candidates[start..end], edit loaded, edit is_met)

    // The search has paid for a pass over the groups, which covers the first block.
    if start > 0 { budget.spend(6 * looked_for) }
    start = end
  }
}

// Returns how many of the needs were narrow enough to look for.
inline fn mark_in_block(
  needs: [Group],
  block: [Group],
  edit loaded: Sieve?,
  edit is_met: [Bool],
) -> Size {
  proved require antichain.is_widest_first(needs), is_met.size == needs.size
  claim every at, need in needs { is_met[at] == ((old is_met)[at] or is_inside(block, need)) }

  widest = groups.widest_within(block, u64.max_value())
  first = needs.partition_point(need => need.count_ones() > widest)

  if needs.size - first < worth_a_sieve {
    for at in first..needs.size {
      is_met[at] |= groups.find_superset(block, needs[at]) is not none
    }

    return needs.size - first
  }

  if loaded is none { loaded = Sieve() }
  edit table = loaded else panic("it was just made")
  table.load(block)
  for at in first..needs.size { is_met[at] |= table.has_superset(needs[at], sieve.all) }
  needs.size - first
}
