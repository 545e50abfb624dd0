// The last two levels of the search, for all of a node's branches at once.
import ./antichain
import ./groups { Group }
import ./sieve { Sieve }

// Returns each group with the diner that makes up `left` along with one other. The groups have to
// be trimmed to `left`.
pub simd fn with_partners(useful: [Group], left: Group, diner: Int) -> List<Group> {
  alone = groups.only(diner)
  var needs = groups.select(useful, group => group & alone != 0), sorted = copy needs
  for edit group in needs { group = left & ~group }
  antichain.sort_widest_first(needs, edit sorted)

  // Most branches need more than half of the diners, and few groups have that many.
  half = left.count_ones() / 2
  large = sorted.partition_point(need => need.count_ones() > half)
  var is_met = List.filled(sorted.size, false)
  mark_contained(
    sorted[..large],
    groups.select(useful, group => group.count_ones() > half),
    edit is_met[..large],
  )
  mark_contained(sorted[large..], useful, edit is_met[large..])

  var found = List<Group>()
  for at, need in sorted {
    if is_met[at] { found.push(left & ~need) }
  }

  found
}

// With fewer needs than this, looking through a block for each is quicker than loading a sieve.
const worth_a_sieve = 24

// Marks each need that one of the candidates contains. The needs are sorted widest first.
simd fn mark_contained(needs: [Group], candidates: [Group], edit is_met: [Bool]) {
  if needs.is_empty() { return }
  var loaded: Sieve? = none
  for block in candidates.chunks(sieve.capacity) {
    widest = groups.widest_within(block, u64.max_value())
    first = needs.partition_point(need => need.count_ones() > widest)
    if needs.size - first < worth_a_sieve {
      for at in first..needs.size {
        is_met[at] |= groups.find_superset(block, needs[at]) is not none
      }

      continue
    }

    if loaded is none { loaded = Sieve() }
    edit table = loaded else panic("it was just made")
    table.load(block)
    for at in first..needs.size { is_met[at] |= table.has_superset(needs[at], sieve.all) }
  }
}
