// Sorts groups by width, and drops those that others contain. Both keep equals in their order,
// since that decides between plans that are equally small.
import parallel
import ./budget { Budget }
import ./groups { Group }
import ./sieve { Sieve }

// Copies the groups into `sorted`, widest first.
pub simd fn sort_widest_first(unsorted: [Group], edit sorted: [Group]) {
  require sorted.size == unsorted.size

  if unsorted.size <= 32 { return sort_few(unsorted, edit sorted) }
  var starts = [0; 65]
  count_widths(unsorted, edit starts)
  to_starts(edit starts)
  place_by_width(unsorted, edit starts, edit sorted)
}

// Sorts the lists' groups as if they were one list, and leaves room for `drop_contained` after
// them.
pub simd fn merge_widest_first(lists: [List<Group>]) -> List<Group> {
  var starts = [0; 65], sorted = List<Group>.filled(lists.sum(list => list.size) + spare, 0)
  for list in lists { count_widths(list, edit starts) }
  to_starts(edit starts)
  for list in lists { place_by_width(list, edit starts, edit sorted) }
  sorted
}

inline fn count_widths(unsorted: [Group], edit counts: [Int; 65]) {
  for group in unsorted { counts[group.count_ones()] += 1 }
}

inline fn to_starts(edit counts: [Int; 65]) {
  var start = 0
  for width in reverse 0..65 { start += replace(edit counts[width], start) }
}

inline fn place_by_width(unsorted: [Group], edit starts: [Int; 65], edit sorted: [Group]) {
  for group in unsorted {
    at = starts[group.count_ones()]
    starts[group.count_ones()] = at + 1
    sorted[at] = group
  }
}

// A group's place is the number of groups that go before it, and all are counted side by side.
inline fn sort_few(unsorted: [Group], edit sorted: [Group]) {
  require unsorted.size <= 32

  var keys = [i16(0); 32], places = [i16(0); 32]
  for at, group in unsorted { keys[at] = i16(32 * group.count_ones() - at) }
  for at in 0..unsorted.size {
    key = keys[at]
    for lane in 0..32 {
      places[lane] = places[lane] +% if key > keys[lane] { 1 } else { 0 }
    }
  }

  for at, group in unsorted { sorted[Int(places[at])] = group }
}

// How many items `drop_contained` may overwrite after those that it's given.
pub const spare = 8

// With this few groups, comparing every pair is quicker than loading a sieve.
const few = 256

// Of the first `count` groups, moves those that no earlier one contains to the front, and returns
// how many there are.
pub inline fn drop_contained(edit listed: [Group], count: Int, edit budget: Budget) -> Int {
  if count <= few {
    budget.spend(10 + count * count / 32)
    return drop_among_few(edit listed, count)
  }

  budget.spend(count * (10 + count / 512))
  drop_among_many(edit listed[..count])
}

simd fn drop_among_few(edit listed: [Group], count: Int) -> Int {
  require 0 <= count <= listed.size - spare

  listed[count..count + spare].fill(0)
  var kept = 0
  for start in 0..count by 8 {
    // A lane's `least` becomes 0 if one of the earlier groups leaves none of its diners out.
    var row = [u64(0); 8]
    for lane in 0..8 { row[lane] = listed[start + lane] }
    var least = copy row
    for earlier in listed[..kept] {
      for lane in 0..8 { least[lane] = min(least[lane], row[lane] & ~earlier) }
    }

    for earlier in 0..7 {
      others = ~listed[start + earlier]
      for lane in 0..8 {
        least[lane] = if lane > earlier {
          min(least[lane], row[lane] & others)
        } else {
          least[lane]
        }
      }
    }

    for lane in 0..8 {
      listed[kept] = listed[start + lane]
      kept += Int(least[lane] != 0)
    }
  }

  kept
}

// Only a group that has a diner can contain another that does. So the groups are split into classes
// by the first rare diner that they have, and a class is only compared with that diner's groups.
fn drop_among_many(edit listed: [Group]) -> Int {
  if listed.size < 3000 {
    kept = uncontained(listed, 0)
    listed[..kept.size].copy_from(kept)
    return kept.size
  }

  rare = rarest_diners(listed, min(9 + listed.size / 4000, 20))
  classes = [no_diner] + groups.members(rare)
  found = parallel.map(classes, class => uncontained_in_class(listed, rare, class))

  var class_at = [0; 65], next = [0; 65], kept = 0
  for at, class in classes { class_at[class] = at }
  for at in 0..listed.size {
    group = listed[at]
    class = (group & rare).trailing_zeros()
    is_kept = Int(found[class_at[class]].get(next[class]) == group)
    listed[kept] = group
    kept += is_kept
    next[class] += is_kept
  }

  kept
}

// The class of the groups that have no rare diner.
const no_diner = 64

fn rarest_diners(listed: [Group], count: Int) -> Group {
  counts = groups.tally(listed)
  diners = groups.members(groups.union(listed)).sorted_by(diner => counts[diner])
  groups.union(diners.first_items(count).map(diner => groups.only(diner)))
}

// A group that may still be kept, and its position among those that it's compared with.
type Contender { group: Group, at: Size }

simd fn uncontained_in_class(listed: [Group], rare: Group, class: Int) -> List<Group> {
  if class == no_diner { return uncontained(listed, rare) }
  diner = groups.only(class)
  uncontained(groups.select(listed, group => group & diner != 0), rare & (diner - 1))
}

// Returns the groups that aren't empty, have none of `excluded`, and are in no earlier one.
simd fn uncontained(listed: [Group], excluded: Group) -> List<Group> {
  var contenders = List<Contender>(), kept = List<Group>(), block = Sieve(), next = 0
  most = listed.count(group => group & excluded == 0)
  contenders.reserve_exact(most)
  kept.reserve_exact(most)
  groups.each_where(
    listed,
    group => (group & excluded == 0) & (group != 0),
    at => { contenders.push(Contender { group: listed[at], at }) },
  )

  for start in 0..listed.size by sieve.capacity {
    if next == contenders.size { break }
    end = min(start + sieve.capacity, listed.size)
    block.load(listed[start..end])
    while contenders.get(next) is some(inside) and inside.at < end {
      if not block.has_superset(inside.group, sieve.first(inside.at - start)) {
        kept.push(inside.group)
      }

      next += 1
    }

    left = sift(block, edit contenders[next..])
    contenders.truncate(next + left)
  }

  kept
}

simd fn sift(block: Sieve, edit contenders: [Contender]) -> Int {
  var kept = 0
  for at in 0..contenders.size {
    contender = contenders[at]
    contenders[kept] = contender
    kept += Int(not block.has_superset(contender.group, sieve.all))
  }

  kept
}
