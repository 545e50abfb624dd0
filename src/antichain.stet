// Sorts groups by width, and drops those that others contain. Both keep equals in their order,
// since that decides between plans that are equally small.
import ./budget { Budget }
import ./groups { Group }
import ./sieve { Sieve }

// Copies the groups into `sorted`, widest first.
pub simd fn sort_widest_first(unsorted: [Group], edit sorted: [Group]) {
  require sorted.size == unsorted.size

  if unsorted.size <= 32 { return sort_few(unsorted, edit sorted) }
  var starts = [0; 65], start = 0
  for group in unsorted { starts[group.count_ones()] += 1 }
  for width in reverse 0..65 { start += replace(edit starts[width], start) }
  for group in unsorted {
    sorted[starts[group.count_ones()]] = group
    starts[group.count_ones()] += 1
  }
}

// A group's place is the number of groups that go before it, and all are counted side by side.
inline fn sort_few(unsorted: [Group], edit sorted: [Group]) {
  require unsorted.size <= 32

  var keys = [i16(0); 32], places = [i16(0); 32]
  for at, group in unsorted { keys[at] = i16(32 * group.count_ones() - at) }
  for at in 0..unsorted.size {
    key = keys[at]
    for lane in 0..32 {
      places[lane] = places[lane] +% if key > keys[lane] { 1 } else { 0 }
    }
  }

  for at, group in unsorted { sorted[Int(places[at])] = group }
}

// With this few groups, comparing every pair is quicker than loading a sieve.
const few = 256

// Moves the groups that no earlier one contains to the front, and returns how many there are. After
// its first `count` items, `listed` needs 8 that may be overwritten.
pub inline fn drop_contained(edit listed: [Group], count: Int, edit budget: Budget) -> Int {
  if count > few { return drop_among_many(edit listed[..count], edit budget) }
  budget.spend(10 + count * count / 32)
  drop_among_few(edit listed, count)
}

simd fn drop_among_few(edit listed: [Group], count: Int) -> Int {
  require 0 <= count <= listed.size - 8

  listed[count..count + 8].fill(0)
  var kept = 0
  for start in 0..count by 8 {
    // A lane's `least` becomes 0 if one of the earlier groups leaves none of its diners out.
    var row = [u64(0); 8]
    for lane in 0..8 { row[lane] = listed[start + lane] }
    var least = copy row
    for earlier in listed[..kept] {
      for lane in 0..8 { least[lane] = min(least[lane], row[lane] & ~earlier) }
    }

    for earlier in 0..7 {
      others = ~listed[start + earlier]
      for lane in 0..8 {
        least[lane] = if lane > earlier {
          min(least[lane], row[lane] & others)
        } else {
          least[lane]
        }
      }
    }

    for lane in 0..8 {
      listed[kept] = listed[start + lane]
      kept += Int(least[lane] != 0)
    }
  }

  kept
}

simd fn drop_among_many(edit listed: [Group], edit budget: Budget) -> Int {
  var block = Sieve(), kept = 0, start = 0, end = listed.size
  while start < end {
    budget.spend(500 + 4 * (end - start))
    rest = min(start + sieve.capacity, end)
    block.load(listed[start..rest])
    for at in start..rest {
      group = listed[at]
      listed[kept] = group
      kept += Int(group != 0 and not block.has_superset(group, sieve.first(at - start)))
    }

    end = rest + sift(block, edit listed[rest..end])
    start = rest
  }

  kept
}

simd fn sift(block: Sieve, edit listed: [Group]) -> Int {
  var kept = 0
  for at in 0..listed.size {
    group = listed[at]
    listed[kept] = group
    kept += Int(not block.has_superset(group, sieve.all))
  }

  kept
}
