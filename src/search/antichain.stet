// Sorts groups by width, and drops those that others contain. Both keep equals in their order,
// since that decides between plans that are equally small.
import parallel
import ../core/groups { Group, has_all, is_inside, is_thinned }
import ./budget { Budget }
import ./sieve { Sieve }

part proofs/dropping, proofs/sorting

pub spec fn have_same_groups(a: [Group], b: [Group]) -> Bool {
  (every group in a { b.has(group) }) and every group in b { a.has(group) }
}

pub spec fn is_widest_first(listed: [Group]) -> Bool {
  every later in 0..listed.size {
    every earlier in 0..later { listed[earlier].count_ones() >= listed[later].count_ones() }
  }
}

// Copies the groups into `sorted`, widest first.
pub simd fn sort_widest_first(unsorted: [Group], edit sorted: [Group]) {
  require sorted.size == unsorted.size
  claim have_same_groups(unsorted, sorted) and is_widest_first(sorted)

  if unsorted.size <= 32 {
    sort_few(unsorted, edit sorted)
  } else {
    var starts = [0; 65]
    count_widths(unsorted, edit starts, proof_only([]))
    to_starts(edit starts, proof_only(unsorted))
    place_by_width(unsorted, edit starts, edit sorted, proof_only([]), proof_only(unsorted))
  }

  proof placed_is_sorted(unsorted, sorted)
}

// Sorts the lists' groups as if they were one list, and leaves room for `drop_contained` after
// them.
pub simd fn merge_widest_first(lists: [List<Group>]) -> List<Group> {
  claim result.size >= spare
  claim every group in result[..result.size - spare] {
    any list in lists { list.has(group) }
  }

  claim every list in lists {
    every group in list { result[..result.size - spare].has(group) }
  }

  spec whole = end_to_end(lists, lists.size)
  var starts = [0; 65], sorted = List<Group>.filled(lists.sum(list => list.size) + spare, 0)
  proof end_to_end_has_all(lists, lists.size)
  for at, list in lists {
    count_widths(list, edit starts, proof_only(end_to_end(lists, at)))
  }

  to_starts(edit starts, proof_only(whole))
  for at, list in lists {
    proof end_to_end_grows(lists, at + 1, lists.size)
    place_by_width(
      list,
      edit starts,
      edit sorted,
      proof_only(end_to_end(lists, at)),
      proof_only(whole),
    )
  }

  proof placed_is_sorted(whole, sorted)
  sorted
}

// `earlier` is the groups that have been counted already.
inline fn count_widths(unsorted: [Group], edit counts: [Int; 65], earlier: ProofOnly<List<Group>>) {
  proved require are_counted(counts, earlier)
  claim are_counted(counts, earlier + unsorted)

  for at, group in unsorted {
    invariant are_counted(counts, earlier + unsorted[..at])

    counts[group.count_ones()] += 1
  }
}

inline fn to_starts(edit counts: [Int; 65], whole: ProofOnly<List<Group>>) {
  proved require are_counted(counts, whole)
  claim every width in 0..65 { counts[width] == wider_than(whole, width) }

  var start = 0
  for width in reverse 0..65 {
    invariant start == wider_than(whole, width - 1)

    start += replace(edit counts[width], start)
  }
}

inline fn place_by_width(
  unsorted: [Group],
  edit starts: [Int; 65],
  edit sorted: [Group],
  earlier: ProofOnly<List<Group>>,
  whole: ProofOnly<List<Group>>,
) {
  proved require (earlier + unsorted).is_prefix_of(whole),
    is_placing(whole, earlier, starts, sorted)
  claim is_placing(whole, earlier + unsorted, starts, sorted)

  for nth, group in unsorted {
    invariant is_placing(whole, whole[..earlier.size + nth], starts, sorted)

    at = starts[group.count_ones()]
    proof next_place(whole, earlier.size + nth)
    starts[group.count_ones()] = at + 1
    sorted[at] = group
  }
}

// A group's place is the number of groups that go before it, and all are counted side by side.
inline fn sort_few(unsorted: [Group], edit sorted: [Group]) {
  require unsorted.size <= 32
  claim are_placed(unsorted, unsorted.size, sorted)

  places = places_of_few(unsorted)
  for at, group in unsorted {
    proof next_place(unsorted, at)
    sorted[Int(places[at])] = group
  }
}

inline fn places_of_few(unsorted: [Group]) -> [i16; 32] {
  require unsorted.size <= 32
  claim every at in 0..unsorted.size { result[at] == place_of(unsorted, at) }

  var keys = [i16(0); 32], places = [i16(0); 32]
  for at, group in unsorted { keys[at] = i16(32 * group.count_ones() - at) }
  for at in 0..unsorted.size {
    invariant every lane in 0..unsorted.size { places[lane] == ahead_of(unsorted, lane, at) }

    key = keys[at]
    for lane in 0..32 {
      places[lane] = places[lane] +% if key > keys[lane] { 1 } else { 0 }
    }
  }

  prove every at in 0..unsorted.size { places[at] == place_of(unsorted, at) } by {
    all_ahead(unsorted, at)
  }

  places
}

// How many items `drop_contained` may overwrite after those that it's given.
pub const spare = 8

// With this few groups, comparing every pair is quicker than loading a sieve.
const few = 256

// Of the first `count` groups, moves those that no earlier one contains to the front, and returns
// how many there are.
pub inline fn drop_contained(edit listed: [Group], count: Int, edit budget: Budget) -> Int {
  claim if succeeds {
    0 <= result <= count <= listed.size and is_thinned((old listed)[..count], listed[..result])
  }

  if count <= few {
    budget.spend(10 + count * count / 32)
    return drop_among_few(edit listed, count)
  }

  budget.spend(count * (10 + count / 512))
  drop_among_many(edit listed[..count])
}

simd fn drop_among_few(edit listed: [Group], count: Int) -> Int {
  require 0 <= count <= listed.size - spare
  claim 0 <= result <= count and is_thinned((old listed)[..count], listed[..result])

  listed[count..count + spare].fill(0)
  spec padded = listed
  var kept = 0, start = 0
  while start < count {
    invariant start < count + spare and is_compacted(padded, count, listed, start, kept)

    least = fewest_left_out(listed, kept, start)
    prove every lane in 0..8 { (least[lane] != 0) == is_first(padded, start + lane) } by {
      kept_stand_for_earlier(padded, count, listed, start, kept, lane)
    }

    for lane in 0..8 {
      invariant is_compacted(padded, count, listed, start + lane, kept)

      listed[kept] = listed[start + lane]
      kept += Int(least[lane] != 0)
    }

    start += 8
  }

  proof firsts_are_thinned(padded[..start])
  kept
}

// For each of 8 groups, returns 0 if a kept or an earlier one leaves none of its diners out.
inline fn fewest_left_out(listed: [Group], kept: Int, start: Int) -> [u64; 8] {
  require 0 <= kept <= listed.size, 0 <= start <= listed.size - 8
  claim every lane in 0..8 {
    (result[lane] == 0) == is_dropped(listed, start + lane, kept, start, start + lane)
  }

  var row = [u64(0); 8]
  for lane in 0..8 { row[lane] = listed[start + lane] }
  var least = copy row
  for at, earlier in listed[..kept] {
    invariant every lane in 0..8 {
      (least[lane] == 0) == is_dropped(listed, start + lane, at, start, start)
    }

    spec before = least
    for lane in 0..8 { least[lane] = min(least[lane], row[lane] & ~earlier) }
    prove every lane in 0..8 {
      (least[lane] == 0) == (before[lane] == 0 or has_all(earlier, listed[start + lane]))
    }
  }

  for earlier in 0..7 {
    invariant every lane in 0..8 {
      (least[lane] == 0)
        == is_dropped(listed, start + lane, kept, start, start + min(lane, earlier))
    }

    others = ~listed[start + earlier]
    for lane in 0..8 {
      least[lane] = if lane > earlier { min(least[lane], row[lane] & others) } else { least[lane] }
    }
  }

  least
}

// Only a group that has a diner can contain another that does. So the groups are split into classes
// by the first rare diner that they have, and a class is only compared with that diner's groups.
fn drop_among_many(edit listed: [Group]) -> Int {
  claim 0 <= result <= listed.size and is_thinned(old listed, listed[..result])

  proof firsts_are_thinned(listed)
  if listed.size < 3000 {
    kept = uncontained(listed, 0)
    listed[..kept.size].copy_from(kept)
    return kept.size
  }

  rare = rarest_diners(listed, min(9 + listed.size / 4000, 20))
  classes = [no_diner] + groups.members(rare)
  found = parallel.map(classes, class => uncontained_in_class(listed, rare, class))

  var class_at = [0; 65]
  for at, class in classes {
    invariant every done in classes[..at] {
      0 <= done < 65 and 0 <= class_at[done] < at and classes[class_at[done]] == done
    }

    class_at[class] = at
  }

  prove every class in 0..65 {
    if is_class(rare, class) { classes.has(class) }
  }

  interleave(edit listed, rare, found, class_at)
}

// Moves the groups that were found to the front, in the order that they have in the list.
inline fn interleave(
  edit listed: [Group],
  rare: Group,
  found: [List<Group>],
  class_at: [Int; 65],
) -> Int {
  proved require every class in 0..65 {
    if is_class(rare, class) {
      0 <= class_at[class] < found.size
        and found[class_at[class]] == firsts_in_class(listed, rare, class)
    }
  }

  claim 0 <= result <= listed.size and listed[..result] == firsts(old listed, 0, 0)

  spec whole = listed
  var next = [0; 65], kept = 0
  for at in 0..listed.size {
    invariant is_compacted(whole, whole.size, listed, at, kept)
    invariant every class in 0..65 {
      if is_class(rare, class) {
        next[class] == firsts_in_class(whole[..at], rare, class).size
      }
    }

    group = listed[at]
    class = (group & rare).trailing_zeros()
    proof next_in_class(whole, at, rare, class)
    is_kept = Int(found[class_at[class]].get(next[class]) == group)
    listed[kept] = group
    kept += is_kept
    next[class] += is_kept
  }

  kept
}

// The class of the groups that have no rare diner.
const no_diner = 64

fn rarest_diners(listed: [Group], count: Int) -> Group {
  counts = groups.tally(listed)
  diners = groups.members(groups.union(listed)).sorted_by(diner => counts[diner])
  groups.union(diners.first_items(count).map(diner => groups.only(diner)))
}

// A group that may still be kept, and its position among those that it's compared with.
type Contender { group: Group, at: Size }

simd fn uncontained_in_class(listed: [Group], rare: Group, class: Int) -> List<Group> {
  claim result == firsts_in_class(listed, rare, class)

  if class == no_diner { return uncontained(listed, rare) }
  diner = groups.only(class)
  proof others_contain_none(listed, diner, rare & (diner - 1))
  uncontained(groups.select(listed, group => group & diner != 0), rare & (diner - 1))
}

// Returns the groups that aren't empty, have none of `excluded`, and are in no earlier one.
simd fn uncontained(listed: [Group], excluded: Group) -> List<Group> {
  claim result == firsts(listed, 0, excluded)

  var contenders = groups.collect_where(
    listed,
    group => (group & excluded == 0) & (group != 0),
    at => Contender { group: listed[at], at },
  )

  var kept = List<Group>(), block = Sieve(), next = 0, start = 0
  kept.reserve_exact(contenders.size)
  while next < contenders.size {
    invariant 0 <= start <= listed.size and kept == firsts(listed[..start], 0, excluded)
    invariant 0 <= next <= contenders.size
      and are_contenders(listed, excluded, start, start, contenders[next..])

    end = min(start + sieve.capacity, listed.size)
    block.load(listed[start..end])
    spec var done = start
    while contenders.get(next) is some(inside) and inside.at < end {
      invariant start <= done <= end and kept == firsts(listed[..done], 0, excluded)
      invariant 0 <= next <= contenders.size
        and are_contenders(listed, excluded, start, done, contenders[next..])

      proof next_contender(listed, excluded, start, done, contenders[next..])
      is_contained = block.has_superset(inside.group, sieve.first(inside.at - start))
      prove is_contained == is_inside(listed[start..inside.at], inside.group)
      if not is_contained { kept.push(inside.group) }
      spec done = inside.at + 1
      next += 1
    }

    proof no_contenders_before(listed, excluded, start, done, end, contenders[next..])
    spec waiting = contenders[next..]
    left = sift(block, edit contenders[next..])
    contenders.truncate(next + left)
    proof sifted_are_contenders(listed, excluded, start, end, waiting, contenders[next..])
    start = end
  }

  proof no_contenders_before(listed, excluded, start, start, listed.size, contenders[next..])
  kept
}

simd fn sift(block: Sieve, edit contenders: [Contender]) -> Int {
  proved require are_rising(contenders)
  claim 0 <= result <= contenders.size
    and are_sifted(old contenders, contenders[..result], block.held)

  spec whole = contenders
  var kept = 0
  for at in 0..contenders.size {
    invariant 0 <= kept <= at
      and every later in at..whole.size { contenders[later] == whole[later] }

    contender = contenders[at]
    contenders[kept] = contender
    kept += Int(not block.has_superset(contender.group, sieve.all))
  }

  kept
}
