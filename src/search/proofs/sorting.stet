// Both sorts put each group at the same place, and those places sort the list.
part of antichain

spec fn width_of(group: Group) -> Int { group.count_ones() }

spec fn wider_than(listed: [Group], width: Int) -> Int {
  listed.count(group => width_of(group) > width)
}

spec fn as_wide_as(listed: [Group], width: Int) -> Int {
  listed.count(group => width_of(group) == width)
}

spec fn place_of(listed: [Group], at: Int) -> Int {
  opaque

  require 0 <= at < listed.size

  wider_than(listed, width_of(listed[at])) + as_wide_as(listed[..at], width_of(listed[at]))
}

spec fn are_counted(counts: [Int; 65], listed: [Group]) -> Bool {
  every width in 0..65 { counts[width] == as_wide_as(listed, width) }
}

spec fn are_placed(listed: [Group], count: Int, sorted: [Group]) -> Bool {
  count <= listed.size and every at in 0..count {
    0 <= place_of(listed, at) < sorted.size and sorted[place_of(listed, at)] == listed[at]
  }
}

spec fn is_placing(whole: [Group], done: [Group], starts: [Int; 65], sorted: [Group]) -> Bool {
  are_placed(whole, done.size, sorted) and every width in 0..65 {
    starts[width] == wider_than(whole, width) + as_wide_as(done, width)
  }
}

proof fn one_width_less(listed: [Group], width: Int) {
  claim wider_than(listed, width - 1) == wider_than(listed, width) + as_wide_as(listed, width)
}

proof fn places_keep_order(listed: [Group], a: Int, b: Int) {
  require 0 <= a < listed.size, 0 <= b < listed.size
  claim 0 <= place_of(listed, a) < listed.size
  claim if goes_before(listed, a, b) { place_of(listed, a) < place_of(listed, b) }

  unfold place_of(listed, b)
  width = width_of(listed[a])
  one_width_less(listed, width)
  prove as_wide_as(listed[..a], width) < as_wide_as(listed, width)
  prove if a < b {
    as_wide_as(listed[..a], width) < as_wide_as(listed[..b], width)
  }
}

spec fn goes_before(listed: [Group], a: Int, b: Int) -> Bool {
  require 0 <= a < listed.size, 0 <= b < listed.size

  width_of(listed[a]) > width_of(listed[b])
    or (width_of(listed[a]) == width_of(listed[b]) and a < b)
}

proof fn next_place(listed: [Group], at: Int) {
  require 0 <= at < listed.size

  own = width_of(listed[at])
  claim place_of(listed, at) == wider_than(listed, own) + as_wide_as(listed[..at], own)
  claim every width in 0..65 {
    as_wide_as(listed[..at + 1], width) == as_wide_as(listed[..at], width) + Int(width == own)
  }

  claim every earlier in 0..at { place_of(listed, earlier) != place_of(listed, at) } by {
    places_keep_order(listed, earlier, at)
    places_keep_order(listed, at, earlier)
  }
}

proof fn placed_is_sorted(listed: [Group], sorted: [Group]) {
  require sorted.size >= listed.size, are_placed(listed, listed.size, sorted)
  claim have_same_groups(listed, sorted[..listed.size]) and is_widest_first(sorted[..listed.size])

  prove every a in 0..listed.size {
    every b in 0..listed.size {
      place_of(listed, a) < listed.size
        and (not goes_before(listed, a, b) or place_of(listed, a) < place_of(listed, b))
    }
  } by {
    places_keep_order(listed, a, b)
  }

  places = range_list(0, listed.size).map(at => place_of(listed, at))
  pigeonhole_in_range(places, place => place, 0, listed.size)
  prove every place in 0..listed.size {
    any at in 0..listed.size {
      place_of(listed, at) == place and sorted[place] == listed[at]
    }
  }
}

// How many of the first `count` groups go before the one at `at`.
spec fn ahead_of(listed: [Group], at: Int, count: Int) -> Int {
  require 0 <= at < listed.size, 0 <= count <= listed.size
  claim 0 <= result <= count

  if count == 0 {
    0
  } else {
    ahead_of(listed, at, count - 1) + Int(goes_before(listed, count - 1, at))
  }
}

proof fn some_ahead(listed: [Group], at: Int, count: Int) {
  require 0 <= at < listed.size, 0 <= count <= listed.size

  width = width_of(listed[at])
  claim ahead_of(listed, at, count)
    == wider_than(listed[..count], width) + as_wide_as(listed[..min(at, count)], width)

  if count > 0 { some_ahead(listed, at, count - 1) }
}

proof fn all_ahead(listed: [Group], at: Int) {
  require 0 <= at < listed.size
  claim ahead_of(listed, at, listed.size) == place_of(listed, at)

  some_ahead(listed, at, listed.size)
}

spec fn end_to_end(lists: [List<Group>], count: Int) -> [Group] {
  if 0 < count <= lists.size { end_to_end(lists, count - 1) + lists[count - 1] } else { [] }
}

proof fn end_to_end_has_all(lists: [List<Group>], count: Int) {
  require 0 <= count <= lists.size
  claim end_to_end(lists, count).size == lists[..count].sum(list => list.size)
  claim every group in end_to_end(lists, count) {
    any list in lists { list.has(group) }
  }

  claim every at in 0..count {
    every group in lists[at] { end_to_end(lists, count).has(group) }
  }

  if count > 0 { end_to_end_has_all(lists, count - 1) }
}

proof fn end_to_end_grows(lists: [List<Group>], fewer: Int, count: Int) {
  require 0 <= fewer <= count <= lists.size
  claim end_to_end(lists, fewer).is_prefix_of(end_to_end(lists, count))

  if count > fewer { end_to_end_grows(lists, fewer, count - 1) }
}
