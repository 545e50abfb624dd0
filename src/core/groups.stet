// Sets of diners, and quick loops over lists of them.
import masks

// A set of diners in one word. Bit n stands for the kitchen's nth diner.
pub type Group = u64

pub inline fn only(diner: Int) -> Group {
  require 0 <= diner < 64

  u64(1) << diner
}

pub inline fn has(group: Group, diner: Int) -> Bool { group & only(diner) != 0 }

pub inline fn has_all(group: Group, others: Group) -> Bool { others & ~group == 0 }

// True if one of the candidates has the whole group.
pub spec fn is_inside(candidates: [Group], group: Group) -> Bool {
  any candidate in candidates { has_all(candidate, group) }
}

// True if `after` has only groups from `before`, and still has each of those inside one.
pub spec fn is_thinned(before: [Group], after: [Group]) -> Bool {
  (every group in after { before.has(group) })
    and every group in before { group == 0 or is_inside(after, group) }
}

// True if each of the diners is in one of the groups.
pub spec fn are_seated(all: [Group], diners: Group) -> Bool {
  every diner in 0..64 {
    if has_bit(diners, diner) {
      any group in all { has_bit(group, diner) }
    }
  }
}

// True if no diner is in two of the groups.
pub spec fn are_apart(all: [Group]) -> Bool {
  every later in 0..all.size {
    every earlier in 0..later { all[earlier] & all[later] == 0 }
  }
}

pub proof fn parts_are_narrower(group: Group, part: Group) {
  claim if has_all(group, part) { part.count_ones() <= group.count_ones() }
  claim group.count_ones() == (group & part).count_ones() + (group & ~part).count_ones()
}

pub spec fn joined(party: Group, diner: Int) -> Group {
  if 0 <= diner < 64 { party | only(diner) } else { party }
}

pub proof fn has_joined(group: Group, party: Group, diner: Int) {
  require 0 <= diner < 64
  claim has_all(group, joined(party, diner)) == (has_all(group, party) and has_bit(group, diner))
}

pub proof fn has_each(group: Group, others: Group) {
  claim has_all(group, others) == every diner in 0..64 {
    if has_bit(others, diner) { has_bit(group, diner) }
  }
}

// Returns all 64 diners or none, without a branch.
pub inline fn all_if(condition: Bool) -> Group { u64(0) -% u64(Int(condition)) }

// Returns the group of diners 0 to count - 1.
pub inline fn first(count: Size) -> Group {
  require count <= 64
  claim every diner in 0..64 { has_bit(result, diner) == (diner < count) }

  if count == 64 { u64.max_value() } else { only(count) - 1 }
}

pub fn union(all: [Group]) -> Group {
  claim every diner in 0..64 {
    has_bit(result, diner) == any group in all { has_bit(group, diner) }
  }

  var everyone: Group = 0
  for group in all { everyone |= group }
  everyone
}

pub inline fn each_member(group: Group, visit: fn(Int)) {
  var left = group
  while left != 0 {
    invariant has_all(group, left)

    visit(left.trailing_zeros())
    left &= left - 1  // This clears the lowest bit that's set.
  }
}

pub fn members(group: Group) -> List<Int> {
  claim result == members_below(group, 64)

  var diners = List<Int>()
  collect_members(group, diner => diner, edit diners)
  diners
}

pub spec fn members_below(group: Group, end: Size) -> [Size] {
  claim every diner in result { 0 <= diner < end and has_bit(group, diner) }
  claim every diner in 0..end {
    if has_bit(group, diner) { result.has(diner) }
  }

  claim every later in 0..result.size {
    every earlier in 0..later { result[earlier] < result[later] }
  }

  if end <= 0 { return [] }
  members_below(group, end - 1) + if has_bit(group, end - 1) { [end - 1] } else { [] }
}

pub proof fn members_are_bits(group: Group, end: Size) {
  require end <= 64
  claim members_below(group, end) == range_list(0, end).filter(diner => has_bit(group, diner))
  claim members_below(group, end).size == (group & first(end)).count_ones()

  if end == 0 { return }
  members_are_bits(group, end - 1)
  parts_are_narrower(group & first(end), first(end - 1))
  prove group & first(end) & first(end - 1) == group & first(end - 1)
  prove (group & first(end) & ~first(end - 1)).count_ones() == Int(has_bit(group, end - 1))
}

// Pushes something for each member in turn.
inline fn collect_members<T>(group: Group, make: fn(Int) -> T, edit found: List<T>) {
  claim identical(found, old found + members_below(group, 64).map(diner => make(diner)))

  spec before = found
  spec var done = 0
  var left = group
  while left != 0 {
    invariant 0 <= done <= 64 and left == group & ~first(done)
    invariant identical(found, before + members_below(group, done).map(diner => make(diner)))

    proof skips_to_next(group, done, left.trailing_zeros())
    prove members_below(group, left.trailing_zeros() + 1)
      == members_below(group, done) + [left.trailing_zeros()]
    spec done = left.trailing_zeros() + 1
    found.push(make(left.trailing_zeros()))
    left &= left - 1
  }

  proof skips_to_next(group, done, 64)
}

proof fn skips_to_next(group: Group, from: Size, to: Size) {
  require from <= to, every diner in from..to { not has_bit(group, diner) }
  claim members_below(group, to) == members_below(group, from)
}

// Returns the position of a group that has all of `diners`.
pub simd fn find_superset(candidates: [Group], diners: Group) -> Int? {
  claim if result is some(at) {
    0 <= at < candidates.size and has_all(candidates[at], diners)
  }

  claim every at in 0..(result else candidates.size) { not has_all(candidates[at], diners) }

  for at, group in candidates {
    if has_all(group, diners) { return at }
  }

  none
}

// Returns the most of `diners` that any one group has.
pub simd fn widest_within(candidates: [Group], diners: Group) -> Int {
  claim result >= 0 and every group in candidates { (group & diners).count_ones() <= result }

  var widest = 0
  for group in candidates { widest = max(widest, (group & diners).count_ones()) }
  widest
}

// The positions, before `end`, of the wanted groups.
pub spec fn positions_where(
  candidates: [Group],
  is_wanted: fn(Group) -> Bool,
  end: Size,
) -> [Size] {
  claim every at in result {
    0 <= at < min(end, candidates.size) and is_wanted(candidates[at])
  }

  claim every at in 0..min(end, candidates.size) {
    if is_wanted(candidates[at]) { result.has(at) }
  }

  claim every later in 0..result.size {
    every earlier in 0..later { result[earlier] < result[later] }
  }

  if end <= 0 { return [] }
  is_last_wanted = end <= candidates.size and is_wanted(candidates[end - 1])
  positions_where(candidates, is_wanted, end - 1) + if is_last_wanted { [end - 1] } else { [] }
}

// Returns what `make` gives for the position of each wanted group. The tests are made 64 at a time,
// so they needn't be predictable.
pub inline fn collect_where<T>(
  candidates: [Group],
  is_wanted: fn(Group) -> Bool,
  make: fn(Size) -> T,
) -> List<T> {
  claim identical(
    result,
    positions_where(candidates, is_wanted, candidates.size).map(at => make(at)),
  )

  var found = List<T>(), at = 0
  found.reserve_exact(candidates.count(is_wanted))
  while at + 64 <= candidates.size {
    invariant identical(found, positions_where(candidates, is_wanted, at).map(done => make(done)))

    block = candidates[at..at + 64]
    wanted = masks.bitmask_x64(lane => is_wanted(block[lane]))
    proof positions_in_block(candidates, is_wanted, at, wanted, 64)
    collect_members(wanted, lane => make(at + lane), edit found)
    at += 64
  }

  for later in at..candidates.size {
    invariant identical(
      found,
      positions_where(candidates, is_wanted, later).map(done => make(done)),
    )

    if is_wanted(candidates[later]) { found.push(make(later)) }
  }

  found
}

proof fn positions_in_block(
  candidates: [Group],
  is_wanted: fn(Group) -> Bool,
  at: Int,
  wanted: Group,
  count: Int,
) {
  require 0 <= at, 0 <= count, at + count <= candidates.size
  require every lane in 0..count { has_bit(wanted, lane) == is_wanted(candidates[at + lane]) }
  claim positions_where(candidates, is_wanted, at + count)
    == positions_where(candidates, is_wanted, at)
      + members_below(wanted, count).map(lane => at + lane)

  if count > 0 {
    positions_in_block(candidates, is_wanted, at, wanted, count - 1)
  }
}

// A quicker `filter`.
pub inline fn select(candidates: [Group], is_wanted: fn(Group) -> Bool) -> List<Group> {
  claim result == candidates.filter(is_wanted)

  proof positions_give_filter(candidates, is_wanted, candidates.size)
  collect_where(candidates, is_wanted, at => candidates[at])
}

proof fn positions_give_filter(candidates: [Group], is_wanted: fn(Group) -> Bool, end: Int) {
  require 0 <= end <= candidates.size
  claim positions_where(candidates, is_wanted, end).map(at => candidates[at])
    == candidates[..end].filter(is_wanted)

  if end == 0 { return }
  positions_give_filter(candidates, is_wanted, end - 1)
}

// Returns how many of the groups each diner is in.
pub simd fn tally(all: [Group]) -> [Int; 64] {
  var counts = [0; 64]
  for chunk in all[..all.size / 8 * 8].chunks(8 * 255) {
    // Byte b of a lane of `sums[bit]` counts diner 8 * b + bit, and can't pass 255.
    var sums = [[u64(0); 8]; 8]
    for row in 0..chunk.size / 8 {
      for bit in 0..8 {
        for lane in 0..8 {
          sums[bit][lane] =
            sums[bit][lane] +% ((chunk[8 * row + lane] >> bit) & 0x0101_0101_0101_0101)
        }
      }
    }

    for bit in 0..8 {
      var even: u64 = 0, odd: u64 = 0
      for lane in 0..8 {
        even = even +% (sums[bit][lane] & 0x00ff_00ff_00ff_00ff)
        odd = odd +% ((sums[bit][lane] >> 8) & 0x00ff_00ff_00ff_00ff)
      }

      for pair in 0..4 {
        counts[16 * pair + bit] += Int((even >> (16 * pair)) & 0xffff)
        counts[16 * pair + 8 + bit] += Int((odd >> (16 * pair)) & 0xffff)
      }
    }
  }

  for group in all[all.size / 8 * 8..] {
    each_member(group, diner => { counts[diner] += 1 })
  }

  counts
}

expect first(0) == 0 and first(3) == 0b111 and first(64).count_ones() == 64
expect members(only(0) | only(5) | only(63)) == [0, 5, 63]
expect has_all(0b111, 0b101) and not has_all(0b101, 0b111)
expect find_superset([0b011, 0b110], 0b100) == 1 and find_superset([0b011], 0b101) is none
