// A set of diners in one word. Bit n stands for the kitchen's nth diner.
pub type Group = u64

pub inline fn only(diner: Int) -> Group {
  require 0 <= diner < 64

  u64(1) << diner
}

pub inline fn has(group: Group, diner: Int) -> Bool { group & only(diner) != 0 }

pub inline fn has_all(group: Group, others: Group) -> Bool { others & ~group == 0 }

// Returns all 64 diners or none, without a branch.
pub inline fn all_if(condition: Bool) -> Group { u64(0) -% u64(Int(condition)) }

// Returns the group of diners 0 to count - 1.
pub inline fn first(count: Size) -> Group {
  require count <= 64
  claim every diner in 0..64 { has_bit(result, diner) == (diner < count) }

  if count == 64 { u64.max_value() } else { only(count) - 1 }
}

pub fn union(all: [Group]) -> Group {
  var everyone: Group = 0
  for group in all { everyone |= group }
  everyone
}

pub inline fn each_member(group: Group, visit: fn(Int)) {
  var left = group
  while left != 0 {
    visit(left.trailing_zeros())
    left &= left - 1  // This clears the lowest bit that's set.
  }
}

pub fn members(group: Group) -> List<Int> {
  var diners = List<Int>()
  each_member(group, diner => diners.push(diner))
  diners
}

// Returns the position of a group that has all of `diners`.
pub simd fn find_superset(candidates: [Group], diners: Group) -> Int? {
  for at, group in candidates {
    if has_all(group, diners) { return at }
  }

  none
}

expect first(0) == 0 and first(3) == 0b111 and first(64).count_ones() == 64
expect members(only(0) | only(5) | only(63)) == [0, 5, 63]
expect has_all(0b111, 0b101) and not has_all(0b101, 0b111)
expect find_superset([0b011, 0b110], 0b100) == 1 and find_superset([0b011], 0b101) is none
