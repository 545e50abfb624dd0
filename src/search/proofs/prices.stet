// The bound holds for any prices.
part of prices

// The sum of the prices of the first `count` bits, where bit 0 is diner `first`.
spec fn weight(prices: Prices, first: Int, bits: u64, count: Int) -> Int {
  claim result >= 0

  if count <= 0 { return 0 }
  price = if has_bit(bits, count - 1) { prices.by_diner.get(first + count - 1) else 0 } else { 0 }
  weight(prices, first, bits, count - 1) + price
}

spec fn value_of(prices: Prices, group: Group) -> Int {
  opaque

  claim result >= 0

  weight(prices, 0, group, 64)
}

spec fn excess_of(prices: Prices, candidates: [Group]) -> Int {
  candidates.sum(group => max(value_of(prices, group) - one, 0))
}

spec fn has_values(row: [i32; 256], prices: Prices, byte: Int, bits: Int) -> Bool {
  0 <= bits <= 8 and every pattern in 0..1 << bits {
    row[pattern] == weight(prices, 8 * byte, u64(pattern), bits)
  }
}

proof fn same_bits_weigh_the_same(prices: Prices, first: Int, a: u64, b: u64, count: Int) {
  require every bit in 0..count { has_bit(a, bit) == has_bit(b, bit) }
  claim weight(prices, first, a, count) == weight(prices, first, b, count)
}

proof fn one_more_bit(prices: Prices, first: Int, pattern: Int, bit: Int) {
  require 0 <= bit < 8, 0 <= pattern < 2 << bit, 0 <= first <= 56
  claim weight(prices, first, u64(pattern), bit + 1)
    == if pattern < 1 << bit {
      weight(prices, first, u64(pattern), bit)
    } else {
      weight(prices, first, u64(pattern - (1 << bit)), bit) + prices.by_diner[first + bit]
    }

  if pattern >= 1 << bit {
    same_bits_weigh_the_same(prices, first, u64(pattern), u64(pattern - (1 << bit)), bit)
  }
}

proof fn weighs_by_bytes(prices: Prices, group: Group, byte: Int, count: Int) {
  require 0 <= byte < 8, 0 <= count <= 8
  claim weight(prices, 0, group, 8 * byte + count)
    == weight(prices, 0, group, 8 * byte)
      + weight(prices, 8 * byte, (group >> (8 * byte)) & 0xff, count)

  if count > 0 { weighs_by_bytes(prices, group, byte, count - 1) }
}

proof fn parts_weigh_as_much(prices: Prices, left: Group, group: Group, count: Int) {
  claim weight(prices, 0, left, count)
    <= weight(prices, 0, left & ~group, count) + weight(prices, 0, group, count)
  claim weight(prices, 0, 0, count) == 0

  if count > 0 { parts_weigh_as_much(prices, left, group, count - 1) }
}

proof fn bounds_every_cover(prices: Prices, candidates: [Group], left: Group, room: Int) {
  claim if can_cover(candidates, left, room) {
    value_of(prices, left) - excess_of(prices, candidates) <= room * one
  }

  parts_weigh_as_much(prices, left, candidates.last() else 0, 64)
  if candidates.last() is some(group) {
    others = candidates[..candidates.size - 1]
    cover_lemmas.with_or_without(others, group, left, room)
    bounds_every_cover(prices, others, left, room)
    bounds_every_cover(prices, others, left & ~group, room - 1)
  }
}

proof fn cheap_groups_are_hopeless(
  prices: Prices,
  candidates: [Group],
  left: Group,
  room: Int,
  slack: Int,
) {
  require slack == room * one - (value_of(prices, left) - excess_of(prices, candidates))
  claim every group in candidates {
    one - value_of(prices, group) <= slack or is_hopeless(candidates, left, room, group)
  } by {
    bounds_every_cover(prices, candidates, left & ~group, room - 1)
  }
}
