// What each bit of a sieve means.
part of sieve

spec fn group_at(block: [Group], at: Int, lane: Int) -> Group { block.get(8 * at + lane) else 0 }

// True if the word says which of a lane's groups have all of the diners.
spec fn is_word_for(word: u64, block: [Group], lane: Int, diners: Group) -> Bool {
  every at in 0..64 {
    has_bit(word, at) == (8 * at + lane < block.size and has_all(group_at(block, at, lane), diners))
  }
}

spec fn diners_of(four: Int, subset: Int) -> Group {
  if 0 <= four < 16 and 0 <= subset < 16 { u64(subset) <<% (4 * four) } else { 0 }
}

spec fn has_rows(words: [u64], block: [Group], four: Int) -> Bool {
  words.size == 256 * 8 and 0 <= four < 16 and every subset in 0..16 {
    every lane in 0..8 {
      is_word_for(words[128 * four + 8 * subset + lane], block, lane, diners_of(four, subset))
    }
  }
}

spec fn is_sideways(square: [Row; 64], block: [Group]) -> Bool {
  every diner in 0..64 {
    every lane in 0..8 {
      every at in 0..64 {
        has_bit(square[diner][lane], at) == has_bit(group_at(block, at, lane), diner)
      }
    }
  }
}

// A row's or a column's number, with some of its bits taken from another.
spec fn blended(own: Int, other: Int, bits: Int) -> Int {
  opaque

  claim 0 <= result < 64

  Int(((u8.wrap(own & 63) & ~u8.wrap(bits & 63)) | (u8.wrap(other & 63) & u8.wrap(bits & 63))) & 63)
}

// True if each bit has moved to where its row's and its column's numbers have traded `bits`.
spec fn is_swapped(before: [Row; 64], after: [Row; 64], bits: Int) -> Bool {
  every at in 0..64 {
    every lane in 0..8 {
      every bit in 0..64 {
        has_bit(after[at][lane], bit)
          == has_bit(before[blended(at, bit, bits)][lane], blended(bit, at, bits))
      }
    }
  }
}

proof fn blends_add_up(own: Int, other: Int, bits: Int, more: Int) {
  require 0 <= own < 64, 0 <= other < 64, 0 <= bits < 64, 0 <= more < 64, bits & more == 0
  claim blended(blended(own, other, more), blended(other, own, more), bits)
    == blended(own, other, bits + more)
  claim blended(own, other, 63) == other
}

proof fn swaps_add_up(start: [Row; 64], middle: [Row; 64], end: [Row; 64], bits: Int, more: Int) {
  require 0 <= bits < 64, 0 <= more < 64, bits & more == 0
  require is_swapped(start, middle, bits), is_swapped(middle, end, more)
  claim is_swapped(start, end, bits + more)

  prove every at in 0..64 {
    every bit in 0..64 {
      blended(blended(at, bit, more), blended(bit, at, more), bits) == blended(at, bit, bits + more)
    }
  } by {
    blends_add_up(at, bit, bits, more)
  }
}

spec fn is_corner(size: Int, low_bits: u64) -> Bool {
  (size is 1 | 2 | 4 | 8 | 16 | 32)
    and every bit in 0..64 { has_bit(low_bits, bit) == (bit & size == 0) }
}

// Which pass of `swap_corners` changes a row.
spec fn pair_of(at: Int, size: Int) -> Int {
  opaque
  if size > 0 { at / (2 * size) * size + at % size } else { 0 }
}

proof fn rows_of_pair(pair: Int, top: Int, size: Int, low_bits: u64) {
  require is_corner(size, low_bits), 0 <= pair < 32, top == pair + (pair & -size)
  claim 0 <= top and top + size < 64 and top & size == 0 and (top + size) & size != 0

  claim every at in 0..64 {
    (pair_of(at, size) == pair) == (at == top or at == top + size)
  }
}

spec fn swapped_word(square: [Row; 64], at: Int, lane: Int, size: Int, low_bits: u64) -> u64 {
  require 0 <= at < 64, 0 <= lane < 8, 0 < size < 64

  own = square[at][lane]
  if at & size == 0 {
    own ^ ((((own >> size) ^ square[min(at + size, 63)][lane]) & low_bits) <<% size)
  } else {
    own ^ (((square[max(at - size, 0)][lane] >> size) ^ own) & low_bits)
  }
}

proof fn bit_is_swapped(square: [Row; 64], at: Int, lane: Int, bit: Int, size: Int, low_bits: u64) {
  require is_corner(size, low_bits), 0 <= at < 64, 0 <= lane < 8, 0 <= bit < 64
  claim has_bit(swapped_word(square, at, lane, size, low_bits), bit)
    == has_bit(square[blended(at, bit, size)][lane], blended(bit, at, size))

  prove blended(at, bit, size) == at - (at & size) + (bit & size) by { cases size }
  prove blended(bit, at, size) == bit - (bit & size) + (at & size)
}

proof fn words_are_swapped(before: [Row; 64], after: [Row; 64], size: Int, low_bits: u64) {
  require is_corner(size, low_bits)
  require every at in 0..64 {
    every lane in 0..8 {
      after[at][lane] == swapped_word(before, at, lane, size, low_bits)
    }
  }

  claim is_swapped(before, after, size)

  prove every at in 0..64 {
    every lane in 0..8 {
      every bit in 0..64 {
        has_bit(after[at][lane], bit)
          == has_bit(before[blended(at, bit, size)][lane], blended(bit, at, size))
      }
    }
  } by {
    bit_is_swapped(before, at, lane, bit, size, low_bits)
  }
}

proof fn one_more_diner(square: [Row; 64], block: [Group], four: Int, subset: Int, fewer: Row) {
  require 0 <= four < 16, 1 <= subset < 16, is_sideways(square, block)
  require every lane in 0..8 {
    is_word_for(fewer[lane], block, lane, diners_of(four, subset & (subset - 1)))
  }

  diner = 4 * four + subset.trailing_zeros()
  claim diner < 64 and every lane in 0..8 {
    is_word_for(fewer[lane] & square[diner][lane], block, lane, diners_of(four, subset))
  }

  prove diners_of(four, subset) == groups.joined(diners_of(four, subset & (subset - 1)), diner)

  prove every group: Group {
    has_all(group, diners_of(four, subset))
      == (has_all(group, diners_of(four, subset & (subset - 1))) and has_bit(group, diner))
  } by {
    groups.has_joined(group, diners_of(four, subset & (subset - 1)), diner)
  }
}

// True if, of the groups in `among`, the row has just those with all of the diners. Until some
// diners have been looked up, it may have bits past the last group too.
spec fn is_narrowed(row: Row, among: Row, block: [Group], diners: Group, fours: Int) -> Bool {
  0 <= fours <= 16 and every lane in 0..8 {
    every at in 0..64 {
      has_bit(row[lane], at)
        == (has_bit(among[lane], at)
          and (fours == 0 or 8 * at + lane < block.size)
          and has_all(group_at(block, at, lane), diners & groups.first(4 * fours)))
    }
  }
}

proof fn four_more_diners(
  sieve: Sieve,
  among: Row,
  diners: Group,
  four: Int,
  at: Int,
  before: Row,
  after: Row,
) {
  require 0 <= four < 16,
    at == 128 * four + Int(diners.rotate_right((4 * four + 61) % 64) & 0b1111_000)
  require is_narrowed(before, among, sieve.held, diners, four)
  require every lane in 0..8 { after[lane] == before[lane] & sieve.words[at + lane] }
  claim is_narrowed(after, among, sieve.held, diners, four + 1)

  subset = Int((diners >> (4 * four)) & 15)
  prove at == 128 * four + 8 * subset
  prove diners & groups.first(4 * (four + 1))
    == (diners & groups.first(4 * four)) | diners_of(four, subset)

  prove every lane in 0..8 {
    is_word_for(
      sieve.words[128 * four + 8 * subset + lane],
      sieve.held,
      lane,
      diners_of(four, subset),
    )
  }
}

proof fn narrowed_has_supersets(row: Row, among: Row, block: [Group], diners: Group) {
  require block.size <= capacity, is_narrowed(row, among, block, diners, 16)
  claim (any lane in 0..8 { row[lane] != 0 })
    == any nth, group in block { is_among(among, nth) and has_all(group, diners) }

  prove every nth, group in block {
    is_among(row, nth) == (is_among(among, nth) and has_all(group, diners))
  }
}
