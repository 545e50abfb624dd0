// Tests a group against 512 others at once, with no branch, to see whether any of them contains it.
import ../core/groups { Group, has_all, is_inside }

part proofs/sieve

pub const capacity = 512

// A bit for each group in a sieve. The nth is bit n / 8 of word n % 8.
pub type Row = [u64; 8]

// The diners are taken four at a time. For each of the 16 subsets of each four, a row says which
// groups have that subset. So a group's supersets are the AND of 16 rows, which fit in the fastest
// cache. They're on the heap, where no row straddles two cache lines.
pub type Sieve { words: List<u64>, pub readonly held: ProofOnly<List<Group>> }
  where words.size == 256 * 8
  claim @held.size <= capacity and every four in 0..16 { has_rows(@words, @held, four) }

pub fn Sieve.new() -> Sieve {
  claim result.held.size == 0

  Sieve { words: List.filled(256 * 8, 0), held: proof_only([]) }
}

// Replaces the sieve's groups.
pub simd fn Sieve.load(edit self, block: [Group]) {
  require block.size <= capacity
  claim @held == block

  var square = square_of(block)
  transpose(edit square)
  loaded = first(block.size)
  prove is_sideways(square, block)
  write_rows(edit @words, square, loaded, proof_only(block))
  @held = proof_only(block)
}

inline fn square_of(block: [Group]) -> [Row; 64] {
  require block.size <= capacity
  claim every at in 0..64 {
    every lane in 0..8 { result[at][lane] == group_at(block, at, lane) }
  }

  var square: [Row; 64] = [[0; 8]; 64]
  whole = block.size / 8
  for at in 0..whole {
    for lane in 0..8 { square[at][lane] = block[8 * at + lane] }
  }

  for lane, group in block[8 * whole..] { square[whole][lane] = group }
  square
}

// Transposes eight squares of 64 by 64 bits, one in each lane, to give a row for each diner.
inline fn transpose(edit square: [Row; 64]) {
  claim is_swapped(old square, square, 63)

  spec start = square
  swap_corners(edit square, 32, 0x0000_0000_ffff_ffff)
  spec after_32 = square
  swap_corners(edit square, 16, 0x0000_ffff_0000_ffff)
  spec after_16 = square
  swap_corners(edit square, 8, 0x00ff_00ff_00ff_00ff)
  swap_corners(edit square, 4, 0x0f0f_0f0f_0f0f_0f0f)
  swap_corners(edit square, 2, 0x3333_3333_3333_3333)
  swap_corners(edit square, 1, 0x5555_5555_5555_5555)
  proof { swaps_add_up(start, after_32, after_16, 32, 16) }
}

inline fn swap_corners(edit square: [Row; 64], size: Int, low_bits: u64) {
  proved require is_corner(size, low_bits)
  claim is_swapped(old square, square, size)

  spec before = square
  for pair in 0..32 {
    invariant every at in 0..64 {
      every lane in 0..8 {
        square[at][lane]
          == if pair_of(at, size) < pair {
            swapped_word(before, at, lane, size, low_bits)
          } else {
            before[at][lane]
          }
      }
    }

    top = pair + (pair & -size)
    proof rows_of_pair(pair, top, size, low_bits)
    var upper = square[top], lower = square[top + size]
    for lane in 0..8 {
      differences = ((upper[lane] >> size) ^ lower[lane]) & low_bits
      upper[lane] ^= differences <<% size
      lower[lane] ^= differences
    }

    prove every lane in 0..8 {
      upper[lane] == swapped_word(before, top, lane, size, low_bits)
        and lower[lane] == swapped_word(before, top + size, lane, size, low_bits)
    }

    square[top] = upper
    square[top + size] = lower
  }

  proof words_are_swapped(before, square, size, low_bits)
}

inline fn write_rows(
  edit words: [u64],
  square: [Row; 64],
  loaded: Row,
  block: ProofOnly<List<Group>>,
) {
  require words.size == 256 * 8
  proved require is_sideways(square, block), is_first(loaded, block.size)
  claim every four in 0..16 { has_rows(words, block, four) }

  for four in 0..16 {
    subsets = subset_rows(square, loaded, four, block)
    spec before = words
    for subset in 0..16 {
      invariant every at in 0..128 * four { words[at] == before[at] }
      invariant every done in 0..subset {
        every lane in 0..8 { words[128 * four + 8 * done + lane] == subsets[done][lane] }
      }

      for lane in 0..8 {
        words[128 * four + 8 * subset + lane] = subsets[subset][lane]
      }
    }

    prove has_rows(words, block, four)
  }
}

inline fn subset_rows(
  square: [Row; 64],
  loaded: Row,
  four: Int,
  block: ProofOnly<List<Group>>,
) -> [Row; 16] {
  require 0 <= four < 16
  proved require is_sideways(square, block), is_first(loaded, block.size)
  claim every subset in 0..16 {
    every lane in 0..8 {
      is_word_for(result[subset][lane], block, lane, diners_of(four, subset))
    }
  }

  var subsets = [loaded; 16]
  for subset in 1..16 {
    var row = subsets[subset & (subset - 1)]
    proof one_more_diner(square, block, four, subset, row)
    for lane in 0..8 {
      row[lane] &= square[4 * four + subset.trailing_zeros()][lane]
    }

    subsets[subset] = row
  }

  subsets
}

pub spec fn is_first(row: Row, count: Int) -> Bool {
  every lane in 0..8 {
    every at in 0..64 { has_bit(row[lane], at) == (8 * at + lane < count) }
  }
}

pub spec fn is_among(row: Row, nth: Size) -> Bool { has_bit(row[nth % 8], nth / 8) }

// Returns the row that has a sieve's first `count` groups.
pub inline fn first(count: Int) -> Row {
  require 0 <= count <= capacity
  claim is_first(result, count)
  claim every nth in 0..capacity { is_among(result, nth) == (nth < count) }

  fewer = groups.first(count >> 3)
  more = (fewer <<% 1) | 1
  var row: Row = [0; 8]
  for lane in 0..8 {
    row[lane] = if lane < count & 7 { more } else { fewer }
  }

  row
}

pub const all: Row = [u64.max_value(); 8]

// Returns true if one of the groups in `among` has all of `diners`. Call it from a `simd fn`.
pub inline fn Sieve.has_superset(self, diners: Group, among: Row) -> Bool {
  claim result == any nth, group in @held { is_among(among, nth) and has_all(group, diners) }
  claim if among == all { result == is_inside(@held, diners) }

  var possible = among
  for four in 0..16 {
    at = 128 * four + Int(diners.rotate_right((4 * four + 61) % 64) & 0b1111_000)
    spec before = possible
    for lane in 0..8 { possible[lane] &= @words[at + lane] }
    proof four_more_diners(self, among, diners, four, at, before, possible)
  }

  proof narrowed_has_supersets(possible, among, @held, diners)
  has_any(possible)
}

inline fn has_any(row: Row) -> Bool {
  claim result == any lane in 0..8 { row[lane] != 0 }

  var found: u8 = 0
  for lane in 0..8 {
    found |= if row[lane] != 0 { u8(1) << lane } else { 0 }
  }

  found != 0
}
