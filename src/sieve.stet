// Tests a group against 512 others at once, with no branch, to see whether any of them contains it.
import ./groups { Group }

pub const capacity = 512

// A bit for each group in a sieve. The nth is bit n / 8 of word n % 8.
pub type Row = [u64; 8]

// The diners are taken four at a time. For each of the 16 subsets of each four, a row says which
// groups have that subset. So a group's supersets are the AND of 16 rows, which fit in the fastest
// cache. They're on the heap, where no row straddles two cache lines.
pub type Sieve { words: List<u64> } where words.size == 256 * 8

pub fn Sieve.new() -> Sieve { Sieve { words: List.filled(256 * 8, 0) } }

// Replaces the sieve's groups.
pub simd fn Sieve.load(edit self, block: [Group]) {
  require block.size <= capacity

  var square: [Row; 64] = [[0; 8]; 64]
  whole = block.size / 8
  for at in 0..whole {
    for lane in 0..8 { square[at][lane] = block[8 * at + lane] }
  }

  for lane, group in block[8 * whole..] { square[whole][lane] = group }

  // This transposes eight squares of 64 by 64 bits, one in each lane, to give a row for each diner.
  swap_corners(edit square, 32, 0x0000_0000_ffff_ffff)
  swap_corners(edit square, 16, 0x0000_ffff_0000_ffff)
  swap_corners(edit square, 8, 0x00ff_00ff_00ff_00ff)
  swap_corners(edit square, 4, 0x0f0f_0f0f_0f0f_0f0f)
  swap_corners(edit square, 2, 0x3333_3333_3333_3333)
  swap_corners(edit square, 1, 0x5555_5555_5555_5555)

  loaded = first(block.size)
  for four in 0..16 {
    var subsets = [loaded; 16]
    for subset in 1..16 {
      for lane in 0..8 {
        subsets[subset][lane] =
          subsets[subset & (subset - 1)][lane] & square[4 * four + subset.trailing_zeros()][lane]
      }
    }

    for subset in 0..16 {
      for lane in 0..8 {
        @words[128 * four + 8 * subset + lane] = subsets[subset][lane]
      }
    }
  }
}

inline fn swap_corners(edit square: [Row; 64], size: Int, low_bits: u64) {
  for pair in 0..32 {
    top = pair + (pair & -size)
    var upper = square[top], lower = square[top + size]
    for lane in 0..8 {
      differences = ((upper[lane] >> size) ^ lower[lane]) & low_bits
      upper[lane] ^= differences <<% size
      lower[lane] ^= differences
    }

    square[top] = upper
    square[top + size] = lower
  }
}

// Returns the row that has a sieve's first `count` groups.
pub inline fn first(count: Int) -> Row {
  require 0 <= count <= capacity

  fewer = groups.first(count >> 3)
  more = (fewer <<% 1) | 1
  var row: Row = [0; 8]
  for lane in 0..8 {
    row[lane] = if lane < count & 7 { more } else { fewer }
  }

  row
}

pub const all: Row = [u64.max_value(); 8]

// Returns true if one of the groups in `among` has all of `diners`. Call it from a `simd fn`.
pub inline fn Sieve.has_superset(self, diners: Group, among: Row) -> Bool {
  var possible = among
  for four in 0..16 {
    at = 128 * four + Int(diners.rotate_right((4 * four + 61) % 64) & 0b1111_000)
    for lane in 0..8 { possible[lane] &= @words[at + lane] }
  }

  var found: u8 = 0
  for lane in 0..8 {
    found |= if possible[lane] != 0 { u8(1) << lane } else { 0 }
  }

  found != 0
}
