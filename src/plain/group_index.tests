// A list of groups that can quickly say whether any of them contains a given one.
//
// Each full block of groups is also stored sideways, with a row of bits for each diner that says
// which groups they're in. ANDing about a dozen rows then rules out the whole block.
import ./budget { Budget }
import ./groups { Group }

const row_words = 16
const block_size = 64 * row_words

type Block { rows: [[u64; row_words]; 64] }

pub type GroupIndex { pub readonly all: List<Group>, blocks: List<Block> }

pub fn GroupIndex.new() -> GroupIndex { GroupIndex { all: [], blocks: [] } }

pub fn GroupIndex.add(edit self, group: Group) {
  @all.push(group)
  if @all.size % block_size == 0 { @blocks.push(sideways(@all.last_items(block_size))) }
}

fn sideways(block: [Group]) -> Block {
  var rows = [[u64(0); row_words]; 64]
  for at, group in block {
    groups.each_member(group, diner => { rows[diner][at / 64] |= u64(1) << (at % 64) })
  }

  Block { rows }
}

pub simd fn GroupIndex.has_superset(self, diners: Group, edit budget: Budget) -> Bool {
  for block in @blocks {
    budget.spend(25)
    if block.has_superset(diners) { return true }
  }

  rest = @all[@blocks.size * block_size..]
  found = groups.find_superset(rest, diners)
  budget.spend(10 + (found else rest.size) / 4)
  found is not none
}

inline fn Block.has_superset(self, diners: Group) -> Bool {
  var possible = [u64.max_value(); row_words], left = diners
  while left != 0 {
    // Testing for an early exit costs as much as a row does, so it's only done every few rows.
    for _ in 0..4 {
      if left == 0 { break }
      diner = left.trailing_zeros()
      for word in 0..row_words { possible[word] &= @rows[diner][word] }
      left &= left - 1
    }

    var any_left: u64 = 0
    for word in 0..row_words { any_left |= possible[word] }
    if any_left == 0 { return false }
  }

  true
}
