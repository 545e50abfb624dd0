// A list of groups that can quickly say whether any of them contains a given one.
//
// Each full block of groups is also stored sideways, with a row of bits for each diner that says
// which groups they're in. ANDing about a dozen rows then rules out the whole block.
import ../core/groups { Group, has_all, is_inside }
import ./budget { Budget }

const row_words = 16
const block_size = 64 * row_words

type Block { rows: [[u64; row_words]; 64] }

pub type GroupIndex { pub readonly all: List<Group>, blocks: List<Block> }
  claim @blocks.size == @all.size / block_size
  claim every nth, block in @blocks { block.is_of(@all[nth * block_size..(nth + 1) * block_size]) }

// True if a diner's row only has the groups that they're in.
spec fn Block.is_of(self, block: [Group]) -> Bool {
  block.size == block_size and every diner in 0..64 {
    every word in 0..row_words {
      every bit in 0..64 {
        if has_bit(@rows[diner][word], bit) { has_bit(block[64 * word + bit], diner) }
      }
    }
  }
}

pub fn GroupIndex.new() -> GroupIndex {
  claim result.all.is_empty()

  GroupIndex { all: [], blocks: [] }
}

pub fn GroupIndex.add(edit self, group: Group) {
  claim @all == old @all + [group]

  @all.push(group)
  if @all.size % block_size == 0 { @blocks.push(sideways(@all.last_items(block_size))) }
}

fn sideways(block: [Group]) -> Block {
  require block.size == block_size
  claim result.is_of(block)

  var rows = [[u64(0); row_words]; 64]
  for at, group in block {
    invariant Block { rows }.is_of(block)

    groups.each_member(group, diner => { rows[diner][at / 64] |= u64(1) << (at % 64) })
  }

  Block { rows }
}

pub simd fn GroupIndex.has_superset(self, diners: Group, edit budget: Budget) -> Bool {
  claim if succeeds and result { is_inside(@all, diners) }

  for nth, block in @blocks {
    budget.spend(25)
    spec held = @all[nth * block_size..(nth + 1) * block_size]
    if block.has_superset(diners, proof_only(held)) { return true }
  }

  rest = @all[@blocks.size * block_size..]
  found = groups.find_superset(rest, diners)
  budget.spend(10 + (found else rest.size) / 4)
  found is not none
}

inline fn Block.has_superset(self, diners: Group, held: ProofOnly<List<Group>>) -> Bool {
  proved require @is_of(held)
  claim if result { is_inside(held, diners) }

  var possible = [u64.max_value(); row_words], left = diners
  while left != 0 {
    invariant all_have(held, possible, diners & ~left) and any word in possible { word != 0 }

    // Testing for an early exit costs as much as a row does, so it's only done every few rows.
    for _ in 0..4 {
      invariant has_all(diners, left)

      if left == 0 { break }
      diner = left.trailing_zeros()
      spec before = possible
      for word in 0..row_words { possible[word] &= @rows[diner][word] }
      proof one_more_row(self, held, before, possible, diners & ~left, diner)
      prove diners & ~(left & (left - 1)) == groups.joined(diners & ~left, diner)
      left &= left - 1
    }

    var any_left: u64 = 0
    for word in 0..row_words { any_left |= possible[word] }
    if any_left == 0 { return false }
  }

  true
}

spec fn all_have(held: [Group], possible: [u64; row_words], diners: Group) -> Bool {
  held.size == block_size and every word in 0..row_words {
    every bit in 0..64 {
      if has_bit(possible[word], bit) { has_all(held[64 * word + bit], diners) }
    }
  }
}

proof fn one_more_row(
  block: Block,
  held: [Group],
  before: [u64; row_words],
  after: [u64; row_words],
  diners: Group,
  diner: Int,
) {
  require 0 <= diner < 64, block.is_of(held), all_have(held, before, diners)
  require every word in 0..row_words { after[word] == before[word] & block.rows[diner][word] }
  claim all_have(held, after, groups.joined(diners, diner))
}
