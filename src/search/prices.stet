// A lower bound on the size of a cover, by Lagrangian relaxation.
//
// Give each diner a price, and call what a group's diners add up to its value. A cover's groups are
// together worth at least the sum of all the prices. So it has at least that many groups, less
// whatever each candidate is worth above one. That holds for any prices that aren't negative, so
// tuning them only affects speed. They're integers, so that rounding can't cut off a real cover.
import ../core/groups { Group }
import ./budget { Budget }
import ../proofs/cover_lemmas { can_cover, is_hopeless }

part proofs/prices

// The value that stands for one group.
const one = 1 << 16

// The steps shrink when the bound stops rising, until they're too small to matter.
const stalls_per_halving = 4
const max_halvings = 8

// A higher price than `one` never gives a better bound.
type Price = Int where 0 <= it <= one

pub type Prices { by_diner: [Price; 64] }

// Starts each diner at their share of the widest group that they're in.
pub simd fn Prices.new(candidates: [Group]) -> Prices {
  var by_width: [Group; 65] = [0; 65], by_diner: [Price; 64] = [one; 64]
  for group in candidates {
    if not groups.has_all(by_width[group.count_ones()], group) {
      by_width[group.count_ones()] |= group
    }
  }

  for width in 1..65 {
    groups.each_member(by_width[width], diner => { by_diner[diner] = one / width })
  }

  Prices { by_diner }
}

// Drops candidates that can't be in any cover of `left` that has at most `room` groups, which is
// all of them if the bound rules out such a cover. The candidates have to be trimmed to `left`.
pub fn Prices.prune(
  edit self,
  edit candidates: List<Group>,
  left: Group,
  room: Size,
  rounds: Int,
  edit budget: Budget,
) {
  // A high effort can list any number of candidates, and the sums here grow with that.
  claim never panics
  claim every group in candidates { (old candidates).has(group) }
  claim if can_cover(old candidates, left, room) { can_cover(candidates, left, room) }

  var trial = self, best = i128.min_value(), stalls = 0, halvings = 0
  for _ in 0..rounds {
    budget.spend(700 + 7 * candidates.size)
    values = trial.values()
    var bound = i128(values.of(left)), uses = [0; 64]
    for at, group in candidates {
      // This is the bound that the top of the file describes.
      invariant bound == value_of(trial, left) - excess_of(trial, candidates[..at])
      invariant bound >= -at * 64 * one and every count in uses { 0 <= count <= at }

      excess = values.of(group) - one
      if excess <= 0 { continue }
      bound -= excess
      groups.each_member(group, diner => {
        invariant every other, count in uses { 0 <= count <= at + Int(other < diner) }

        uses[diner] += 1
      })
    }

    slack = i128(room) * one - bound
    proof bounds_every_cover(trial, candidates, left, room)
    if slack < 0 {
      candidates.clear()
      return
    }

    // Using a group that's worth less than one raises the bound by the difference.
    spec before = candidates
    if slack < one {
      least = one - Int(slack)
      candidates.retain(group => values.of(group) >= least)
    }

    proof cheap_groups_are_hopeless(trial, before, left, room, slack)
    proof cover_lemmas.drop_hopeless(before, candidates, left, room)
    if bound > best {
      best = bound
      self = trial
    } else {
      stalls += 1
      if stalls % stalls_per_halving == 0 { halvings += 1 }
      if halvings > max_halvings { return }
    }

    // It aims a little past the bound that would settle the matter.
    trial.adjust(left, uses, (slack + one / 4) >> halvings)
  }
}

// Takes a subgradient step, sized to raise the bound by about `gain`. A diner in none of the groups
// that are worth more than one gets dearer, and a diner in several gets cheaper.
//
// `gain` and `uses` both grow with the candidates, so a few million take their product past an Int.
fn Prices.adjust(edit self, left: Group, uses: [Int; 64], gain: i128) {
  proved require 0 <= gain < 1 << 74, every count in uses { 0 <= count <= 1 << 48 }
  claim never panics

  var length: i128 = 0
  groups.each_member(left, diner => {
    invariant 0 <= length <= diner * (1 << 96)

    pull = 1 - uses[diner]
    if uses[diner] == 0 or @by_diner[diner] > 0 { length += i128(pull) * pull }
  })

  if length == 0 { return }
  groups.each_member(left, diner => {
    step = gain * (1 - uses[diner]) / length
    @by_diner[diner] = Int((@by_diner[diner] + step).clamp(0, one))
  })
}

// The value of each pattern of each of a group's 8 bytes, so that a group takes 8 lookups.
pub type Values { by_byte: [[i32; 256]; 8], prices: ProofOnly<Prices> }
  claim every byte, row in @by_byte { has_values(row, @prices, byte, 8) }

pub simd fn Prices.values(self) -> Values {
  claim result.prices == self

  var by_byte = [[i32(0); 256]; 8]
  for byte in 0..8 { @fill_row(edit by_byte[byte], byte) }

  Values { by_byte, prices: proof_only(self) }
}

inline fn Prices.fill_row(self, edit row: [i32; 256], byte: Int) {
  require 0 <= byte < 8
  proved require has_values(row, self, byte, 0)
  claim has_values(row, self, byte, 8)

  for bit in 0..8 {
    invariant has_values(row, self, byte, bit)

    price = i32(@by_diner[8 * byte + bit])
    for lower in 0..1 << bit { row[(1 << bit) + lower] = row[lower] + price }

    prove every pattern in 0..2 << bit {
      row[pattern] == weight(self, 8 * byte, u64(pattern), bit + 1)
    } by {
      one_more_bit(self, 8 * byte, pattern, bit)
    }
  }
}

pub inline fn Values.of(self, group: Group) -> Int {
  claim result == value_of(@prices, group)

  var value = 0
  for byte in 0..8 {
    invariant value == weight(@prices, 0, group, 8 * byte)

    proof weighs_by_bytes(@prices, group, byte, 8)
    value += @by_byte[byte][(group >> (8 * byte)) & 0xff]
  }

  value
}
