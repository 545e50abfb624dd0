// A lower bound on the size of a cover, by Lagrangian relaxation.
//
// Give each diner a price, and call what a group's diners add up to its value. A cover's groups are
// together worth at least the sum of all the prices. So it has at least that many groups, less
// whatever each candidate is worth above one. That holds for any prices that aren't negative, so
// tuning them only affects speed. They're integers, so that rounding can't cut off a real cover.
import ./budget { Budget }
import ./groups { Group }

// The value that stands for one group.
const one = 1 << 16

// The steps shrink when the bound stops rising, until they're too small to matter.
const stalls_per_halving = 4
const max_halvings = 8

// A higher price than `one` never gives a better bound.
type Price = Int where 0 <= it <= one

pub type Prices { by_diner: [Price; 64] }

// Starts each diner at their share of the widest group that they're in.
pub fn Prices.new(candidates: [Group]) -> Prices {
  var by_diner: [Price; 64] = [one; 64]
  for group in candidates {
    groups.each_member(group, diner => {
      by_diner[diner] = min(by_diner[diner], one / group.count_ones())
    })
  }

  Prices { by_diner }
}

// Drops candidates that can't be in any cover of `left` that has at most `room` groups, which is
// all of them if the bound rules out such a cover. The candidates have to be trimmed to `left`.
pub fn Prices.prune(
  edit self,
  edit candidates: List<Group>,
  left: Group,
  room: Int,
  rounds: Int,
  edit budget: Budget,
) {
  var trial = self, best = i128.min_value(), stalls = 0, halvings = 0
  for _ in 0..rounds {
    budget.spend(700 + 7 * candidates.size)
    values = trial.values()
    var bound = i128(values.of(left)), uses = [0; 64]
    for group in candidates {
      excess = values.of(group) - one
      if excess <= 0 { continue }
      bound -= excess
      groups.each_member(group, diner => { uses[diner] += 1 })
    }

    slack = i128(room) * one - bound
    if slack < 0 {
      candidates.clear()
      return
    }

    // Using a group that's worth less than one raises the bound by the difference.
    if slack < one { candidates.retain(group => one - values.of(group) <= slack) }
    if bound > best {
      best = bound
      self = trial
    } else {
      stalls += 1
      if stalls % stalls_per_halving == 0 { halvings += 1 }
      if halvings > max_halvings { return }
    }

    // It aims a little past the bound that would settle the matter.
    trial.adjust(left, uses, (slack + one / 4) >> halvings)
  }
}

// Takes a subgradient step, sized to raise the bound by about `gain`. A diner in none of the groups
// that are worth more than one gets dearer, and a diner in several gets cheaper.
fn Prices.adjust(edit self, left: Group, uses: [Int; 64], gain: i128) {
  var length: i128 = 0
  groups.each_member(left, diner => {
    pull = 1 - i128(uses[diner])
    if uses[diner] == 0 or @by_diner[diner] > 0 { length += pull * pull }
  })

  if length == 0 { return }
  groups.each_member(left, diner => {
    step = gain * (1 - i128(uses[diner])) / length
    @by_diner[diner] = Int((@by_diner[diner] + step).clamp(0, one))
  })
}

// The value of each pattern of each of a group's 8 bytes, so that a group takes 8 lookups.
pub type Values { by_byte: [[i32; 256]; 8] }

pub simd fn Prices.values(self) -> Values {
  var by_byte = [[i32(0); 256]; 8]
  for byte, edit row in by_byte {
    for bit in 0..8 {
      price = i32(@by_diner[8 * byte + bit])
      for lower in 0..1 << bit { row[(1 << bit) + lower] = row[lower] + price }
    }
  }

  Values { by_byte }
}

pub inline fn Values.of(self, group: Group) -> Int {
  var value = 0
  for byte in 0..8 { value += @by_byte[byte][(group >> (8 * byte)) & 0xff] }
  value
}
