// A limit on the search. It counts work and not time, so that a file always gives the same plan.

// A unit is about a nanosecond.
pub data Budget { left: Int }

pub data Spent {}

// A high effort pays for more masks than fit in memory. So a listing that holds more than this,
// which is 256 MB of them, gives up as if its budget were spent.
pub const max_held_masks = 1 << 25

pub inline fn Budget.spend(edit self, units: Int) {
  if units > @left { fail Spent {} }
  @left -= units
}
