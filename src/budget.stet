// A limit on the search. It counts work and not time, so that a file always gives the same plan.

// A unit is about a nanosecond.
pub data Budget { left: Int }

pub data Spent {}

pub inline fn Budget.spend(edit self, units: Int) {
  if units > @left { fail Spent {} }
  @left -= units
}
