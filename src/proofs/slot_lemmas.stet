// What a flat list of options means. Only claims use this, so they don't rely on the code that
// unpacks one.
import ../core/kitchen { FoodId, Option }

// The slots that end among the first `count` options. Each is a list of foods, which ends with
// `nothing` if the slot may be left out.
pub spec fn ended_slots(options: [Option], count: Int) -> [[FoodId]] {
  if count <= 0 or count > options.size { return [] }
  last = options[count - 1]
  if not last.is_last() { return ended_slots(options, count - 1) }
  ended_slots(options, count - 1) + [open_slot(options, count - 1) + [last.food()]]
}

// The foods so far of the slot that hasn't ended after `count` options.
pub spec fn open_slot(options: [Option], count: Int) -> [FoodId] {
  if count <= 0 or count > options.size or options[count - 1].is_last() { return [] }
  open_slot(options, count - 1) + [options[count - 1].food()]
}

pub spec fn slots_in(options: [Option]) -> [[FoodId]] { ended_slots(options, options.size) }

// The slots have every option's food, in order, and nothing else.
pub proof fn nothing_is_lost(options: [Option]) {
  require options.size == 0 or options[options.size - 1].is_last()
  claim slots_in(options).flat_map(slot => slot) == options.map(option => option.food())

  nothing_is_lost_so_far(options, options.size)
}

proof fn nothing_is_lost_so_far(options: [Option], count: Int) {
  require 0 <= count <= options.size
  claim ended_slots(options, count).flat_map(slot => slot) + open_slot(options, count)
    == options[..count].map(option => option.food())

  if count > 0 { nothing_is_lost_so_far(options, count - 1) }
}

pub spec fn has_food(options: [Option], food: FoodId) -> Bool {
  any option in options { option.food() == food }
}

pub proof fn slots_have_options(options: [Option], count: Int) {
  claim every food in open_slot(options, count) { has_food(options, food) }
  claim every slot in ended_slots(options, count) {
    slot.size > 0 and every food in slot { has_food(options, food) }
  }

  if 0 < count <= options.size { slots_have_options(options, count - 1) }
}

pub proof fn each_is_a_slot(options: [Option], count: Int) {
  require 0 <= count <= options.size, every option in options { option.is_last() }
  claim ended_slots(options, count).size == count
  claim every at in 0..count { ended_slots(options, count)[at] == [options[at].food()] }

  if count > 0 { each_is_a_slot(options, count - 1) }
}

pub proof fn slots_only_grow(options: [Option], fewer: Int, count: Int) {
  require 0 <= fewer <= count <= options.size
  claim ended_slots(options, fewer).is_prefix_of(ended_slots(options, count))

  if count > fewer { slots_only_grow(options, fewer, count - 1) }
}
