// What it means for some groups to cover the diners, and the lemmas that the search's pruning rests
// on. Only claims use this.
import ../core/groups { Group, has_all, is_inside }

// True if at most `room` of the candidates hold everyone who's left.
pub spec fn can_cover(candidates: [Group], left: Group, room: Int) -> Bool {
  opaque

  decreases max(room, 0)
  claim if result { room >= 0 and (left == 0 or room > 0) }
  claim if left == 0 and room >= 0 { result }

  if left == 0 or room <= 0 { return left == 0 and room >= 0 }
  any group in candidates { can_cover(candidates, left & ~group, room - 1) }
}

// True if no cover has the group.
pub spec fn is_hopeless(candidates: [Group], left: Group, room: Int, group: Group) -> Bool {
  not can_cover(candidates, left & ~group, room - 1)
}

// True if one of the candidates has all of the group's diners who are left.
pub spec fn is_matched(candidates: [Group], left: Group, group: Group) -> Bool {
  group & left == 0 or is_inside(candidates, group & left)
}

proof fn still_matched(candidates: [Group], left: Group, fed: Group, group: Group) {
  claim if is_matched(candidates, left, group) { is_matched(candidates, left & ~fed, group) }
}

// Fewer diners, more room and wider groups never hurt.
pub proof fn easier_cover(
  before: [Group],
  after: [Group],
  left: Group,
  fewer: Group,
  room: Int,
  more: Int,
) {
  require has_all(left, fewer), room <= more
  require every group in before { is_matched(after, fewer, group) }
  decreases max(room, 0)
  claim if can_cover(before, left, room) { can_cover(after, fewer, more) }

  if fewer == 0 or not can_cover(before, left, room) { return }
  if before.first_where(other => can_cover(before, left & ~other, room - 1)) is some(group) {
    if after.first_where(other => has_all(other, group & fewer)) is some(wider) {
      prove every other in before { is_matched(after, fewer & ~wider, other) } by {
        still_matched(after, fewer, wider, other)
      }

      easier_cover(before, after, left & ~group, fewer & ~wider, room - 1, more - 1)
    } else {
      easier_cover(before, after, left & ~group, fewer, room - 1, more)
    }
  }
}

pub proof fn add_group(candidates: [Group], left: Group, room: Int, group: Group) {
  require candidates.has(group)
  claim if can_cover(candidates, left & ~group, room - 1) { can_cover(candidates, left, room) }
}

pub proof fn drop_hopeless(before: [Group], after: [Group], left: Group, room: Int) {
  require every group in before {
    is_matched(after, left, group) or is_hopeless(before, left, room, group)
  }

  decreases max(room, 0)
  claim if can_cover(before, left, room) { can_cover(after, left, room) }

  if left == 0 or not can_cover(before, left, room) { return }
  if before.first_where(other => can_cover(before, left & ~other, room - 1)) is some(group) {
    rest = left & ~group
    prove every other in before {
      if is_hopeless(before, left, room, other) { is_hopeless(before, rest, room - 1, other) }
    } by {
      add_group(before, left & ~other, room - 1, group)
    }

    drop_hopeless(before, after, rest, room - 1)
    if after.first_where(other => has_all(other, group & left)) is some(wider) {
      easier_cover(after, after, rest, left & ~wider, room - 1, room - 1)
    }
  }
}

// A cover either does without a group, or has it once.
pub proof fn with_or_without(others: [Group], group: Group, left: Group, room: Int) {
  claim if can_cover(others + [group], left, room) {
    can_cover(others, left, room) or can_cover(others, left & ~group, room - 1)
  }

  easier_cover(others + [group], others, left & ~group, left & ~group, room - 1, room - 1)
  if is_hopeless(others + [group], left, room, group) {
    drop_hopeless(others + [group], others, left, room)
  }
}

pub proof fn someone_has(candidates: [Group], left: Group, room: Int, diner: Int) {
  require has_bit(left, diner)
  decreases max(room, 0)
  claim if can_cover(candidates, left, room) {
    any group in candidates {
      has_bit(group, diner) and can_cover(candidates, left & ~group, room - 1)
    }
  }

  if not can_cover(candidates, left, room) { return }
  if candidates.first_where(other => can_cover(candidates, left & ~other, room - 1))
      is some(first) {
    if has_bit(first, diner) { return }
    someone_has(candidates, left & ~first, room - 1, diner)
    prove every group in candidates {
      if can_cover(candidates, left & ~first & ~group, room - 2) {
        can_cover(candidates, left & ~group, room - 1)
      }
    } by {
      prove left & ~first & ~group == left & ~group & ~first
    }
  }
}

// True if no candidate has more than `widest` of the diners.
pub spec fn are_within(candidates: [Group], diners: Group, widest: Int) -> Bool {
  widest >= 0 and every group in candidates { (group & diners).count_ones() <= widest }
}

proof fn room_holds_everyone(
  candidates: [Group],
  diners: Group,
  widest: Int,
  left: Group,
  room: Int,
) {
  require are_within(candidates, diners, widest), has_all(diners, left)
  decreases max(room, 0)
  claim if can_cover(candidates, left, room) { left.count_ones() <= room * widest }

  if left == 0 or not can_cover(candidates, left, room) { return }
  if candidates.first_where(other => can_cover(candidates, left & ~other, room - 1))
      is some(group) {
    room_holds_everyone(candidates, diners, widest, left & ~group, room - 1)
    groups.parts_are_narrower(left, group)
    groups.parts_are_narrower(group & diners, left & group)
  }
}

pub proof fn narrow_groups_are_hopeless(candidates: [Group], left: Group, room: Int, widest: Int) {
  require are_within(candidates, left, widest)
  claim every group in candidates {
    (group & left).count_ones() >= left.count_ones() - (room - 1) * widest
      or is_hopeless(candidates, left, room, group)
  } by {
    room_holds_everyone(candidates, left, widest, left & ~group, room - 1)
  }
}

pub proof fn parts_give_a_cover(candidates: [Group], parts: [Group], left: Group, room: Int) {
  require groups.are_seated(parts, left),
    every part in parts { part == 0 or is_inside(candidates, part) }
  decreases parts.size
  claim if parts.size <= room { can_cover(candidates, left, room) }

  if left == 0 { return }
  if candidates.first_where(other => has_all(other, parts[0])) is some(group) {
    parts_give_a_cover(candidates, parts[1..], left & ~group, room - 1)
  } else {
    parts_give_a_cover(candidates, parts[1..], left, room)
  }
}
