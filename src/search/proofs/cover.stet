// Why each step of the search keeps its answer right.
part of cover

proof fn answer_carries_over(
  before: [Group],
  after: [Group],
  left: Group,
  room: Int,
  answer: List<Group>?,
) {
  require is_pruned(before, after, left, room), is_answer(after, left, room, answer)
  claim is_answer(before, left, room, answer)
}

proof fn cover_reaches_everyone(useful: [Group], left: Group, room: Int, reached: Group) {
  require every group in useful { has_all(left, group) }
  require every diner in 0..64 {
    has_bit(reached, diner) == any group in useful { has_bit(group, diner) }
  }

  claim if can_cover(useful, left, room) { reached == left }

  if not can_cover(useful, left, room) { return }
  prove every diner in 0..64 {
    if has_bit(left, diner) { has_bit(reached, diner) }
  } by {
    cover_lemmas.someone_has(useful, left, room, diner)
  }
}

proof fn without_branch(
  before: [Group],
  after: [Group],
  branch: Group,
  tried: [Group],
  left: Group,
  room: Int,
) {
  require before == after + [branch],
    every group in tried { is_hopeless(before, left, room, group) }
  claim if can_cover(before, left, room) {
    can_cover(after, left, room) or not is_hopeless(after, left, room, branch)
  }

  claim every group in tried {
    is_hopeless(after, left, room, group)
      and (not has_all(group, branch) or is_hopeless(after, left, room, branch))
  } by {
    cover_lemmas.easier_cover(after, before, left & ~group, left & ~group, room - 1, room - 1)
    if has_all(group, branch) {
      cover_lemmas.easier_cover(after, after, left & ~branch, left & ~group, room - 1, room - 1)
    }
  }

  cover_lemmas.with_or_without(after, branch, left, room)
}

proof fn branch_completes_answer(
  all: [Group],
  others: [Group],
  left: Group,
  room: Int,
  rest: List<Group>,
  branch: Group,
) {
  require is_answer(others, left & ~branch, room - 1, rest)
  require all.has(branch), every group in others { all.has(group) }
  claim is_answer(all, left, room, rest + [branch])
}

proof fn pair_has_a_branch(useful: [Group], left: Group, diner: Int) {
  require has_bit(left, diner)
  claim if can_cover(useful, left, 2) {
    any group in useful { has_bit(group, diner) and is_inside(useful, left & ~group) }
  }

  cover_lemmas.someone_has(useful, left, 2, diner)
}
