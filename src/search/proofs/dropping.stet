// Each way of dropping contained groups keeps just the firsts: those that are in no earlier one.
part of antichain

spec fn is_first(listed: [Group], at: Int) -> Bool {
  0 <= at < listed.size and listed[at] != 0 and not is_inside(listed[..at], listed[at])
}

// The firsts that have all of `needed` and none of `excluded`.
spec fn firsts(listed: [Group], needed: Group, excluded: Group) -> [Group] {
  last = listed.last() else return []
  is_kept = is_first(listed, listed.size - 1) and has_all(last, needed) and last & excluded == 0
  firsts(listed[..listed.size - 1], needed, excluded) + if is_kept { [last] } else { [] }
}

proof fn firsts_are_thinned(listed: [Group]) {
  claim is_thinned(listed, firsts(listed, 0, 0)) and not firsts(listed, 0, 0).has(0)

  if listed.size > 0 { firsts_are_thinned(listed[..listed.size - 1]) }
}

// True if the firsts before `at` have been moved to the front, and the rest is as it was. Any
// spare groups after `count` are empty.
spec fn is_compacted(whole: [Group], count: Int, listed: [Group], at: Int, kept: Int) -> Bool {
  0 <= kept <= at <= whole.size
    and listed.size == whole.size
    and kept <= count
    and (every later in count..min(count + spare, whole.size) { whole[later] == 0 })
    and (every later in at..whole.size { listed[later] == whole[later] })
    and listed[..kept] == firsts(whole[..at], 0, 0)
}

// True if the group at `at` is empty, or inside one that's before `kept` or in `from..to`.
spec fn is_dropped(listed: [Group], at: Int, kept: Int, from: Int, to: Int) -> Bool {
  require 0 <= at < listed.size

  listed[at] == 0 or any other, group in listed {
    (other < kept or from <= other < to) and has_all(group, listed[at])
  }
}

proof fn kept_stand_for_earlier(
  whole: [Group],
  count: Int,
  listed: [Group],
  start: Int,
  kept: Int,
  lane: Int,
) {
  require is_compacted(whole, count, listed, start, kept), 0 <= lane, start + lane < whole.size
  claim is_dropped(listed, start + lane, kept, start, start + lane) != is_first(whole, start + lane)

  firsts_are_thinned(whole[..start])
  group = whole[start + lane]
  prove group == 0 or is_inside(listed[..kept], group) == is_inside(whole[..start], group)
}

spec fn is_class(rare: Group, class: Int) -> Bool { class == no_diner or has_bit(rare, class) }

spec fn needed_in(class: Int) -> Group { groups.joined(0, class) }

spec fn excluded_from(rare: Group, class: Int) -> Group { rare & (needed_in(class) -% 1) }

spec fn firsts_in_class(listed: [Group], rare: Group, class: Int) -> [Group] {
  firsts(listed, needed_in(class), excluded_from(rare, class))
}

proof fn others_contain_none(listed: [Group], diner: Group, excluded: Group) {
  require diner != 0, diner & (diner - 1) == 0
  claim firsts(listed.filter(group => group & diner != 0), 0, excluded)
    == firsts(listed, diner, excluded)

  if listed.size == 0 { return }
  (earlier, last) = (listed[..listed.size - 1], listed[listed.size - 1])
  others_contain_none(earlier, diner, excluded)
  chosen = earlier.filter(group => group & diner != 0)
  if has_all(last, diner) { prove is_inside(chosen, last) == is_inside(earlier, last) }
}

proof fn later_firsts_are_new(listed: [Group], at: Int, end: Int, needed: Group, excluded: Group) {
  require 0 <= at <= end <= listed.size

  early = firsts(listed[..at], needed, excluded)
  all = firsts(listed[..end], needed, excluded)
  claim early.is_prefix_of(all)
  claim every nth in early.size..all.size {
    all[nth] != 0 and not is_inside(listed[..at], all[nth])
  }

  if end == at { return }
  later_firsts_are_new(listed, at, end - 1, needed, excluded)
}

proof fn one_class_each(group: Group, rare: Group, class: Int) {
  require is_class(rare, class)
  claim (has_all(group, needed_in(class)) and group & excluded_from(rare, class) == 0)
    == (class == (group & rare).trailing_zeros())
}

proof fn next_in_class(listed: [Group], at: Int, rare: Group, class: Int) {
  require 0 <= at < listed.size, class == (listed[at] & rare).trailing_zeros()
  claim is_class(rare, class)
  claim is_first(listed, at)
    == (firsts_in_class(listed, rare, class).get(firsts_in_class(listed[..at], rare, class).size)
      == listed[at])
  claim every other in 0..65 {
    if is_class(rare, other) {
      firsts_in_class(listed[..at + 1], rare, other).size
        == firsts_in_class(listed[..at], rare, other).size
          + Int(other == class and is_first(listed, at))
    }
  } by {
    one_class_each(listed[at], rare, other)
  }

  later_firsts_are_new(
    listed,
    at + Int(is_first(listed, at)),
    listed.size,
    needed_in(class),
    excluded_from(rare, class),
  )
}

spec fn are_rising(contenders: [Contender]) -> Bool {
  every later in 0..contenders.size {
    every earlier in 0..later { contenders[earlier].at < contenders[later].at }
  }
}

// True if the contenders include each wanted first from `done` on, and none that's inside a group
// before `start`.
spec fn are_contenders(
  listed: [Group],
  excluded: Group,
  start: Int,
  done: Int,
  contenders: [Contender],
) -> Bool {
  0 <= start <= done <= listed.size
    and are_rising(contenders)
    and (every contender in contenders {
      done <= contender.at < listed.size
        and contender.group == listed[contender.at]
        and contender.group != 0
        and contender.group & excluded == 0
        and not is_inside(listed[..start], contender.group)
    })
    and every at in done..listed.size {
      if is_first(listed, at) and listed[at] & excluded == 0 {
        any contender in contenders { contender.at == at }
      }
    }
}

proof fn no_firsts_between(listed: [Group], excluded: Group, from: Int, to: Int) {
  require 0 <= from <= to <= listed.size
  require every at in from..to { not is_first(listed, at) or listed[at] & excluded != 0 }
  claim firsts(listed[..to], 0, excluded) == firsts(listed[..from], 0, excluded)

  if to == from { return }
  no_firsts_between(listed, excluded, from, to - 1)
}

proof fn no_contenders_before(
  listed: [Group],
  excluded: Group,
  start: Int,
  done: Int,
  end: Int,
  contenders: [Contender],
) {
  require are_contenders(listed, excluded, start, done, contenders), done <= end <= listed.size
  require contenders.size == 0 or contenders[0].at >= end
  claim firsts(listed[..end], 0, excluded) == firsts(listed[..done], 0, excluded)
  claim are_contenders(listed, excluded, start, end, contenders)

  no_firsts_between(listed, excluded, done, end)
}

proof fn next_contender(
  listed: [Group],
  excluded: Group,
  start: Int,
  done: Int,
  contenders: [Contender],
) {
  require are_contenders(listed, excluded, start, done, contenders), contenders.size > 0

  next = contenders[0]
  claim done <= next.at < listed.size
    and are_contenders(listed, excluded, start, next.at + 1, contenders[1..])
  claim firsts(listed[..next.at + 1], 0, excluded)
    == firsts(listed[..done], 0, excluded)
      + if is_inside(listed[start..next.at], next.group) { [] } else { [next.group] }

  no_contenders_before(listed, excluded, start, done, next.at, contenders)
}

spec fn are_sifted(before: [Contender], after: [Contender], block: [Group]) -> Bool {
  are_rising(after)
    and (every contender in after {
      before.has(contender) and not is_inside(block, contender.group)
    })
    and every contender in before { is_inside(block, contender.group) or after.has(contender) }
}

proof fn sifted_are_contenders(
  listed: [Group],
  excluded: Group,
  start: Int,
  end: Int,
  before: [Contender],
  after: [Contender],
) {
  require are_contenders(listed, excluded, start, end, before),
    are_sifted(before, after, listed[start..end])
  claim are_contenders(listed, excluded, end, end, after)
}
