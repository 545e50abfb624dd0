// Ties the report's masks to the lists of diners that its wording is about.
part of report

spec fn has_members(group: Group, diners: [Int]) -> Bool {
  groups.members_below(group, 64) == diners and group.count_ones() == diners.size
}

proof fn masks_have_eaters(kitchen: Kitchen, households: [Group], dish: Dish) {
  require folding.are_households(kitchen, households)
  claim every household, members in households {
    has_members(members & dish.diners, wording.eaters(kitchen, dish, household))
  } by {
    groups.members_are_bits(members & dish.diners, 64)
  }
}

proof fn masks_find_households(kitchen: Kitchen, households: [Group], dish: Dish, count: Size) {
  require folding.are_households(kitchen, households), count <= households.size
  claim range_list(0, count).filter(at => households[at] & dish.diners != 0)
    == range_list(0, count).filter(household => wording.eaters(kitchen, dish, household).size > 0)

  if count == 0 { return }
  masks_have_eaters(kitchen, households, dish)
  masks_find_households(kitchen, households, dish, count - 1)
  prove (households[count - 1] & dish.diners != 0)
    == (wording.eaters(kitchen, dish, count - 1).size > 0)
}
