// Ties the report's masks to the lists of diners that its wording is about.
part of report

spec fn has_members(group: Group, diners: [Int]) -> Bool {
  groups.members_below(group, 64) == diners and group.count_ones() == diners.size
}

proof fn masks_have_eaters(kitchen: Kitchen, households: [Group], dish: Dish) {
  require folding.are_households(kitchen, households)
  claim every household, members in households {
    has_members(members & dish.diners, wording.eaters(kitchen, dish, household))
  } by {
    groups.members_are_bits(members & dish.diners, 64)
  }
}

proof fn masks_find_households(kitchen: Kitchen, households: [Group], dish: Dish, count: Size) {
  require folding.are_households(kitchen, households), count <= households.size
  claim range_list(0, count).filter(at => households[at] & dish.diners != 0)
    == range_list(0, count).filter(household => wording.eaters(kitchen, dish, household).size > 0)

  if count == 0 { return }
  masks_have_eaters(kitchen, households, dish)
  masks_find_households(kitchen, households, dish, count - 1)
  prove (households[count - 1] & dish.diners != 0)
    == (wording.eaters(kitchen, dish, count - 1).size > 0)
}

proof fn masks_have_those_at_risk(
  kitchen: Kitchen,
  households: [Group],
  dish: Dish,
  refused_by: Group,
) {
  require folding.are_households(kitchen, households)
  require every at in 0..kitchen.diners.size {
    has_bit(refused_by, at) == wording.refuses_dish(kitchen, at, dish)
  }

  claim every household, members in households {
    has_members(refused_by & members, wording.at_risk(kitchen, dish, household))
  } by {
    groups.members_are_bits(refused_by & members, 64)
  }
}

spec fn TitledDish.serving(self) -> Serving { Serving { title: @title, dish: @dish } }

spec fn servings_in(cooked: [TitledDish]) -> [Serving] { cooked.map(titled => titled.serving()) }

spec fn are_labels_of(kitchen: Kitchen, serving: Serving, at: Int, labels: [Label]) -> Bool {
  labels.map(label => Int(label.household)) == wording.households_served(kitchen, serving.dish)
    and every label in labels {
      label.serving == at and wording.is_label(kitchen, serving, label)
    }
}

proof fn one_more_serving(
  kitchen: Kitchen,
  served: [Serving],
  serving: Serving,
  labels: [Label],
  more: [Label],
) {
  require wording.are_labels(kitchen, served, labels),
    are_labels_of(kitchen, serving, served.size, more)
  claim wording.are_labels(kitchen, served + [serving], labels + more)

  homes = wording.households_served(kitchen, serving.dish)
  prove every later in 0..homes.size {
    every earlier in 0..later { homes[earlier] < homes[later] }
  }

  prove every household in homes {
    more.count(label => label.serving == served.size and label.household == household) == 1
  }
}
