// What the printed plan has to say, in terms of diners and slots, with no masks to fold. Only
// claims use this.
import ./dishes { Dish }
import ./kitchen { Kitchen }
import ./safety { refuses }

// The members of a household who get the dish, in the order of the file.
pub spec fn eaters(kitchen: Kitchen, dish: Dish, household: Int) -> [Int] {
  range_list(0, 64).filter(at => lives_in(kitchen, at, household) and has_bit(dish.diners, at))
}

// Those who refuse something that's in it.
pub spec fn at_risk(kitchen: Kitchen, dish: Dish, household: Int) -> [Int] {
  range_list(0, 64)
    .filter(at => lives_in(kitchen, at, household) and refuses_dish(kitchen, at, dish))
}

pub spec fn lives_in(kitchen: Kitchen, diner: Int, household: Int) -> Bool {
  kitchen.diners.get(diner) is some(found) and found.household == household
}

pub spec fn refuses_dish(kitchen: Kitchen, at: Int, dish: Dish) -> Bool {
  kitchen.diners.get(at) is some(diner) and any part in dish.parts {
    part.food < kitchen.foods.all.size and refuses(diner, part.food, kitchen.foods.all[part.food])
  }
}

pub spec fn counted(count: Int, noun: [u8]) -> [u8] {
  decimal_with_commas(count) + " " + noun + if count == 1 { "" } else { "s" }
}

pub spec fn names(kitchen: Kitchen, diners: [Int]) -> [u8] {
  diners.map(at => diner_name(kitchen, at)).join(", ")
}

pub spec fn diner_name(kitchen: Kitchen, at: Int) -> [u8] {
  if 0 <= at < kitchen.diners.size { kitchen.diners[at].name } else { "" }
}

pub spec fn household_name(kitchen: Kitchen, at: Int) -> [u8] {
  if 0 <= at < kitchen.households.size { kitchen.households[at] } else { "" }
}

// The top of a label: whose container it is, its portions, and whom it is and isn't for.
pub spec fn address(kitchen: Kitchen, title: [u8], dish: Dish, household: Int) -> [u8] {
  opaque
  served = eaters(kitchen, dish, household)
  warned = at_risk(kitchen, dish, household)
  household_name(kitchen, household)
    + ": "
    + title
    + ", "
    + counted(served.size, "portion")
    + "\n"
    + "  For: "
    + names(kitchen, served)
    + "\n"
    + if warned.size == 0 { "" } else { "  NOT for: " + names(kitchen, warned) + "\n" }
}

// The households that get a container of the dish.
pub spec fn households_served(kitchen: Kitchen, dish: Dish) -> [Int] {
  range_list(0, kitchen.households.size)
    .filter(household => eaters(kitchen, dish, household).size > 0)
}

pub spec fn share(kitchen: Kitchen, dish: Dish, household: Int) -> [u8] {
  household_name(kitchen, household) + " " + signed_decimal(eaters(kitchen, dish, household).size)
}

// The line that says how much of a dish to cook.
pub spec fn amount(kitchen: Kitchen, title: [u8], dish: Dish) -> [u8] {
  opaque
  total = range_list(0, 64).count(at => has_bit(dish.diners, at))
  shares = households_served(kitchen, dish).map(household => share(kitchen, dish, household))
  title + ": " + counted(total, "portion") + " (" + shares.join(", ") + ")\n"
}
