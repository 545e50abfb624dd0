// What a kitchen has to have from its file. Only claims use this.
import ../core/kitchen { Diner, FoodId, Foods, Kitchen, nothing }
import ../load/pantry
import ../load/syntax
import ../search/dishes { Dish }
import ./grammar { Guest }
import ./safety

// True if the kitchen has all that each line says. Since no two foods have one name, a restriction
// is on the very food that the recipes name.
pub spec fn is_kitchen_of(kitchen: Kitchen, file: [u8]) -> Bool {
  pantry.have_own_names(kitchen.foods) and every line in file.parts('\n') {
    has_line(kitchen, line) or has_line(kitchen, without_mark(line))
  }
}

const byte_order_mark = "\u{feff}"

pub spec fn without_mark(line: [u8]) -> [u8] {
  if byte_order_mark.is_prefix_of(line) { line[byte_order_mark.size..] } else { line }
}

// The scanner reads a line as it stands, and the parser once its spaces are tidied.
pub spec fn has_line(kitchen: Kitchen, line: [u8]) -> Bool {
  has_all_that_is_said(kitchen, line) or any text: Text {
    is_tidied(line, text) and has_all_that_is_said(kitchen, text)
  }
}

pub spec fn is_tidied(line: [u8], text: [u8]) -> Bool {
  opaque
  line.size <= 1 << 48
    and syntax.tidied(line) returns _
    and ((syntax.tidied(line) == text) catch _ { false })
}

pub spec fn has_all_that_is_said(kitchen: Kitchen, line: [u8]) -> Bool {
  grammar.is_understood(line)
    and grammar.gives_diet(line)
    and (every entry in grammar.entries_in(line) {
      any id in 1..kitchen.foods.all.size { kitchen.foods.records(id, entry) }
    })
    and match grammar.guest_in(line) {
      some(guest) => any diner in kitchen.diners { is_guest(kitchen.foods, diner, guest) }
      none => true
    }
}

pub spec fn is_guest(foods: Foods, diner: Diner, guest: Guest) -> Bool {
  diner.name == guest.name
    and are_foods(foods, diner.allergies, guest.allergies)
    and are_foods(foods, diner.dislikes, guest.dislikes)
}

pub spec fn are_foods(foods: Foods, ids: [FoodId], keys: [[u8]]) -> Bool {
  ids.size == keys.size
    and every at, id in ids { 0 < id < foods.all.size and foods.key(id) == keys[at] }
}

// So a safe dish has nothing in it, under any spelling, that its diner's line excludes.
pub proof fn no_excluded_name_is_served(kitchen: Kitchen, dish: Dish, at: Size, guest: Guest) {
  require pantry.have_own_names(kitchen.foods),
    safety.is_safe(kitchen, dish),
    has_bit(dish.diners, at)
  require at < kitchen.diners.size, is_guest(kitchen.foods, kitchen.diners[at], guest)
  claim every part in dish.parts {
    part.food == nothing or not (guest.allergies + guest.dislikes).has(kitchen.foods.key(part.food))
  }
}
