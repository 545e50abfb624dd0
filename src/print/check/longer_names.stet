// Warns of a choice that may be short for a longer name, as "soy" is in "soy or fish sauce".
import ../../core/kitchen { FoodId, Kitchen }
import ../../core/names
import ../../search/dishes { Part }
import ../../search/planning { Menu }

// The recipe is cooked with `written`, but the chef may have meant `longer`.
type Doubt { recipe: FoodId, written: FoodId, longer: FoodId }

// Returns a paragraph for CHECK, if there's anything to put in it.
pub fn warning(kitchen: Kitchen, menus: [Menu]) -> List<Text> {
  var doubts = Set<Doubt>(), seen = Set<Part>()
  for menu in menus {
    for dish in menu.dishes {
      for part in dish.parts {
        if seen.add(part) { doubts.extend(doubts_in(kitchen, part)) }
      }
    }
  }

  if doubts.is_empty() { return [] }
  var rows = doubts.keys().map(doubt => {
    [doubt.recipe, doubt.written, doubt.longer].map(id => kitchen.foods.name(id))
  })

  // The owner has chosen that this paragraph sorts names as they're matched, with ı as i. So it's
  // the one list that doesn't use `names.sort`.
  rows.sort_by(row => row.map(name => names.key_of(name)))
  lines = rows.map(row => "  {row[0]}: {row[1]}, not {row[2]}\n")
  ["These are taken as written, so check that no longer name was meant:\n{lines.join("")}"]
}

fn doubts_in(kitchen: Kitchen, part: Part) -> List<Doubt> {
  var doubts = List<Doubt>()
  for at, slot in kitchen.foods.slots(part.food) {
    written = part.picks[at] else continue
    place = slot.options.find(written) else panic("a pick is one of its slot's options")
    meant = slot.options[place + 1..].filter_map(later => with_last_word(kitchen, written, later))
    if meant.is_empty() { continue }
    listed = Set.of(slot.options)
    for longer in meant {
      if not listed.has(longer) { doubts.push(Doubt { recipe: part.food, written, longer }) }
    }
  }

  doubts
}

// Returns the declared food whose name is `written`'s and then the last of `later`'s words, if that
// has several. Those are counted in its key, where an invisible character isn't a word.
fn with_last_word(kitchen: Kitchen, written: FoodId, later: FoodId) -> FoodId? {
  key = names.key_of(kitchen.foods.name(later))
  last_word = try key.cut_last(' ').1
  kitchen.find_declared("{kitchen.foods.name(written)} {last_word}")
}
