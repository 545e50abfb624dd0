// Writes the two sections that `--shop` adds to the plan: what to weigh, and what to buy.
import ../core/amounts { Amount, Quantity }
import ../core/kitchen { FoodId, Kitchen }
import ../core/names
import ../load/ledger { Ledger }
import ../search/planning { Menu }
import ../weigh/weighing { Helping, Pot, Sheet }
import ./phrases

// Returns no text if nothing is cooked.
pub fn write(kitchen: Kitchen, ledger: Ledger, menus: [Menu]) -> Text {
  sheet = weighing.weigh(kitchen, ledger, menus.flat_map(menu => menu.dishes))
  titles = menus.flat_map(
    menu => List.filled_by(menu.dishes.size, at => phrases.title_of(kitchen, menu, at))
  )
  batch_titles = title_batches(kitchen, sheet)
  var paragraphs = List<Text>()
  for at, pot in sheet.batches {
    title = batch_titles[at] else continue
    paragraphs.push(instructions(kitchen, ledger, sheet, batch_titles, title, pot))
  }

  for at, pot in sheet.dishes {
    paragraphs.push(instructions(kitchen, ledger, sheet, batch_titles, titles[at], pot))
  }

  var text = ""
  phrases.add_section(edit text, "WEIGH", paragraphs)
  if not sheet.needs.is_empty() {
    phrases.add_section(edit text, "BUY", [shopping_list(kitchen, ledger, sheet)])
  }

  text
}

// Numbers the batches without gaps. One that nothing uses gets no title.
fn title_batches(kitchen: Kitchen, sheet: Sheet) -> List<Text?> {
  var count = 0
  sheet.batches.map(batch => {
    if batch.size() == 0 { return none }
    count += 1
    some("B{count} {kitchen.foods.name(batch.recipe)}")
  })
}

fn instructions(
  kitchen: Kitchen,
  ledger: Ledger,
  sheet: Sheet,
  batch_titles: [Text?],
  title: Str,
  pot: Pot,
) -> Text {
  heading = "{title}: {amount(ledger, pot.recipe, pot.size())}{stock_note(ledger, pot)}\n"
  if pot.made == 0 { return heading }

  slots = kitchen.foods.slots(pot.recipe)
  helpings = List.filled_by(
    slots.size,
    at => helping_text(
      kitchen,
      ledger,
      sheet,
      batch_titles,
      pot.helpings[at],
      slots[at].options[0],
    ),
  )
  "{heading}  {helpings.join(", ")}\n"
}

fn stock_note(ledger: Ledger, pot: Pot) -> Text {
  if pot.from_stock == 0 { return "" }
  if pot.made == 0 { return " (all from stock)" }
  taken = amount(ledger, pot.recipe, pot.from_stock)
  " ({taken} from stock, make {amount(ledger, pot.recipe, pot.made)})"
}

fn helping_text(
  kitchen: Kitchen,
  ledger: Ledger,
  sheet: Sheet,
  batch_titles: [Text?],
  helping: Helping,
  usual: FoodId,
) -> Text {
  (food, name) = match helping.filling {
    :left_out => return phrases.left_out(kitchen, usual)
    :food(id) => (id, copy kitchen.foods.name(id))
    :batch(at) =>
      (sheet.batches[at].recipe, copy (batch_titles[at] else panic("the batch is used")))
  }

  phrases.picked(kitchen, usual, food, "{amount(ledger, food, helping.quantity)} {name}")
}

fn shopping_list(kitchen: Kitchen, ledger: Ledger, sheet: Sheet) -> Text {
  var needs = sheet.needs.entry_list()
  names.sort(edit needs, need => kitchen.foods.name(need.key))
  needs
    .map(need => "{kitchen.foods.name(need.key)}: {to_buy(ledger, need.key, need.value)}\n")
    .join("")
}

fn to_buy(ledger: Ledger, food: FoodId, need: Quantity) -> Text {
  stock = ledger.stock.get(food) else 0
  bought = match purchase(need, stock, ledger.packs.get(food)) {
    :stocked => "none"
    :loose(quantity) => amount(ledger, food, quantity)
    :packs(count, size) => "{count} x {amount(ledger, food, size)}"
  }

  if not ledger.stock.has(food) and not ledger.packs.has(food) { return bought }
  "{bought} (need {amount(ledger, food, need)}, have {amount(ledger, food, stock)})"
}

type Purchase = stocked | loose(Quantity) | packs(count: Int, size: Quantity)

fn purchase(need: Quantity, stock: Quantity, pack: Quantity?) -> Purchase {
  // The stock and the purchase cover the need, and wouldn't with any less.
  claim match result {
    :stocked => stock >= need
    :loose(quantity) => pack is none and quantity > 0 and stock + quantity == need
    :packs(count, size) =>
      pack == size and count > 0 and stock + (count - 1) * size < need <= stock + count * size
  }

  if stock >= need { return :stocked }
  size = pack else return :loose(need - stock)
  :packs((need - stock).ceil_div(size), size)
}

fn amount(ledger: Ledger, food: FoodId, quantity: Quantity) -> Text {
  Amount { quantity, measure: ledger.measure_of(food) }.text()
}
