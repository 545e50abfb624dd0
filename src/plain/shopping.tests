// WEIGH and BUY, worked out slowly. A batch is known by a description of everything in it.
import unicode
import ./amounts { Amount }
import ./dishes { Dish }
import ./kitchen { FoodId, Kitchen }
import ./planning { Menu }
import ./syntax { Line, key_of }

// `too_much` has every food that's over the limit.
pub type Refusal = no_amounts(List<Text>) | too_much(List<Text>)

// A food as one of the dishes has it. Only a dish itself has `portions`.
type Item { title: Text, food: FoodId, dish: Dish, portions: Int? = none }

type Shop {
  kitchen: Kitchen,
  lines: List<Line>,
  batches: Map<Text, Item> = Map(),
  dishes: List<Item> = [],
}

fn picks(dish: Dish, food: FoodId) -> List<FoodId?> {
  dish.parts.first_where(part => part.food == food)?.picks else panic("it's in the dish")
}

fn way(dish: Dish, food: FoodId) -> Text {
  "{food}({picks(dish, food).map(pick => pick.map(id => way(dish, id)) else "-").join(",")})"
}

// The `way` of a food that has its first choice in every slot, all the way down.
fn Shop.usual_way(self, food: FoodId) -> Text {
  "{food}({@kitchen.foods[food].slots.map(slot => @usual_way(slot.options[0])).join(",")})"
}

fn Shop.add_batches(edit self, dish: Dish, whole: FoodId) {
  for pick in picks(dish, whole) {
    food = pick else continue
    if not @kitchen.foods[food].is_recipe() or @batches.has(way(dish, food)) { continue }
    @add_batches(dish, food)
    @batches[way(dish, food)] = Item { title: "", food, dish }
  }
}

fn Shop.number_batches(edit self) {
  for at, key in @batches.keys() {
    edit batch = @batches.get(key) else panic("it's a batch")
    batch.title = "B{at + 1} {@kitchen.foods[batch.food].name}"
  }
}

fn Shop.written(self, recipe: FoodId) -> (List<syntax.Choice>, Amount)? {
  line = try @lines.first_where(other => other.number == @kitchen.foods[recipe].line)
  :recipe(_, _, choices, some(makes)) = line.statement else return none
  (choices, makes)
}

// Returns the item's paragraph, and adds its amounts to the totals, which are by `way`. A batch
// that nothing uses has no paragraph.
fn Shop.weigh(self, item: Item, edit totals: Map<Text, (FoodId, Amount)>) -> Text {
  (choices, makes) = @written(item.food) else panic("it has amounts")
  size = item.portions.map(count => 1000 * count)
    else totals.get(way(item.dish, item.food))?.1.thousandths
    else return ""
  is_usual = way(item.dish, item.food) == @usual_way(item.food)
  stock = if is_usual { @supply("stock", @kitchen.foods[item.food].name) else 0 } else { 0 }
  var heading = "{item.title}: {shown(size, makes.unit)}"
  if stock >= size { return "{heading} (all from stock)\n" }
  rest = size - stock
  if stock > 0 {
    heading.add(" ({shown(stock, makes.unit)} from stock, make {shown(rest, makes.unit)})")
  }

  var entries = List<Text>()
  for at, pick in picks(item.dish, item.food) {
    options = @kitchen.foods[item.food].slots[at].options
    usual = @kitchen.foods[options[0]].name
    food = pick else {
      entries.push("NO {usual}")
      continue
    }

    amount = choices[at].amounts[options.find(food) else panic("it's an option")]
    product = amount.thousandths * rest
    step = if product < 10_000 * makes.thousandths { 100 } else { 1000 }
    scaled = product.ceil_div(step * makes.thousandths) * step
    key = way(item.dish, food)
    totals.get_or_insert(key, (food, Amount { ..amount, thousandths: 0 })).1.thousandths += scaled
    name = @batches.get(key)?.title else @kitchen.foods[food].name
    change = if food == options[0] { "" } else { " INSTEAD OF {usual}" }
    entries.push("{shown(scaled, amount.unit)} {name}{change}")
  }

  "{heading}\n  {entries.join(", ")}\n"
}

fn Shop.supply(self, what: Str, name: Str) -> Int? {
  for line in @lines {
    :supplies(kind, foods) = line.statement else continue
    for (food, amount) in foods {
      if kind == what and key_of(food) == key_of(name) { return amount.thousandths }
    }
  }

  none
}

fn Shop.buy(self, name: Str, need: Amount) -> Text {
  (stock, pack) = (@supply("stock", name), @supply("pack size", name))
  short = need.thousandths - (stock else 0)
  bought = match pack {
    _ if short <= 0 => "none"
    some(size) => "{(short + size - 1) / size} x {shown(size, need.unit)}"
    none => shown(short, need.unit)
  }

  note = " (need {shown(need.thousandths, need.unit)}, have {shown(stock else 0, need.unit)})"
  "{name}: {bought}{if stock is none and pack is none { "" } else { note }}\n"
}

fn shown(thousandths: Int, unit: Str) -> Text {
  var number = "{thousandths / 1000}.{(thousandths % 1000).zero_pad(3)}"
  for ending in ["0", "0", ".0"] { number = number.trim_suffix(ending) }
  if number == "1" and unit == "portions" { "1 portion" } else { "{number} {unit}" }
}

pub fn write(kitchen: Kitchen, lines: [Line], menus: [Menu]) -> Text {
  var shop = Shop { kitchen, lines }
  for menu in menus {
    for at, dish in menu.dishes {
      shop.add_batches(dish, dish.recipe)
      title = "{menu.course.letter}{at + 1} {kitchen.foods[dish.recipe].name}"
      shop.dishes.push(Item { title, food: dish.recipe, dish, portions: dish.diners.count_ones() })
    }
  }

  items = shop.batches.values() + shop.dishes
  if items.is_empty() { return "" }
  bare = items
    .filter(item => shop.written(item.food) is none)
    .map(item => copy kitchen.foods[item.food].name)
  if not bare.is_empty() {
    fail Refusal.no_amounts(Set.of(bare).keys().sorted_by(name => unicode.name_key(name)))
  }

  // Everything is weighed once to find which batches are used, and again with those numbered.
  var totals = Map<Text, (FoodId, Amount)>()
  for item in reverse items { _ = shop.weigh(item, edit totals) }
  shop.batches.retain((key, _) => totals.has(key))
  shop.number_batches()
  totals.clear()
  used = shop.batches.values() + shop.dishes
  paragraphs = used.reversed().map(item => shop.weigh(item, edit totals)).reversed()
  uses = totals.values().map(((id, total)) => (copy kitchen.foods[id], total))
  over = uses.filter(use => use.1.thousandths > 1_000_000_000)
  if not over.is_empty() { fail Refusal.too_much(over.map(use => use.0.name)) }

  needs = uses.filter(use => not use.0.is_recipe()).sorted_by(use => unicode.name_key(use.0.name))
  list = needs.map(((food, need)) => shop.buy(food.name, need))
  buy = if list.is_empty() { "" } else { "\nBUY\n\n{list.join("")}" }
  "\nWEIGH\n\n{paragraphs.join("\n")}{buy}"
}
