import ../cookbooks { cookbook, saucy, untidied, with_amounts }
import ../helpers
import ../model { Sample }
import ../plain/loading as plain_loading
import ../plain/planning as plain_planning
import ../plain/shopping as plain
import ../plain/syntax as plain_syntax

fn expect_same_as_plain(file: Str) {
  loaded = helpers.load_all(file)
  text = write(loaded.kitchen, loaded.ledger, planning.plan(loaded.kitchen)) catch e { e.message }

  plain_kitchen = plain_loading.load(file)
  menus = plain_planning.plan(plain_kitchen, 100 * plain_planning.usual_work)
  expected = plain.write(plain_kitchen, plain_syntax.parse(file), menus) catch plain.Refusal(e) {
    match e {
      :no_amounts(recipes) => "no amounts for {recipes.join(", ")}"
      :too_much(foods) => {
        expect foods.any(food => text.starts_with("the plan needs too much {food}: "))
        return
      }
    }
  }

  expect text == expected
}

test "a small kitchen is weighed as the plain version does it" (seed: u64) {
  expect_same_as_plain(with_amounts(Sample(seed).file(), seed))
}

test "nested sauces come from stock as in the plain version" (seed: u64) {
  expect_same_as_plain(with_amounts(saucy(seed), seed))
}

test "an untidy cookbook is weighed as the plain version does it" (seed: u64) {
  set_time_limit(120s)
  expect_same_as_plain(untidied(with_amounts(cookbook(seed, most_recipes: 8), seed), seed))
}

test "a kitchen near the limit is weighed or refused as the plain version does it" (seed: u64) {
  lines = with_amounts(Sample(seed).file(), seed).lines().map(line => {
    if not line.starts_with("main") or not line.has(';') { return copy line }
    "{line.cut(';').0}, 100 g salt, 150 g salt; makes 0.001 portions"
  })

  expect_same_as_plain(lines.join("\n"))
}

test "stock that's just enough buys nothing, and a whole number of packs has none spare" {
  expect purchase(need: 200, stock: 200, pack: each(none, 50)) == :stocked
  expect purchase(need: 200, stock: 199, pack: none) == :loose(1)
  expect purchase(need: 200, stock: 100, pack: 50) == :packs(2, 50)
  expect purchase(need: 200, stock: 99, pack: 50) == :packs(3, 50)
}
