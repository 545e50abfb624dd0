import ../helpers { awkward, load }
import ../model { Sample, SampleDiner }

test "it names what stands in the way of each recipe, and not what could be swapped" {
  loaded = load(awkward)
  menus = planning.plan(loaded)
  expect paragraphs(loaded, menus[0]).join("") == """
    Ada (Lind) has no main.
      bowl: pesto > parmesan > milk (allergy)
      risotto: stock cube (contents not declared); fish (dislike)
      congee: congee (dislike)

    """
  expect paragraphs(loaded, menus[1]) == [
    "Ada (Lind) has no side.\n  No sides are listed.\n",
    "Ben (Lind) has no side.\n  No sides are listed.\n",
  ]
}

test "an explanation that would fill a book is cut short, and says so" {
  sauces = List.filled_by(300, n => "sauce s{n + 1}: s{n}, spice {n}\n").join("")
  mains = List.filled_by(3, n => "main m{n}: s300\n").join("")
  loaded = load("plain: egg\n{sauces}{mains}household Lind\ndiner Ada: allergic to egg")
  text = paragraphs(loaded, planning.plan(loaded)[0])[0]
  expect text.size < 110_000
  expect text.starts_with(
    "Ada (Lind) has no main.\n  m0: s300 > spice 299 (contents not declared);"
  )
  expect text.ends_with("(contents not declared); and more\n  And so on, for 2 more mains.\n")
}

test "each obstacle is real, and every variation has one of them" (seed: u64) {
  sample = Sample(seed)
  loaded = load(sample.file())
  for menu in planning.plan(loaded) {
    recipes = sample.foods.filter(food => food.keyword == menu.course.name)
    excuses = paragraphs(loaded, menu)
    expect excuses.size == menu.unfed.count_ones()
    for nth, at in groups.members(menu.unfed) {
      diner = sample.diners[at]
      lines = excuses[nth].lines()
      expect lines[0].starts_with("{diner.name} ") and lines.size == 1 + recipes.size
      for row, recipe in recipes {
        reasons = lines[row + 1].strip_prefix("  {recipe.name}: ") else panic("not in order")
        var culprits = List<Text>()
        for reason in reasons.split_text("; ") {
          var food = copy recipe.name
          for inner in reason.cut('(').0.trim().split_text(" > ") {
            expect sample.slots(food).any(slot => slot.has(inner))
            food = inner
          }

          expect not sample.suits(diner, [food])
          culprits.push(food)
        }

        expect sample.variations(recipe.name).all(foods => culprits.any(food => foods.has(food)))
      }
    }
  }
}

// Returns the foods that a line gives for any reason but a dislike.
fn dangers_in(line: Str) -> List<Str> {
  reasons = line.cut_text(": ").1 else panic("a line has reasons")
  reasons.split_text("; ")
    .filter(reason => not reason.ends_with("(dislike)"))
    .map(reason => reason.cut('(').0.trim().words().last() else panic("a reason has a food"))
}

test "if allergies alone rule a recipe out, its line names enough of them to show it" (seed: u64) {
  sample = model.picky_sample(seed)
  loaded = load(sample.file())
  for menu in planning.plan(loaded) {
    recipes = sample.foods.filter(food => food.keyword == menu.course.name)
    excuses = paragraphs(loaded, menu)
    for nth, at in groups.members(menu.unfed) {
      overruled = SampleDiner { ..sample.diners[at], dislikes: [] }
      for row, recipe in recipes {
        variations = sample.variations(recipe.name)
        dangers = dangers_in(excuses[nth].lines()[row + 1])
        expect dangers.all(food => not sample.suits(overruled, [food]))
        expect Set.of(dangers).size == dangers.size
        expect variations.any(foods => sample.suits(overruled, foods))
          or variations.all(foods => dangers.any(food => foods.has(food)))
      }
    }
  }
}

test "wherever the room runs out, a line shows the allergy or says that it's cut short" {
  // The first dish's name takes up all but the last few bytes of the room.
  long = "x".repeat(paragraph_room - each(0..80))
  loaded = load("""
    plain: nuts, kale
    sauce pesto: nuts
    main {long}: kale
    main bowl: pesto, kale
    household Lind
    diner Ada: allergic to nuts; dislikes pesto, kale
    """)
  last = paragraphs(loaded, planning.plan(loaded)[0])[0].lines().last() else ""
  expect [
    "  bowl: pesto (dislike); kale (dislike); pesto > nuts (allergy)",
    "  bowl: pesto (dislike); kale (dislike); and more",
    "  bowl: pesto (dislike); and more",
    "  And so on, for 1 more main.",
  ].has(last)
}
