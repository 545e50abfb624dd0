// These tests run the real main on a simulated machine.
import server/scenarios { CommandResult, run_command, start_command }

const small_kitchen = "plain: rice, kale\nmain pilaf: rice\nside greens: kale\nhousehold Lind\ndiner Ada: eats anything\n"

const friday: [u8] = embed "../examples/friday.txt"

fn with_tool(scene: fn()) {
  scenarios.run(main, autostart: false, files: [("in", small_kitchen)], scene)
}

test "it reads a file or standard input" with scenarios {
  with_tool(() => {
    expect run_command("in").exit_code == 0
    expect run_command("", input: small_kitchen) == run_command("in")
    expect run_command("--help").stdout.contains("usage")
  })
}

test "it prints a plan and ends with 1 if someone can't be fed" with scenarios {
  with_tool(() => {
    run = run_command("", input: "{small_kitchen}diner Ben: dislikes kale")
    expect run.exit_code == 1 and run.stderr == ""
    expect run.stdout.contains("No side for 1 diner") and run.stdout.contains("For: Ada, Ben\n")
  })
}

test "bad input ends it with 2, and prints no plan" with scenarios {
  with_tool(() => {
    expect run_command("x")
      == CommandResult { exit_code: 2, stderr: "fewest-dishes: \"x\": no such file or folder\n" }
    expect run_command("", input: "\ndiner")
      == CommandResult { exit_code: 2, stderr: "fewest-dishes: line 2: a name is missing\n" }
    expect run_command("", input: "")
      == CommandResult { exit_code: 2, stderr: "fewest-dishes: there are no diners to feed\n" }
  })
}

test "a diner whose colon was forgotten isn't served what they're allergic to" with scenarios {
  with_tool(() => {
    run = run_command("", input: "{small_kitchen}diner Ben allergic to kale")
    expect run.exit_code == 2 and run.stdout == "" and run.stderr.contains("line 6: ")
  })
}

const nut_pilaf = """
  plain: nuts, rice, kale
  main pilaf: rice, nuts or nothing
  side greens: kale
  household Okafor
  """

test "a restriction that reads as a name gets no plan" with scenarios {
  with_tool(() => {
    advice = "write a diner as in 'diner Ada: allergic to milk' or 'diner Ben: eats anything'"
    for diner in ["Ada no nuts", "Ben alergic to nuts", "Ben", "Ben:", "Ben: ;"] {
      expect run_command("", input: "{nut_pilaf}\ndiner Cy: dislikes nuts\ndiner {diner}\n")
        == CommandResult { exit_code: 2, stderr: "fewest-dishes: line 6: {advice}\n" }
    }
  })
}

test "a diner who eats anything is planned like any other" with scenarios {
  with_tool(() => {
    input = "{nut_pilaf}\ndiner Ada: allergic to nuts\ndiner Ben:  Eats   Anything\n"
    stdout = """
      1 main and 1 side for 2 diners.
      No plan feeds as many with fewer dishes.

      COOK

      M1 pilaf: 2 portions (Okafor 2)
        pilaf: rice, NO nuts

      S1 greens: 2 portions (Okafor 2)
        greens: kale

      LABELS

      Okafor: M1 pilaf, 2 portions
        For: Ada, Ben
        Changed: NO nuts
        Contains: rice

      Okafor: S1 greens, 2 portions
        For: Ada, Ben
        Contains: kale

      """
    expect run_command("", input: input) == CommandResult { exit_code: 0, stdout }
  })
}

test "a name that was pasted with an invisible character is still the same food" with scenarios {
  with_tool(() => {
    file = "plain: rice, olives\nmain pilaf: rice, olives\u{200b} or nothing\nhousehold Lind\n"
    expect run_command("", input: "{file}diner Ada: dislikes olives").stdout.contains("NO olives")
  })
}

test "the effort is a positive number, and doesn't change a plan that's settled" with scenarios {
  with_tool(() => {
    expect run_command("--effort 1000000 in") == run_command("in")
    expect run_command("--effort 0 in").exit_code == 2
  })
}

test "a reader that goes away ends the tool with 141" with scenarios {
  with_tool(() => {
    process = start_command("in")
    process.close_output()
    expect process.wait_for_exit(1m) == 141
  })
}

test "the example that README.md runs" with scenarios {
  with_tool(() => {
    run = run_command("", input: friday)
    expect run.exit_code == 1 and run.stdout.starts_with("2 mains and 1 side for 5 diners.\n")
    expect run.stdout.contains("caesar salad: caesar dressing > mayonnaise > egg (allergy)\n")
  })
}

test "lines may straddle the pieces that the file is read in, or be longer" with scenarios {
  with_tool(() => {
    padding = "# {"x".repeat(each(1000, 2 * piece_size))}\n"
    file = small_kitchen.replace("\n", "\n{padding.repeat(piece_size / 3 / padding.size + 1)}")
    expect run_command("", input: file) == run_command("in")
    expect run_command("", input: "{file}egg").stderr.contains("line {file.count("\n") + 1}: ")
  })
}

fn expect_plan(file: Str, exit_code: u8, stdout: Str) {
  with_tool(() => {
    expect run_command("", input: file) == CommandResult { exit_code, stdout }
  })
}

test "the chef is told when a diner gets what their allergen is made of" with scenarios {
  file = """
    plain: peanuts, salt, rice, kale
    ingredient peanut butter: peanuts, salt
    main satay: rice, peanut butter or peanuts
    side greens: kale, salt
    household Okafor
    diner Ada: allergic to peanut butter
    """
  stdout = """
    1 main and 1 side for 1 diner.
    No plan feeds as many with fewer dishes.

    CHECK

    An allergy doesn't cover what the food is made of, so ask these diners:
      Ada (Okafor): allergic to peanut butter; gets peanuts, salt

    COOK

    M1 satay: 1 portion (Okafor 1)
      satay: rice, peanuts INSTEAD OF peanut butter

    S1 greens: 1 portion (Okafor 1)
      greens: kale, salt

    LABELS

    Okafor: M1 satay, 1 portion
      For: Ada
      Changed: peanuts INSTEAD OF peanut butter
      Contains: peanuts, rice

    Okafor: S1 greens, 1 portion
      For: Ada
      Contains: kale, salt

    """
  expect_plan(file, 0, stdout)
}

test "she's told of just the allergies and foods that matter, and of no dislike" with scenarios {
  file = """
    plain: milk, tree nuts, basil, seeds, rice, kale, shrimp
    ingredient pine nuts: tree nuts
    ingredient walnuts: tree nuts
    ingredient butter: milk
    ingredient stock cube
    sauce pesto: basil, pine nuts or seeds
    main pilaf: rice, walnuts, seeds, butter or nothing, stock cube or nothing
    side greens: kale, seeds, pesto or nothing
    household Okafor
    diner Zed: allergic to pesto, butter
    diner Ada: allergic to butter, shrimp
    household Lind
    diner Dag: dislikes pine nuts
    diner Eva: allergic to pine nuts, pesto
    """
  stdout = """
    1 main and 1 side for 4 diners.
    No plan feeds as many with fewer dishes.

    CHECK

    These have no declared contents, so nobody with an allergy gets them:
      stock cube
    Check their spelling, since a misspelled food gets past a dislike.

    Someone is allergic to these, but nothing is listed as containing them:
      shrimp

    An allergy doesn't cover what the food is made of, so ask these diners:
      Zed (Okafor): allergic to pesto; gets seeds, tree nuts
      Eva (Lind): allergic to pesto, pine nuts; gets seeds, tree nuts

    COOK

    M1 pilaf: 4 portions (Okafor 2, Lind 2)
      pilaf: rice, walnuts, seeds, NO butter, NO stock cube

    S1 greens: 4 portions (Okafor 2, Lind 2)
      greens: kale, seeds, NO pesto

    LABELS

    Okafor: M1 pilaf, 2 portions
      For: Zed, Ada
      Changed: NO butter
      Changed: NO stock cube
      Contains: rice, seeds, tree nuts, walnuts

    Okafor: S1 greens, 2 portions
      For: Zed, Ada
      Changed: NO pesto
      Contains: kale, seeds

    Lind: M1 pilaf, 2 portions
      For: Dag, Eva
      Changed: NO butter
      Changed: NO stock cube
      Contains: rice, seeds, tree nuts, walnuts

    Lind: S1 greens, 2 portions
      For: Dag, Eva
      Changed: NO pesto
      Contains: kale, seeds

    """
  expect_plan(file, 0, stdout)
}

test "she's told of a diner's own dishes and their sauces, even with half a meal" with scenarios {
  file = """
    plain: egg, oil, fish, rice, lettuce
    sauce mayonnaise: egg, oil
    sauce caesar dressing: mayonnaise, fish
    main kedgeree: rice, fish
    side salad: lettuce, caesar dressing or mayonnaise
    household Lind
    diner Dag: eats anything
    diner Eva: allergic to caesar dressing; dislikes rice
    """
  stdout = """
    1 main and 1 side for 2 diners.
    No plan feeds as many with fewer dishes.
    No main for 1 diner.

    CANNOT FEED

    Eva (Lind) has no main.
      kedgeree: rice (dislike)

    CHECK

    An allergy doesn't cover what the food is made of, so ask these diners:
      Eva (Lind): allergic to caesar dressing; gets egg, mayonnaise, oil

    COOK

    M1 kedgeree: 1 portion (Lind 1)
      kedgeree: rice, fish

    S1 salad: 2 portions (Lind 2)
      salad: lettuce, mayonnaise INSTEAD OF caesar dressing
      mayonnaise: egg, oil

    LABELS

    Lind: M1 kedgeree, 1 portion
      For: Dag
      NOT for: Eva
      Contains: fish, rice

    Lind: S1 salad, 2 portions
      For: Dag, Eva
      Changed: mayonnaise INSTEAD OF caesar dressing
      Contains: egg, lettuce, oil

    """
  expect_plan(file, 1, stdout)
}

test "the chef is told that a misspelling gets past a dislike" with scenarios {
  file = """
    plain: olives, rice, kale
    main pilaf: rice, olive or nothing
    side greens: kale
    household Okafor
    diner Ada: dislikes olives
    """
  stdout = """
    1 main and 1 side for 1 diner.
    No plan feeds as many with fewer dishes.

    CHECK

    These have no declared contents, so nobody with an allergy gets them:
      olive
    Check their spelling, since a misspelled food gets past a dislike.

    COOK

    M1 pilaf: 1 portion (Okafor 1)
      pilaf: rice, olive

    S1 greens: 1 portion (Okafor 1)
      greens: kale

    LABELS

    Okafor: M1 pilaf, 1 portion
      For: Ada
      Contains: olive (contents not declared), rice

    Okafor: S1 greens, 1 portion
      For: Ada
      Contains: kale

    """
  expect_plan(file, 0, stdout)
}

// Checks that `--shop` adds just these sections to the plan.
fn expect_shopping(file: Str, exit_code: u8, sections: Str) {
  with_tool(() => {
    stdout = "{run_command("", input: file).stdout}\n{sections}\n"
    expect run_command("--shop", input: file) == CommandResult { exit_code, stdout }
  })
}

test "--shop scales what's cooked, and buys what the stock leaves short" with scenarios {
  file = """
    plain: milk, egg, tree nuts, wheat, basil, seeds, kale, salt
    ingredient parmesan: milk
    ingredient pine nuts: tree nuts
    ingredient pasta: wheat
    sauce pesto: 60 g basil, 40 g pine nuts or 50 g seeds, 30 g parmesan or nothing; makes 130 g
    main pesto bowl: 0.4 kg pasta, 120g pesto; makes 4 portions
    side greens: 500 G kale, 4 g salt; makes 6 Portions
    side nut salad: kale, pine nuts
    have: 150 g pasta, 1 l milk
    packs: 500 g pasta, 6 each egg
    household Okafor
    diner Ada: allergic to tree nuts, milk
    have: 0.25 kg salt
    diner Ben: eats anything
    """
  sections = """
    WEIGH

    B1 pesto: 60 g
      28 g basil, 24 g seeds INSTEAD OF pine nuts, NO parmesan

    M1 pesto bowl: 2 portions
      200 g pasta, 60 g B1 pesto

    S1 greens: 2 portions
      167 g kale, 1.4 g salt

    BUY

    basil: 28 g
    kale: 167 g
    pasta: 1 x 500 g (need 200 g, have 150 g)
    salt: none (need 1.4 g, have 250 g)
    seeds: 24 g
    """
  expect_shopping(file, 0, sections)
}

test "a sauce is one batch for each way that it's made" with scenarios {
  file = """
    plain: egg, tofu, oil, lemon, garlic, chicken, beans, potato, herbs
    sauce mayo: 1 each egg or 60 g tofu, 200 ml oil; makes 0.25 l
    sauce aioli: 100 ml mayo, 5 g garlic; makes 100 ml
    sauce green oil: 20 g herbs, 90 ml oil, 0.5 each lemon; makes 100 ml
    main grill: 600 g chicken or 500 g beans, 100 ml aioli, 30 ml green oil; makes 4 portions
    side potatoes: 1 kg potato, 50 ml green oil, 20 ml oil; makes 6 portions
    packs: 1 each lemon, 6 each egg, 150 g chicken
    have: 500 g potato, 0 g garlic
    household Lind
    diner Dag: dislikes tofu, beans
    diner Eva: allergic to egg; dislikes chicken
    diner Finn: dislikes tofu
    """
  sections = """
    WEIGH

    B1 mayo: 50 ml
      0.2 each egg, 40 ml oil

    B2 aioli: 50 ml
      50 ml B1 mayo, 2.5 g garlic

    B3 green oil: 47.5 ml
      9.5 g herbs, 43 ml oil, 0.3 each lemon

    B4 mayo: 25 ml
      6 g tofu INSTEAD OF egg, 20 ml oil

    B5 aioli: 25 ml
      25 ml B4 mayo, 1.3 g garlic

    M1 grill: 2 portions
      300 g chicken, 50 ml B2 aioli, 15 ml B3 green oil

    M2 grill: 1 portion
      125 g beans INSTEAD OF chicken, 25 ml B5 aioli, 7.5 ml B3 green oil

    S1 potatoes: 3 portions
      500 g potato, 25 ml B3 green oil, 10 ml oil

    BUY

    beans: 125 g
    chicken: 2 x 150 g (need 300 g, have 0 g)
    egg: 1 x 6 each (need 0.2 each, have 0 each)
    garlic: 3.8 g (need 3.8 g, have 0 g)
    herbs: 9.5 g
    lemon: 1 x 1 each (need 0.3 each, have 0 each)
    oil: 113 ml
    potato: none (need 500 g, have 500 g)
    tofu: 6 g
    """
  expect_shopping(file, 0, sections)
}

test "a side inside a main is a batch of its own, and someone unfed still gives 1" with scenarios {
  file = """
    plain: rice, water, egg, peas
    main fried rice: 3 portions steamed rice, 3 each egg, 100 g peas; makes 3 portions
    side steamed rice: 300 g rice, 0.6 l water; makes 4 portions
    household Okafor
    diner Ada: allergic to egg
    diner Ben: eats anything
    """
  sections = """
    WEIGH

    B1 steamed rice: 1 portion
      75 g rice, 150 ml water

    M1 fried rice: 1 portion
      1 portion B1 steamed rice, 1 each egg, 34 g peas

    S1 steamed rice: 2 portions
      150 g rice, 300 ml water

    BUY

    egg: 1 each
    peas: 34 g
    rice: 225 g
    water: 450 ml
    """
  expect_shopping(file, 1, sections)
}

test "without --shop, amounts and stock aren't printed" with scenarios {
  file = """
    plain: wheat, cheese, kale
    ingredient 7 grain bread: wheat
    main toastie: 2 each 7 grain bread, 50 g cheese; makes 1 portion
    side greens: kale
    have: 4 each 7 grain bread
    household Okafor
    diner Ben: eats anything
    """
  stdout = """
    1 main and 1 side for 1 diner.
    No plan feeds as many with fewer dishes.

    COOK

    M1 toastie: 1 portion (Okafor 1)
      toastie: 7 grain bread, cheese

    S1 greens: 1 portion (Okafor 1)
      greens: kale

    LABELS

    Okafor: M1 toastie, 1 portion
      For: Ben
      Contains: 7 grain bread, cheese, wheat

    Okafor: S1 greens, 1 portion
      For: Ben
      Contains: kale

    """
  expect_plan(file, 0, stdout)
}

test "--shop adds nothing if nothing is cooked" with scenarios {
  with_tool(() => {
    input = small_kitchen.replace("eats anything", "dislikes rice, kale")
    run = run_command("--shop", input: input)
    expect run.exit_code == 1 and run == run_command("", input: input)
  })
}

fn expect_refusal(options: Str, file: Str, message: Str) {
  with_tool(() => {
    expect run_command(options, input: file)
      == CommandResult { exit_code: 2, stderr: "fewest-dishes: {message}\n" }
  })
}

test "--shop prints no plan if a cooked recipe has no amounts" with scenarios {
  file = """
    plain: basil, rice, kale, beef
    sauce pesto: basil
    main pesto bowl: 300 g rice, 120 g pesto; makes 4 portions
    main stew: beef
    side greens: kale
    household Okafor
    diner Ada: dislikes beef
    """
  message = "no amounts for greens, pesto"
  expect_refusal("--shop", file, message)
}

test "--shop prints no plan if a need is over the limit" with scenarios {
  file = """
    plain: rice, kale
    main pilaf: 300 kg rice; makes 1 portion
    side greens: 100 g kale, 200.001 kg rice; makes 1 portion
    household Okafor
    diner Ada: eats anything
    diner Ben: eats anything
    """
  message = "the plan needs too much rice: over 1,000,000 g, ml, each or portions"
  expect_refusal("--shop", file, message)
}

test "a forgotten 'makes' can't hide a food from a dislike" with scenarios {
  file = """
    plain: rice, olives, kale
    side greens: 400 g kale; makes 4 portions
    main pilaf: 300 g rice, 50g olives
    household Okafor
    diner Ben: dislikes olives
    """
  message = "line 3: the name '300 g rice' can't begin with an amount. "
    + "A recipe with amounts ends as in '; makes 4 portions'"
  expect_refusal(each("", "--shop"), file, message)
}

test "a food that's measured two ways is refused" with scenarios {
  file = """
    plain: rice, basil, kale
    main pesto bowl: 300 g rice, 120 ml pesto; makes 4 portions
    side greens: 400 g kale; makes 4 portions
    sauce pesto: 130 g basil; makes 130 g
    household Okafor
    diner Ben: eats anything
    """
  message = "line 4: 'pesto' is measured by weight here, but by volume on line 2"
  expect_refusal(each("", "--shop"), file, message)
}

test "a side can't be stocked, and a sauce can't have a pack size" with scenarios {
  (supply, message) = each(
    ("have: 2 portions greens", "line 6: 'greens' is a side, so it can't be stocked"),
    ("packs: 190 g pesto", "line 6: 'pesto' is a recipe, so it can't have a pack size"),
  )
  file = """
    plain: basil, rice, kale
    sauce pesto: 130 g basil; makes 130 g
    main pesto bowl: 400 g rice, 120 g pesto; makes 4 portions
    side greens: 500 g kale; makes 4 portions
    have: 25 g pesto
    {supply}
    household Okafor
    diner Ben: eats anything
    """
  expect_refusal("", file, message)
}

test "a sauce is taken from stock first, and only the rest is made" with scenarios {
  file = """
    plain: basil, seeds, oil, rice, kale, olives
    sauce pesto: 60 g basil, 40 g seeds, 30 ml oil; makes 130 g
    main pesto bowl: 400 g rice, 120 g pesto; makes 4 portions
    side greens: 500 g kale, 50 g olives or nothing; makes 4 portions
    have: 150 g rice, 25 g pesto
    packs: 500 g rice
    household Okafor
    diner Ada: dislikes olives
    diner Ben: eats anything
    """
  sections = """
    WEIGH

    B1 pesto: 60 g (25 g from stock, make 35 g)
      17 g basil, 11 g seeds, 8.1 ml oil

    M1 pesto bowl: 2 portions
      200 g rice, 60 g B1 pesto

    S1 greens: 2 portions
      250 g kale, NO olives

    BUY

    basil: 17 g
    kale: 250 g
    oil: 8.1 ml
    rice: 1 x 500 g (need 200 g, have 150 g)
    seeds: 11 g
    """
  expect_shopping(file, 0, sections)
}

test "a batch that's all from stock needs none of the batches inside it" with scenarios {
  file = """
    plain: egg, oil, garlic, herbs, chicken, potato, olives
    sauce mayo: 1 each egg, 200 ml oil; makes 250 ml
    sauce aioli: 100 ml mayo, 5 g garlic; makes 100 ml
    sauce green oil: 20 g herbs, 90 ml oil; makes 100 ml
    main grill: 600 g chicken, 100 ml aioli, 30 ml green oil; makes 4 portions
    sauce tapenade: 90 g olives, 10 ml oil; makes 100 g
    side potatoes: 1 kg potato, 20 ml oil; makes 4 portions
    have: 50 ml aioli, 1 l mayo, 200 g tapenade, 6 each egg
    household Okafor
    diner Ada: dislikes olives
    diner Ben: eats anything
    """
  sections = """
    WEIGH

    B1 aioli: 50 ml (all from stock)

    B2 green oil: 15 ml
      3 g herbs, 14 ml oil

    M1 grill: 2 portions
      300 g chicken, 50 ml B1 aioli, 15 ml B2 green oil

    S1 potatoes: 2 portions
      500 g potato, 10 ml oil

    BUY

    chicken: 300 g
    herbs: 3 g
    oil: 24 ml
    potato: 500 g
    """
  expect_shopping(file, 0, sections)
}

test "the batches inside a stocked one shrink, and may come from stock too" with scenarios {
  file = """
    plain: egg, oil, garlic, herbs, chicken, potato, olives
    sauce mayo: 1 each egg, 200 ml oil; makes 250 ml
    sauce aioli: 100 ml mayo, 5 g garlic; makes 100 ml
    sauce green oil: 20 g herbs, 90 ml oil; makes 100 ml
    main grill: 600 g chicken, 100 ml aioli, 30 ml green oil; makes 4 portions
    side potato salad: 1 kg potato, 120 ml mayo; makes 4 portions
    have: 0.02 l Aioli, 0 ml green oil
    household Okafor
    diner Ada: dislikes olives
    diner Ben: eats anything
    have: 12.25 ml mayo
    """
  sections = """
    WEIGH

    B1 mayo: 90 ml (12.25 ml from stock, make 77.75 ml)
      0.4 each egg, 63 ml oil

    B2 aioli: 50 ml (20 ml from stock, make 30 ml)
      30 ml B1 mayo, 1.5 g garlic

    B3 green oil: 15 ml
      3 g herbs, 14 ml oil

    M1 grill: 2 portions
      300 g chicken, 50 ml B2 aioli, 15 ml B3 green oil

    S1 potato salad: 2 portions
      500 g potato, 60 ml B1 mayo

    BUY

    chicken: 300 g
    egg: 0.4 each
    garlic: 1.5 g
    herbs: 3 g
    oil: 77 ml
    potato: 500 g
    """
  expect_shopping(file, 0, sections)
}

test "stock doesn't change the order of the batches" with scenarios {
  file = """
    plain: egg, oil, garlic, herbs, chicken, potato, olives
    sauce mayo: 1 each egg, 200 ml oil; makes 250 ml
    sauce aioli: 100 ml mayo, 5 g garlic; makes 100 ml
    sauce green oil: 20 g herbs, 90 ml oil; makes 100 ml
    main grill: 600 g chicken, 100 ml aioli, 30 ml green oil; makes 4 portions
    side potato salad: 1 kg potato, 120 ml mayo; makes 4 portions
    have: 300 ml aioli
    household Okafor
    diner Ada: dislikes olives
    diner Ben: eats anything
    """
  sections = """
    WEIGH

    B1 mayo: 60 ml
      0.3 each egg, 48 ml oil

    B2 aioli: 50 ml (all from stock)

    B3 green oil: 15 ml
      3 g herbs, 14 ml oil

    M1 grill: 2 portions
      300 g chicken, 50 ml B2 aioli, 15 ml B3 green oil

    S1 potato salad: 2 portions
      500 g potato, 60 ml B1 mayo

    BUY

    chicken: 300 g
    egg: 0.3 each
    herbs: 3 g
    oil: 62 ml
    potato: 500 g
    """
  expect_shopping(file, 0, sections)
}

test "BUY is left out if everything comes from sauces in stock" with scenarios {
  file = """
    plain: beef, tomato, cabbage, olives
    sauce ragu: 500 g beef, 800 g tomato; makes 6 portions
    sauce kraut: 1 kg cabbage; makes 800 g
    main ragu bowl: 1 portion ragu; makes 1 portion
    side pickles: 80 g kraut; makes 1 portion
    have: 3 portions ragu, 0.5 kg kraut
    household Okafor
    diner Ada: dislikes olives
    diner Ben: eats anything
    """
  sections = """
    WEIGH

    B1 ragu: 2 portions (all from stock)

    B2 kraut: 160 g (all from stock)

    M1 ragu bowl: 2 portions
      2 portions B1 ragu

    S1 pickles: 2 portions
      160 g B2 kraut
    """
  expect_shopping(file, 0, sections)
}

test "a sauce that's changed at any depth takes nothing from stock" with scenarios {
  file = """
    plain: egg, tofu, oil, garlic, chicken, beans, potato
    sauce mayo: 1 each egg or 60 g tofu, 200 ml oil; makes 250 ml
    sauce aioli: 100 ml mayo, 5 g garlic; makes 100 ml
    main grill: 150 g chicken or 125 g beans, 25 ml aioli; makes 1 portion
    side chips: 200 g potato; makes 1 portion
    have: 1 l mayo, 1 l aioli
    household Lind
    diner Dag: dislikes tofu, beans
    diner Eva: allergic to egg; dislikes chicken
    """
  sections = """
    WEIGH

    B1 aioli: 25 ml (all from stock)

    B2 mayo: 25 ml
      6 g tofu INSTEAD OF egg, 20 ml oil

    B3 aioli: 25 ml
      25 ml B2 mayo, 1.3 g garlic

    M1 grill: 1 portion
      150 g chicken, 25 ml B1 aioli

    M2 grill: 1 portion
      125 g beans INSTEAD OF chicken, 25 ml B3 aioli

    S1 chips: 2 portions
      400 g potato

    BUY

    beans: 125 g
    chicken: 150 g
    garlic: 1.3 g
    oil: 20 ml
    potato: 400 g
    tofu: 6 g
    """
  expect_shopping(file, 0, sections)
}

test "--shop refuses a sauce without amounts, however much is in stock" with scenarios {
  file = """
    plain: basil, rice, kale
    sauce pesto: basil
    main pesto bowl: 400 g rice, 120 g pesto; makes 4 portions
    side greens: 500 g kale; makes 4 portions
    have: 500 g pesto
    household Okafor
    diner Ben: eats anything
    """
  expect_refusal("--shop", file, "no amounts for pesto")
}

test "the chef is told when 'soy or fish sauce' may mean soy sauce" with scenarios {
  file = """
    plain: rice, soy, wheat, fish, kale
    ingredient soy sauce: soy, wheat
    ingredient fish sauce: fish
    main stir fry: rice, soy or fish sauce
    side greens: kale
    household Lind
    diner Ada: allergic to wheat
    """
  stdout = """
    1 main and 1 side for 1 diner.
    No plan feeds as many with fewer dishes.

    CHECK

    These are taken as written, so check that no longer name was meant:
      stir fry: soy, not soy sauce

    COOK

    M1 stir fry: 1 portion (Lind 1)
      stir fry: rice, soy

    S1 greens: 1 portion (Lind 1)
      greens: kale

    LABELS

    Lind: M1 stir fry, 1 portion
      For: Ada
      Contains: rice, soy

    Lind: S1 greens, 1 portion
      For: Ada
      Contains: kale

    """
  expect_plan(file, 0, stdout)
}

test "she's told once, of just the choices that are cooked, and in CHECK's third paragraph"
    with scenarios {
  file = """
    plain: chicken, beef, celery, rice, egg, wheat, kale, oats, almond, peanuts, salt
    ingredient chicken stock: chicken, celery
    ingredient Beef Stock: beef, celery
    ingredient vegetable stock: celery
    ingredient rice noodles: rice
    ingredient egg noodles: egg, wheat
    ingredient almond milk: almond
    ingredient oat milk: oats
    ingredient peanut butter: peanuts, salt
    sauce gravy: chicken or beef or vegetable stock, salt
    main noodle bowl: rice or egg noodles or rice noodles, gravy, peanuts
    main porridge: oats, almond or oat milk, wheat
    side braised kale: kale, gravy, chicken or vegetable stock or nothing, herbs or nothing
    household Lind
    diner Ada: allergic to peanut butter, wheat; dislikes chicken
    diner Ben: dislikes oats
    """
  stdout = """
    1 main and 1 side for 2 diners.
    No plan feeds as many with fewer dishes.

    CHECK

    These have no declared contents, so nobody with an allergy gets them:
      herbs
    Check their spelling, since a misspelled food gets past a dislike.

    Someone is allergic to these, but nothing is listed as containing them:
      peanut butter

    These are taken as written, so check that no longer name was meant:
      gravy: beef, not Beef Stock

    An allergy doesn't cover what the food is made of, so ask these diners:
      Ada (Lind): allergic to peanut butter; gets peanuts, salt

    COOK

    M1 noodle bowl: 2 portions (Lind 2)
      noodle bowl: rice, gravy, peanuts
      gravy: beef INSTEAD OF chicken, salt

    S1 braised kale: 2 portions (Lind 2)
      braised kale: kale, gravy, vegetable stock INSTEAD OF chicken, NO herbs
      gravy: beef INSTEAD OF chicken, salt

    LABELS

    Lind: M1 noodle bowl, 2 portions
      For: Ada, Ben
      Changed: beef INSTEAD OF chicken in gravy
      Contains: beef, peanuts, rice, salt

    Lind: S1 braised kale, 2 portions
      For: Ada, Ben
      Changed: vegetable stock INSTEAD OF chicken
      Changed: NO herbs
      Changed: beef INSTEAD OF chicken in gravy
      Contains: beef, celery, kale, salt, vegetable stock

    """
  expect_plan(file, 0, stdout)
}

test "those lines are sorted whatever their case, and are the same with amounts" with scenarios {
  file = """
    plain: rice, soy, wheat, fish, kale, chicken, celery
    ingredient soy sauce: soy, wheat
    ingredient fish sauce: fish
    ingredient chicken stock: chicken, celery
    ingredient vegetable stock: celery
    main Stir fry: 400 g rice, 40 g soy or 20 ml fish sauce, 200 g chicken or 200 ml vegetable stock; makes 4 portions
    side greens: 400 g kale, 20 g soy or 10 ml fish sauce or nothing; makes 4 portions
    household Lind
    diner Ada: eats anything
    """
  stdout = """
    1 main and 1 side for 1 diner.
    No plan feeds as many with fewer dishes.

    CHECK

    These are taken as written, so check that no longer name was meant:
      greens: soy, not soy sauce
      Stir fry: chicken, not chicken stock
      Stir fry: soy, not soy sauce

    COOK

    M1 Stir fry: 1 portion (Lind 1)
      Stir fry: rice, soy, chicken

    S1 greens: 1 portion (Lind 1)
      greens: kale, soy

    LABELS

    Lind: M1 Stir fry, 1 portion
      For: Ada
      Contains: chicken, rice, soy

    Lind: S1 greens, 1 portion
      For: Ada
      Contains: kale, soy

    """
  sections = """
    WEIGH

    M1 Stir fry: 1 portion
      100 g rice, 10 g soy, 50 g chicken

    S1 greens: 1 portion
      100 g kale, 5 g soy

    BUY

    chicken: 50 g
    kale: 100 g
    rice: 100 g
    soy: 15 g
    """
  expect_plan(file, 0, stdout)
  expect_shopping(file, 0, sections)
}

test "a dislike doesn't hide an allergy under CANNOT FEED" with scenarios {
  file = """
    plain: rice, basil, nuts, seeds, olives, kale
    ingredient tapenade: olives, nuts
    ingredient stock cube
    sauce pesto: basil, nuts
    sauce green sauce: basil, nuts or seeds
    main bowl: rice, pesto
    main toast: tapenade
    main pilaf: rice, stock cube
    main nut roast: nuts, rice
    main green rice: rice, green sauce
    main salad: pesto, nuts
    side greens: kale
    household Lind
    diner Ada: allergic to nuts; dislikes pesto, tapenade, stock cube, nut roast, green sauce
    """
  stdout = """
    0 mains and 1 side for 1 diner.
    No plan feeds as many with fewer dishes.
    No main for 1 diner.

    CANNOT FEED

    Ada (Lind) has no main.
      bowl: pesto (dislike); pesto > nuts (allergy)
      toast: tapenade (dislike); tapenade > nuts (allergy)
      pilaf: stock cube (dislike); stock cube (contents not declared)
      nut roast: nut roast (dislike); nuts (allergy)
      green rice: green sauce (dislike)
      salad: pesto (dislike); nuts (allergy)

    CHECK

    These have no declared contents, so nobody with an allergy gets them:
      stock cube
    Check their spelling, since a misspelled food gets past a dislike.

    COOK

    S1 greens: 1 portion (Lind 1)
      greens: kale

    LABELS

    Lind: S1 greens, 1 portion
      For: Ada
      Contains: kale

    """
  expect_plan(file, 1, stdout)
}

test "a Turkish name matches its own capital" with scenarios {
  file = """
    plain: rice, kale, ıspanak, incir
    main börek: rice, Ispanak or nothing
    side greens: kale, İncir or nothing
    household Lind
    diner Ada: allergic to İNCİR; dislikes ıspanak
    """
  stdout = """
    1 main and 1 side for 1 diner.
    No plan feeds as many with fewer dishes.

    COOK

    M1 börek: 1 portion (Lind 1)
      börek: rice, NO ıspanak

    S1 greens: 1 portion (Lind 1)
      greens: kale, NO incir

    LABELS

    Lind: M1 börek, 1 portion
      For: Ada
      Changed: NO ıspanak
      Contains: rice

    Lind: S1 greens, 1 portion
      For: Ada
      Changed: NO incir
      Contains: kale

    """
  expect_plan(file, 0, stdout)
}

test "declaring both figs is declaring a food twice" with scenarios {
  file = """
    plain: rice, kale, incir, İncir
    main tart: rice, İncir or nothing
    side greens: kale, incir or nothing
    household Lind
    diner Ada: allergic to incir
    """
  expect_refusal("", file, "line 1: 'İncir' is already declared on line 1")
}

test "an invisible character doesn't turn 'or' or 'nothing' into a food" with scenarios {
  file = """
    plain: rice, egg, olives, kale, feta
    main fried rice: rice, egg or nothing\u{200b}
    side greens: olives \u{200b}or kale, feta o\u{ad}r no\u{ad}thing
    household Lind
    diner Ada: allergic to egg; dislikes olives, feta
    """
  stdout = """
    1 main and 1 side for 1 diner.
    No plan feeds as many with fewer dishes.

    COOK

    M1 fried rice: 1 portion (Lind 1)
      fried rice: rice, NO egg

    S1 greens: 1 portion (Lind 1)
      greens: kale INSTEAD OF olives, NO feta

    LABELS

    Lind: M1 fried rice, 1 portion
      For: Ada
      Changed: NO egg
      Contains: rice

    Lind: S1 greens, 1 portion
      For: Ada
      Changed: kale INSTEAD OF olives
      Changed: NO feta
      Contains: kale

    """
  expect_plan(file, 0, stdout)
}

test "nor does it get an 'or' into a bought ingredient" with scenarios {
  file = """
    plain: rice, kale, milk, egg
    ingredient batter: milk \u{200b}or egg
    main fritters: rice, batter
    side greens: kale
    household Lind
    diner Ada: dislikes egg
    """
  expect_refusal(
    "",
    file,
    "line 2: 'or' is only for a recipe's substitutes, so list each food by itself",
  )
}

test "a recipe is cooked two ways if it has to be, and more effort gives the same plan"
    with scenarios {
  file = """
    plain: rice, egg, tofu, peas, kale, nuts, seeds
    main fried rice: rice, egg or tofu, peas
    side slaw: kale, nuts or seeds
    side greens: kale
    household Okafor
    diner Ada: allergic to egg
    diner Ben: dislikes tofu
    household Lind
    diner Dag: dislikes tofu; allergic to nuts
    diner Eva: eats anything
    """
  stdout = """
    2 mains and 1 side for 4 diners.
    No plan feeds as many with fewer dishes.

    COOK

    M1 fried rice: 3 portions (Okafor 1, Lind 2)
      fried rice: rice, egg, peas

    M2 fried rice: 1 portion (Okafor 1)
      fried rice: rice, tofu INSTEAD OF egg, peas

    S1 greens: 4 portions (Okafor 2, Lind 2)
      greens: kale

    LABELS

    Okafor: M1 fried rice, 1 portion
      For: Ben
      NOT for: Ada
      Contains: egg, peas, rice

    Okafor: M2 fried rice, 1 portion
      For: Ada
      NOT for: Ben
      Changed: tofu INSTEAD OF egg
      Contains: peas, rice, tofu

    Okafor: S1 greens, 2 portions
      For: Ada, Ben
      Contains: kale

    Lind: M1 fried rice, 2 portions
      For: Dag, Eva
      Contains: egg, peas, rice

    Lind: S1 greens, 2 portions
      For: Dag, Eva
      Contains: kale

    """
  with_tool(() => {
    expect run_command(each("", "--effort 10"), input: file)
      == CommandResult { exit_code: 0, stdout }
  })
}

test "ı is sorted after z, except in the paragraph on longer names" with scenarios {
  file = """
    plain: ıspanak, zucchini, rice, kale, soy, fish
    ingredient soy sauce: soy
    ingredient fish sauce: fish
    main ıslama: 100 g rice, 50 g ıspanak, 60 g zucchini, 10 g soy or 10 ml fish sauce; makes 1 portion
    side kale bowl: 80 g kale, 5 g soy or 5 ml fish sauce; makes 1 portion
    household Lind
    diner Ada: eats anything
    """
  stdout = """
    1 main and 1 side for 1 diner.
    No plan feeds as many with fewer dishes.

    CHECK

    These are taken as written, so check that no longer name was meant:
      ıslama: soy, not soy sauce
      kale bowl: soy, not soy sauce

    COOK

    M1 ıslama: 1 portion (Lind 1)
      ıslama: rice, ıspanak, zucchini, soy

    S1 kale bowl: 1 portion (Lind 1)
      kale bowl: kale, soy

    LABELS

    Lind: M1 ıslama, 1 portion
      For: Ada
      Contains: rice, soy, zucchini, ıspanak

    Lind: S1 kale bowl, 1 portion
      For: Ada
      Contains: kale, soy

    """
  sections = """
    WEIGH

    M1 ıslama: 1 portion
      100 g rice, 50 g ıspanak, 60 g zucchini, 10 g soy

    S1 kale bowl: 1 portion
      80 g kale, 5 g soy

    BUY

    kale: 80 g
    rice: 100 g
    soy: 15 g
    zucchini: 60 g
    ıspanak: 50 g
    """
  expect_plan(file, 0, stdout)
  expect_shopping(file, 0, sections)
}

// A line declares chicken stock, though not its contents. No line declares soy sauce.
const stir_fry = """
  main stir fry: rice, soy or fish sauce, chicken or vegetable stock
  side greens: kale, soy sauce or nothing, chicken stock or nothing
  plain: rice, kale, soy, fish, chicken
  ingredient fish sauce: fish
  ingredient vegetable stock: kale
  ingredient chicken stock
  household Lind
  """

test "only a food that a line declares is offered as a longer name" with scenarios {
  stdout = """
    1 main and 1 side for 1 diner.
    No plan feeds as many with fewer dishes.

    CHECK

    These have no declared contents, so nobody with an allergy gets them:
      chicken stock, soy sauce
    Check their spelling, since a misspelled food gets past a dislike.

    These are taken as written, so check that no longer name was meant:
      stir fry: chicken, not chicken stock

    COOK

    M1 stir fry: 1 portion (Lind 1)
      stir fry: rice, soy, chicken

    S1 greens: 1 portion (Lind 1)
      greens: kale, soy sauce, NO chicken stock

    LABELS

    Lind: M1 stir fry, 1 portion
      For: Ada
      Contains: chicken, rice, soy

    Lind: S1 greens, 1 portion
      For: Ada
      Changed: NO chicken stock
      Contains: kale, soy sauce (contents not declared)

    """
  expect_plan("{stir_fry}\ndiner Ada: dislikes chicken stock\n", 0, stdout)
}

test "a diner can't exclude a food that's used but not declared" with scenarios {
  message = "line 8: 'soy sauce' isn't declared. Check its spelling, or add it to a 'plain:' line"
  expect_refusal("", "{stir_fry}\ndiner Ada: dislikes soy sauce\n", message)
}

test "a diner with no diet is reported before the mistakes on later lines" with scenarios {
  file = """
    plain: rice, kale
    main pilaf: rice
    side greens: kale
    household Lind
    diner Ben
    diner Cy: dislikes olives
    soup broth: kale
    """
  advice = "write a diner as in 'diner Ada: allergic to milk' or 'diner Ben: eats anything'"
  expect_refusal("", file, "line 5: {advice}")
}

test "a diner's repeated name is reported before their missing diet" with scenarios {
  message = "line 6: this household already has a diner called 'ADA'"
  expect_refusal("", "{small_kitchen}diner ADA\n", message)
}

test "sauces can't contain each other, even as a substitute or an option" with scenarios {
  file = """
    plain: rice, kale, oil
    sauce aioli: mayo or oil
    sauce mayo: oil, aioli or nothing
    main pilaf: rice
    side greens: kale
    household Lind
    diner Ada: eats anything
    """
  expect_refusal("", file, "line 2: a food contains itself: aioli > mayo > aioli")
}

test "a file with no sides gets its mains, and says that none are listed" with scenarios {
  file = """
    plain: rice
    main pilaf: rice
    household Lind
    diner Ada: eats anything
    """
  stdout = """
    1 main and 0 sides for 1 diner.
    No plan feeds as many with fewer dishes.
    No side for 1 diner.

    CANNOT FEED

    Ada (Lind) has no side.
      No sides are listed.

    COOK

    M1 pilaf: 1 portion (Lind 1)
      pilaf: rice

    LABELS

    Lind: M1 pilaf, 1 portion
      For: Ada
      Contains: rice

    """
  expect_plan(file, 1, stdout)
}
