// What `--shop` weighs and buys, and the plans that it refuses.
import server/scenarios { run_command }
import ./running { expect_refusal, expect_shopping, small_kitchen, with_tool }

test "--shop scales what's cooked, and buys what the stock leaves short" with scenarios {
  file = """
    plain: milk, egg, tree nuts, wheat, basil, seeds, kale, salt
    ingredient parmesan: milk
    ingredient pine nuts: tree nuts
    ingredient pasta: wheat
    sauce pesto: 60 g basil, 40 g pine nuts or 50 g seeds, 30 g parmesan or nothing; makes 130 g
    main pesto bowl: 0.4 kg pasta, 120g pesto; makes 4 portions
    side greens: 500 G kale, 4 g salt; makes 6 Portions
    side nut salad: kale, pine nuts
    have: 150 g pasta, 1 l milk
    packs: 500 g pasta, 6 each egg
    household Okafor
    diner Ada: allergic to tree nuts, milk
    have: 0.25 kg salt
    diner Ben: eats anything
    """
  sections = """
    WEIGH

    B1 pesto: 60 g
      28 g basil, 24 g seeds INSTEAD OF pine nuts, NO parmesan

    M1 pesto bowl: 2 portions
      200 g pasta, 60 g B1 pesto

    S1 greens: 2 portions
      167 g kale, 1.4 g salt

    BUY

    basil: 28 g
    kale: 167 g
    pasta: 1 x 500 g (need 200 g, have 150 g)
    salt: none (need 1.4 g, have 250 g)
    seeds: 24 g
    """
  expect_shopping(file, 0, sections)
}

test "a sauce is one batch for each way that it's made" with scenarios {
  file = """
    plain: egg, tofu, oil, lemon, garlic, chicken, beans, potato, herbs
    sauce mayo: 1 each egg or 60 g tofu, 200 ml oil; makes 0.25 l
    sauce aioli: 100 ml mayo, 5 g garlic; makes 100 ml
    sauce green oil: 20 g herbs, 90 ml oil, 0.5 each lemon; makes 100 ml
    main grill: 600 g chicken or 500 g beans, 100 ml aioli, 30 ml green oil; makes 4 portions
    side potatoes: 1 kg potato, 50 ml green oil, 20 ml oil; makes 6 portions
    packs: 1 each lemon, 6 each egg, 150 g chicken
    have: 500 g potato, 0 g garlic
    household Lind
    diner Dag: dislikes tofu, beans
    diner Eva: allergic to egg; dislikes chicken
    diner Finn: dislikes tofu
    """
  sections = """
    WEIGH

    B1 mayo: 50 ml
      0.2 each egg, 40 ml oil

    B2 aioli: 50 ml
      50 ml B1 mayo, 2.5 g garlic

    B3 green oil: 47.5 ml
      9.5 g herbs, 43 ml oil, 0.3 each lemon

    B4 mayo: 25 ml
      6 g tofu INSTEAD OF egg, 20 ml oil

    B5 aioli: 25 ml
      25 ml B4 mayo, 1.3 g garlic

    M1 grill: 2 portions
      300 g chicken, 50 ml B2 aioli, 15 ml B3 green oil

    M2 grill: 1 portion
      125 g beans INSTEAD OF chicken, 25 ml B5 aioli, 7.5 ml B3 green oil

    S1 potatoes: 3 portions
      500 g potato, 25 ml B3 green oil, 10 ml oil

    BUY

    beans: 125 g
    chicken: 2 x 150 g (need 300 g, have 0 g)
    egg: 1 x 6 each (need 0.2 each, have 0 each)
    garlic: 3.8 g (need 3.8 g, have 0 g)
    herbs: 9.5 g
    lemon: 1 x 1 each (need 0.3 each, have 0 each)
    oil: 113 ml
    potato: none (need 500 g, have 500 g)
    tofu: 6 g
    """
  expect_shopping(file, 0, sections)
}

test "a side inside a main is a batch of its own, and someone unfed still gives 1" with scenarios {
  file = """
    plain: rice, water, egg, peas
    main fried rice: 3 portions steamed rice, 3 each egg, 100 g peas; makes 3 portions
    side steamed rice: 300 g rice, 0.6 l water; makes 4 portions
    household Okafor
    diner Ada: allergic to egg
    diner Ben: eats anything
    """
  sections = """
    WEIGH

    B1 steamed rice: 1 portion
      75 g rice, 150 ml water

    M1 fried rice: 1 portion
      1 portion B1 steamed rice, 1 each egg, 34 g peas

    S1 steamed rice: 2 portions
      150 g rice, 300 ml water

    BUY

    egg: 1 each
    peas: 34 g
    rice: 225 g
    water: 450 ml
    """
  expect_shopping(file, 1, sections)
}

test "--shop adds nothing if nothing is cooked" with scenarios {
  with_tool(() => {
    input = small_kitchen.replace("eats anything", "dislikes rice, kale")
    run = run_command("--shop", input: input)
    expect run.exit_code == 1 and run == run_command("", input: input)
  })
}

test "--shop prints no plan if a cooked recipe has no amounts" with scenarios {
  file = """
    plain: basil, rice, kale, beef
    sauce pesto: basil
    main pesto bowl: 300 g rice, 120 g pesto; makes 4 portions
    main stew: beef
    side greens: kale
    household Okafor
    diner Ada: dislikes beef
    """
  message = "no amounts for greens, pesto"
  expect_refusal("--shop", file, message)
}

test "--shop prints no plan if a need is over the limit" with scenarios {
  file = """
    plain: rice, kale
    main pilaf: 300 kg rice; makes 1 portion
    side greens: 100 g kale, 200.001 kg rice; makes 1 portion
    household Okafor
    diner Ada: eats anything
    diner Ben: eats anything
    """
  message = "the plan needs too much rice: over 1,000,000 g, ml, each or portions"
  expect_refusal("--shop", file, message)
}
