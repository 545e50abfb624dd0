// How `--shop` uses the sauces that are in stock.
import server/scenarios
import ./running { expect_refusal, expect_shopping }

test "a sauce is taken from stock first, and only the rest is made" with scenarios {
  file = """
    plain: basil, seeds, oil, rice, kale, olives
    sauce pesto: 60 g basil, 40 g seeds, 30 ml oil; makes 130 g
    main pesto bowl: 400 g rice, 120 g pesto; makes 4 portions
    side greens: 500 g kale, 50 g olives or nothing; makes 4 portions
    have: 150 g rice, 25 g pesto
    packs: 500 g rice
    household Okafor
    diner Ada: dislikes olives
    diner Ben: eats anything
    """
  sections = """
    WEIGH

    B1 pesto: 60 g (25 g from stock, make 35 g)
      17 g basil, 11 g seeds, 8.1 ml oil

    M1 pesto bowl: 2 portions
      200 g rice, 60 g B1 pesto

    S1 greens: 2 portions
      250 g kale, NO olives

    BUY

    basil: 17 g
    kale: 250 g
    oil: 8.1 ml
    rice: 1 x 500 g (need 200 g, have 150 g)
    seeds: 11 g
    """
  expect_shopping(file, 0, sections)
}

test "a batch that's all from stock needs none of the batches inside it" with scenarios {
  file = """
    plain: egg, oil, garlic, herbs, chicken, potato, olives
    sauce mayo: 1 each egg, 200 ml oil; makes 250 ml
    sauce aioli: 100 ml mayo, 5 g garlic; makes 100 ml
    sauce green oil: 20 g herbs, 90 ml oil; makes 100 ml
    main grill: 600 g chicken, 100 ml aioli, 30 ml green oil; makes 4 portions
    sauce tapenade: 90 g olives, 10 ml oil; makes 100 g
    side potatoes: 1 kg potato, 20 ml oil; makes 4 portions
    have: 50 ml aioli, 1 l mayo, 200 g tapenade, 6 each egg
    household Okafor
    diner Ada: dislikes olives
    diner Ben: eats anything
    """
  sections = """
    WEIGH

    B1 aioli: 50 ml (all from stock)

    B2 green oil: 15 ml
      3 g herbs, 14 ml oil

    M1 grill: 2 portions
      300 g chicken, 50 ml B1 aioli, 15 ml B2 green oil

    S1 potatoes: 2 portions
      500 g potato, 10 ml oil

    BUY

    chicken: 300 g
    herbs: 3 g
    oil: 24 ml
    potato: 500 g
    """
  expect_shopping(file, 0, sections)
}

test "the batches inside a stocked one shrink, and may come from stock too" with scenarios {
  file = """
    plain: egg, oil, garlic, herbs, chicken, potato, olives
    sauce mayo: 1 each egg, 200 ml oil; makes 250 ml
    sauce aioli: 100 ml mayo, 5 g garlic; makes 100 ml
    sauce green oil: 20 g herbs, 90 ml oil; makes 100 ml
    main grill: 600 g chicken, 100 ml aioli, 30 ml green oil; makes 4 portions
    side potato salad: 1 kg potato, 120 ml mayo; makes 4 portions
    have: 0.02 l Aioli, 0 ml green oil
    household Okafor
    diner Ada: dislikes olives
    diner Ben: eats anything
    have: 12.25 ml mayo
    """
  sections = """
    WEIGH

    B1 mayo: 90 ml (12.25 ml from stock, make 77.75 ml)
      0.4 each egg, 63 ml oil

    B2 aioli: 50 ml (20 ml from stock, make 30 ml)
      30 ml B1 mayo, 1.5 g garlic

    B3 green oil: 15 ml
      3 g herbs, 14 ml oil

    M1 grill: 2 portions
      300 g chicken, 50 ml B2 aioli, 15 ml B3 green oil

    S1 potato salad: 2 portions
      500 g potato, 60 ml B1 mayo

    BUY

    chicken: 300 g
    egg: 0.4 each
    garlic: 1.5 g
    herbs: 3 g
    oil: 77 ml
    potato: 500 g
    """
  expect_shopping(file, 0, sections)
}

test "stock doesn't change the order of the batches" with scenarios {
  file = """
    plain: egg, oil, garlic, herbs, chicken, potato, olives
    sauce mayo: 1 each egg, 200 ml oil; makes 250 ml
    sauce aioli: 100 ml mayo, 5 g garlic; makes 100 ml
    sauce green oil: 20 g herbs, 90 ml oil; makes 100 ml
    main grill: 600 g chicken, 100 ml aioli, 30 ml green oil; makes 4 portions
    side potato salad: 1 kg potato, 120 ml mayo; makes 4 portions
    have: 300 ml aioli
    household Okafor
    diner Ada: dislikes olives
    diner Ben: eats anything
    """
  sections = """
    WEIGH

    B1 mayo: 60 ml
      0.3 each egg, 48 ml oil

    B2 aioli: 50 ml (all from stock)

    B3 green oil: 15 ml
      3 g herbs, 14 ml oil

    M1 grill: 2 portions
      300 g chicken, 50 ml B2 aioli, 15 ml B3 green oil

    S1 potato salad: 2 portions
      500 g potato, 60 ml B1 mayo

    BUY

    chicken: 300 g
    egg: 0.3 each
    herbs: 3 g
    oil: 62 ml
    potato: 500 g
    """
  expect_shopping(file, 0, sections)
}

test "BUY is left out if everything comes from sauces in stock" with scenarios {
  file = """
    plain: beef, tomato, cabbage, olives
    sauce ragu: 500 g beef, 800 g tomato; makes 6 portions
    sauce kraut: 1 kg cabbage; makes 800 g
    main ragu bowl: 1 portion ragu; makes 1 portion
    side pickles: 80 g kraut; makes 1 portion
    have: 3 portions ragu, 0.5 kg kraut
    household Okafor
    diner Ada: dislikes olives
    diner Ben: eats anything
    """
  sections = """
    WEIGH

    B1 ragu: 2 portions (all from stock)

    B2 kraut: 160 g (all from stock)

    M1 ragu bowl: 2 portions
      2 portions B1 ragu

    S1 pickles: 2 portions
      160 g B2 kraut
    """
  expect_shopping(file, 0, sections)
}

test "a sauce that's changed at any depth takes nothing from stock" with scenarios {
  file = """
    plain: egg, tofu, oil, garlic, chicken, beans, potato
    sauce mayo: 1 each egg or 60 g tofu, 200 ml oil; makes 250 ml
    sauce aioli: 100 ml mayo, 5 g garlic; makes 100 ml
    main grill: 150 g chicken or 125 g beans, 25 ml aioli; makes 1 portion
    side chips: 200 g potato; makes 1 portion
    have: 1 l mayo, 1 l aioli
    household Lind
    diner Dag: dislikes tofu, beans
    diner Eva: allergic to egg; dislikes chicken
    """
  sections = """
    WEIGH

    B1 aioli: 25 ml (all from stock)

    B2 mayo: 25 ml
      6 g tofu INSTEAD OF egg, 20 ml oil

    B3 aioli: 25 ml
      25 ml B2 mayo, 1.3 g garlic

    M1 grill: 1 portion
      150 g chicken, 25 ml B1 aioli

    M2 grill: 1 portion
      125 g beans INSTEAD OF chicken, 25 ml B3 aioli

    S1 chips: 2 portions
      400 g potato

    BUY

    beans: 125 g
    chicken: 150 g
    garlic: 1.3 g
    oil: 20 ml
    potato: 400 g
    tofu: 6 g
    """
  expect_shopping(file, 0, sections)
}

test "--shop refuses a sauce without amounts, however much is in stock" with scenarios {
  file = """
    plain: basil, rice, kale
    sauce pesto: basil
    main pesto bowl: 400 g rice, 120 g pesto; makes 4 portions
    side greens: 500 g kale; makes 4 portions
    have: 500 g pesto
    household Okafor
    diner Ben: eats anything
    """
  expect_refusal("--shop", file, "no amounts for pesto")
}
