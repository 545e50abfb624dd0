// The warnings under CHECK, in the order of its paragraphs.
import server/scenarios
import ./running { expect_plan, expect_refusal, expect_shopping }

// A line declares chicken stock, though not its contents. No line declares soy sauce.
const stir_fry = """
  main stir fry: rice, soy or fish sauce, chicken or vegetable stock
  side greens: kale, soy sauce or nothing, chicken stock or nothing
  plain: rice, kale, soy, fish, chicken
  ingredient fish sauce: fish
  ingredient vegetable stock: kale
  ingredient chicken stock
  household Lind
  """

test "CHECK says that a misspelling gets past a dislike" with scenarios {
  file = """
    plain: olives, rice, kale
    main pilaf: rice, olive or nothing
    side greens: kale
    household Okafor
    diner Ada: dislikes olives
    """
  stdout = """
    1 main and 1 side for 1 diner.
    No plan feeds as many with fewer dishes.

    CHECK

    These have no declared contents, so nobody with an allergy gets them:
      olive
    Check their spelling, since a misspelled food gets past a dislike.

    COOK

    M1 pilaf: 1 portion (Okafor 1)
      pilaf: rice, olive

    S1 greens: 1 portion (Okafor 1)
      greens: kale

    LABELS

    Okafor: M1 pilaf, 1 portion
      For: Ada
      Contains: olive (contents not declared), rice

    Okafor: S1 greens, 1 portion
      For: Ada
      Contains: kale

    """
  expect_plan(file, 0, stdout)
}

test "CHECK says when 'soy or fish sauce' may mean soy sauce" with scenarios {
  file = """
    plain: rice, soy, wheat, fish, kale
    ingredient soy sauce: soy, wheat
    ingredient fish sauce: fish
    main stir fry: rice, soy or fish sauce
    side greens: kale
    household Lind
    diner Ada: allergic to wheat
    """
  stdout = """
    1 main and 1 side for 1 diner.
    No plan feeds as many with fewer dishes.

    CHECK

    These are taken as written, so check that no longer name was meant:
      stir fry: soy, not soy sauce

    COOK

    M1 stir fry: 1 portion (Lind 1)
      stir fry: rice, soy

    S1 greens: 1 portion (Lind 1)
      greens: kale

    LABELS

    Lind: M1 stir fry, 1 portion
      For: Ada
      Contains: rice, soy

    Lind: S1 greens, 1 portion
      For: Ada
      Contains: kale

    """
  expect_plan(file, 0, stdout)
}

test "CHECK's third paragraph gives each longer name once, for just the choices that are cooked"
    with scenarios {
  file = """
    plain: chicken, beef, celery, rice, egg, wheat, kale, oats, almond, peanuts, salt
    ingredient chicken stock: chicken, celery
    ingredient Beef Stock: beef, celery
    ingredient vegetable stock: celery
    ingredient rice noodles: rice
    ingredient egg noodles: egg, wheat
    ingredient almond milk: almond
    ingredient oat milk: oats
    ingredient peanut butter: peanuts, salt
    sauce gravy: chicken or beef or vegetable stock, salt
    main noodle bowl: rice or egg noodles or rice noodles, gravy, peanuts
    main porridge: oats, almond or oat milk, wheat
    side braised kale: kale, gravy, chicken or vegetable stock or nothing, herbs or nothing
    household Lind
    diner Ada: allergic to peanut butter, wheat; dislikes chicken
    diner Ben: dislikes oats
    """
  stdout = """
    1 main and 1 side for 2 diners.
    No plan feeds as many with fewer dishes.

    CHECK

    These have no declared contents, so nobody with an allergy gets them:
      herbs
    Check their spelling, since a misspelled food gets past a dislike.

    Someone is allergic to these, but nothing is listed as containing them:
      peanut butter

    These are taken as written, so check that no longer name was meant:
      gravy: beef, not Beef Stock

    An allergy doesn't cover what the food is made of, so ask these diners:
      Ada (Lind): allergic to peanut butter; gets peanuts, salt

    COOK

    M1 noodle bowl: 2 portions (Lind 2)
      noodle bowl: rice, gravy, peanuts
      gravy: beef INSTEAD OF chicken, salt

    S1 braised kale: 2 portions (Lind 2)
      braised kale: kale, gravy, vegetable stock INSTEAD OF chicken, NO herbs
      gravy: beef INSTEAD OF chicken, salt

    LABELS

    Lind: M1 noodle bowl, 2 portions
      For: Ada, Ben
      Changed: beef INSTEAD OF chicken in gravy
      Contains: beef, peanuts, rice, salt

    Lind: S1 braised kale, 2 portions
      For: Ada, Ben
      Changed: vegetable stock INSTEAD OF chicken
      Changed: NO herbs
      Changed: beef INSTEAD OF chicken in gravy
      Contains: beef, celery, kale, salt, vegetable stock

    """
  expect_plan(file, 0, stdout)
}

test "only a food that a line declares is offered as a longer name" with scenarios {
  stdout = """
    1 main and 1 side for 1 diner.
    No plan feeds as many with fewer dishes.

    CHECK

    These have no declared contents, so nobody with an allergy gets them:
      chicken stock, soy sauce
    Check their spelling, since a misspelled food gets past a dislike.

    These are taken as written, so check that no longer name was meant:
      stir fry: chicken, not chicken stock

    COOK

    M1 stir fry: 1 portion (Lind 1)
      stir fry: rice, soy, chicken

    S1 greens: 1 portion (Lind 1)
      greens: kale, soy sauce, NO chicken stock

    LABELS

    Lind: M1 stir fry, 1 portion
      For: Ada
      Contains: chicken, rice, soy

    Lind: S1 greens, 1 portion
      For: Ada
      Changed: NO chicken stock
      Contains: kale, soy sauce (contents not declared)

    """
  expect_plan("{stir_fry}\ndiner Ada: dislikes chicken stock\n", 0, stdout)
}

test "a diner can't exclude a food that's used but not declared" with scenarios {
  message = "line 8: 'soy sauce' isn't declared. Check its spelling, or add it to a 'plain:' line"
  expect_refusal("", "{stir_fry}\ndiner Ada: dislikes soy sauce\n", message)
}

test "the longer names are sorted whatever their case, and are the same with amounts"
    with scenarios {
  file = """
    plain: rice, soy, wheat, fish, kale, chicken, celery
    ingredient soy sauce: soy, wheat
    ingredient fish sauce: fish
    ingredient chicken stock: chicken, celery
    ingredient vegetable stock: celery
    main Stir fry: 400 g rice, 40 g soy or 20 ml fish sauce, 200 g chicken or 200 ml vegetable stock; makes 4 portions
    side greens: 400 g kale, 20 g soy or 10 ml fish sauce or nothing; makes 4 portions
    household Lind
    diner Ada: eats anything
    """
  stdout = """
    1 main and 1 side for 1 diner.
    No plan feeds as many with fewer dishes.

    CHECK

    These are taken as written, so check that no longer name was meant:
      greens: soy, not soy sauce
      Stir fry: chicken, not chicken stock
      Stir fry: soy, not soy sauce

    COOK

    M1 Stir fry: 1 portion (Lind 1)
      Stir fry: rice, soy, chicken

    S1 greens: 1 portion (Lind 1)
      greens: kale, soy

    LABELS

    Lind: M1 Stir fry, 1 portion
      For: Ada
      Contains: chicken, rice, soy

    Lind: S1 greens, 1 portion
      For: Ada
      Contains: kale, soy

    """
  sections = """
    WEIGH

    M1 Stir fry: 1 portion
      100 g rice, 10 g soy, 50 g chicken

    S1 greens: 1 portion
      100 g kale, 5 g soy

    BUY

    chicken: 50 g
    kale: 100 g
    rice: 100 g
    soy: 15 g
    """
  expect_plan(file, 0, stdout)
  expect_shopping(file, 0, sections)
}

test "ı is sorted after z, except in the paragraph on longer names" with scenarios {
  file = """
    plain: ıspanak, zucchini, rice, kale, soy, fish
    ingredient soy sauce: soy
    ingredient fish sauce: fish
    main ıslama: 100 g rice, 50 g ıspanak, 60 g zucchini, 10 g soy or 10 ml fish sauce; makes 1 portion
    side kale bowl: 80 g kale, 5 g soy or 5 ml fish sauce; makes 1 portion
    household Lind
    diner Ada: eats anything
    """
  stdout = """
    1 main and 1 side for 1 diner.
    No plan feeds as many with fewer dishes.

    CHECK

    These are taken as written, so check that no longer name was meant:
      ıslama: soy, not soy sauce
      kale bowl: soy, not soy sauce

    COOK

    M1 ıslama: 1 portion (Lind 1)
      ıslama: rice, ıspanak, zucchini, soy

    S1 kale bowl: 1 portion (Lind 1)
      kale bowl: kale, soy

    LABELS

    Lind: M1 ıslama, 1 portion
      For: Ada
      Contains: rice, soy, zucchini, ıspanak

    Lind: S1 kale bowl, 1 portion
      For: Ada
      Contains: kale, soy

    """
  sections = """
    WEIGH

    M1 ıslama: 1 portion
      100 g rice, 50 g ıspanak, 60 g zucchini, 10 g soy

    S1 kale bowl: 1 portion
      80 g kale, 5 g soy

    BUY

    kale: 80 g
    rice: 100 g
    soy: 15 g
    zucchini: 60 g
    ıspanak: 50 g
    """
  expect_plan(file, 0, stdout)
  expect_shopping(file, 0, sections)
}

test "CHECK names a diner who gets what their allergen is made of" with scenarios {
  file = """
    plain: peanuts, salt, rice, kale
    ingredient peanut butter: peanuts, salt
    main satay: rice, peanut butter or peanuts
    side greens: kale, salt
    household Okafor
    diner Ada: allergic to peanut butter
    """
  stdout = """
    1 main and 1 side for 1 diner.
    No plan feeds as many with fewer dishes.

    CHECK

    An allergy doesn't cover what the food is made of, so ask these diners:
      Ada (Okafor): allergic to peanut butter; gets peanuts, salt

    COOK

    M1 satay: 1 portion (Okafor 1)
      satay: rice, peanuts INSTEAD OF peanut butter

    S1 greens: 1 portion (Okafor 1)
      greens: kale, salt

    LABELS

    Okafor: M1 satay, 1 portion
      For: Ada
      Changed: peanuts INSTEAD OF peanut butter
      Contains: peanuts, rice

    Okafor: S1 greens, 1 portion
      For: Ada
      Contains: kale, salt

    """
  expect_plan(file, 0, stdout)
}

test "CHECK asks a diner about just the allergies and foods that matter, and about no dislike"
    with scenarios {
  file = """
    plain: milk, tree nuts, basil, seeds, rice, kale, shrimp
    ingredient pine nuts: tree nuts
    ingredient walnuts: tree nuts
    ingredient butter: milk
    ingredient stock cube
    sauce pesto: basil, pine nuts or seeds
    main pilaf: rice, walnuts, seeds, butter or nothing, stock cube or nothing
    side greens: kale, seeds, pesto or nothing
    household Okafor
    diner Zed: allergic to pesto, butter
    diner Ada: allergic to butter, shrimp
    household Lind
    diner Dag: dislikes pine nuts
    diner Eva: allergic to pine nuts, pesto
    """
  stdout = """
    1 main and 1 side for 4 diners.
    No plan feeds as many with fewer dishes.

    CHECK

    These have no declared contents, so nobody with an allergy gets them:
      stock cube
    Check their spelling, since a misspelled food gets past a dislike.

    Someone is allergic to these, but nothing is listed as containing them:
      shrimp

    An allergy doesn't cover what the food is made of, so ask these diners:
      Zed (Okafor): allergic to pesto; gets seeds, tree nuts
      Eva (Lind): allergic to pesto, pine nuts; gets seeds, tree nuts

    COOK

    M1 pilaf: 4 portions (Okafor 2, Lind 2)
      pilaf: rice, walnuts, seeds, NO butter, NO stock cube

    S1 greens: 4 portions (Okafor 2, Lind 2)
      greens: kale, seeds, NO pesto

    LABELS

    Okafor: M1 pilaf, 2 portions
      For: Zed, Ada
      Changed: NO butter
      Changed: NO stock cube
      Contains: rice, seeds, tree nuts, walnuts

    Okafor: S1 greens, 2 portions
      For: Zed, Ada
      Changed: NO pesto
      Contains: kale, seeds

    Lind: M1 pilaf, 2 portions
      For: Dag, Eva
      Changed: NO butter
      Changed: NO stock cube
      Contains: rice, seeds, tree nuts, walnuts

    Lind: S1 greens, 2 portions
      For: Dag, Eva
      Changed: NO pesto
      Contains: kale, seeds

    """
  expect_plan(file, 0, stdout)
}

test "CHECK asks a diner about their own dishes and sauces, even if they have half a meal"
    with scenarios {
  file = """
    plain: egg, oil, fish, rice, lettuce
    sauce mayonnaise: egg, oil
    sauce caesar dressing: mayonnaise, fish
    main kedgeree: rice, fish
    side salad: lettuce, caesar dressing or mayonnaise
    household Lind
    diner Dag: eats anything
    diner Eva: allergic to caesar dressing; dislikes rice
    """
  stdout = """
    1 main and 1 side for 2 diners.
    No plan feeds as many with fewer dishes.
    No main for 1 diner.

    CANNOT FEED

    Eva (Lind) has no main.
      kedgeree: rice (dislike)

    CHECK

    An allergy doesn't cover what the food is made of, so ask these diners:
      Eva (Lind): allergic to caesar dressing; gets egg, mayonnaise, oil

    COOK

    M1 kedgeree: 1 portion (Lind 1)
      kedgeree: rice, fish

    S1 salad: 2 portions (Lind 2)
      salad: lettuce, mayonnaise INSTEAD OF caesar dressing
      mayonnaise: egg, oil

    LABELS

    Lind: M1 kedgeree, 1 portion
      For: Dag
      NOT for: Eva
      Contains: fish, rice

    Lind: S1 salad, 2 portions
      For: Dag, Eva
      Changed: mayonnaise INSTEAD OF caesar dressing
      Contains: egg, lettuce, oil

    """
  expect_plan(file, 1, stdout)
}
