// How foods are declared, and how their names are matched.
import server/scenarios { run_command }
import ./running { expect_plan, expect_refusal, with_tool }

test "a Turkish name matches its own capital" with scenarios {
  file = """
    plain: rice, kale, ıspanak, incir
    main börek: rice, Ispanak or nothing
    side greens: kale, İncir or nothing
    household Lind
    diner Ada: allergic to İNCİR; dislikes ıspanak
    """
  stdout = """
    1 main and 1 side for 1 diner.
    No plan feeds as many with fewer dishes.

    COOK

    M1 börek: 1 portion (Lind 1)
      börek: rice, NO ıspanak

    S1 greens: 1 portion (Lind 1)
      greens: kale, NO incir

    LABELS

    Lind: M1 börek, 1 portion
      For: Ada
      Changed: NO ıspanak
      Contains: rice

    Lind: S1 greens, 1 portion
      For: Ada
      Changed: NO incir
      Contains: kale

    """
  expect_plan(file, 0, stdout)
}

test "declaring both 'incir' and 'İncir' is declaring a food twice" with scenarios {
  file = """
    plain: rice, kale, incir, İncir
    main tart: rice, İncir or nothing
    side greens: kale, incir or nothing
    household Lind
    diner Ada: allergic to incir
    """
  expect_refusal("", file, "line 1: 'İncir' is already declared on line 1")
}

test "a name that was pasted with an invisible character is still the same food" with scenarios {
  with_tool(() => {
    file = "plain: rice, olives\nmain pilaf: rice, olives\u{200b} or nothing\nhousehold Lind\n"
    expect run_command("", input: "{file}diner Ada: dislikes olives").stdout.contains("NO olives")
  })
}

test "an invisible character doesn't turn 'or' or 'nothing' into a food" with scenarios {
  file = """
    plain: rice, egg, olives, kale, feta
    main fried rice: rice, egg or nothing\u{200b}
    side greens: olives \u{200b}or kale, feta o\u{ad}r no\u{ad}thing
    household Lind
    diner Ada: allergic to egg; dislikes olives, feta
    """
  stdout = """
    1 main and 1 side for 1 diner.
    No plan feeds as many with fewer dishes.

    COOK

    M1 fried rice: 1 portion (Lind 1)
      fried rice: rice, NO egg

    S1 greens: 1 portion (Lind 1)
      greens: kale INSTEAD OF olives, NO feta

    LABELS

    Lind: M1 fried rice, 1 portion
      For: Ada
      Changed: NO egg
      Contains: rice

    Lind: S1 greens, 1 portion
      For: Ada
      Changed: kale INSTEAD OF olives
      Changed: NO feta
      Contains: kale

    """
  expect_plan(file, 0, stdout)
}

test "an invisible character doesn't get an 'or' into a bought ingredient" with scenarios {
  file = """
    plain: rice, kale, milk, egg
    ingredient batter: milk \u{200b}or egg
    main fritters: rice, batter
    side greens: kale
    household Lind
    diner Ada: dislikes egg
    """
  expect_refusal(
    "",
    file,
    "line 2: 'or' is only for a recipe's substitutes, so list each food by itself",
  )
}

test "sauces can't contain each other, even as a substitute or an option" with scenarios {
  file = """
    plain: rice, kale, oil
    sauce aioli: mayo or oil
    sauce mayo: oil, aioli or nothing
    main pilaf: rice
    side greens: kale
    household Lind
    diner Ada: eats anything
    """
  expect_refusal("", file, "line 2: a food contains itself: aioli > mayo > aioli")
}
