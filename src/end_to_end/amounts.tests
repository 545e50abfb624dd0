// The rules on amounts, stock and packs that hold even without `--shop`.
import server/scenarios
import ./running { expect_plan, expect_refusal }

test "without --shop, amounts and stock aren't printed" with scenarios {
  file = """
    plain: wheat, cheese, kale
    ingredient 7 grain bread: wheat
    main toastie: 2 each 7 grain bread, 50 g cheese; makes 1 portion
    side greens: kale
    have: 4 each 7 grain bread
    household Okafor
    diner Ben: eats anything
    """
  stdout = """
    1 main and 1 side for 1 diner.
    No plan feeds as many with fewer dishes.

    COOK

    M1 toastie: 1 portion (Okafor 1)
      toastie: 7 grain bread, cheese

    S1 greens: 1 portion (Okafor 1)
      greens: kale

    LABELS

    Okafor: M1 toastie, 1 portion
      For: Ben
      Contains: 7 grain bread, cheese, wheat

    Okafor: S1 greens, 1 portion
      For: Ben
      Contains: kale

    """
  expect_plan(file, 0, stdout)
}

test "a forgotten 'makes' can't hide a food from a dislike" with scenarios {
  file = """
    plain: rice, olives, kale
    side greens: 400 g kale; makes 4 portions
    main pilaf: 300 g rice, 50g olives
    household Okafor
    diner Ben: dislikes olives
    """
  message = "line 3: the name '300 g rice' can't begin with an amount. "
    + "A recipe with amounts ends as in '; makes 4 portions'"
  expect_refusal(each("", "--shop"), file, message)
}

test "a food that's measured two ways is refused" with scenarios {
  file = """
    plain: rice, basil, kale
    main pesto bowl: 300 g rice, 120 ml pesto; makes 4 portions
    side greens: 400 g kale; makes 4 portions
    sauce pesto: 130 g basil; makes 130 g
    household Okafor
    diner Ben: eats anything
    """
  message = "line 4: 'pesto' is measured by weight here, but by volume on line 2"
  expect_refusal(each("", "--shop"), file, message)
}

test "a side can't be stocked, and a sauce can't have a pack size" with scenarios {
  (supply, message) = each(
    ("have: 2 portions greens", "line 6: 'greens' is a side, so it can't be stocked"),
    ("packs: 190 g pesto", "line 6: 'pesto' is a recipe, so it can't have a pack size"),
  )
  file = """
    plain: basil, rice, kale
    sauce pesto: 130 g basil; makes 130 g
    main pesto bowl: 400 g rice, 120 g pesto; makes 4 portions
    side greens: 500 g kale; makes 4 portions
    have: 25 g pesto
    {supply}
    household Okafor
    diner Ben: eats anything
    """
  expect_refusal("", file, message)
}
