// What's cooked, and what CANNOT FEED says of those who go without.
import server/scenarios { CommandResult, run_command }
import ./running { expect_plan, with_tool }

test "a recipe is cooked two ways if it has to be, and more effort gives the same plan"
    with scenarios {
  file = """
    plain: rice, egg, tofu, peas, kale, nuts, seeds
    main fried rice: rice, egg or tofu, peas
    side slaw: kale, nuts or seeds
    side greens: kale
    household Okafor
    diner Ada: allergic to egg
    diner Ben: dislikes tofu
    household Lind
    diner Dag: dislikes tofu; allergic to nuts
    diner Eva: eats anything
    """
  stdout = """
    2 mains and 1 side for 4 diners.
    No plan feeds as many with fewer dishes.

    COOK

    M1 fried rice: 3 portions (Okafor 1, Lind 2)
      fried rice: rice, egg, peas

    M2 fried rice: 1 portion (Okafor 1)
      fried rice: rice, tofu INSTEAD OF egg, peas

    S1 greens: 4 portions (Okafor 2, Lind 2)
      greens: kale

    LABELS

    Okafor: M1 fried rice, 1 portion
      For: Ben
      NOT for: Ada
      Contains: egg, peas, rice

    Okafor: M2 fried rice, 1 portion
      For: Ada
      NOT for: Ben
      Changed: tofu INSTEAD OF egg
      Contains: peas, rice, tofu

    Okafor: S1 greens, 2 portions
      For: Ada, Ben
      Contains: kale

    Lind: M1 fried rice, 2 portions
      For: Dag, Eva
      Contains: egg, peas, rice

    Lind: S1 greens, 2 portions
      For: Dag, Eva
      Contains: kale

    """
  with_tool(() => {
    expect run_command(each("", "--effort 10"), input: file)
      == CommandResult { exit_code: 0, stdout }
  })
}

test "a file with no sides gets its mains, and says that none are listed" with scenarios {
  file = """
    plain: rice
    main pilaf: rice
    household Lind
    diner Ada: eats anything
    """
  stdout = """
    1 main and 0 sides for 1 diner.
    No plan feeds as many with fewer dishes.
    No side for 1 diner.

    CANNOT FEED

    Ada (Lind) has no side.
      No sides are listed.

    COOK

    M1 pilaf: 1 portion (Lind 1)
      pilaf: rice

    LABELS

    Lind: M1 pilaf, 1 portion
      For: Ada
      Contains: rice

    """
  expect_plan(file, 1, stdout)
}

test "a dislike doesn't hide an allergy under CANNOT FEED" with scenarios {
  file = """
    plain: rice, basil, nuts, seeds, olives, kale
    ingredient tapenade: olives, nuts
    ingredient stock cube
    sauce pesto: basil, nuts
    sauce green sauce: basil, nuts or seeds
    main bowl: rice, pesto
    main toast: tapenade
    main pilaf: rice, stock cube
    main nut roast: nuts, rice
    main green rice: rice, green sauce
    main salad: pesto, nuts
    side greens: kale
    household Lind
    diner Ada: allergic to nuts; dislikes pesto, tapenade, stock cube, nut roast, green sauce
    """
  stdout = """
    0 mains and 1 side for 1 diner.
    No plan feeds as many with fewer dishes.
    No main for 1 diner.

    CANNOT FEED

    Ada (Lind) has no main.
      bowl: pesto (dislike); pesto > nuts (allergy)
      toast: tapenade (dislike); tapenade > nuts (allergy)
      pilaf: stock cube (dislike); stock cube (contents not declared)
      nut roast: nut roast (dislike); nuts (allergy)
      green rice: green sauce (dislike)
      salad: pesto (dislike); nuts (allergy)

    CHECK

    These have no declared contents, so nobody with an allergy gets them:
      stock cube
    Check their spelling, since a misspelled food gets past a dislike.

    COOK

    S1 greens: 1 portion (Lind 1)
      greens: kale

    LABELS

    Lind: S1 greens, 1 portion
      For: Ada
      Contains: kale

    """
  expect_plan(file, 1, stdout)
}
