// These tests run the real main on a simulated machine.
import server/scenarios { CommandResult, run_command, start_command }

const small_kitchen = "plain: rice, kale\nmain pilaf: rice\nside greens: kale\nhousehold Lind\ndiner Ada: eats anything\n"

const friday: [u8] = embed "../examples/friday.txt"

fn with_tool(scene: fn()) {
  scenarios.run(main, autostart: false, files: [("in", small_kitchen)], scene)
}

test "it reads a file or standard input" with scenarios {
  with_tool(() => {
    expect run_command("in").exit_code == 0
    expect run_command("", input: small_kitchen) == run_command("in")
    expect run_command("--help").stdout.contains("usage")
  })
}

test "it prints a plan and ends with 1 if someone can't be fed" with scenarios {
  with_tool(() => {
    run = run_command("", input: "{small_kitchen}diner Ben: dislikes kale")
    expect run.exit_code == 1 and run.stderr == ""
    expect run.stdout.contains("No side for 1 diner") and run.stdout.contains("For: Ada, Ben\n")
  })
}

test "bad input ends it with 2, and prints no plan" with scenarios {
  with_tool(() => {
    expect run_command("x")
      == CommandResult { exit_code: 2, stderr: "fewest-dishes: \"x\": no such file or folder\n" }
    expect run_command("", input: "\ndiner")
      == CommandResult { exit_code: 2, stderr: "fewest-dishes: line 2: a name is missing\n" }
    expect run_command("", input: "")
      == CommandResult { exit_code: 2, stderr: "fewest-dishes: there are no diners to feed\n" }
  })
}

test "a diner whose colon was forgotten isn't served what they're allergic to" with scenarios {
  with_tool(() => {
    run = run_command("", input: "{small_kitchen}diner Ben allergic to kale")
    expect run.exit_code == 2 and run.stdout == "" and run.stderr.contains("line 6: ")
  })
}

const nut_pilaf = """
  plain: nuts, rice, kale
  main pilaf: rice, nuts or nothing
  side greens: kale
  household Okafor
  """

test "a restriction that reads as a name gets no plan" with scenarios {
  with_tool(() => {
    advice = "write a diner as in 'diner Ada: allergic to milk' or 'diner Ben: eats anything'"
    for diner in ["Ada no nuts", "Ben alergic to nuts", "Ben", "Ben:", "Ben: ;"] {
      expect run_command("", input: "{nut_pilaf}\ndiner Cy: dislikes nuts\ndiner {diner}\n")
        == CommandResult { exit_code: 2, stderr: "fewest-dishes: line 6: {advice}\n" }
    }
  })
}

test "a diner who eats anything is planned like any other" with scenarios {
  with_tool(() => {
    input = "{nut_pilaf}\ndiner Ada: allergic to nuts\ndiner Ben:  Eats   Anything\n"
    stdout = """
      1 main and 1 side for 2 diners.
      No plan feeds as many with fewer dishes.

      COOK

      M1 pilaf: 2 portions (Okafor 2)
        pilaf: rice, NO nuts

      S1 greens: 2 portions (Okafor 2)
        greens: kale

      LABELS

      Okafor: M1 pilaf, 2 portions
        For: Ada, Ben
        Changed: NO nuts
        Contains: rice

      Okafor: S1 greens, 2 portions
        For: Ada, Ben
        Contains: kale

      """
    expect run_command("", input: input) == CommandResult { exit_code: 0, stdout }
  })
}

test "a name that was pasted with an invisible character is still the same food" with scenarios {
  with_tool(() => {
    file = "plain: rice, olives\nmain pilaf: rice, olives\u{200b} or nothing\nhousehold Lind\n"
    expect run_command("", input: "{file}diner Ada: dislikes olives").stdout.contains("NO olives")
  })
}

test "the effort is a positive number, and doesn't change a plan that's settled" with scenarios {
  with_tool(() => {
    expect run_command("--effort 1000000 in") == run_command("in")
    expect run_command("--effort 0 in").exit_code == 2
  })
}

test "a reader that goes away ends the tool with 141" with scenarios {
  with_tool(() => {
    process = start_command("in")
    process.close_output()
    expect process.wait_for_exit(1m) == 141
  })
}

test "the example that README.md runs" with scenarios {
  with_tool(() => {
    run = run_command("", input: friday)
    expect run.exit_code == 1 and run.stdout.starts_with("2 mains and 1 side for 5 diners.\n")
    expect run.stdout.contains("caesar salad: caesar dressing > mayonnaise > egg (allergy)\n")
  })
}

test "lines may straddle the pieces that the file is read in, or be longer" with scenarios {
  with_tool(() => {
    padding = "# {"x".repeat(each(1000, 2 * piece_size))}\n"
    file = small_kitchen.replace("\n", "\n{padding.repeat(piece_size / 3 / padding.size + 1)}")
    expect run_command("", input: file) == run_command("in")
    expect run_command("", input: "{file}egg").stderr.contains("line {file.count("\n") + 1}: ")
  })
}

fn expect_plan(file: Str, exit_code: u8, stdout: Str) {
  with_tool(() => {
    expect run_command("", input: file) == CommandResult { exit_code, stdout }
  })
}

test "the chef is told when a diner gets what their allergen is made of" with scenarios {
  file = """
    plain: peanuts, salt, rice, kale
    ingredient peanut butter: peanuts, salt
    main satay: rice, peanut butter or peanuts
    side greens: kale, salt
    household Okafor
    diner Ada: allergic to peanut butter
    """
  stdout = """
    1 main and 1 side for 1 diner.
    No plan feeds as many with fewer dishes.

    CHECK

    An allergy doesn't cover what the food is made of, so ask these diners:
      Ada (Okafor): allergic to peanut butter; gets peanuts, salt

    COOK

    M1 satay: 1 portion (Okafor 1)
      satay: rice, peanuts INSTEAD OF peanut butter

    S1 greens: 1 portion (Okafor 1)
      greens: kale, salt

    LABELS

    Okafor: M1 satay, 1 portion
      For: Ada
      Changed: peanuts INSTEAD OF peanut butter
      Contains: peanuts, rice

    Okafor: S1 greens, 1 portion
      For: Ada
      Contains: kale, salt

    """
  expect_plan(file, 0, stdout)
}

test "she's told of just the allergies and foods that matter, and of no dislike" with scenarios {
  file = """
    plain: milk, tree nuts, basil, seeds, rice, kale, shrimp
    ingredient pine nuts: tree nuts
    ingredient walnuts: tree nuts
    ingredient butter: milk
    ingredient stock cube
    sauce pesto: basil, pine nuts or seeds
    main pilaf: rice, walnuts, seeds, butter or nothing, stock cube or nothing
    side greens: kale, seeds, pesto or nothing
    household Okafor
    diner Zed: allergic to pesto, butter
    diner Ada: allergic to butter, shrimp
    household Lind
    diner Dag: dislikes pine nuts
    diner Eva: allergic to pine nuts, pesto
    """
  stdout = """
    1 main and 1 side for 4 diners.
    No plan feeds as many with fewer dishes.

    CHECK

    These have no declared contents, so nobody with an allergy gets them:
      stock cube
    Check their spelling, since a misspelled food gets past a dislike.

    Someone is allergic to these, but nothing is listed as containing them:
      shrimp

    An allergy doesn't cover what the food is made of, so ask these diners:
      Zed (Okafor): allergic to pesto; gets seeds, tree nuts
      Eva (Lind): allergic to pesto, pine nuts; gets seeds, tree nuts

    COOK

    M1 pilaf: 4 portions (Okafor 2, Lind 2)
      pilaf: rice, walnuts, seeds, NO butter, NO stock cube

    S1 greens: 4 portions (Okafor 2, Lind 2)
      greens: kale, seeds, NO pesto

    LABELS

    Okafor: M1 pilaf, 2 portions
      For: Zed, Ada
      Changed: NO butter
      Changed: NO stock cube
      Contains: rice, seeds, tree nuts, walnuts

    Okafor: S1 greens, 2 portions
      For: Zed, Ada
      Changed: NO pesto
      Contains: kale, seeds

    Lind: M1 pilaf, 2 portions
      For: Dag, Eva
      Changed: NO butter
      Changed: NO stock cube
      Contains: rice, seeds, tree nuts, walnuts

    Lind: S1 greens, 2 portions
      For: Dag, Eva
      Changed: NO pesto
      Contains: kale, seeds

    """
  expect_plan(file, 0, stdout)
}

test "she's told of a diner's own dishes and their sauces, even with half a meal" with scenarios {
  file = """
    plain: egg, oil, fish, rice, lettuce
    sauce mayonnaise: egg, oil
    sauce caesar dressing: mayonnaise, fish
    main kedgeree: rice, fish
    side salad: lettuce, caesar dressing or mayonnaise
    household Lind
    diner Dag: eats anything
    diner Eva: allergic to caesar dressing; dislikes rice
    """
  stdout = """
    1 main and 1 side for 2 diners.
    No plan feeds as many with fewer dishes.
    No main for 1 diner.

    CANNOT FEED

    Eva (Lind) has no main.
      kedgeree: rice (dislike)

    CHECK

    An allergy doesn't cover what the food is made of, so ask these diners:
      Eva (Lind): allergic to caesar dressing; gets egg, mayonnaise, oil

    COOK

    M1 kedgeree: 1 portion (Lind 1)
      kedgeree: rice, fish

    S1 salad: 2 portions (Lind 2)
      salad: lettuce, mayonnaise INSTEAD OF caesar dressing
      mayonnaise: egg, oil

    LABELS

    Lind: M1 kedgeree, 1 portion
      For: Dag
      NOT for: Eva
      Contains: fish, rice

    Lind: S1 salad, 2 portions
      For: Dag, Eva
      Changed: mayonnaise INSTEAD OF caesar dressing
      Contains: egg, lettuce, oil

    """
  expect_plan(file, 1, stdout)
}

test "the chef is told that a misspelling gets past a dislike" with scenarios {
  file = """
    plain: olives, rice, kale
    main pilaf: rice, olive or nothing
    side greens: kale
    household Okafor
    diner Ada: dislikes olives
    """
  stdout = """
    1 main and 1 side for 1 diner.
    No plan feeds as many with fewer dishes.

    CHECK

    These have no declared contents, so nobody with an allergy gets them:
      olive
    Check their spelling, since a misspelled food gets past a dislike.

    COOK

    M1 pilaf: 1 portion (Okafor 1)
      pilaf: rice, olive

    S1 greens: 1 portion (Okafor 1)
      greens: kale

    LABELS

    Okafor: M1 pilaf, 1 portion
      For: Ada
      Contains: olive (contents not declared), rice

    Okafor: S1 greens, 1 portion
      For: Ada
      Contains: kale

    """
  expect_plan(file, 0, stdout)
}
