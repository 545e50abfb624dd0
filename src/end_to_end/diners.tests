// How a diner's line is read, and when it's refused.
import server/scenarios { CommandResult, run_command }
import ./running { expect_refusal, small_kitchen, with_tool }

const nut_pilaf = """
  plain: nuts, rice, kale
  main pilaf: rice, nuts or nothing
  side greens: kale
  household Okafor
  """

test "a diner who eats anything is planned like any other" with scenarios {
  with_tool(() => {
    input = "{nut_pilaf}\ndiner Ada: allergic to nuts\ndiner Ben:  Eats   Anything\n"
    stdout = """
      1 main and 1 side for 2 diners.
      No plan feeds as many with fewer dishes.

      COOK

      M1 pilaf: 2 portions (Okafor 2)
        pilaf: rice, NO nuts

      S1 greens: 2 portions (Okafor 2)
        greens: kale

      LABELS

      Okafor: M1 pilaf, 2 portions
        For: Ada, Ben
        Changed: NO nuts
        Contains: rice

      Okafor: S1 greens, 2 portions
        For: Ada, Ben
        Contains: kale

      """
    expect run_command("", input: input) == CommandResult { exit_code: 0, stdout }
  })
}

test "a diner whose colon was forgotten isn't served what they're allergic to" with scenarios {
  with_tool(() => {
    run = run_command("", input: "{small_kitchen}diner Ben allergic to kale")
    expect run.exit_code == 2 and run.stdout == "" and run.stderr.contains("line 6: ")
  })
}

test "a restriction that reads as a name gets no plan" with scenarios {
  with_tool(() => {
    advice = "write a diner as in 'diner Ada: allergic to milk' or 'diner Ben: eats anything'"
    for diner in ["Ada no nuts", "Ben alergic to nuts", "Ben", "Ben:", "Ben: ;"] {
      expect run_command("", input: "{nut_pilaf}\ndiner Cy: dislikes nuts\ndiner {diner}\n")
        == CommandResult { exit_code: 2, stderr: "fewest-dishes: line 6: {advice}\n" }
    }
  })
}

test "a diner with no diet is reported before the mistakes on later lines" with scenarios {
  file = """
    plain: rice, kale
    main pilaf: rice
    side greens: kale
    household Lind
    diner Ben
    diner Cy: dislikes olives
    soup broth: kale
    """
  advice = "write a diner as in 'diner Ada: allergic to milk' or 'diner Ben: eats anything'"
  expect_refusal("", file, "line 5: {advice}")
}

test "a diner's repeated name is reported before their missing diet" with scenarios {
  message = "line 6: this household already has a diner called 'ADA'"
  expect_refusal("", "{small_kitchen}diner ADA\n", message)
}
