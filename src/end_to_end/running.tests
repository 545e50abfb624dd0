// Runs the real main on a simulated machine, for this folder's tests and those in main.tests.
import server/scenarios { CommandResult, run_command }
import ../main

pub const small_kitchen = "plain: rice, kale\nmain pilaf: rice\nside greens: kale\nhousehold Lind\ndiner Ada: eats anything\n"

pub fn with_tool(scene: fn()) {
  scenarios.run(main.main, autostart: false, files: [("in", small_kitchen)], scene)
}

pub fn expect_plan(file: Str, exit_code: u8, stdout: Str) {
  with_tool(() => {
    expect run_command("", input: file) == CommandResult { exit_code, stdout }
  })
}

pub fn expect_refusal(options: Str, file: Str, message: Str) {
  with_tool(() => {
    expect run_command(options, input: file)
      == CommandResult { exit_code: 2, stderr: "fewest-dishes: {message}\n" }
  })
}

// Checks that `--shop` adds just these sections to the plan.
pub fn expect_shopping(file: Str, exit_code: u8, sections: Str) {
  with_tool(() => {
    stdout = "{run_command("", input: file).stdout}\n{sections}\n"
    expect run_command("--shop", input: file) == CommandResult { exit_code, stdout }
  })
}
