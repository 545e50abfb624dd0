// The command's input, options and exit codes. What it prints is tested in end_to_end/.
import server/scenarios { CommandResult, run_command, start_command }
import ./end_to_end/running { small_kitchen, with_tool }

const friday: [u8] = embed "../examples/friday.txt"
const lunch: [u8] = embed "../examples/lunch.txt"
const readme: [u8] = embed "../README.md"

// Returns true if README.md has the text as an indented block.
fn is_shown(text: Str) -> Bool {
  lines = text.trim().lines().map(line => if line.is_empty() { "" } else { "    {line}" })
  readme.contains("\n\n{lines.join("\n")}\n\n")
}

test "it reads a file or standard input" with scenarios {
  with_tool(() => {
    expect run_command("in").exit_code == 0
    expect run_command("", input: small_kitchen) == run_command("in")
    expect run_command("--help").stdout.contains("usage")
  })
}

test "lines may straddle the pieces that the file is read in, or be longer" with scenarios {
  with_tool(() => {
    padding = "# {"x".repeat(each(1000, 2 * piece_size))}\n"
    file = small_kitchen.replace("\n", "\n{padding.repeat(piece_size / 3 / padding.size + 1)}")
    expect run_command("", input: file) == run_command("in")
    expect run_command("", input: "{file}egg").stderr.contains("line {file.count("\n") + 1}: ")
  })
}

test "the effort is a positive number, and doesn't change a plan that's settled" with scenarios {
  with_tool(() => {
    expect run_command("--effort 1000000 in") == run_command("in")
    expect run_command("--effort 0 in").exit_code == 2
  })
}

test "it prints a plan and ends with 1 if someone can't be fed" with scenarios {
  with_tool(() => {
    run = run_command("", input: "{small_kitchen}diner Ben: dislikes kale")
    expect run.exit_code == 1 and run.stderr == ""
    expect run.stdout.contains("No side for 1 diner") and run.stdout.contains("For: Ada, Ben\n")
  })
}

test "bad input ends it with 2, and prints no plan" with scenarios {
  with_tool(() => {
    expect run_command("x")
      == CommandResult { exit_code: 2, stderr: "fewest-dishes: \"x\": no such file or folder\n" }
    expect run_command("", input: "\ndiner")
      == CommandResult { exit_code: 2, stderr: "fewest-dishes: line 2: a name is missing\n" }
    expect run_command("", input: "")
      == CommandResult { exit_code: 2, stderr: "fewest-dishes: there are no diners to feed\n" }
  })
}

test "a reader that goes away ends the tool with 141" with scenarios {
  with_tool(() => {
    process = start_command("in")
    process.close_output()
    expect process.wait_for_exit(1m) == 141
  })
}

test "the larger example leaves someone unfed, and says why" with scenarios {
  with_tool(() => {
    run = run_command("", input: friday)
    expect run.exit_code == 1 and run.stdout.starts_with("2 mains and 1 side for 5 diners.\n")
    expect run.stdout.contains("caesar salad: caesar dressing > mayonnaise > egg (allergy)\n")
  })
}

test "README.md's example runs as shown, with and without --shop" with scenarios {
  with_tool(() => {
    (plan, with_shop) = (run_command("", input: lunch), run_command("--shop", input: lunch))
    expect plan.exit_code == 0 and with_shop.exit_code == 0
    expect with_shop.stdout.starts_with("{plan.stdout}\nWEIGH\n")
    expect is_shown(lunch.utf8_lossy()) and is_shown(plan.stdout)
    expect is_shown(with_shop.stdout[plan.stdout.size..])
  })
}
