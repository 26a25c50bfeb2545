// Helpers that run the real main on a simulated machine. The tests that use them are in command/,
// with a file for each subject.
import server/scenarios { CommandResult, run_command }
import ./samples { handover, mistakes, race }

pub const few_tries = "Warning: with fewer than 3 tries, a script that can fail may pass.\n"

// The scene's machine has three of the samples as files.
pub fn with_tool(scene: fn()) {
  scenarios.run(
    main,
    autostart: false,
    files: [("handover", handover), ("mistakes", mistakes), ("race", race)],
    scene,
  )
}

// Runs one command, on a machine of its own.
pub fn run_tool(arguments: Str, input: Str = "") -> CommandResult {
  var outcome: CommandResult? = none
  with_tool(() => { outcome = run_command(arguments, input) })
  outcome else panic("the scene always runs")
}

pub fn expect_pass(input: Str, stdout: Str, arguments: Str = "") {
  expect run_tool(arguments, input) == CommandResult { stdout }
}

pub fn expect_flagged(input: Str, stdout: Str, arguments: Str = "") {
  expect run_tool(arguments, input) == CommandResult { exit_code: 1, stdout }
}

pub fn expect_mistake(input: Str, problem: Str) {
  expect run_tool("", input) == CommandResult { exit_code: 2, stderr: "lockout: {problem}\n" }
}
