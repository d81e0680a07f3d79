// Runs the real main on a simulated machine. The tests of the reports and of refusals are in
// end_to_end/, in a file for each subject.
import server/scenarios { CommandResult }

// Runs one command on a new machine, whose only file is a.wall. `file` is what that holds.
pub fn heatleak(arguments: Str, input: [u8] = [], file: [u8] = []) -> CommandResult {
  var ran = CommandResult {}
  scenarios.run(main, autostart: false, files: [("a.wall", file)], () => {
    ran = scenarios.run_command(arguments, input)
  })

  ran
}

// How a command ends if it prints just these lines.
pub fn printed(lines: Str, exit_code: Int = 0) -> CommandResult {
  CommandResult { exit_code, stdout: "{lines}\n" }
}

test "the built-in materials are listed" with scenarios {
  listed = heatleak("materials")
  expect listed.exit_code == 0
  expect listed.stdout.lines().has("mineral_wool  0.037    stone wool batts")
}
