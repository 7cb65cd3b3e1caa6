// Runs the real main on a simulated machine. A test that uses these needs `with scenarios`.
import server/scenarios { CommandResult, run_command }
import ./main

fn run(arguments: Str) -> CommandResult {
  var ran = CommandResult {}
  scenarios.run(main.main, autostart: false, () => { ran = run_command(arguments) })
  ran
}

// The run has to succeed, but may have warnings.
pub fn successful_run(arguments: Str) -> CommandResult {
  ran = run(arguments)
  expect ran.exit_code == 0
  ran
}

// The run has to succeed, and warn of just these dates.
pub fn output_of(arguments: Str, warned: [Str] = []) -> Text {
  ran = successful_run(arguments)
  expect ran.stderr == warned.map(date => warning(date)).join("")
  ran.stdout
}

pub fn warning(date: Str) -> Text {
  "lamps: warning: a time on {date} repeats or goes back, so keep every row in the order listed\n"
}

pub fn expect_refusal(arguments: Str, message: Str) {
  expect run(arguments) == CommandResult { exit_code: 2, stderr: "lamps: {message} (see --help)\n" }
}
