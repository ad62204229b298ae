// Helpers for the tests that run the real main on a simulated machine.
import server/scenarios { CommandResult, run_command }
import /src/main

// Runs a test's commands on a machine that has these files.
pub fn with_tool(files: [(Str, [u8])] = [("sheet", "hit 0 homer\n")], scene: fn()) {
  scenarios.run(main.main, autostart: false, files: files, scene)
}

pub fn output_of(arguments: Str, sheet: Str) -> Text {
  result = run_command(arguments, input: sheet)
  expect result.exit_code == 0 and result.stderr == ""
  result.stdout
}

// Returns all that `play` prints after the chart of the cams.
pub fn plays_of(arguments: Str, sheet: Str) -> Text {
  output_of(arguments, sheet).cut_text("\n\n").1 else panic("a blank line follows the chart")
}

pub fn refusal(line: Int, reason: Str) -> CommandResult {
  CommandResult { exit_code: 2, stderr: "cabinet: line {line}: {reason}\n" }
}

// Each line is a home run, and takes 16 bytes.
pub fn homers(from: Int, to: Int) -> Text {
  List.filled_by(to - from, i => "hit {(from + i).zero_pad(5)} homer\n").join("")
}
