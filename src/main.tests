// Runs the real main on a simulated machine, for the tests in command/, which has a file for each
// subject.
import server/scenarios { CommandResult, run_command }

// Plays a scene on a simulated machine that has the command and these files.
pub fn with_files(files: [(Str, [u8])], scene: fn()) {
  scenarios.run(main, autostart: false, files: files, scene)
}

// Runs `taqti OPTIONS table poem`.
pub fn run_on_files(table_file: [u8], poem_file: [u8], options: Str = "") -> CommandResult {
  run_once("{options} table poem", [("table", table_file), ("poem", poem_file)])
}

// Runs `taqti OPTIONS table`, with the poem as its standard input.
pub fn run_on_input(table_file: [u8], input: [u8], options: Str = "") -> CommandResult {
  run_once("{options} table", [("table", table_file)], input)
}

fn run_once(arguments: Str, files: [(Str, [u8])], input: [u8] = []) -> CommandResult {
  var result: CommandResult? = none
  with_files(files, () => { result = run_command(arguments, input: input) })
  result else panic("the scene is played")
}

pub fn refusal(message: Str) -> CommandResult {
  CommandResult { exit_code: 2, stderr: "taqti: {message}\n" }
}
