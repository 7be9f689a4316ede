// Helpers that run the real main on a simulated machine.
import shlex
import server/scenarios { CommandResult, run_command }
import ../main

pub const three_trays = "upper = A4 plain\nlower = a4  Plain\ncard = A4 card stock\n"
pub const shop_trays = "upper = A4 plain\nlower = A4 plain\ncard = A4 card\n"
pub const slip_sheet_trays = "{shop_trays}pink = A4 pink\n"

pub const no_page = "expected a page number, last, blank, ( or ["

// Runs `scene` on a machine whose file `trays` has these contents.
pub fn with_trays(contents: [u8], scene: fn()) {
  scenarios.run(main.main, autostart: false, files: [("trays", contents)], scene)
}

pub fn run_arguments(arguments: [Text]) -> CommandResult { run_command(shlex.join(arguments)) }

// Asks for the plan of an expression, with the file `trays`.
pub fn plan(text: Str, page_count: Int = 20, down: List<Text> = []) -> CommandResult {
  var arguments: List<Text> = [text, "--pages", "{page_count}", "--trays", "trays"]
  for name in down { arguments += ["--down", name] }
  run_arguments(arguments)
}

pub fn printed(lines: Str) -> CommandResult { CommandResult { stdout: "{lines}\n" } }

pub fn refused(exit_code: u8, message: Str) -> CommandResult {
  CommandResult { exit_code, stderr: "sheetplan: {message}\n" }
}
