// Runs the real main on a simulated machine, for main.tests and the tests in this folder.
import sim
import server/scenarios { CommandResult, main_host, run_command }
import /src/main

// Runs the scene on a machine that has these files, each of which is a path and its text.
pub fn with_files(files: [(Text, Text)], scene: fn()) {
  as_bytes = files.map(((path, text)) => (path[..], text.bytes[..]))
  scenarios.run(main.main, autostart: false, files: as_bytes, scene)
}

pub fn on_host(change: fn()) { main_host().run_function(change) }

pub fn expect_report(files: [(Text, Text)], command: Str, stdout: Str) {
  with_files(files, () => { expect run_command(command) == CommandResult { stdout } })
}

// Runs the command, and makes the change before each of its file operations in turn.
pub fn run_with_change(
  command: Str,
  last_operation: Int,
  change: concurrent fn(),
) -> CommandResult {
  operation = each(1..=last_operation)
  (result, changed) =
    sim.pause_at_file_operation(operation, 1m, () => run_command(command), _ => change())
  if operation == last_operation { expect changed is none }  // So no operation was left out.
  result
}

// Returns files in this folder, each of which has one line.
pub fn lines_in(folder: Str, files: [(Str, Str)]) -> List<(Text, Text)> {
  files.map(((path, line)) => ("{folder}/{path}", "{line}\n"))
}

// Returns the files of one version of a project, which has these besides the usual four.
pub fn project(folder: Str, more: [(Str, Str)]) -> List<(Text, Text)> {
  usual: List<(Str, Str)> = [
    ("a", "alpha"),
    ("b", "bravo!"),
    ("docs/c", "charlie"),
    ("docs/d", "delta ok"),
  ]
  lines_in(folder, usual) + lines_in(folder, more)
}
