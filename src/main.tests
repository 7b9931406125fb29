// Runs the real main on a simulated machine, for the tests in the files main_*.tests.
import file_details
import sim
import server/scenarios { CommandResult, run_command }

pub const dry_run_line = "Dry run: nothing was changed.\n"

// Runs a test's commands on a machine that has these empty files.
pub fn with_files(paths: [Str], scene: fn()) {
  scenarios.run(main, autostart: false, files: paths.map(path => (path, "".bytes)), scene)
}

// Makes the change just before that file operation of the command. Returns none if it has fewer.
pub fn run_during(command: Str, operation: Int, change: fn()) -> CommandResult? {
  (result, changed) =
    sim.pause_at_file_operation(operation, 1m, () => run_command(command), _ => change())
  if changed is none { none } else { result }
}

// Returns each path below the folder, with a file's text or a link's target.
pub fn listing(folder: Path = "t") -> List<Text> {
  top = io.Folder.open_to_read(folder)
  top.walk(enter: _ => true).map(entry => match entry.stat.kind {
    :folder => "{entry.name}/"
    :link => "{entry.name} -> {file_details.link_target_in(top, entry.name).utf8_lossy()}"
    else => "{entry.name}: {top.read_text(entry.name)}"
  })
}

// Expects the command to exit with 2, to give this reason, and to change nothing.
pub fn expect_refusal(command: Str, reason: Str) {
  before = listing(".")
  result = run_command(command)
  expect result.exit_code == 2 and result.stdout == "" and result.stderr.contains(reason)
  expect listing(".") == before
}
