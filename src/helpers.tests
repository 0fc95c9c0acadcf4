// Shared by the tests in other files.
import server/scenarios { CommandResult, run_command }
import ./main
import ./reading
import ./rehearsal { Action }
import ./resolution
import ./scripts { Script }

// Reads a project that has only this script, which is called "1".
pub fn read_script(source: [u8], reads_columns: Bool = true) -> Script {
  resolution.resolve([reading.parse("1", source, reads_columns)])[0]
}

pub fn actions_in(source: Str) -> List<Action> { read_script(source).steps.map(it => it.action) }

// Runs a test's commands, by the real main, on a simulated machine that has these files.
pub fn with_files(files: [(Str, Str)], scene: fn()) {
  scenarios.run(main.main, autostart: false, files: files.map(x => (x.0, x.1.bytes)), scene)
}

// Runs the command on the project in db/, and compares all that it prints.
pub fn expect_report(files: [(Str, Str)], report: Str, exit_code: u8 = 0, options: Str = "") {
  with_files(files, () => {
    expect run_command("db {options}".trim()) == CommandResult { stdout: report, exit_code }
  })
}
