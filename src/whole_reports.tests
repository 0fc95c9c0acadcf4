// Shared by the tests that run the real main on a project in db/, and compare all that it prints.
import server/scenarios { CommandResult, run_command }
import ./main

pub fn expect_report(files: [(Str, Str)], report: Str, exit_code: u8 = 0, options: Str = "") {
  scenarios.run(main.main, autostart: false, files: files.map(x => (x.0, x.1.bytes)), () => {
    expect run_command("db {options}".trim()) == CommandResult { stdout: report, exit_code }
  })
}
