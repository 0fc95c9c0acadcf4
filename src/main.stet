// migration-detective FOLDER [--applied FILE] [--search-limit N]
import cli
import error
import io
import ./folder
import ./history
import ./inquiry
import ./report

// Compares the ways in which a folder of database scripts could be sorted.
data Options {
  folder: cli.File,
  applied: cli.File?,  // a file that names the scripts already applied, one on each line, in order
  search_limit: Size = 100_000,  // give up the search for another order after N dead ends
}

Options is cli.Cli { folder as "FOLDER", applied as "--applied FILE" }

fn run(options: Options) -> u8 {
  listing = folder.read(options.folder.path())
  if listing.scripts.is_empty() { fail error.other("there are no scripts in {options.folder}") }

  record = if options.applied is some(file) { io.read_text(file.path()) } else { "" }
  project = history.divide(listing.scripts, history.names_in(record))

  findings = inquiry.investigate(project, options.search_limit)
  io.write_stdout(report.write(listing.ignored, project, findings))
  if findings.verdict.proposal() is none { 1 } else { 0 }
}

fn main() -> u8 {
  options = cli.read<Options>("migration-detective") catch e { return cli.report(e) }
  run(options) catch e { io.report(2, "migration-detective: {e}") }
}
