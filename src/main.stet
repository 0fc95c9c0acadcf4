// migration-detective FOLDER [--applied FILE] [--out NEW_FOLDER] [--search-limit N]
import cli
import error
import io
import ./copies
import ./folder
import ./history
import ./inquiry
import ./report

// Compares the ways in which a folder of database scripts could be sorted.
data Options {
  folder: cli.File,
  applied: cli.File?,  // a file that names the scripts already applied, one on each line, in order
  out: cli.File?,  // create this folder, with a copy of each script under its new name
  search_limit: Size = 100_000,  // give up the search for another order after N dead ends
}

Options is cli.Cli {
  folder as "FOLDER", applied as "--applied FILE", out as "--out NEW_FOLDER"
}

fn run(options: Options) -> u8 {
  claim if options.out is none { copies.save never called }
  claim never uses files except [files.read, copies.save]

  listing = folder.read(options.folder.path())
  if listing.scripts.is_empty() { fail error.other("there are no scripts in {options.folder}") }

  record = if options.applied is some(file) { io.read_text(file.path()) } else { "" }
  project = history.divide(listing.scripts, history.names_in(record))

  findings = inquiry.investigate(project, options.search_limit)
  io.write_stdout(report.render(report.write(listing.ignored, project, findings)))
  proposal = findings.verdict.proposal() else return 1
  if options.out is some(target) {
    copies.save(proposal, project.applied.size, options.folder.path(), target.path())
  }

  0
}

fn main() -> u8 {
  options = cli.read<Options>("migration-detective") catch e { return cli.report(e) }
  run(options) catch e { io.report(2, "migration-detective: {e}") }
}
