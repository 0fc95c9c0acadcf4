// migration-detective FOLDER
import cli
import error
import io
import ./folder
import ./inquiry
import ./report
import ./sorting { Method }

// Compares the ways in which a folder of database scripts could be sorted.
data Options { folder: cli.File }

Options is cli.Cli { folder as "FOLDER" }

fn run(options: Options) -> u8 {
  listing = folder.read(options.folder.path())
  if listing.scripts.is_empty() { fail error.other("there are no scripts in {options.folder}") }

  trials = Method.all.map(method => inquiry.try_method(method, listing.scripts))
  var sections: List<report.Section> = [report.ignored(listing.ignored)]
  for trial in trials { sections.push(report.trial(trial)) }
  sections.push(report.unrecognized(Method.numbers.sorted(listing.scripts)))
  io.write_stdout(report.render(sections))
  if trials.any(trial => trial.failure is none) { 0 } else { 1 }
}

fn main() -> u8 {
  options = cli.read<Options>("migration-detective") catch e { return cli.report(e) }
  run(options) catch e { io.report(2, "migration-detective: {e}") }
}
