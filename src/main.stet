// migration-detective FOLDER
import cli
import io
import ./folder
import ./sorting { Method }

// Compares the ways in which a folder of database scripts could be sorted.
data Options { folder: cli.File }

Options is cli.Cli { folder as "FOLDER" }

fn run(options: Options) -> u8 {
  listing = folder.list(options.folder.path())
  for method in Method.all {
    Console.print("By {method.title}: {method.sorted(listing.scripts).join(", ")}")
  }

  0
}

fn main() -> u8 {
  options = cli.read<Options>("migration-detective") catch e { return cli.report(e) }
  run(options) catch e { io.report(2, "migration-detective: {e}") }
}
