// migration-detective FOLDER [--applied FILE [--keep-applied]] [--out NEW_FOLDER]
//   [--search-limit N] [--tables-only]
import cli
import error
import io
import ./copies
import ./folder
import ./history
import ./inquiry
import ./report
import ./scripts

// Compares the ways in which a folder of database scripts could be sorted.
data Options {
  folder: cli.File,
  applied: cli.File?,  // a file that names the scripts already applied, one on each line, in order
  keep_applied: Bool,  // give new names only to the scripts that haven't been applied
  out: cli.File?,  // create this folder, with a copy of each script under its new name
  search_limit: Size = 100_000,  // give up the search for another order after N dead ends
  tables_only: Bool,  // rehearse only whether tables exist, and not their columns
} where applied is not none or not keep_applied, "--keep-applied needs --applied"

Options is cli.Cli {
  folder as "FOLDER", applied as "--applied FILE", out as "--out NEW_FOLDER"
}

fn run(options: Options) -> u8 {
  claim if options.out is none { copies.save never called }
  claim never uses files except [files.read, copies.save]

  // There's one inquiry, about all the scripts that were read and the record that was given.
  claim inquiry.investigate.calls.size <= 1
  claim before inquiry.investigate(project, _, _) {
    any folder.read(path, reads_columns) returned listing {
      path == options.folder.path()
        and reads_columns == not options.tables_only
        and is_permutation(project.applied + project.pending, listing.scripts)
    }
  }

  claim before inquiry.investigate(project, _, _) {
    if options.applied is some(file) {
      any io.read_text(path, _) returned record {
        path == file.path() and scripts.names_of(project.applied) == history.names_in(record)
      }
    } else {
      project.applied.is_empty()
    }
  }

  claim before inquiry.investigate(_, _, keeps_applied) { keeps_applied == options.keep_applied }

  // What's printed shows its findings.
  claim if succeeds { io.write_stdout returned _ }
  claim before io.write_stdout(text) {
    any inquiry.investigate(project, _, _) returned findings {
      any report.write(_, _, _, _) returned sections {
        report.shows(sections, project, findings)
          and (not options.keep_applied
            or report.keeps_names_or_says_so(sections, project, findings.verdict))
          and text == report.render(sections)
      }
    }
  }

  // It also names every file that was left out.
  claim before io.write_stdout(text) {
    any folder.read(_, _) returned listing {
      any report.write(_, _, _, _) returned sections {
        report.shows_ignored(sections, listing.ignored) and text == report.render(sections)
      }
    }
  }

  // The copies are of its proposal, and the exit code says whether there is one.
  claim before copies.save(saved, applied_count, _, _) {
    any inquiry.investigate(project, _, _) returned findings {
      findings.verdict.proposal() is some(proposal)
        and identical(saved, proposal)
        and applied_count == project.applied.size
    }
  }

  claim if succeeds {
    any inquiry.investigate(_, _, _) returned findings {
      result == if findings.verdict.proposal() is none { 1 } else { 0 }
    }
  }

  claim if succeeds and result == 0 and options.out is not none { copies.save returned _ }

  listing = folder.read(options.folder.path(), reads_columns: not options.tables_only)
  if listing.scripts.is_empty() { fail error.other("there are no scripts in {options.folder}") }

  record = if options.applied is some(file) { io.read_text(file.path()) } else { "" }
  project = history.divide(listing.scripts, history.names_in(record))

  findings = inquiry.investigate(project, options.search_limit, options.keep_applied)
  io.write_stdout(
    report.render(report.write(listing.ignored, project, findings, options.keep_applied))
  )
  proposal = findings.verdict.proposal() else return 1
  if options.out is some(target) {
    copies.save(proposal, project.applied.size, options.folder.path(), target.path())
  }

  0
}

fn main() -> u8 {
  options = cli.read<Options>("migration-detective") catch e { return cli.report(e) }
  run(options) catch e { io.report(2, "migration-detective: {e}") }
}
