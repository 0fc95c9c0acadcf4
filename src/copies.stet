// Writes the scripts under their new names. This is the only code that changes any file.
import file_details
import file_trees
import io
import system
import ./inquiry { Proposal }

// Creates `target` whole or not at all, and fails if it exists. The first `applied_count` scripts
// are also listed in applied.txt, for updating the database's record.
pub fn save(proposal: Proposal, applied_count: Size, source: Path, target: Path) {
  options = system.TreeOptions {
    max_total_bytes: Size.largest(),
    max_entries: Size.largest(),
    mode: 0o666,
  }

  file_trees.save_tree_with(target, options, tree => {
    for at, script in proposal.order {
      // A script may hold passwords, so the copy of a private one is private too.
      path: Path = "{source}/{script.name}"
      original = file_details.metadata(path, follow: true) else fail io.error(path, :missing)
      tree.add_file(proposal.names[at], original.mode, add => add(script.source))
    }

    if applied_count > 0 {
      record = proposal.names[..applied_count].join("\n") + "\n"
      tree.add_file("applied.txt", none, add => add(record))
    }
  })
}
