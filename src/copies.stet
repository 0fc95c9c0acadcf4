// Writes the scripts under their new names. This is the only code that changes any file.
import file_details
import file_trees
import io
import system
import ./inquiry { Proposal }

// Creates `target` whole or not at all, and fails if it exists. The first `applied_count` scripts
// are also listed in applied.txt, for updating the database's record.
pub fn save(proposal: Proposal, applied_count: Size, source: Path, target: Path) {
  // The target is made by `fill`, from just these arguments, and nothing else is written.
  claim if succeeds { fill returned _ }
  claim before fill(_, filled_from, count, _) {
    identical(filled_from, proposal) and count == applied_count
  }

  claim before file_trees.save_tree_with(to, _, _) { to == target }
  claim never uses files except [files.read, file_trees.save_tree_with, add_file]

  folder = file_details.metadata(source, follow: true) else fail io.error(source, :missing)
  options = system.TreeOptions {
    max_total_bytes: Size.largest(),
    max_entries: Size.largest(),
    mode: widest_mode(folder.mode),
  }

  file_trees.save_tree_with(
    target,
    options,
    tree => fill(edit tree, proposal, applied_count, source),
  )
}

// The copies are closed to the group, and to others, unless they may list and enter the folder.
fn widest_mode(folder_mode: Int) -> Int {
  group = if folder_mode & 0o050 == 0o050 { 0o060 } else { 0 }
  others = if folder_mode & 0o005 == 0o005 { 0o006 } else { 0 }
  0o600 | group | others
}

fn fill(edit tree: file_trees.TreeWriter, proposal: Proposal, applied_count: Size, source: Path) {
  // Each script's bytes are added under its new name, and then the record, if there is one.
  claim if succeeds {
    add_file never failed and add_file.calls.size == proposal.order.size + min(applied_count, 1)
  }

  claim before add_file(_, name, _, contents) {
    at = add_file.calls.size
    if at < proposal.order.size {
      name == proposal.names[at] and contents == proposal.order[at].source
    } else {
      name == "applied.txt"
        and contents == proposal.names.first_items(applied_count).join("\n") + "\n"
    }
  }

  for at, script in proposal.order {
    // A script may hold passwords, so the copy of a private one is private too.
    path: Path = "{source}/{script.name}"
    original = file_details.metadata(path, follow: true) else fail io.error(path, :missing)
    add_file(edit tree, proposal.names[at], original.mode, script.source)
  }

  if applied_count > 0 {
    add_file(edit tree, "applied.txt", none, proposal.names[..applied_count].join("\n") + "\n")
  }
}

// A claim can read these arguments, but not what a closure adds.
fn add_file(edit tree: file_trees.TreeWriter, name: Str, mode: Int?, contents: [u8]) {
  tree.add_file(name, mode, add => add(contents))
}
