// Reads the scripts in a folder.
import io
import ./reading { Draft }
import ./resolution
import ./scripts { Script }

pub data Listing { scripts: List<Script>, ignored: List<Text> }

// A .down.sql file always undoes a script. Other undo scripts pass here, since it takes the other
// names in the folder to tell them, and `is_read` has the last word.
fn is_named_like_a_script(name: Str) -> Bool {
  lower = name.lower_ascii()
  if lower.starts_with(".") or lower.ends_with(".down.sql") { return false }
  lower.ends_with(".sql") or (lower.get(0) is some('0'..='9') and not lower.has('.'))
}

expect ["1", "2b", "02_users.sql", "INIT.SQL", "1.up.sql"].all(it => is_named_like_a_script(it))
expect not ["README", "1.sql.bak", "._1.sql", "1.down.sql"].any(it => is_named_like_a_script(it))

const word_separators = ascii_set("._-")

// The names that a script could have, for the file to be taken for its undo script.
fn names_undone_by(name: Str) -> List<Text> {
  var names = List<Text>(), start = 0
  if name.bytes is ['U', '0'..='9', ..] { names.push("V{name[1..]}") }
  for word in name.split_in(word_separators) {
    end = start + word.size
    if word == "down" { names.push("{name[..start]}up{name[end..]}") }
    if word == "undo" { names.push("{name[..start]}do{name[end..]}") }
    start = end + 1
  }

  names
}

// The files that are scripts unless they undo another.
fn candidates_in(entries: [io.Entry]) -> Set<Text> {
  Set.of(
    entries
      .filter(it => it.stat.kind != :folder and is_named_like_a_script(it.name))
      .map(it => it.name)
  )
}

fn is_read(name: Str, candidates: Set<Text>) -> Bool {
  candidates.has(name) and not names_undone_by(name).any(it => candidates.has(it))
}

fn path_of(folder: Path, name: Str) -> Path { "{folder}/{name}" }

pub fn read(folder: Path, reads_columns: Bool = true) -> Listing {
  // Everything in the folder is either read as a script or named as ignored.
  claim if succeeds {
    any io.list(listed) returned entries {
      listed == folder
        and scripts.names_of(result.scripts)
          == entries.filter(it => is_read(it.name, candidates_in(entries))).map(it => it.name)
        and result.ignored
          == entries.filter(it => not is_read(it.name, candidates_in(entries))).map(it => it.name)
    }
  }

  // The scripts are resolved together, so that each knows the tables of all the others.
  claim if succeeds {
    resolution.are_resolved(result.scripts, reading.parse.calls.filter_map(call => call.result))
  }

  claim before reading.parse(name, source, with_columns) {
    with_columns == reads_columns
      and last io.read(path, _) returned contents
      and path == path_of(folder, name)
      and contents == source
  }

  var drafts = List<Draft>(), ignored = List<Text>()
  listed_entries = io.list(folder)
  candidates = candidates_in(listed_entries)
  for at, entry in listed_entries {
    spec done = listed_entries[..at]

    invariant drafts.map(it => it.name)
      == done.filter(it => is_read(it.name, candidates)).map(it => it.name)
    invariant ignored == done.filter(it => not is_read(it.name, candidates)).map(it => it.name)
    invariant identical(drafts, reading.parse.calls.filter_map(call => call.result))

    if is_read(entry.name, candidates) {
      drafts.push(reading.parse(entry.name, io.read(path_of(folder, entry.name)), reads_columns))
    } else {
      ignored.push(entry.name)
    }
  }

  found = resolution.resolve(drafts)
  Listing { scripts: found, ignored }
}
