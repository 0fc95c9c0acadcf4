// Reads the scripts in a folder.
import io
import ./scripts { Draft, Script }

pub data Listing { scripts: List<Script>, ignored: List<Text> }

// A .down.sql file undoes a script, so it has no place in the order.
fn is_script(name: Str) -> Bool {
  lower = name.lower_ascii()
  if lower.starts_with(".") or lower.ends_with(".down.sql") { return false }
  lower.ends_with(".sql") or (lower.get(0) is some('0'..='9') and not lower.has('.'))
}

expect ["1", "2b", "02_users.sql", "INIT.SQL", "1.up.sql"].all(name => is_script(name))
expect not ["README", "1.sql.bak", "._1.sql", "1.down.sql"].any(name => is_script(name))

pub fn read(folder: Path) -> Listing {
  var drafts = List<Draft>(), ignored = List<Text>()
  for entry in io.list(folder) {
    if entry.stat.kind != :folder and is_script(entry.name) {
      drafts.push(scripts.parse(entry.name, io.read("{folder}/{entry.name}")))
    } else {
      ignored.push(entry.name)
    }
  }

  Listing { scripts: scripts.resolve(drafts), ignored }
}
