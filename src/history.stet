// Separates the scripts that are recorded as applied from those that are still to run.
import ./scripts { Script, names_of }

pub data Project { applied: List<Script>, pending: List<Script> }

pub type RecordError = unknown(Text) | repeated(Text)

RecordError is Shown {
  fn text(self) -> LogLine {
    match self {
      :unknown(name) => "{name} is recorded as applied, but there's no such script"
      :repeated(name) => "{name} is recorded as applied twice"
    }
  }
}

// A record has a name on each line.
pub fn names_in(record: Str) -> List<Text> {
  record.trim_prefix("\u{feff}")
    .lines()
    .filter(line => not line.is_blank())
    .map(line => "{line.trim()}")
}

pub fn divide(found: [Script], recorded: [Text]) -> Project {
  claim if succeeds { names_of(result.applied) == recorded }
  claim if succeeds { is_permutation(result.applied + result.pending, found) }

  var applied = List<Script>(), pending = copy found
  for name in recorded {
    at = pending.find_where(script => script.name == name) else {
      if applied.any(script => script.name == name) { fail RecordError.repeated(name) }
      fail RecordError.unknown(name)
    }

    applied.push(pending.remove(at))
  }

  Project { applied, pending }
}
