// The three ways in which a tool may sort the scripts' names.
import ./glibc
import ./scripts { Script }

// When several of these give a working order, the first is preferred.
pub table Method | title: Str {
  numbers        | "plain numbers"
  versions       | "strverscmp"
  bytes          | "bytes"
}

pub const digits = ascii_set("0123456789")

// Returns the first run of digits in a name, without its leading zeros. It stays text, since it may
// have any length.
pub fn number_in(name: Str) -> Str? {
  start = try name.find_in(digits)
  end = name.skip(start, digits)
  name[min(name.skip(start, "0"), end - 1)..end]
}

// Names with no number come last, and bytes settle a tie.
fn number_key(name: Str) -> (Bool, Size, Str, Str) {
  number = number_in(name) else ""
  (number.is_empty(), number.size, number, name)
}

pub fn Method.precedes(self, left: Str, right: Str) -> Bool {
  match self {
    :numbers => number_key(left) < number_key(right)
    :versions => glibc.Glibc.strverscmp(left, right) < 0
    :bytes => left < right
  }
}

pub fn Method.sorted(self, found: [Script]) -> List<Script> {
  claim is_permutation(result, found)

  var sorted = copy found
  sorted.sort_with((left, right) => @precedes(left.name, right.name))
  sorted
}
