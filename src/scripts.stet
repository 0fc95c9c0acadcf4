// A script, with what it does to tables and columns, and the statements that couldn't be
// understood. It's made by reading.stet and then resolution.stet.
import ./rehearsal { Step }

// What the report lists of a statement that isn't rehearsed.
pub data Unrecognized { line: Int, last_line: Int, excerpt: Text }

// `source` is kept so that a renumbered copy has the very bytes that were rehearsed.
pub data Contents {
  name: Text,
  name_bytes: List<u8>,  // As they are on the disk. Those that aren't UTF-8 are escaped in `name`.
  source: List<u8>,
  steps: List<Step>,
  unrecognized: List<Unrecognized>,
  down_lines: List<Int>,  // The first line of each Down section.
}

// The orders all share their scripts.
pub type Script = Frozen<Contents>

// An order runs all the steps of its first script, then all those of the second, and so on.
pub spec fn all_steps(order: [Script]) -> [Step] { order.flat_map(script => script.steps) }

pub fn steps_of(order: [Script]) -> List<Step> {
  claim result == all_steps(order)

  order.flat_map(script => script.steps)
}

pub fn names_of(order: [Script]) -> List<Text> { order.map(script => script.name) }
