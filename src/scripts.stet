// A script, with what it does to tables and the statements that couldn't be understood.
import ./rehearsal { Step }
import ./sql
import ./statements

pub data Unrecognized { line: Int, last_line: Int, excerpt: Text }

// `source` is kept so that a renumbered copy has the very bytes that were rehearsed.
pub data Contents {
  name: Text,
  source: List<u8>,
  steps: List<Step>,
  unrecognized: List<Unrecognized>,
}

// The orders all share their scripts.
pub type Script = Frozen<Contents>

const excerpt_bytes = 72

pub fn parse(name: Str, source: [u8]) -> Script {
  var script = Contents { name, source, steps: [], unrecognized: [] }
  statements.each_statement(decode(source), statement => {
    line = statement.line
    actions = sql.actions_of(statement.tokens) catch _ {
      excerpt = excerpt_of(statement.text)
      script.unrecognized.push(Unrecognized { line, last_line: statement.last_line, excerpt })
      return
    }

    for action in take actions { script.steps.push(Step { action, script: name, line }) }
  })

  Frozen.of(script)
}

// An old project may predate UTF-8.
fn decode(source: [u8]) -> Text {
  text = source.utf8() else return Text.from_latin1(source)
  text.trim_prefix("\u{feff}")
}

fn excerpt_of(statement: Str) -> Text {
  var excerpt = ""
  for word in statement.words() {
    if not excerpt.is_empty() { excerpt.push(' ') }
    excerpt.add(word)
    if excerpt.size > excerpt_bytes { return "{excerpt.first_bytes(excerpt_bytes)}..." }
  }

  excerpt
}

pub fn steps_of(order: [Script]) -> List<Step> { order.flat_map(script => script.steps) }

pub fn names_of(order: [Script]) -> List<Text> { order.map(script => script.name) }
