// A script, with what it does to tables and the statements that couldn't be understood.
import system
import ./key_checks
import ./rehearsal { Action, Step }
import ./sql
import ./statements { Statement }

pub data Unrecognized { line: Int, last_line: Int, excerpt: Text }

// `source` is kept so that a renumbered copy has the very bytes that were rehearsed.
pub data Contents {
  name: Text,
  name_bytes: List<u8>,  // As they are on the disk. Those that aren't UTF-8 are escaped in `name`.
  source: List<u8>,
  steps: List<Step>,
  unrecognized: List<Unrecognized>,
}

// The orders all share their scripts.
pub type Script = Frozen<Contents>

// A script that's been read by itself. What some of its statements do depends on the other scripts.
pub type Draft { name: Text, source: List<u8>, entries: List<Entry> }

type Entry =
  | action(Action, line: Int)
  | built_in_use(Text, line: Int)
  | owner_change(Text, Unrecognized)
  | unrecognized(Unrecognized)

const excerpt_bytes = 72

pub fn parse(name: Str, source: [u8]) -> Draft {
  var entries = List<Entry>(), checks_foreign_keys = true
  statements.each_statement(decode(source), statement => {
    operations = sql.operations_of(statement.tokens, checks_foreign_keys) catch _ {
      if key_checks.set_by(statement.text) is some(is_on) { checks_foreign_keys = is_on }
      return entries.push(:unrecognized(listing_of(statement)))
    }

    for operation in take operations {
      entries.push(match take operation {
        :certain(action) => :action(action, statement.line)
        :use_built_in(target) => :built_in_use(target, statement.line)
        :change_owner(target) => :owner_change(target, listing_of(statement))
      })
    }
  })

  Draft { name, source, entries }
}

// Takes all of a project's scripts, applied or not.
pub fn resolve(take drafts: List<Draft>) -> List<Script> {
  own = own_tables(drafts)
  var resolved = List<Script>()
  for draft in take drafts { resolved.push(resolve_draft(draft, own)) }
  resolved
}

// The project's own tables are those that a recognized statement creates, or renames one to.
fn own_tables(drafts: [Draft]) -> Set<Text> {
  var own = Set<Text>()
  for draft in drafts {
    for entry in draft.entries {
      if entry is :action(action, _) and action.made() is some(name) { own.add(name) }
    }
  }

  own
}

fn resolve_draft(take draft: Draft, own: Set<Text>) -> Script {
  Draft { name, source, entries } = take draft
  var steps = List<Step>(), unrecognized = List<Unrecognized>()
  for entry in take entries {
    match take entry {
      :action(action, line) => steps.push(Step { action, script: name, line })
      :built_in_use(target, line) if own.has(target) =>
        steps.push(Step { action: :use(target), script: name, line })
      :built_in_use(_, _) => {}
      :owner_change(target, listing) if own.has(target) =>
        steps.push(Step { action: :use(target), script: name, line: listing.line })
      :owner_change(_, listing) | :unrecognized(listing) => unrecognized.push(listing)
    }
  }

  Frozen.of(Contents { name, name_bytes: system.raw_name_bytes(name), source, steps, unrecognized })
}

fn listing_of(statement: Statement) -> Unrecognized {
  excerpt = excerpt_of(statement.text)
  Unrecognized { line: statement.line, last_line: statement.last_line, excerpt }
}

// An old project may predate UTF-8.
fn decode(source: [u8]) -> Text {
  text = source.utf8() else return Text.from_latin1(source)
  text.trim_prefix("\u{feff}")
}

fn excerpt_of(statement: Str) -> Text {
  var excerpt = ""
  for word in statement.words() {
    if not excerpt.is_empty() { excerpt.push(' ') }
    excerpt.add(word)
    if excerpt.size > excerpt_bytes { return "{excerpt.first_bytes(excerpt_bytes)}..." }
  }

  excerpt
}

// An order runs all the steps of its first script, then all those of the second, and so on.
pub spec fn all_steps(order: [Script]) -> [Step] { order.flat_map(script => script.steps) }

pub fn steps_of(order: [Script]) -> List<Step> {
  claim result == all_steps(order)

  order.flat_map(script => script.steps)
}

pub fn names_of(order: [Script]) -> List<Text> { order.map(script => script.name) }
