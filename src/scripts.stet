// A script, with what it does to tables and columns, and the statements that couldn't be
// understood. It's made by reading.stet and then resolution.stet.
import system
import ./own_columns
import ./reading { Draft, Entry }
import ./rehearsal { Action, Column, Step }
import ./sql

// What the report lists of a statement that isn't rehearsed.
pub data Unrecognized { line: Int, last_line: Int, excerpt: Text }

// `source` is kept so that a renumbered copy has the very bytes that were rehearsed.
pub data Contents {
  name: Text,
  name_bytes: List<u8>,  // As they are on the disk. Those that aren't UTF-8 are escaped in `name`.
  source: List<u8>,
  steps: List<Step>,
  unrecognized: List<Unrecognized>,
  down_lines: List<Int>,  // The first line of each Down section.
}

// The orders all share their scripts.
pub type Script = Frozen<Contents>

// A recognized CREATE TABLE makes a name like a serial's, so no such name is taken for a sequence.
spec fn has_table_like_serial(drafts: [Draft]) -> Bool {
  any draft in drafts {
    any entry in draft.entries {
      entry is :operation(:certain(:create(name, _) | :create_if_missing(name, _)), _)
        and sql.is_like_serial(name)
    }
  }
}

// The set has each name that a recognized statement creates, or renames a table to.
spec fn has_all_made(names: Set<Text>, drafts: [Draft]) -> Bool {
  every draft in drafts {
    every entry in draft.entries {
      match entry {
        :operation(:certain(action), _) => every name: Text {
          names.has(name) or not rehearsal.makes(action, name)
        }
        :doubt(:rename_serial(from, to), _) =>
          names.has(to) or not (has_table_like_serial(drafts) or names.has(from))
        else => true
      }
    }
  }
}

// The project's own tables are the smallest such set.
spec fn is_own(drafts: [Draft], name: Text) -> Bool {
  every names: Set<Text> { names.has(name) or not has_all_made(names, drafts) }
}

// An own table may have been renamed to a serial's name, and it still has to be followed.
spec fn is_taken_for_table(drafts: [Draft], name: Text) -> Bool {
  has_table_like_serial(drafts) or is_own(drafts, name)
}

// What a recognized statement does, unless that's only a use.
spec fn change_in(entry: Entry, drafts: [Draft]) -> Action? {
  match entry {
    :operation(:certain(action), _) if action is not (:use(_) | :column(_, :use)) => action
    :doubt(:rename_serial(from, to), _) if is_taken_for_table(drafts, from) => :rename(from, to)
    else => none
  }
}

spec fn changes_in(drafts: [Draft]) -> [Action] {
  drafts.flat_map(draft => draft.entries.filter_map(entry => change_in(entry, drafts)))
}

// Any table that isn't the project's own is built in or made by a listed statement, so its columns
// are unknown.
spec fn is_checked(drafts: [Draft], column: Column) -> Bool {
  opaque
  is_own(drafts, column.table_name) and own_columns.is_own(changes_in(drafts), column)
}

// An entry is either rehearsed or listed, unless it uses a built-in table that isn't the project's,
// is a guess about a table that is, or is about a column that isn't checked.
spec fn step_for(entry: Entry, script: Text, drafts: [Draft]) -> Step? {
  match entry {
    :operation(:certain(:column(column, _)), _) if not is_checked(drafts, column) => none
    :operation(:certain(action), line) => Step { action, script, line }
    :operation(:use_built_in(name), line) | :doubt(:change_owner(name), Unrecognized { line, .. })
      if is_own(drafts, name) => Step { action: :use(name), script, line }
    :doubt(:rename_serial(from, to), Unrecognized { line, .. })
      if is_taken_for_table(drafts, from) => Step { action: :rename(from, to), script, line }
    :guess(:create(name), line) if not is_own(drafts, name) => Step {
      action: :create_if_missing(name, none),
      script,
      line,
    }
    :guess(:drop(name), line) if not is_own(drafts, name) => Step {
      action: :drop_if_present(name),
      script,
      line,
    }
    else => none
  }
}

spec fn listing_for(entry: Entry, drafts: [Draft]) -> Unrecognized? {
  match entry {
    :unrecognized(listing) => listing
    :doubt(:change_owner(name), listing) if not is_own(drafts, name) => listing
    :doubt(:rename_serial(from, _), listing) if not is_taken_for_table(drafts, from) => listing
    else => none
  }
}

spec fn is_resolved(script: Script, draft: Draft, drafts: [Draft]) -> Bool {
  script.name == draft.name
    and script.source == draft.source
    and script.down_lines == draft.down_lines
    and script.steps == draft.entries.filter_map(entry => step_for(entry, draft.name, drafts))
    and script.unrecognized == draft.entries.filter_map(entry => listing_for(entry, drafts))
}

// There's a script for each draft, with all that the draft does, in order.
pub spec fn are_resolved(found: [Script], drafts: [Draft]) -> Bool {
  found.size == drafts.size
    and every at, script in found { is_resolved(script, drafts[at], drafts) }
}

// The table that an entry uses in any way, and its line.
spec fn use_in(entry: Entry) -> (Text, Int)? {
  match entry {
    :operation(:certain(:use(name)), line) | :operation(:use_built_in(name), line) => (name, line)
    :doubt(:change_owner(name), listing) => (name, listing.line)
    :operation(_, _) | :doubt(_, _) | :unrecognized(_) | :guess(_, _) => none
  }
}

// The harm that must never happen: a recognized statement makes a table, and a use of it isn't
// rehearsed.
pub proof fn no_use_of_an_own_table_is_left_out(
  found: [Script],
  drafts: [Draft],
  at: Size,
  name: Text,
  line: Int,
) {
  require are_resolved(found, drafts), at < drafts.size, is_own(drafts, name)
  require any entry in drafts[at].entries { use_in(entry) == (name, line) }
  claim found[at].steps.has(Step { action: :use(name), script: found[at].name, line })
}

// The same for a column: a recognized statement gives it to an own table, and a use of it isn't
// rehearsed.
pub proof fn no_use_of_an_own_column_is_left_out(
  found: [Script],
  drafts: [Draft],
  at: Size,
  column: Column,
  line: Int,
) {
  require are_resolved(found, drafts), at < drafts.size, is_own(drafts, column.table_name)
  require any draft in drafts {
    any entry in draft.entries {
      entry is :operation(:certain(action), _) and action.gives(column)
    }
  }

  require drafts[at].entries.has(:operation(:certain(:column(column, :use)), line))
  claim found[at].steps.has(Step { action: :column(column, :use), script: found[at].name, line })

  prove any action in changes_in(drafts) { action.gives(column) }
  prove is_checked(drafts, column)
}

// Another harm: an own table comes or goes because of a statement that's only listed.
pub proof fn no_guess_touches_an_own_table(
  found: [Script],
  drafts: [Draft],
  at: Size,
  step: Step,
  name: Text,
) {
  require are_resolved(found, drafts), at < drafts.size, is_own(drafts, name)
  require found[at].steps.has(step)
  require rehearsal.makes(step.action, name) or rehearsal.removes(step.action, name)
  claim any entry in drafts[at].entries {
    match entry {
      :operation(:certain(action), line) => step.action == action and step.line == line
      :doubt(:rename_serial(from, to), listing) => step.action == :rename(from, to)
        and step.line == listing.line
        and listing_for(entry, drafts) is none
      else => false
    }
  }
}

// And another: an own table is renamed, and that's taken for a sequence's rename.
pub proof fn no_rename_of_an_own_table_is_left_out(
  found: [Script],
  drafts: [Draft],
  at: Size,
  from: Text,
  to: Text,
  listing: Unrecognized,
) {
  require are_resolved(found, drafts), at < drafts.size, is_own(drafts, from)
  require drafts[at].entries.has(:doubt(:rename_serial(from, to), listing))
  claim is_own(drafts, to)
  claim found[at].steps.has(Step {
    action: :rename(from, to),
    script: found[at].name,
    line: listing.line,
  })
}

// Takes all of a project's scripts, applied or not.
pub fn resolve(take drafts: List<Draft>) -> List<Script> {
  claim are_resolved(result, drafts)

  spec all = drafts
  has_serial_name = drafts.any(draft => draft.entries.any(entry => {
    entry is :operation(:certain(:create(name, _) | :create_if_missing(name, _)), _)
      and sql.is_like_serial(name)
  }))

  own = own_tables(drafts, has_serial_name)
  checked = checked_columns(drafts, own, has_serial_name)
  var resolved = List<Script>()
  for at, draft in take drafts {
    invariant resolved.size == at

    resolved.push(resolve_draft(draft, own, checked, has_serial_name, proof_only(all)))
  }

  resolved
}

fn own_tables(drafts: [Draft], has_serial_name: Bool) -> Set<Text> {
  proved require has_serial_name == has_table_like_serial(drafts)
  claim every name: Text { result.has(name) == is_own(drafts, name) }

  var own = Set<Text>()
  for draft in drafts {
    for entry in draft.entries {
      if made_outright(entry, has_serial_name) is some(name) { own.add(name) }
    }
  }

  spec certain = own
  prove every draft in drafts {
    every entry in draft.entries {
      made_outright(entry, has_serial_name) is not some(name) or certain.has(name)
    }
  }

  renames = serial_renames(drafts)
  while renames.first_where(((from, to)) => own.has(from) and not own.has(to)) is some((_, to)) {
    invariant every name in own { is_own(drafts, name) }
    invariant every name in certain { own.has(name) }

    own.add(to)
  }

  prove has_all_made(own, drafts)
  own
}

// The table that an entry makes, whichever others are the project's own.
fn made_outright(entry: Entry, has_serial_name: Bool) -> Str? {
  match entry {
    :operation(:certain(action), _) => action.made()
    :doubt(:rename_serial(_, to), _) if has_serial_name => to
    else => none
  }
}

fn serial_renames(drafts: [Draft]) -> List<(Text, Text)> {
  claim every (from, to) in result { is_own(drafts, to) or not is_own(drafts, from) }
  claim every draft in drafts {
    every entry in draft.entries {
      entry is not :doubt(:rename_serial(from, to), _) or result.has((from, to))
    }
  }

  var renames = List<(Text, Text)>()
  for draft in drafts {
    for entry in draft.entries {
      if entry is :doubt(:rename_serial(from, to), _) { renames.push((from, to)) }
    }
  }

  renames
}

fn checked_columns(drafts: [Draft], own: Set<Text>, has_serial_name: Bool) -> Set<Column> {
  proved require every name: Text { own.has(name) == is_own(drafts, name) }
  proved require has_serial_name == has_table_like_serial(drafts)
  claim every column: Column { result.has(column) == is_checked(drafts, column) }

  changes = drafts.flat_map(draft => draft.entries.filter_map(entry => match entry {
    :operation(:certain(:use(_) | :column(_, :use)), _) => none
    :operation(:certain(action), _) => some(action)
    :doubt(:rename_serial(from, to), _) if has_serial_name or own.has(from) =>
      Action.rename(from, to)
    else => none
  }))

  prove changes == changes_in(drafts)
  var checked = own_columns.find(changes)
  checked.retain(column => own.has(column.table_name))
  checked
}

fn resolve_draft(
  take draft: Draft,
  own: Set<Text>,
  checked: Set<Column>,
  has_serial_name: Bool,
  drafts: ProofOnly<List<Draft>>,
) -> Script {
  proved require every name: Text { own.has(name) == is_own(drafts, name) }
  proved require has_serial_name == has_table_like_serial(drafts)
  proved require every column: Column { checked.has(column) == is_checked(drafts, column) }
  claim is_resolved(result, draft, drafts)
  claim result.name_bytes == system.raw_name_bytes(draft.name)

  Draft { name, source, entries, down_lines } = take draft
  var steps = List<Step>(), unrecognized = List<Unrecognized>()
  for entry in take entries {
    match take entry {
      :operation(:certain(:column(column, _)), _) if not checked.has(column) => {}
      :operation(:certain(action), line) => steps.push(Step { action, script: name, line })
      :operation(:use_built_in(target), line) if own.has(target) =>
        steps.push(Step { action: :use(target), script: name, line })
      :operation(:use_built_in(_), _) => {}
      :doubt(:change_owner(target), listing) if own.has(target) =>
        steps.push(Step { action: :use(target), script: name, line: listing.line })
      :doubt(:rename_serial(from, to), listing) if has_serial_name or own.has(from) =>
        steps.push(Step { action: :rename(from, to), script: name, line: listing.line })
      :doubt(_, listing) | :unrecognized(listing) => unrecognized.push(listing)
      :guess(:create(target) | :drop(target), _) if own.has(target) => {}
      :guess(:create(target), line) =>
        steps.push(Step { action: :create_if_missing(target, none), script: name, line })
      :guess(:drop(target), line) =>
        steps.push(Step { action: :drop_if_present(target), script: name, line })
    }
  }

  name_bytes = system.raw_name_bytes(name)
  Frozen.of(Contents { name, name_bytes, source, steps, unrecognized, down_lines })
}

// An order runs all the steps of its first script, then all those of the second, and so on.
pub spec fn all_steps(order: [Script]) -> [Step] { order.flat_map(script => script.steps) }

pub fn steps_of(order: [Script]) -> List<Step> {
  claim result == all_steps(order)

  order.flat_map(script => script.steps)
}

pub fn names_of(order: [Script]) -> List<Text> { order.map(script => script.name) }
