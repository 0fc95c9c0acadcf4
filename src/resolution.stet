// Turns all of a project's drafts into scripts. What's rehearsed of each depends on which tables
// and columns are the project's own, and any script can have a say in that.
import system
import ./own_columns
import ./reading { Draft, Entry }
import ./rehearsal { Action, Column, Step }
import ./scripts { Contents, Script, Unrecognized }
import ./sql

part proofs/resolution

// Takes all of a project's scripts, applied or not.
pub fn resolve(take drafts: List<Draft>) -> List<Script> {
  claim are_resolved(result, drafts)

  spec all = drafts
  has_serial_name = drafts.any(draft => draft.entries.any(entry => {
    entry is :operation(:certain(:create(name, _) | :create_if_missing(name, _)), _)
      and sql.is_like_serial(name)
  }))

  own = own_tables(drafts, has_serial_name)
  checked = checked_columns(drafts, own, has_serial_name)
  var resolved = List<Script>()
  for at, draft in take drafts {
    invariant resolved.size == at

    resolved.push(resolve_draft(draft, own, checked, has_serial_name, proof_only(all)))
  }

  resolved
}

fn own_tables(drafts: [Draft], has_serial_name: Bool) -> Set<Text> {
  proved require has_serial_name == has_table_like_serial(drafts)
  claim every name: Text { result.has(name) == is_own(drafts, name) }

  var own = Set<Text>()
  for draft in drafts {
    for entry in draft.entries {
      if made_outright(entry, has_serial_name) is some(name) { own.add(name) }
    }
  }

  spec certain = own
  prove every draft in drafts {
    every entry in draft.entries {
      made_outright(entry, has_serial_name) is not some(name) or certain.has(name)
    }
  }

  renames = serial_renames(drafts)
  while renames.first_where(((from, to)) => own.has(from) and not own.has(to)) is some((_, to)) {
    invariant every name in own { is_own(drafts, name) }
    invariant every name in certain { own.has(name) }

    own.add(to)
  }

  prove has_all_made(own, drafts)
  own
}

// The table that an entry makes, whichever others are the project's own.
fn made_outright(entry: Entry, has_serial_name: Bool) -> Str? {
  match entry {
    :operation(:certain(action), _) => action.made()
    :doubt(:rename_serial(_, to), _) if has_serial_name => to
    else => none
  }
}

fn serial_renames(drafts: [Draft]) -> List<(Text, Text)> {
  claim every (from, to) in result { is_own(drafts, to) or not is_own(drafts, from) }
  claim every draft in drafts {
    every entry in draft.entries {
      entry is not :doubt(:rename_serial(from, to), _) or result.has((from, to))
    }
  }

  var renames = List<(Text, Text)>()
  for draft in drafts {
    for entry in draft.entries {
      if entry is :doubt(:rename_serial(from, to), _) { renames.push((from, to)) }
    }
  }

  renames
}

fn checked_columns(drafts: [Draft], own: Set<Text>, has_serial_name: Bool) -> Set<Column> {
  proved require every name: Text { own.has(name) == is_own(drafts, name) }
  proved require has_serial_name == has_table_like_serial(drafts)
  claim every column: Column { result.has(column) == is_checked(drafts, column) }

  changes = drafts.flat_map(draft => draft.entries.filter_map(entry => match entry {
    :operation(:certain(:use(_) | :column(_, :use)), _) => none
    :operation(:certain(action), _) => some(action)
    :doubt(:rename_serial(from, to), _) if has_serial_name or own.has(from) =>
      Action.rename(from, to)
    else => none
  }))

  prove changes == changes_in(drafts)
  var checked = own_columns.find(changes)
  checked.retain(column => own.has(column.table_name))
  checked
}

fn resolve_draft(
  take draft: Draft,
  own: Set<Text>,
  checked: Set<Column>,
  has_serial_name: Bool,
  drafts: ProofOnly<List<Draft>>,
) -> Script {
  proved require every name: Text { own.has(name) == is_own(drafts, name) }
  proved require has_serial_name == has_table_like_serial(drafts)
  proved require every column: Column { checked.has(column) == is_checked(drafts, column) }
  claim is_resolved(result, draft, drafts)
  claim result.name_bytes == system.raw_name_bytes(draft.name)

  Draft { name, source, entries, down_lines } = take draft
  var steps = List<Step>(), unrecognized = List<Unrecognized>()
  for entry in take entries {
    match take entry {
      :operation(:certain(:column(column, _)), _) if not checked.has(column) => {}
      :operation(:certain(action), line) => steps.push(Step { action, script: name, line })
      :operation(:use_built_in(target), line) if own.has(target) =>
        steps.push(Step { action: :use(target), script: name, line })
      :operation(:use_built_in(_), _) => {}
      :doubt(:change_owner(target), listing) if own.has(target) =>
        steps.push(Step { action: :use(target), script: name, line: listing.line })
      :doubt(:rename_serial(from, to), listing) if has_serial_name or own.has(from) =>
        steps.push(Step { action: :rename(from, to), script: name, line: listing.line })
      :doubt(_, listing) | :unrecognized(listing) => unrecognized.push(listing)
      :guess(:create(target) | :drop(target), _) if own.has(target) => {}
      :guess(:create(target), line) =>
        steps.push(Step { action: :create_if_missing(target, none), script: name, line })
      :guess(:drop(target), line) =>
        steps.push(Step { action: :drop_if_present(target), script: name, line })
    }
  }

  name_bytes = system.raw_name_bytes(name)
  Frozen.of(Contents { name, name_bytes, source, steps, unrecognized, down_lines })
}
