// The rules for resolving a project, and the harms that they're proved to rule out.
part of resolution

// A recognized CREATE TABLE makes a name like a serial's, so no such name is taken for a sequence.
spec fn has_table_like_serial(drafts: [Draft]) -> Bool {
  any draft in drafts {
    any entry in draft.entries {
      entry is :operation(:certain(:create(name, _) | :create_if_missing(name, _)), _)
        and sql.is_like_serial(name)
    }
  }
}

// The set has each name that a recognized statement creates, or renames a table to.
spec fn has_all_made(names: Set<Text>, drafts: [Draft]) -> Bool {
  every draft in drafts {
    every entry in draft.entries {
      match entry {
        :operation(:certain(action), _) => every name: Text {
          names.has(name) or not rehearsal.makes(action, name)
        }
        :doubt(:rename_serial(from, to), _) =>
          names.has(to) or not (has_table_like_serial(drafts) or names.has(from))
        else => true
      }
    }
  }
}

// The project's own tables are the smallest such set.
spec fn is_own(drafts: [Draft], name: Text) -> Bool {
  every names: Set<Text> { names.has(name) or not has_all_made(names, drafts) }
}

// An own table may have been renamed to a serial's name, and it still has to be followed.
spec fn is_taken_for_table(drafts: [Draft], name: Text) -> Bool {
  has_table_like_serial(drafts) or is_own(drafts, name)
}

// What a recognized statement does, unless that's only a use.
spec fn change_in(entry: Entry, drafts: [Draft]) -> Action? {
  match entry {
    :operation(:certain(action), _) if action is not (:use(_) | :column(_, :use)) => action
    :doubt(:rename_serial(from, to), _) if is_taken_for_table(drafts, from) => :rename(from, to)
    else => none
  }
}

spec fn changes_in(drafts: [Draft]) -> [Action] {
  drafts.flat_map(draft => draft.entries.filter_map(entry => change_in(entry, drafts)))
}

// Any table that isn't the project's own is built in or made by a listed statement, so its columns
// are unknown.
spec fn is_checked(drafts: [Draft], column: Column) -> Bool {
  opaque
  is_own(drafts, column.table_name) and own_columns.is_own(changes_in(drafts), column)
}

// An entry is either rehearsed or listed, unless it uses a built-in table that isn't the project's,
// is a guess about a table that is, or is about a column that isn't checked.
spec fn step_for(entry: Entry, script: Text, drafts: [Draft]) -> Step? {
  match entry {
    :operation(:certain(:column(column, _)), _) if not is_checked(drafts, column) => none
    :operation(:certain(action), line) => Step { action, script, line }
    :operation(:use_built_in(name), line) | :doubt(:change_owner(name), Unrecognized { line, .. })
      if is_own(drafts, name) => Step { action: :use(name), script, line }
    :doubt(:rename_serial(from, to), Unrecognized { line, .. })
      if is_taken_for_table(drafts, from) => Step { action: :rename(from, to), script, line }
    :guess(:create(name), line) if not is_own(drafts, name) => Step {
      action: :create_if_missing(name, none),
      script,
      line,
    }
    :guess(:drop(name), line) if not is_own(drafts, name) => Step {
      action: :drop_if_present(name),
      script,
      line,
    }
    else => none
  }
}

spec fn listing_for(entry: Entry, drafts: [Draft]) -> Unrecognized? {
  match entry {
    :unrecognized(listing) => listing
    :doubt(:change_owner(name), listing) if not is_own(drafts, name) => listing
    :doubt(:rename_serial(from, _), listing) if not is_taken_for_table(drafts, from) => listing
    else => none
  }
}

spec fn is_resolved(script: Script, draft: Draft, drafts: [Draft]) -> Bool {
  script.name == draft.name
    and script.source == draft.source
    and script.down_lines == draft.down_lines
    and script.steps == draft.entries.filter_map(entry => step_for(entry, draft.name, drafts))
    and script.unrecognized == draft.entries.filter_map(entry => listing_for(entry, drafts))
}

// There's a script for each draft, with all that the draft does, in order.
pub spec fn are_resolved(found: [Script], drafts: [Draft]) -> Bool {
  found.size == drafts.size
    and every at, script in found { is_resolved(script, drafts[at], drafts) }
}

// The table that an entry uses in any way, and its line.
spec fn use_in(entry: Entry) -> (Text, Int)? {
  match entry {
    :operation(:certain(:use(name)), line) | :operation(:use_built_in(name), line) => (name, line)
    :doubt(:change_owner(name), listing) => (name, listing.line)
    :operation(_, _) | :doubt(_, _) | :unrecognized(_) | :guess(_, _) => none
  }
}

// The harm that must never happen: a recognized statement makes a table, and a use of it isn't
// rehearsed.
pub proof fn no_use_of_an_own_table_is_left_out(
  found: [Script],
  drafts: [Draft],
  at: Size,
  name: Text,
  line: Int,
) {
  require are_resolved(found, drafts), at < drafts.size, is_own(drafts, name)
  require any entry in drafts[at].entries { use_in(entry) == (name, line) }
  claim found[at].steps.has(Step { action: :use(name), script: found[at].name, line })
}

// The same for a column: a recognized statement gives it to an own table, and a use of it isn't
// rehearsed.
pub proof fn no_use_of_an_own_column_is_left_out(
  found: [Script],
  drafts: [Draft],
  at: Size,
  column: Column,
  line: Int,
) {
  require are_resolved(found, drafts), at < drafts.size, is_own(drafts, column.table_name)
  require any draft in drafts {
    any entry in draft.entries {
      entry is :operation(:certain(action), _) and action.gives(column)
    }
  }

  require drafts[at].entries.has(:operation(:certain(:column(column, :use)), line))
  claim found[at].steps.has(Step { action: :column(column, :use), script: found[at].name, line })

  prove any action in changes_in(drafts) { action.gives(column) }
  prove is_checked(drafts, column)
}

// Another harm: an own table comes or goes because of a statement that's only listed.
pub proof fn no_guess_touches_an_own_table(
  found: [Script],
  drafts: [Draft],
  at: Size,
  step: Step,
  name: Text,
) {
  require are_resolved(found, drafts), at < drafts.size, is_own(drafts, name)
  require found[at].steps.has(step)
  require rehearsal.makes(step.action, name) or rehearsal.removes(step.action, name)
  claim any entry in drafts[at].entries {
    match entry {
      :operation(:certain(action), line) => step.action == action and step.line == line
      :doubt(:rename_serial(from, to), listing) => step.action == :rename(from, to)
        and step.line == listing.line
        and listing_for(entry, drafts) is none
      else => false
    }
  }
}

// And another: an own table is renamed, and that's taken for a sequence's rename.
pub proof fn no_rename_of_an_own_table_is_left_out(
  found: [Script],
  drafts: [Draft],
  at: Size,
  from: Text,
  to: Text,
  listing: Unrecognized,
) {
  require are_resolved(found, drafts), at < drafts.size, is_own(drafts, from)
  require drafts[at].entries.has(:doubt(:rename_serial(from, to), listing))
  claim is_own(drafts, to)
  claim found[at].steps.has(Step {
    action: :rename(from, to),
    script: found[at].name,
    line: listing.line,
  })
}
