// Plays steps against an empty database, and keeps track of which tables and columns exist.

// A new table's columns are none if they're unknown, as when it's made from a SELECT.
pub type Action =
  | create(Text, columns: List<Text>?)
  | create_if_missing(Text, columns: List<Text>?)
  | use(Text)
  | rename(from: Text, to: Text)
  | drop(Text)
  | drop_if_present(Text)
  | column(Column, ColumnAction)

pub data Column { table_name: Text, name: Text }

// A rename takes two steps: `rename_to` removes the old name, and then `add` gives the new one.
pub type ColumnAction =
  | use
  | add
  | add_if_missing
  | drop
  | drop_if_present
  | rename_to(Text)
  | declare  // It's defined in a table that's made from a SELECT, which changes nothing.

pub fn Action.made(self) -> Str? {
  if self is :create(name, _) | :create_if_missing(name, _) | :rename(_, name) {
    name
  } else {
    none
  }
}

pub fn Action.removed(self) -> Str? {
  if self is :drop(name) | :drop_if_present(name) | :rename(name, _) { name } else { none }
}

// Whether this defines or adds the column, or renames another to it, even if an IF may excuse that.
pub fn Action.gives(self, column: Column) -> Bool {
  match self {
    :create(made, some(names)) | :create_if_missing(made, some(names)) =>
      made == column.table_name and names.has(column.name)
    :column(added, :add | :add_if_missing | :declare) => added == column
    else => false
  }
}

// One thing that a statement does to a table or a column, and where that statement begins.
pub data Step { action: Action, script: Text, line: Int }

pub type Problem = missing(Text) | taken(Text) | missing_column(Column) | taken_column(Column)

// `at` is the position of the step that can't run.
pub data Failure { at: Size, problem: Problem }

// Whether a column is there.
pub type State = no_table | absent | present | unknown

// The rules, in terms of the steps that came earlier. The code keeps a map of tables instead.

pub spec fn makes(action: Action, name: Text) -> Bool {
  match action {
    :create(made, _) | :create_if_missing(made, _) | :rename(_, made) => made == name
    :use(_) | :drop(_) | :drop_if_present(_) | :column(_, _) => false
  }
}

pub spec fn removes(action: Action, name: Text) -> Bool {
  match action {
    :drop(gone) | :drop_if_present(gone) | :rename(gone, _) => gone == name
    :create(_, _) | :create_if_missing(_, _) | :use(_) | :column(_, _) => false
  }
}

// Whether the table exists after the first `count` steps.
pub spec fn exists(steps: [Step], count: Int, name: Text) -> Bool {
  if count <= 0 or count > steps.size { return false }
  action = steps[count - 1].action
  makes(action, name) or (not removes(action, name) and exists(steps, count - 1, name))
}

// The column's state after the first `count` steps.
pub spec fn state_after(steps: [Step], count: Int, column: Column) -> State {
  decreases count
  claim (result != :no_table) == exists(steps, count, column.table_name)

  if count <= 0 or count > steps.size { return :no_table }
  action = steps[count - 1].action
  if action is :rename(from, to) and to == column.table_name {
    moved = state_after(steps, count - 1, Column { table_name: from, name: column.name })
    return if moved == :no_table { :unknown } else { moved }
  }

  if removes(action, column.table_name) { return :no_table }
  match (action, state_after(steps, count - 1, column)) {
    (:create(made, columns), _) | (:create_if_missing(made, columns), :no_table)
      if made == column.table_name => match columns {
        some(names) => if names.has(column.name) { :present } else { :absent }
        none => :unknown
      }
    (:column(changed, :add | :add_if_missing), :absent) if changed == column => :present
    (:column(changed, :drop | :drop_if_present | :rename_to(_)), :present) if changed == column =>
      :absent
    (_, before) => before
  }
}

pub spec fn can_run(steps: [Step], at: Int) -> Bool {
  0 <= at < steps.size and match steps[at].action {
    :create(name, _) => not exists(steps, at, name)
    :use(name) | :drop(name) => exists(steps, at, name)
    :rename(from, to) => exists(steps, at, from) and not exists(steps, at, to)
    :create_if_missing(_, _) | :drop_if_present(_) => true
    :column(column, action) => match state_after(steps, at, column) {
      :no_table => false
      :absent => action is not (:use | :drop | :rename_to(_))
      :present => action is not :add
      :unknown => true
    }
  }
}

pub spec fn works(steps: [Step]) -> Bool {
  every at in 0..steps.size { can_run(steps, at) }
}

// The failure is at the first step that can't run, and names what stops that very step.
pub spec fn is_first_failure(steps: [Step], failure: Failure) -> Bool {
  failure.at < steps.size
    and not can_run(steps, failure.at)
    and (every at in 0..failure.at { can_run(steps, at) })
    and match (failure.problem, steps[failure.at].action) {
      (:missing(name), :use(needed) | :drop(needed) | :rename(needed, _)) =>
        name == needed and not exists(steps, failure.at, name)
      (:taken(name), :create(made, _) | :rename(_, made)) =>
        name == made and exists(steps, failure.at, name)
      (:missing(name), :column(column, _)) =>
        name == column.table_name and not exists(steps, failure.at, name)
      (:missing_column(named), :column(column, _)) =>
        named == column and state_after(steps, failure.at, column) == :absent
      (:taken_column(named), :column(column, _)) =>
        named == column and state_after(steps, failure.at, column) == :present
      else => false
    }
}

// Each table that exists, with its columns if they're known.
type Tables = Map<Text, Set<Text>?>

spec fn state_in(tables: Tables, column: Column) -> State {
  match tables.get(column.table_name) {
    some(some(names)) => if names.has(column.name) { :present } else { :absent }
    some(none) => :unknown
    none => :no_table
  }
}

fn play(edit tables: Tables, action: Action) -> Problem? {
  match action {
    :create(name, _) if tables.has(name) => return :taken(name)
    :create_if_missing(name, _) if tables.has(name) => {}
    :use(name) | :drop(name) | :rename(name, _) if not tables.has(name) => return :missing(name)
    :rename(_, to) if tables.has(to) => return :taken(to)
    :create(name, columns) | :create_if_missing(name, columns) =>
      tables[name] = columns.map(names => Set.of(names))
    :drop(name) | :drop_if_present(name) => _ = tables.swap_remove(name)
    :rename(from, to) => {
      columns = tables.swap_remove(from) else panic("it exists")
      tables[to] = columns
    }
    :use(_) => {}
    :column(column, what) => {
      edit columns = tables.get(column.table_name) else return :missing(column.table_name)
      if edit columns is some(names) { return play_column(edit names, column, what) }
    }
  }

  none
}

fn play_column(edit names: Set<Text>, column: Column, action: ColumnAction) -> Problem? {
  match action {
    :add if names.has(column.name) => return :taken_column(column)
    :use | :drop | :rename_to(_) if not names.has(column.name) => return :missing_column(column)
    :add | :add_if_missing => names.add(column.name)
    :drop | :drop_if_present | :rename_to(_) => _ = names.swap_remove(column.name)
    :use | :declare => {}
  }

  none
}

pub fn first_failure(steps: [Step]) -> Failure? {
  claim (result is none) == works(steps)
  claim if result is some(failure) { is_first_failure(steps, failure) }

  var tables = Tables()
  for at, step in steps {
    invariant every name: Text { tables.has(name) == exists(steps, at, name) }
    invariant every column: Column { state_in(tables, column) == state_after(steps, at, column) }

    if play(edit tables, step.action) is some(problem) { return Failure { at, problem } }
  }

  none
}

// The harm that must never happen: a table is used before anything made it, or after it has gone.
pub proof fn no_use_finds_its_table_missing(steps: [Step], at: Size, name: Text) {
  require works(steps), at < steps.size, steps[at].action == :use(name)
  claim any made in 0..at {
    makes(steps[made].action, name)
      and every later in made + 1..at { not removes(steps[later].action, name) }
  }
}

// The step leaves its table without the column.
spec fn leaves_out(action: Action, column: Column) -> Bool {
  match action {
    :create(made, some(names)) => made == column.table_name and not names.has(column.name)
    :column(gone, :drop | :drop_if_present | :rename_to(_)) => gone == column
    else => false
  }
}

spec fn may_bring_back(action: Action, column: Column) -> Bool {
  (action is :column(added, :add | :add_if_missing) and added == column)
    or makes(action, column.table_name)
}

// The same harm for a column: it's used before it's added, or after it has gone.
pub proof fn no_use_finds_its_column_missing(steps: [Step], since: Size, at: Size, column: Column) {
  require works(steps), since < at < steps.size
  require leaves_out(steps[since].action, column), steps[at].action == :column(column, :use)
  claim state_after(steps, since + 1, column) == :unknown
    or any later in since + 1..at { may_bring_back(steps[later].action, column) }

  if state_after(steps, since + 1, column) != :unknown
      and every later in since + 1..at { not may_bring_back(steps[later].action, column) } {
    missing_column_stays_so(steps, since + 1, at, column)
  }
}

proof fn missing_column_stays_so(steps: [Step], start: Int, end: Int, column: Column) {
  require 0 <= start <= end <= steps.size, state_after(steps, start, column) is :absent | :no_table
  require every at in start..end { not may_bring_back(steps[at].action, column) }
  decreases end - start
  claim state_after(steps, end, column) is :absent | :no_table

  if start < end { missing_column_stays_so(steps, start, end - 1, column) }
}
