// Finds out why the table or the column that stopped a rehearsal was there, or wasn't.
import ./rehearsal { Column, Failure, Step }

pub type Cause =
  | made(Step)
  | dropped(Step)
  | renamed(Step, to: Text)
  | made_later(Step)
  | never_made

// Takes the first failure in these steps.
pub fn find(steps: [Step], failure: Failure) -> Cause {
  earlier = steps[..failure.at]
  presence = match failure.problem {
    :taken(name) | :missing(name) => table_presence(name, earlier)
    :taken_column(column) | :missing_column(column) => column_presence(column, earlier)
  }

  if presence.since is some(at) { return change_made_by(earlier[at], presence.is_there) }

  later = steps[failure.at + 1..]
  maker = match failure.problem {
    :missing(name) => later.first_where(step => step.action.made() == name)
    :missing_column(column) =>
      later_statements(later).first_where(step => step.action.gives(column))
    :taken(_) | :taken_column(_) => panic("a step made it")
  }

  if maker is some(step) { :made_later(step) } else { :never_made }
}

// Takes a step at which a table or a column came or went.
fn change_made_by(step: Step, is_there: Bool) -> Cause {
  match step.action {
    _ if is_there => :made(step)
    :rename(_, to) | :column(_, :rename_to(to)) => :renamed(step, to)
    else => :dropped(step)
  }
}

// A statement's steps for tables come first, so the next of those begins a later statement.
fn later_statements(later: [Step]) -> [Step] {
  later[(later.find_where(step => step.action is not :column(_, _)) else later.size)..]
}

// Whether a table or a column is there, and the position of the step that last changed that.
data Presence { is_there: Bool = false, since: Size? = none }

// A step that an IF excused changes nothing, so it's never the cause.
fn Presence.record(edit self, is_there: Bool, at: Size) {
  if @is_there != is_there { self = Presence { is_there, since: at } }
}

fn table_presence(name: Text, steps: [Step]) -> Presence {
  claim result.is_there == rehearsal.exists(steps, steps.size, name)

  // A table that exists wasn't there before that step, and it has been ever since.
  claim if rehearsal.exists(steps, steps.size, name) {
    result.since is some(at)
      and at < steps.size
      and not rehearsal.exists(steps, at, name)
      and every count in at + 1..=steps.size { rehearsal.exists(steps, count, name) }
  }

  var presence = Presence {}
  for at, step in steps {
    invariant presence.is_there == rehearsal.exists(steps, at, name)
    invariant if presence.is_there {
      presence.since is some(since)
        and since < at
        and not rehearsal.exists(steps, since, name)
        and every count in since + 1..=at { rehearsal.exists(steps, count, name) }
    }

    if step.action.made() == name {
      presence.record(true, at)
    } else if step.action.removed() == name {
      presence.record(false, at)
    }
  }

  presence
}

// This follows the very table that has the name in the end, under any of its earlier names.
fn column_presence(column: Column, steps: [Step]) -> Presence {
  // For each table that exists, the presence of a column of this name.
  var tables = Map<Text, Presence>()
  for at, step in steps {
    match step.action {
      :create(name, columns) | :create_if_missing(name, columns) if not tables.has(name) => {
        tables[name] = Presence {}
        tables[name].record(columns is some(names) and names.has(column.name), at)
      }
      :rename(from, to) => {
        moved = tables.swap_remove(from) else panic("the earlier steps work")
        tables[to] = moved
      }
      :drop(name) | :drop_if_present(name) => _ = tables.swap_remove(name)
      :column(_, :use | :declare) => {}
      :column(changed, action) if changed.name == column.name =>
        tables[changed.table_name].record(action is :add | :add_if_missing, at)
      else => {}
    }
  }

  tables[column.table_name]
}
