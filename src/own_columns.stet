// Works out each table's own columns, which are the only ones that are checked.
import ./rehearsal { Action, Column }

// The action gives the column to its table, or renames a table that has it in `columns`.
spec fn passes_on(action: Action, columns: Set<Column>, column: Column) -> Bool {
  match action {
    :create(made, some(names)) | :create_if_missing(made, some(names)) =>
      made == column.table_name and names.has(column.name)
    :column(added, :add | :add_if_missing | :declare) => added == column
    :rename(from, to) => to == column.table_name
      and any source in columns { source.table_name == from and source.name == column.name }
    else => false
  }
}

spec fn has_all_given(columns: Set<Column>, actions: [Action]) -> Bool {
  every action in actions {
    every column: Column {
      columns.has(column) or not passes_on(action, columns, column)
    }
  }
}

// The own columns are the smallest set that has all that the actions pass on.
pub spec fn is_own(actions: [Action], column: Column) -> Bool {
  every columns: Set<Column> { columns.has(column) or not has_all_given(columns, actions) }
}

// The order of the actions doesn't matter.
pub fn find(actions: [Action]) -> Set<Column> {
  claim every column: Column { result.has(column) == is_own(actions, column) }

  new_names = renames_in(actions)
  var own = Set<Column>(), to_add = given_outright(actions)
  spec given = to_add
  while not to_add.is_empty() {
    invariant every column in own { is_own(actions, column) }
    invariant every column in to_add { is_own(actions, column) }
    invariant every column in given { own.has(column) or to_add.has(column) }
    invariant every source in own {
      every column: Column {
        if column.name == source.name
            and is_renamed(new_names, source.table_name, column.table_name) {
          own.has(column) or to_add.has(column)
        }
      }
    }

    column = to_add.pop() else panic("there's one")
    if own.has(column) { continue }
    to_add.append(under_new_names(column, new_names))
    own.add(column)
  }

  prove has_all_given(own, actions)
  own
}

fn given_outright(actions: [Action]) -> List<Column> {
  claim every column: Column {
    result.has(column) == any action in actions { action.gives(column) }
  }

  var columns = List<Column>()
  for action in actions {
    match action {
      :create(table_name, some(names)) | :create_if_missing(table_name, some(names)) =>
        columns.append(names.map(name => Column { table_name, name }))
      :column(column, :add | :add_if_missing | :declare) => columns.push(column)
      else => {}
    }
  }

  columns
}

// For each table name, those that it's renamed to.
type Renames = Map<Text, Set<Text>>

spec fn is_renamed(renames: Renames, from: Text, to: Text) -> Bool {
  renames.get(from) is some(names) and names.has(to)
}

fn renames_in(actions: [Action]) -> Renames {
  claim every from: Text {
    every to: Text {
      is_renamed(result, from, to) == actions.has(:rename(from, to))
    }
  }

  var renames = Renames()
  for at, action in actions {
    invariant every from: Text {
      every to: Text {
        is_renamed(renames, from, to) == actions[..at].has(:rename(from, to))
      }
    }

    if action is :rename(from, to) { renames.get_or_insert(from, Set()).add(to) }
  }

  renames
}

fn under_new_names(source: Column, renames: Renames) -> List<Column> {
  claim every column: Column {
    result.has(column)
      == (column.name == source.name and is_renamed(renames, source.table_name, column.table_name))
  }

  names = renames.get(source.table_name) else return []
  names.map(table_name => Column { table_name, name: source.name })
}
