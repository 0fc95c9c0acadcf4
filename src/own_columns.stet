// Works out each table's own columns, which are the only ones that are checked.
import ./rehearsal { Action, Column }

// The set has each column that an action gives to a table name, or to one that's renamed to it.
spec fn has_all_given(columns: Set<Column>, actions: [Action]) -> Bool {
  every action in actions {
    match action {
      :create(table_name, some(names))
        | :create_if_missing(table_name, some(names)) => every name in names {
          columns.has(Column { table_name, name })
        }
      :column(column, :add | :add_if_missing | :declare) => columns.has(column)
      :rename(from, to) => every column in columns {
        column.table_name != from or columns.has(Column { table_name: to, name: column.name })
      }
      else => true
    }
  }
}

// The own columns are the smallest such set.
pub spec fn is_own(actions: [Action], column: Column) -> Bool {
  every columns: Set<Column> { columns.has(column) or not has_all_given(columns, actions) }
}

// The order of the actions doesn't matter.
pub fn find(actions: [Action]) -> Set<Column> {
  claim every column: Column { result.has(column) == is_own(actions, column) }

  var to_add = List<Column>(), new_names = Map<Text, Set<Text>>()
  for action in actions {
    match action {
      :create(table_name, some(names)) | :create_if_missing(table_name, some(names)) =>
        to_add.append(names.map(name => Column { table_name, name }))
      :column(column, :add | :add_if_missing | :declare) => to_add.push(column)
      :rename(from, to) => new_names.get_or_insert(from, Set()).add(to)
      else => {}
    }
  }

  var own = Set<Column>()
  while to_add.pop() is some(column) {
    if own.has(column) { continue }
    if new_names.get(column.table_name) is some(names) {
      to_add.append(names.map(table_name => Column { table_name, name: column.name }))
    }

    own.add(column)
  }

  own
}
