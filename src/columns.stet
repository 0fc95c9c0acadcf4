// Finds the columns that a statement defines, changes and uses. It's given a statement once its
// tables have been understood, and passes over whatever it can't read.
part of sql

// The part of a statement that names a table's columns. Each case has the table's name, and then
// the tokens that follow it.
type ColumnPart =
  | definition(Text, [Token])   // CREATE TABLE
  | alterations(Text, [Token])  // ALTER TABLE
  | index(Text, [Token])        // CREATE INDEX
  | insert(Text, [Token])
  | target(Text, [Token])  // An UPDATE or a DELETE of one table. Here the tokens begin at its name.

// Adds what a statement does to columns, after what it does to tables.
fn with_columns(
  take operations: List<Operation>,
  part: ColumnPart,
  checks_foreign_keys: Bool,
) -> List<Operation> {
  match part {
    :definition(name, rest) => {
      define_columns(edit operations, name, rest)
      if checks_foreign_keys { operations.append(referenced_columns(rest)) }
    }
    :alterations(name, rest) => operations.append(columns_of_alter(name, rest, checks_foreign_keys))
    :index(name, rest) => operations.append(column_uses(name, columns_of_index(rest)))
    :insert(name, rest) => operations.append(column_uses(name, columns_of_insert(name, rest)))
    :target(_, rest) if has_subquery(rest) => {}
    :target(name, rest) => operations.append(column_uses(name, columns_of_target(name, rest)))
  }

  operations
}

// Gives a new table its columns, unless it's made from a query. Then they stay unknown.
fn define_columns(edit operations: List<Operation>, table_name: Text, definition: [Token]) {
  names = defined_columns(definition)
  if is_from_query(definition) {
    operations.append(names.map(name => on(table_name, name, :declare)))
    return
  }

  for edit operation in operations {
    if edit operation is :certain(:create(_, columns) | :create_if_missing(_, columns)) {
      columns = names
      return  // A later one creates sqlite_sequence.
    }
  }
}

fn has_subquery(rest: [Token]) -> Bool {
  for at in 1..rest.size {
    if rest[at - 1..] is [:symbol('('), :word("select" | "values"), ..] { return true }
  }

  false
}

fn on(table_name: Text, name: Text, action: ColumnAction) -> Operation {
  :certain(:column(Column { table_name, name }, action))
}

fn column_uses(table_name: Text, names: [Text]) -> List<Operation> {
  names.map(name => on(table_name, name, :use))
}

// Takes what follows the table's name in a CREATE TABLE.
fn defined_columns(definition: [Token]) -> List<Text> {
  if definition is [:word("as"), ..] | [_, :word("select"), ..] { return [] }
  items_of(definition[1..]).filter_map(item => column_defined_by(item))
}

// Takes what follows the table's name in an ALTER TABLE. Its keys, and an AFTER, may name columns
// that it adds later on, so they're checked last.
fn columns_of_alter(table_name: Text, rest: [Token], checks_foreign_keys: Bool) -> List<Operation> {
  alterations = alterations_in(rest)
  changes = alterations
    .flat_map(alteration => changes_in(alteration) else [])
    .map(((name, action)) => on(table_name, name, action))
  changes + alterations.flat_map(alteration => {
    var used = column_uses(table_name, columns_of_added_key(alteration))
    if checks_foreign_keys { used.append(referenced_columns(alteration.rest)) }
    if column_placed_after(alteration) is some(name) { used.push(on(table_name, name, :use)) }
    used
  })
}

// The c of MySQL's ADD b int AFTER c. The column that's defined may be called "after" too.
fn column_placed_after(alteration: Alteration) -> Text? {
  Alteration { verb, says_column, rest, .. } = alteration
  definition = match (verb, rest) {
    ("add", [_, ..]) if says_column or column_defined_by(rest) is not none => rest[1..]
    ("modify", [_, ..]) => rest[1..]
    ("change", [_, _, ..]) => rest[2..]
    else => return none
  }

  at = try find_keyword(definition, it => it is [:word("after"), ..])
  column_at(definition[at + 1..])
}

fn columns_of_added_key(alteration: Alteration) -> List<Text> {
  if alteration.verb != "add" or alteration.says_column { return [] }
  key = match alteration.rest {
    [:word("constraint"), :word("primary" | "foreign" | "unique"), ..] => alteration.rest[1..]
    [:word("constraint"), _, ..] => alteration.rest[2..]
    else => alteration.rest
  }

  if is_key(key) and key.find(:symbol('(')) is some(open) {
    columns_of_key(key[open + 1..])
  } else {
    []
  }
}

fn referenced_columns(definition: [Token]) -> List<Operation> {
  var input = Cursor { tokens: definition }, operations = List<Operation>()
  while input.peek() is not none {
    if not input.eat("references") {
      input.at += 1
      continue
    }

    parent = input.table_name(allows_single_quotes: true) catch _ { continue }
    if input.eat_symbol('(') {
      operations.append(column_uses(parent.key, columns_of_key(input.rest())))
    }
  }

  operations
}

// Takes what follows the table's name in an INSERT.
fn columns_of_insert(table_name: Text, rest: [Token]) -> List<Text> {
  var input = Cursor { tokens: rest }
  if input.eat("as") { input.at += 1 }
  if input.eat("with") { _ = input.skip_parentheses() }
  if input.eat("set") {
    return set_targets(input.rest()).filter_map(target => match target {
      [.., :symbol('.'), _] => column_at(target[target.size - 1..])
      else => column_at(target)
    })
  }

  if not input.eat_symbol('(') or input.peek() is some(:word("select" | "values")) { return [] }

  items_of(input.rest()).filter_map(item => match item {
    // MySQL may put the table before a column, and Postgres a field after it.
    [_, :symbol('.'), _] if column_at(item) is some(it) and is_name_of(table_name, it) =>
      column_at(item[2..])
    else => column_at(item)
  })
}

// The parts of an INSERT that name its table and its columns. It's empty for any other statement,
// and for an INSERT that names no columns.
pub fn insert_outline(statement: [Token]) -> List<[Token]> {
  if statement is not [:word("insert" | "replace"), ..] { return [] }
  at = find_keyword(statement, rest => rest is [:word("values" | "set"), ..]) else return []
  if statement[at] is :word("set") { return [statement[..=at]] + set_targets(statement[at + 1..]) }
  if statement[at - 1] is :symbol(')') { [statement[..at]] } else { [] }
}

// Takes what follows the SET of MySQL's INSERT … SET, and gives what's to the left of each =.
fn set_targets(rest: [Token]) -> List<[Token]> {
  end = find_keyword(rest, it => it is [:word("on" | "returning"), ..]) else rest.size
  items_of(rest[..end]).filter_map(item => {
    item[..try item.find_where(token => token is :symbol('=' | ':'))]
  })
}

fn changes_in(alteration: Alteration) -> List<(Text, ColumnAction)>? {
  Alteration { verb, says_column, is_excused, rest } = alteration
  name = try column_at(rest)
  match verb {
    "add" if says_column or column_defined_by(rest) is not none => [
      (name, if is_excused { :add_if_missing } else { :add }),
    ]
    "drop" if says_column or is_lone_name(rest) => [
      (name, if is_excused { :drop_if_present } else { :drop }),
    ]
    _ if is_excused => none
    "rename" if rest is [_, :word("to"), ..] => renaming(name, try column_at(rest[2..]))
    "change" if column_at(rest[1..]) is some(to) => if to == name {
      [(name, :use)]
    } else {
      renaming(name, to)
    }
    "alter" | "modify" if says_column or not alters_a_constraint(rest) => [(name, :use)]
    else => none
  }
}

fn renaming(from: Text, to: Text) -> List<(Text, ColumnAction)> {
  // A column that's renamed to its own name is in its own way, as a table is.
  [(from, if from == to { :use } else { :rename_to(to) }), (to, :add)]
}

fn alters_a_constraint(rest: [Token]) -> Bool {
  rest is [:word("constraint" | "check"), ..]
    | [:word("index"), _, :word("visible" | "invisible" | "ignored" | "not")]
}
