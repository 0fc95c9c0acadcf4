// Works out what a statement does to tables and columns. One that isn't fully understood is
// unrecognized, since a guess could hide a table that it uses.
import ./definitions { column_at, column_defined_by, is_from_query, is_key }
import ./missing_semicolons
import ./rehearsal { Action, Column, ColumnAction }
import ./statements { Statement }
import ./token_lists { after_parentheses, find_keyword, items_of }
import ./tokens { Token, begins_with_placeholder, is_number, name_in }

part alterations, columns, cursor, expressions, placeholders, queries, table_names

pub type NotUnderstood {}

// What a statement does, as far as the statement alone can say.
pub type Meaning = operations(List<Operation>) | doubt(Doubt)

pub type Operation =
  | certain(Action)
  | use_built_in(Text)  // The project may have a table of its own with this name.

// An ALTER TABLE that may not be about a table. The other scripts settle whether it's rehearsed or
// listed.
pub type Doubt =
  | change_owner(Text)  // Postgres alters a sequence's or a view's owner as if it were a table.
  | rename_serial(from: Text, to: Text)  // It does the same to rename a serial column's sequence.

// What an unrecognized statement seems to do to a name, such as a view's.
pub type Guess = create(Text) | drop(Text)

// Reads a whole statement.
type Parser {
  input: Cursor,
  checks_foreign_keys: Bool,
  allows_single_quotes: Bool,  // Whether every table's name may be in those.
}

// What a statement does to tables, and the part of it that would have to be read for columns.
type Parsed =
  | tables(List<Operation>)
  | tables_and_columns(List<Operation>, ColumnPart)
  | doubt(Doubt)

// What it does to tables comes first, and then what it does to columns.
pub fn meaning_of(statement: Statement, checks_foreign_keys: Bool, reads_columns: Bool) -> Meaning {
  match take parse(statement, checks_foreign_keys) {
    :tables_and_columns(operations, part) if reads_columns =>
      :operations(with_columns(operations, part, checks_foreign_keys))
    :tables_and_columns(operations, _) | :tables(operations) => :operations(operations)
    :doubt(doubt) => :doubt(doubt)
  }
}

fn parse(statement: Statement, checks_foreign_keys: Bool) -> Parsed {
  // Whatever the statement above a block is, it mustn't pass for the whole of this one.
  if statement.has_block or statement.tokens.has(:unclear) { fail NotUnderstood {} }

  var parser = Parser {
    input: Cursor { tokens: statement.tokens },
    checks_foreign_keys,
    allows_single_quotes: statement.tokens
      is [:word("create" | "alter" | "drop"), :word("table" | "unlogged"), ..],
  }

  parsed = parser.statement()
  if parser.input.peek() is not none { fail NotUnderstood {} }
  parsed
}

// Goes by the first words of an unrecognized statement, whatever follows its names.
pub fn guesses_for(statement: [Token]) -> List<Guess> {
  var input = Cursor { tokens: statement }, guesses = List<Guess>()
  creates = input.eat("create")
  if not (creates or input.eat("drop")) { return guesses }
  while input.eat_any(kind_modifiers) {}
  allows_single_quotes = input.peek() is some(:word("table"))
  if not input.eat_any(["table", "view", "sequence"]) { return guesses }

  _ = input.eat(if creates { "if not exists" } else { "if exists" })
  loop {
    name = input.table_name(allows_single_quotes) catch _ { return guesses }
    guesses.push(if creates { :create(name.key) } else { :drop(name.key) })
    if creates or not input.eat_symbol(',') { return guesses }
  }
}

const kind_modifiers: List<Text> = [
  "or replace", "temp", "temporary", "unlogged", "materialized", "virtual",
]

fn Parser.statement(edit self) -> Parsed {
  if @input.eat_any(["create table", "create unlogged table"]) { return @create_table() }
  if @input.eat_any(["create index", "create unique index"]) { return @create_index() }
  if @input.eat("alter table") { return @alter_table() }
  if @input.eat("rename table") { return :tables(@rename_tables()) }
  if @input.eat("drop table") { return :tables(@drop_tables()) }
  if @input.eat_any(["truncate table", "truncate"]) { return :tables(uses(@table_list())) }
  if @input.eat_any(insert_openings) { return @insert() }
  if @input.eat_any(["update", "delete from"]) { return @update_or_delete() }
  if @input.eat("select") { return :tables(uses(@tables_in_rest(:query))) }
  if @input.eat_any(["begin", "start transaction", "commit"]) {
    _ = @input.eat_any(["transaction", "work"])
    return :tables([])
  }

  fail NotUnderstood {}
}

const insert_openings: List<Text> = [
  "insert into",
  "insert ignore into",
  "insert or ignore into",
  "insert or replace into",
  "replace into",
]

fn uses(names: [Name]) -> List<Operation> {
  // Even a built-in name is passed on, since the project may have a table of its own by that name.
  claim result.size == names.size
  claim every at, name in names {
    result[at] is :certain(:use(key)) | :use_built_in(key) and key == name.key
  }

  names.map(name => if name.is_built_in {
    :use_built_in(name.key)
  } else {
    :certain(:use(name.key))
  })
}

fn Parser.create_table(edit self) -> Parsed {
  is_conditional = @input.eat("if not exists")
  name = @table_name().key
  if @input.peek() is not some(:symbol('(') | :word("as")) { fail NotUnderstood {} }

  definition = @input.rest()
  if lists_a_placeholder(definition) { fail NotUnderstood {} }

  // A foreign key may refer to the new table itself, but a query can't read it yet.
  mentions = @mentions_in_rest(:other).filter(it => not (it.is_foreign_key and it.name.key == name))
  sources = mentions.filter(it => not it.is_foreign_key).map(it => it.name.key)
  if missing_semicolons.is_followed_by_select(name, definition, sources) { fail NotUnderstood {} }

  var operations = uses(mentions.map(it => it.name))
  operations.push(
    :certain(if is_conditional { :create_if_missing(name, none) } else { :create(name, none) })
  )
  if definitions.has_autoincrement(definition) {
    operations.push(:certain(:create_if_missing("sqlite_sequence", none)))
  }

  :tables_and_columns(operations, :definition(name, definition))
}

fn Parser.create_index(edit self) -> Parsed {
  _ = @input.eat("concurrently")
  _ = @input.eat("if not exists")
  if not @input.eat("on") {
    _ = @name_parts()
    if not @input.eat("on") { fail NotUnderstood {} }
  }

  name = @table_name()
  rest = @input.rest()
  operations = uses([name] + @tables_in_rest(:other))
  :tables_and_columns(operations, :index(name.key, rest))
}

fn Parser.insert(edit self) -> Parsed {
  name = @input.table_name(allows_single_quotes: true)
  rest = @input.rest()
  operations = uses([name] + @tables_in_rest(:other))
  :tables_and_columns(operations, :insert(name.key, rest))
}

fn Parser.update_or_delete(edit self) -> Parsed {
  rest = @input.rest()
  names = @tables_in_rest(:table_expected)
  if names is [target, ..] and names.all(name => name.key == target.key) {
    return :tables_and_columns(uses(names), :target(target.key, rest))
  }

  :tables(uses(names))
}

fn Parser.alter_table(edit self) -> Parsed {
  parts = @name_parts()
  name = name_of(parts)
  if @input.rest() is [:word("owner"), :word("to"), :word(_) | :quoted(_)] {
    @input.at = @input.tokens.size
    return :doubt(:change_owner(name.key))
  }

  if not @input.eat_any(["rename to", "rename as"]) {
    alterations = @input.rest()
    if alters_a_placeholder(alterations) { fail NotUnderstood {} }
    operations = uses([name] + @tables_in_rest(:alteration))
    return :tables_and_columns(operations, :alterations(name.key, alterations))
  }

  // The table stays in its schema, unless the new name has one.
  target = @name_parts()
  schema = if target.size == 1 { parts[..parts.size - 1] } else { parts[..0] }
  (from, to) = (name.key, table_key(schema + target))
  if is_like_serial(from) and is_like_serial(to) { return :doubt(:rename_serial(from, to)) }
  :tables([:certain(:rename(from, to))])
}

// Whether a name is like those that Postgres gives the sequences of serial columns. A part with a
// dot in it keeps its quotes.
pub fn is_like_serial(key: Str) -> Bool { key.trim_suffix("\"").ends_with("_id_seq") }

fn Parser.rename_tables(edit self) -> List<Operation> {
  var operations = List<Operation>()
  loop {
    from = @table_name()
    if not @input.eat("to") { fail NotUnderstood {} }
    operations.push(:certain(:rename(from.key, @table_name().key)))
    if not @input.eat_symbol(',') { return operations }
  }
}

fn Parser.drop_tables(edit self) -> List<Operation> {
  is_conditional = @input.eat("if exists")
  @table_list().map(name => {
    :certain(if is_conditional { :drop_if_present(name.key) } else { :drop(name.key) })
  })
}

fn Parser.table_list(edit self) -> List<Name> {
  var names: List<Name> = [@table_name()]
  while @input.eat_symbol(',') { names.push(@table_name()) }
  _ = @input.eat("restart identity")
  _ = @input.eat_any(["cascade", "restrict"])
  names
}

fn Parser.table_name(edit self) -> Name { name_of(@name_parts()) }

fn Parser.name_parts(edit self) -> List<Text> { @input.name_parts(@allows_single_quotes) }
