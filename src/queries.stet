// Finds the tables in the rest of a statement: those after FROM, JOIN, USING and REFERENCES, at any
// depth of parentheses.
part of sql

// What's being read at one depth of parentheses.
type Clause =
  | other       // Here FROM names no table, as in EXTRACT(year FROM born).
  | search      // The inside of POSITION('@' IN email) or AGAINST('x' IN BOOLEAN MODE).
  | alteration  // The changes in an ALTER TABLE.
  | query       // A query, outside its list of tables.
  | table_expected
  | tables  // A list of tables, where a comma brings another.

data Mention { name: Name, is_foreign_key: Bool = false }

fn Parser.tables_in_rest(edit self, start: Clause) -> List<Name> {
  @mentions_in_rest(start).map(mention => mention.name)
}

fn Parser.mentions_in_rest(edit self, start: Clause) -> List<Mention> {
  var mentions = List<Mention>(), clause = start, outer = List<Clause>()
  while @input.peek() is not none {
    if @input.eat_symbol('(') or (clause is not :table_expected and @input.eat_symbol('[')) {
      outer.push(if clause is :table_expected { :tables } else { clause })
      if clause is not :table_expected
          or @input.peek() is some(:word("select" | "values" | "with")) {
        clause = if @input.peek(-2) is some(:word("position" | "against")) {
          :search
        } else {
          :other
        }
      }
    } else if clause is :table_expected {
      if @input.eat("lateral") { continue }
      if @input.eat("rows from") or @input.is_at_row_limit() { fail NotUnderstood {} }
      name = @table_name()
      is_function = @input.peek() is some(:symbol('('))
        and not (@input.peek(1) is some(:word(word)) and table_hints.has(word))
      if not is_function { mentions.push(Mention { name }) }
      clause = :tables
    } else if @input.eat_symbol(')') or @input.eat_symbol(']') {
      clause = outer.pop() else fail NotUnderstood {}
    } else if @input.eat("references") {
      name = @table_name()
      if @checks_foreign_keys { mentions.push(Mention { name, is_foreign_key: true }) }
    } else if @input.eat("partition by") {
      continue
    } else if outer.is_empty() and @input.is_at_related_table() {
      fail NotUnderstood {}
    } else if outer.is_empty()
        and missing_semicolons.begins_statement(@input.earlier(), @input.rest()) {
      fail NotUnderstood {}
    } else if clause is :tables and @input.is_at_alias_of_target(mentions, outer) {
      fail NotUnderstood {}
    } else {
      clause = @input.step(clause)
    }
  }

  if clause is :table_expected or not outer.is_empty() { fail NotUnderstood {} }
  mentions
}

// SQL Server takes these in parentheses after a table, even without WITH.
const table_hints: List<Text> = [
  "holdlock", "noexpand", "nolock", "nowait", "paglock", "readcommitted", "readpast",
  "readuncommitted", "repeatableread", "rowlock", "serializable", "tablock", "tablockx", "updlock",
  "xlock",
]

// As in SQL Server's UPDATE TOP (10) orders.
fn Cursor.is_at_row_limit(self) -> Bool { @rest() is [:word("top"), :symbol('('), ..] }

// In UPDATE u SET … FROM users u, the first u is an alias to SQL Server, but a table to SQLite.
fn Cursor.is_at_alias_of_target(self, mentions: [Mention], outer: [Clause]) -> Bool {
  if @tokens[0] is not :word("update" | "delete") { return false }
  if outer.any(clause => clause is not :tables) { return false }  // It's a subquery's own alias.
  some(:word(alias) | :quoted(alias)) = @peek() else return false
  if tokens.expects_name(@earlier()) or @peek(1) is some(:symbol('.')) { return false }

  // The latest mention is the table that gets the alias, which may be its own name.
  mentions.find_where(mention => mention.name.key == alias) is some(at) and at < mentions.size - 1
}

// Consumes a token or a phrase that names no table, and returns the clause that follows.
fn Cursor.step(edit self, clause: Clause) -> Clause {
  if @eat_any(["do update", "on duplicate key update", "for update"]) { return :query }
  if @eat_any(harmless_phrases) { return clause }
  if @eat_symbol('.') {
    // Any word may be a column's name here.
    if @peek() is some(:word(_)) { @at += 1 }
    return clause
  }

  if missing_semicolons.breaks_statement(@tokens[@at], is_in_alteration: clause is :alteration) {
    fail NotUnderstood {}
  }

  if @may_hide_a_table(clause) { fail NotUnderstood {} }

  @at += 1
  match (@tokens[@at - 1], clause) {
    (:word("select"), _) => :query
    (:word("from"), :query | :tables) => :table_expected
    (:word("join" | "straight_join") | :symbol(','), :tables) => :table_expected
    (:word("using"), :tables) if not @is_at_join_columns() => :table_expected
    (:word("where" | "group" | "having" | "order" | "limit"), :tables) => :query
    // In SQLite, "window" may also be a table's alias.
    (:word("window"), :tables) if @peek(1) is some(:word("as")) => :query
    (:word("for"), :tables) if @peek() is some(:word("share" | "key" | "xml" | "json")) => :query
    (:word("output"), :tables) if @peek() is some(:word("inserted" | "deleted")) => :query
    (:word("set" | "returning" | "union" | "intersect" | "except"), :tables) => :query
    else => clause
  }
}

// Tells the USING (id) of a join from the USING of a DELETE, which lists tables.
fn Cursor.is_at_join_columns(self) -> Bool {
  @peek() is some(:symbol('(')) and @earlier().has(:word("join"))
}

// These contain a word that would otherwise begin a list of tables or another statement.
const harmless_phrases: List<Text> = [
  "is distinct from",
  "is not distinct from",
  "on update",
  "on delete",
  "with time zone",
  "with ordinality",
  "start with",
]

// Outside parentheses, these lead to another table. Inside, they may be the names of columns.
fn Cursor.is_at_related_table(self) -> Bool {
  @peek() is some(:word("inherit" | "inherits" | "partition"))
}

// Whether the next token may name a table in a way that isn't read here.
fn Cursor.may_hide_a_table(self, clause: Clause) -> Bool {
  some(:word(word)) = @peek() else return false
  next = @peek(1)
  match word {
    "table" | "into" => true
    "rename" => not (next is some(:word("column" | "constraint" | "index" | "key"))
      or @peek(2) is some(:word("to")))
    "set" => next is some(:word("schema"))
    "with" => next is not some(:symbol('('))
    "like" => @peek(-1) is some(:symbol('(' | ','))
    "in" => next is some(:word(_) | :quoted(_) | :string(_)) and @may_be_in_a_table(clause)
    "from" => clause is :other | :search and @peek(-1) is some(:symbol('('))
    // More tables may follow MySQL's hint.
    "for" => next is some(:word("order" | "group" | "join"))
    "system_time" => next is some(:word("from"))
    "join" => clause is not :tables
    else => false
  }
}

// SQLite takes `x IN orders` for `x IN (SELECT * FROM orders)` in any expression, except in a
// definition. There IN may name a tablespace.
fn Cursor.may_be_in_a_table(self, clause: Clause) -> Bool {
  is_definition = @tokens[0] is :word("create" | "alter")
    and not @earlier().any(token => token is :word("select" | "values"))
  clause is not :search and not is_definition
}
