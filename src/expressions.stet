// Finds the columns that expressions mention. A word is only one where a value has to come, so most
// keywords, types and aliases are told by their place, and a column may have the name of any of
// those.
part of sql

// In users.email, the qualifier is users.
data Reference { qualifier: Text?, name: Text }

// Takes what follows UPDATE or DELETE FROM, in a statement that names no other table.
fn columns_of_target(table_name: Text, rest: [Token]) -> List<Text> {
  var input = Cursor { tokens: rest }, references = List<Reference>()
  var aliases: List<Text> = ["inserted", "deleted", "old", "new"], from_functions = List<Text>()
  while input.peek() is not none {
    sources = input.skip_sources()
    aliases.append(aliases_of(table_name, sources))
    if sources.find(:symbol(')')) is some(end) {
      from_functions.append(sources[end..].filter_map(token => name_in(token)))
    }

    is_join = input.eat("on")
    references.append(input.references(is_at_value: is_join))
  }

  references
    .filter(it => match it.qualifier {
      some(qualifier) => is_name_of(table_name, qualifier) or aliases.has(qualifier)
      none => not from_functions.has(it.name)
    })
    .map(it => it.name)
}

fn is_name_of(table_name: Text, word: Text) -> Bool {
  table_name == word or table_name.ends_with(".{word}")
}

fn aliases_of(table_name: Text, sources: [Token]) -> List<Text> {
  names = sources.filter(token => token != :word("as")).map(token => name_in(token))
  var aliases = List<Text>()
  for at in 1..names.size {
    if names[at - 1] is some(name) and is_name_of(table_name, name) and names[at] is some(alias) {
      aliases.push(alias)
    }
  }

  aliases
}

// Consumes a list of tables, with their aliases and hints, and returns it.
fn Cursor.skip_sources(edit self) -> [Token] {
  start = @at
  while @peek() is some(token) {
    is_name = @at == start or @peek(-1) is some(:symbol('.'))
    if token is :word(word) and words_before_clauses.has(word) and not is_name { break }
    if not @skip_parentheses() { @at += 1 }
  }

  @tokens[start..@at]
}

// Takes what follows the table's name in a CREATE INDEX.
fn columns_of_index(rest: [Token]) -> List<Text> {
  open = rest.find(:symbol('(')) else return []
  var input = Cursor { tokens: rest, at: open }
  _ = input.skip_parentheses()
  items_of(rest[open + 1..]).flat_map(item => columns_indexed_by(item))
    + input.references(is_at_value: false).map(it => it.name)
}

// Takes what follows the parenthesis that opens a key's list, in a CREATE TABLE or an ALTER TABLE.
fn columns_of_key(list: [Token]) -> List<Text> {
  items_of(list).flat_map(item => match item {
    [first, ..] if tokens.name_in_string(first) is some(name) => [name]
    else => columns_indexed_by(item)
  })
}

fn columns_indexed_by(item: [Token]) -> List<Text> {
  if begins_with_placeholder(item) { return [] }

  // MySQL's email(10) indexes the start of a column, and calls no function.
  has_length = item is [_, :symbol('('), :word(length), :symbol(')'), ..] and is_number(length)
  part = if has_length { item[..1] } else { item }
  var input = Cursor { tokens: part }
  input.references(is_at_value: true).map(it => it.name)
}

// Reads as far as the next list of tables.
fn Cursor.references(edit self, is_at_value: Bool) -> List<Reference> {
  var found = List<Reference>(), open = List<Size>(), expects_value = is_at_value
  while @peek() is some(token) {
    if token is :symbol('(' | '[') {
      open.push(@at)
      @at += 1
      expects_value = true
    } else if @eat_symbol(')') or @eat_symbol(']') {
      _ = open.pop()
      expects_value = false
    } else if not expects_value {
      if open.is_empty() and token is :word("from" | "using" | "join") { break }
      expects_value = @skip_operator(open.last())
    } else if not @skip_prefix(open.last()) {
      if @value(open.last()) is some(reference) { found.push(reference) }
      expects_value = false
    }
  }

  found
}

const words_before_clauses: List<Text> = [
  "set", "where", "on", "order", "limit", "returning", "output",
]

const operators: List<Text> = [
  "and", "or", "xor", "when", "then", "else", "between", "like", "ilike", "glob", "regexp", "rlike",
  "match", "escape", "div", "mod", "from", "for", "placing", "by",
]

const other_words_after_values: List<Text> = [
  "is", "in", "not", "as", "at", "asc", "desc", "nulls", "end", "collate", "similar", "isnull",
  "notnull",
]

// Consumes something that follows a value, and returns whether another value has to come next. Here
// and below, `open` is the position of the innermost parenthesis that's open.
fn Cursor.skip_operator(edit self, open: Size?) -> Bool {
  if @rest() is [:symbol(':'), :symbol(':'), ..] {
    @at += 2
    @skip_type()
    return false
  }

  @at += 1
  match @tokens[@at - 1] {
    :symbol('.') => return false
    :symbol(symbol) => {
      if symbol == '@' { _ = @eat_symbol('@') }  // Here @@ is an operator, and begins no variable.
      return true
    }
    :word("as") => @skip_type()
    :word("with" | "option") => _ = @skip_parentheses()
    :word("algorithm" | "lock") => _ = @eat_symbol('=')
    :word("is") => {
      _ = @eat("not")
      return not @eat_any(["unknown", "json", "document"])
    }
    :word("in") => return @function_at(open) == "position"
    :word("value") => return open is not none  // As in JSON_OBJECT('a' VALUE b).
    :word("similar") => return @eat("to")
    :word("at") => return @eat("time zone")
    :word("order" | "on") => {}
    :word(word) => return operators.has(word) or (open is none and words_before_clauses.has(word))
    else => {}
  }

  false
}

// Consumes a word or a sign that comes before a value, if one is next.
fn Cursor.skip_prefix(edit self, open: Size?) -> Bool {
  is_prefix = match @peek() {
    some(:symbol(symbol)) => symbol is not ('@' | ':' | '?' | '*')
    some(:word("not" | "case" | "when" | "distinct" | "from" | "symmetric" | "array")) => true
    some(:word("both" | "leading" | "trailing")) => @function_at(open) == "trim"
    some(:word("interval" | "binary")) if @peek(1) is some(:word("end")) =>
      not @earlier().has(:word("case"))
    some(:word("interval" | "binary")) => starts_with_value(@tokens[@at + 1..])
    else => false
  }

  if is_prefix { @at += 1 }
  is_prefix
}

// Tells the rest of INTERVAL -1 DAY from that of interval - 1.
fn starts_with_value(rest: [Token]) -> Bool {
  match if rest is [:symbol('-'), :word(_), ..] { rest[2..] } else { rest } {
    [:word(word), ..] => not (operators.has(word)
      or words_before_clauses.has(word)
      or other_words_after_values.has(word))
    [:quoted(_) | :symbol('@'), ..] => true
    else => false
  }
}

const constants: List<Text> = [
  "null", "true", "false", "default", "current_date", "current_time", "current_timestamp",
  "current_user", "localtime", "localtimestamp", "session_user", "system_user",
]

// Consumes a value, or a function's name, and returns it if it's a column.
fn Cursor.value(edit self, open: Size?) -> Reference? {
  if open is none and @skip_placeholder_target() { return none }
  if @is_at_keyword_argument(open) {
    @skip_type()
    return none
  }

  is_keyword = match @rest() {
    [:word(_), :string(_), ..] => true  // As in DATE '2020-01-01'.
    [:word(_), :word("with" | "without" | "precision"), :word("time") | :string(_), ..] => true
    [:word("current"), :word("of"), ..] => true
    [_, :symbol('='), :symbol('>'), ..] => true  // An argument's name.
    [:word(word), ..] => constants.has(word)
    else => false
  }

  is_variable = @eat_symbol('@') or @eat_symbol(':')
  _ = @eat_symbol('@')
  if is_variable or is_keyword or @eat("next value for") {
    if @peek() is some(:word(_)) { @at += 1 }
    return none
  }

  var qualifier: Text? = none
  while @peek(1) is some(:symbol('.')) and @peek(2) is not none {
    qualifier = name_in(@tokens[@at])
    @at += 2
  }

  @at += 1
  if @peek() is some(:symbol('(')) { return none }
  Reference { qualifier, name: try name_in(@tokens[@at - 1]) }
}

// Some functions take a unit of time or a type where others take a value.
fn Cursor.is_at_keyword_argument(self, open: Size?) -> Bool {
  start = (open else return false) + 1
  match @function_at(open) {
    "extract" | "dateadd" | "datepart" | "datename" | "datetrunc" | "datediff_big" | "timestampadd"
      | "timestampdiff" | "try_convert" | "get_format" => @at == start
    // MySQL's has two arguments, and no unit.
    "datediff" => @at == start and items_of(@tokens[start..]).size == 3
    // SQL Server's takes the type first, and MySQL's last.
    "convert" if name_in(@tokens[start]) is some(first) and definitions.convert_types.has(first) =>
      @at == start
    "convert" => @peek(-1) is some(:symbol(','))
    else => false
  }
}

fn Cursor.function_at(self, open: Size?) -> Str {
  if open is some(at) and @tokens.get(at - 1) is some(:word(name)) { name } else { "" }
}

// Consumes a name such as public.geometry(point, 4326).
fn Cursor.skip_type(edit self) {
  while @peek() is some(:word(_) | :quoted(_)) {
    @at += 1
    if not @eat_symbol('.') { break }
  }

  _ = @skip_parentheses()
}
