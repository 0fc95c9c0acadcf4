// Tells apart what can be in a table's definition: columns, types, keys and a query. That helps to
// settle which statements are listed, as well as which columns they have.
import ./tokens { Token, begins_with_placeholder, name_in }

// Takes what follows the table's name in a CREATE TABLE, as does `has_autoincrement`.
pub fn is_from_query(definition: [Token]) -> Bool {
  definition is [:word("as"), ..]
    or definition.has(:word("select"))
    or (definition.find(:word("values")) is some(at) and definition[at - 1] == :word("as"))
}

// Outside SQLite, a column or a table may be called "autoincrement". The keyword comes later in a
// column's definition, and a query has none of those.
pub fn has_autoincrement(definition: [Token]) -> Bool {
  if definition.first() is some(:word("as")) { return false }
  for at in 1..definition.size {
    is_name = definition[at - 1] is :symbol('(' | ',' | '.') | :word("references")
    if definition[at] is :word("autoincrement") and not is_name { return true }
  }

  false
}

// Reads the first token, in a place where only a name can come.
pub fn column_at(rest: [Token]) -> Text? {
  if begins_with_placeholder(rest) { return none }
  first = try rest.first()
  name_in(first) else tokens.name_in_string(first)
}

pub fn column_defined_by(item: [Token]) -> Text? {
  is_other = item is [:word("constraint" | "check" | "default"), ..]
    | [:word("period"), :word("for"), ..]
    | [:word("system"), :word("versioning"), ..]
  if is_other or is_key(item) or (item is [:word("exclude"), ..] and has_key_list(item[1..])) {
    return none
  }

  column_at(item)
}

// Outside MySQL, a column may be called "key" or "index".
pub fn is_key(item: [Token]) -> Bool {
  match item {
    [:word("primary" | "foreign" | "unique"), ..] => true
    [:word("fulltext" | "spatial" | "vector"), :word("key" | "index"), ..] => true
    [:word("key" | "index" | "fulltext" | "spatial"), ..] => has_key_list(item[1..])
    else => false
  }
}

// Tells the rest of KEY by_name USING btree (name) from that of key varchar(20).
fn has_key_list(rest: [Token]) -> Bool {
  match rest {
    [:symbol('('), ..] => true
    [:word("using"), ..] | [:word("if"), :word("not"), ..] => true
    [:word("check" | "default" | "as"), ..] => false
    [_, :word("using" | "clustered" | "nonclustered"), ..] => true
    [_, :word("unique"), :symbol('(') | :word("clustered" | "nonclustered"), ..] => true
    [kind, :symbol('('), :string(_), ..] => kind is not :word("enum" | "set")
    [_, :symbol('('), first, ..] =>
      first == :symbol('(') or (name_in(first) is not none and first != :word("max"))
    else => false
  }
}

// A CONVERT whose first argument is one of these is taken for SQL Server's.
pub const convert_types: List<Text> = [
  "bigint", "binary", "bit", "char", "date", "datetime", "datetime2", "decimal", "float", "image",
  "int", "money", "nchar", "numeric", "nvarchar", "real", "smallint", "text", "time", "tinyint",
  "uniqueidentifier", "varbinary", "varchar", "xml",
]

const common_types: List<Text> = convert_types + [
  "blob", "bool", "boolean", "character", "citext", "datetimeoffset", "double", "enum", "integer",
  "json", "jsonb", "longtext", "mediumtext", "ntext", "number", "smalldatetime", "smallmoney",
  "sysname", "timestamp", "timestamptz", "uuid", "varchar2",
]

pub fn is_common_type(token: Token) -> Bool {
  name_in(token) is some(name) and common_types.has(name)
}
