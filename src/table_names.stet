// Reads a table's name, and works out which table it means.
part of sql

// Two ways to write a table's name have the same `key`.
data Name { key: Text, is_built_in: Bool }

fn Cursor.table_name(edit self, allows_single_quotes: Bool) -> Name {
  name_of(@name_parts(allows_single_quotes))
}

// Reads a name such as shop.orders. SQLite allows single quotes only where a string can't come.
fn Cursor.name_parts(edit self, allows_single_quotes: Bool) -> List<Text> {
  _ = @eat("only")
  var parts = List<Text>()
  loop {
    if begins_with_placeholder(@rest()) { fail NotUnderstood {} }
    match @peek() {
      some(
        :word("if" | "select" | "table" | "ignore" | "or" | "low_priority")
      ) => fail NotUnderstood {}
      some(:word(part)) => parts.push(part)
      some(:quoted(part)) => parts.push(quoted_if_dotted(part))
      some(token) if allows_single_quotes and tokens.name_in_string(token) is some(part) =>
        parts.push(quoted_if_dotted(part))
      else => fail NotUnderstood {}
    }

    @at += 1
    if not @eat_symbol('.') { return parts }
  }
}

fn quoted_if_dotted(part: Str) -> Text {
  if part.has('.') { "\"{part}\"" } else { part }
}

fn name_of(parts: [Text]) -> Name {
  Name { key: table_key(parts), is_built_in: is_built_in(parts) }
}

// This can't go by the key, since pg_roles is built in and public.pg_roles isn't.
fn is_built_in(parts: [Text]) -> Bool {
  if parts.size > 1 {
    return parts[parts.size - 2].lower_ascii() is "information_schema" | "pg_catalog" | "sys"
  }

  name = parts[0].trim_prefix("\"").lower_ascii()  // A part with a dot in it keeps its quotes.
  name is "dual" | "sqlite_master" | "sqlite_schema" | "sqlite_stat1" | "sqlite_stat4"
    or name.starts_with("pg_")
}

// Dumps spell out a database's default schema, where scripts written by hand leave it out.
fn table_key(parts: [Text]) -> Text {
  if parts is ["public" | "dbo" | "main", name] { name } else { parts.join(".") }
}
