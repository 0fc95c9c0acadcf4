// Guesses where a second statement begins, when no semicolon ends the first. SQL Server needs none,
// and elsewhere one may have been forgotten. The two are then listed as one.
import ./definitions { is_from_query }
import ./token_lists { after_parentheses, find_keyword }
import ./tokens { Token, expects_name_outside_body, surely_expects_name }

// Whether the token can't belong to the statement that's being read, even inside parentheses.
pub fn breaks_statement(token: Token, is_in_alteration: Bool) -> Bool {
  match token {
    :symbol(';') | :word("create" | "insert" | "update" | "delete") => true
    :word("drop" | "alter") => not is_in_alteration
    else => false
  }
}

// Whether `rest` begins another statement. This is only for a place outside parentheses, since
// inside them its words may be the names of columns.
pub fn begins_statement(earlier: [Token], rest: [Token]) -> Bool {
  [:word(word), ..] = rest else return false
  if command_words.has(word) { return true }
  if word == "select" { return not has_room_for_select(earlier) }
  if expects_name_outside_body(earlier) { return false }

  next = rest.get(1)
  is_on_a_table = rest.get(3) is some(:word("on"))
  match word {
    "use" => next is not some(:word("index" | "key"))
    "comment" => next is some(:word("on"))
    "lock" => next is some(:word("tables"))
    "enable" | "disable" => next is some(:word("trigger")) and is_on_a_table
    "drop" | "alter" if next is some(:word("index")) => is_on_a_table
    "drop" | "alter" => next is some(:word(kind))
      and other_objects.has(kind)
      and rest.get(2) is some(:word(_) | :quoted(_))
    "set" => next is some(:symbol('@') | :word("identity_insert"))
      or (rest.get(2) is some(:word("on" | "off")) and next is not some(:word("null" | "default")))
    else => command_words_or_names.has(word)
  }
}

// These begin another statement, whatever comes before them.
const command_words: List<Text> = ["call", "exec", "execute", "go", "merge", "rollback", "truncate"]

// These begin another statement too, unless they stand where a column's name would.
const command_words_or_names: List<Text> = [
  "analyze", "backup", "copy", "dbcc", "declare", "deny", "grant", "pragma", "print", "raiserror",
  "reindex", "revoke", "throw", "vacuum", "waitfor",
]

// ALTER TABLE has no DROP or ALTER of these.
const other_objects: List<Text> = ["view", "procedure", "proc", "function", "trigger", "sequence"]

// Whether a SELECT that comes next, outside parentheses, can be part of the same statement.
fn has_room_for_select(earlier: [Token]) -> Bool {
  match earlier {
    _ if surely_expects_name(earlier) => true
    [.., :word("as" | "union" | "intersect" | "except" | "minus")] => true
    [.., :word("union" | "intersect" | "except" | "minus"), :word("all")] => true
    [:word("insert" | "replace"), ..] => not has_rows(earlier)
    [:word("create"), :word("table" | "unlogged"), ..] => not is_from_query(earlier)
    else => false
  }
}

// Whether the start of an INSERT has said where its rows come from.
fn has_rows(insert: [Token]) -> Bool {
  insert.has(:word("select"))
    or find_keyword(insert, rest => {
      rest is [:word("values" | "set"), ..] | [:word("value"), :symbol('('), ..]
    }) is not none
}

// MySQL needs no AS between a new table's columns and a query, so a SELECT there may be another
// statement or not. It's another if it reads no table or the new one, or if an IF, a BEGIN or a
// COMMIT comes between. `sources` has the tables that the definition reads.
pub fn is_followed_by_select(new_table: Text, definition: [Token], sources: [Text]) -> Bool {
  if definition is [_, :word("select"), ..] { return false }
  rest = definition[(after_parentheses(definition, 0) else return false)..]
  between = rest[..rest.find(:word("select")) else return false]
  if has_condition(between) { return true }
  if between.has(:word("as")) { return false }

  sources.is_empty() or sources.has(new_table) or between.any(it => it is :word("begin" | "commit"))
}

// Whether an IF or a WHILE begins a statement among these tokens. That of DROP TABLE IF EXISTS
// doesn't.
pub fn has_condition(found: [Token]) -> Bool {
  for at, token in found {
    if token is not :word("if" | "while") or surely_expects_name(found[..at]) { continue }
    rest = found[at + if found.get(at + 1) is some(:word("not")) { 2 } else { 1 }..]
    if rest is not [:word("exists"), ..] or rest is [_, :symbol('('), ..] { return true }
  }

  false
}

// Whether a BEGIN that comes after `before`, and before `next`, starts a block and isn't a name.
pub fn begins_block(before: [Token], next: Token) -> Bool {
  has_condition(before)
    or (next is :word(word) and not words_after_names.has(word) and not is_before_name(before))
}

// No block's first statement begins with one of these.
const words_after_names: List<Text> = [
  "and", "as", "asc", "at", "between", "cascade", "collate", "cross", "desc", "div", "else", "end",
  "escape", "except", "from", "full", "glob", "group", "having", "ilike", "in", "inner",
  "intersect", "into", "is", "isnull", "join", "left", "like", "limit", "match", "mod", "natural",
  "not", "notnull", "nulls", "offset", "on", "or", "order", "regexp", "restrict", "returning",
  "right", "rlike", "similar", "then", "to", "union", "using", "when", "where", "xor",
]

// Here any word may follow the name, such as a type, or the SET of UPDATE orders o SET.
fn is_before_name(before: [Token]) -> Bool {
  match before {
    [.., :symbol('@' | '.'), _] => false
    [:word("update" | "truncate")] | [:word("create" | "alter" | "drop" | "update"), _] => true
    [.., :word("table"), :word("only")] => true
    [.., :word("change"), _] | [.., :word("change"), :word("column"), _] =>
      before[0] == :word("alter")
    [.., :word(last)] => last is "as" | "table" | "exists" | "constraint" | "references" | "alter"
      | "change" | "modify" | "interval"
    else => false
  }
}

// Whether a word such as "trigger" or "procedure" shows that a later statement defines one. That
// isn't assumed of "event", which is a common name for a column.
pub fn begins_routine(earlier: [Token], kind: Str) -> Bool {
  kind != "event" and earlier.last() is some(:word("create" | "alter" | "replace"))
}
