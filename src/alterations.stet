// Splits an ALTER TABLE into single changes, so that ADD a int, b int is read as two ADDs.
part of sql

// As in DROP COLUMN IF EXISTS a CASCADE, where `rest` begins at the name.
data Alteration { verb: Str, says_column: Bool, is_excused: Bool, rest: [Token] }

// Takes what follows the table's name.
fn alterations_in(rest: [Token]) -> List<Alteration> {
  var alterations = List<Alteration>()
  for item in items_of(rest) {
    alteration = next_in_list(alterations, item) else standing_alone(item)
    if alteration.verb == "add" and alteration.rest is [:symbol('('), ..] {
      for inner in items_of(alteration.rest[1..]) {
        alterations.push(Alteration { ..alteration, says_column: false, rest: inner })
      }
    } else {
      alterations.push(alteration)
    }
  }

  alterations
}

fn standing_alone(item: [Token]) -> Alteration {
  if item is [:word(verb), ..] { after_verb(verb, item[1..]) } else { after_verb("", item) }
}

fn after_verb(verb: Str, rest: [Token]) -> Alteration {
  var input = Cursor { tokens: rest }
  says_column = input.eat("column")
  is_excused = input.eat(if verb == "add" { "if not exists" } else { "if exists" })
  Alteration { verb, says_column, is_excused, rest: input.rest() }
}

// Returns none unless the item shares the verb of the one before it.
fn next_in_list(earlier: [Alteration], item: [Token]) -> Alteration? {
  from item

  previous = try earlier.last()
  match previous.verb {
    _ if item is [:word("add" | "alter" | "drop" | "rename" | "set"), ..] => none
    "add" if is_definition(item) => {
      next = after_verb("add", item)
      Alteration { ..next, is_excused: next.is_excused or previous.is_excused }
    }
    "drop" if item is [:word("column" | "constraint"), ..] => after_verb("drop", item)
    // Without COLUMN, SQL Server's lists are of constraints.
    "drop" if is_lone_name(item) or begins_with_placeholder(item) => Alteration {
      verb: "drop",
      says_column: previous.says_column,
      is_excused: previous.is_excused,
      rest: if previous.says_column { item } else { [] },
    }
    else => none
  }
}

// Any other word after a name makes it a kind of thing, as in DROP INDEX i.
fn is_lone_name(item: [Token]) -> Bool { item is [_] | [_, :word("cascade" | "restrict"), ..] }

// Tells a column, a key or a constraint from another change, and from an option of the table.
fn is_definition(item: [Token]) -> Bool {
  match item {
    [:word("charset" | "collate"), :word("binary")] => false  // It's a type's name too.
    [:word("check" | "default"), ..] | [_, :word("as"), ..] => true
    _ if is_key(item) or begins_with_placeholder(item) => true
    // MODIFY date datetime changes a column, and `modify date not null` defines one.
    [:word("change" | "modify"), _, ..] if begins_with_placeholder(item[2..]) => false
    [:word("change" | "modify"), _, ..]
      if column_at(item[2..]) is some(name) and not words_after_types.has(name) => false
    [:word(first), ..] if option_words.has(first) =>
      item.get(1) is some(second) and definitions.is_common_type(second)
    [:word("owner" | "convert"), :word("to"), ..] | [_, :word("by" | "directory"), ..] => false
    // Any other option has = or a value after its name.
    [_, :word(second), ..] => second != "default" and not second[0].is_digit()
    [_, second, ..] => second is :quoted(_)
    else => true
  }
}

// Each of these may begin an option or a change that looks like a column and its type.
const option_words: List<Text> = [
  "algorithm", "change", "char", "character", "charset", "cluster", "collate", "comment",
  "compression", "connection", "disable", "discard", "enable", "encryption", "engine", "force",
  "import", "insert_method", "lock", "modify", "no", "not", "of", "password", "remove", "replica",
  "row_format", "secondary_engine", "storage", "tablespace", "upgrade", "validate", "without",
]

const words_after_types: List<Text> = [
  "check", "collate", "constraint", "default", "not", "null", "primary", "references", "unique",
]
