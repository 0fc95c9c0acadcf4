// Finds names such as users_${env}, which a tool like Flyway fills in before the script runs.
part of sql

// Whether a list of columns comes first, and has a placeholder in the name of one.
fn lists_a_placeholder(rest: [Token]) -> Bool {
  rest is [:symbol('('), first, ..]
    and first is not :word("select")
    and items_of(rest[1..]).any(item => begins_with_placeholder(item))
}

// Takes what follows the table's name in an ALTER TABLE.
fn alters_a_placeholder(rest: [Token]) -> Bool {
  rest.has(:symbol('{')) and alterations_in(rest).any(it => match (it.verb, it.rest) {
    ("change", [_, ..]) if begins_with_placeholder(it.rest[1..]) => true
    ("rename", [_, :word("to"), ..]) => begins_with_placeholder(it.rest[2..])
    ("add" | "alter" | "change" | "drop" | "modify" | "rename", _) =>
      begins_with_placeholder(it.rest) or lists_a_placeholder(it.rest)
    else => false
  })
}

// Consumes what an UPDATE assigns to, if that has a placeholder in its name.
fn Cursor.skip_placeholder_target(edit self) -> Bool {
  rest = @rest()
  if not (begins_with_placeholder(rest) and @peek(-1) is some(:word("set") | :symbol(','))) {
    return false
  }

  end = rest.find_where(token => token is :symbol('=' | ',' | '(' | ')')) else return false
  if rest[end] is not :symbol('=') { return false }
  @at += end
  true
}
