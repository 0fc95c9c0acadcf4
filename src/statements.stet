// Splits a script into statements.
import scan { Scanner }
import ./tokens { Token }

// `tokens` leaves out the semicolon, and `text` has it.
pub data Statement { line: Int, last_line: Int, text: Str, tokens: List<Token> }

// Gives the statements of a script, in order.
pub type Reader { pub readonly rest: Str, size: Size, lines: scan.LineIndex }

pub fn of(script: Str) -> Reader {
  claim result.rest == script

  Reader { rest: script, size: script.size, lines: scan.LineIndex.new(script) }
}

pub Reader is Iterator {
  fn next(edit self) -> Statement? {
    // Nothing is passed over but whitespace, comments and stray semicolons.
    claim match result {
      some(statement) =>
        tokens.after_filler(statement.text + @rest) == tokens.after_filler(old @rest)
      none => tokens.after_filler(old @rest).is_empty()
    }

    start = skip_to_statement(@rest)
    if start.is_empty() { return none }

    var input = scan.new(start)
    found = read_statement(edit input)
    if is_followed_by_rows(input.text_since(0)) { skip_through_line(edit input, ends_rows) }
    text = start[..input.offset()].trim_end_chars(tokens.blanks)
    @rest = start[text.size..]
    line = @lines.line_at(@size - start.size)
    Statement { line, last_line: line + text.count("\n"), text, tokens: found }
  }
}

fn skip_to_statement(text: Str) -> Str {
  claim tokens.after_filler(result) == tokens.after_filler(text)

  var input = scan.new(text)
  loop {
    tokens.skip_blanks(edit input)
    if not input.eat(";") { return input.rest }
  }
}

fn read_statement(edit input: Scanner) -> List<Token> {
  // A client's commands and MySQL's # comments end with their line.
  if input.peek_byte() is some('\\' | '.' | '#') {
    tokens.skip_line(edit input)
    return [:unclear]
  }

  // After MySQL's DELIMITER command, semicolons end nothing until a "DELIMITER ;" restores them.
  if input.rest.first_bytes(10).equals_no_case_ascii("delimiter ") {
    skip_through_line(edit input, line => line.lower_ascii().words().list() is ["delimiter", ";"])
    return [:unclear]
  }

  var found = List<Token>(), nesting = Nesting {}
  while tokens.next(edit input, nesting.arrays > 0) is some(token) {
    if token == :symbol(';') and nesting.depth <= 0 { break }
    nesting.follow(token, found)
    found.push(token)
  }

  found
}

// The lines after Postgres's COPY … FROM stdin, or its client's \copy, are data and not SQL.
fn is_followed_by_rows(statement: Str) -> Bool {
  var input = scan.new(statement.trim_prefix("\\"))
  if tokens.next(edit input) is not some(:word("copy")) { return false }
  if tokens.next(edit input) is some(:symbol('(')) { return false }  // It copies from a query.

  while tokens.next(edit input) is some(token) {
    if token is :word("from") { return tokens.next(edit input) is some(:word("stdin")) }
  }

  false
}

fn ends_rows(line: Str) -> Bool { line is "\\." | "\\.\r" }

fn skip_through_line(edit input: Scanner, is_last: fn(Str) -> Bool) {
  while not input.is_at_end() {
    line = input.eat_until('\n')
    _ = input.eat("\n")
    if is_last(line) { return }
  }
}

// A semicolon inside parentheses, or in the body of a trigger or a procedure, ends nothing. If it
// did, the body's statements would be rehearsed as if they ran at once.
type Nesting { depth: Int = 0, arrays: Int = 0, may_have_body: Bool = false }

fn Nesting.follow(edit self, token: Token, earlier: [Token]) {
  follows_end = earlier.last() is some(:word("end"))
  match token {
    :symbol('(') => @depth += 1
    :symbol(')') => @depth -= 1
    :symbol('[') => @arrays += 1
    :symbol(']') => @arrays -= 1
    :word("trigger" | "procedure" | "proc" | "function" | "event") if may_name_routine(earlier) =>
      @may_have_body = true
    :word("if" | "while") if earlier.is_empty() => @may_have_body = true
    _ if not @may_have_body => {}
    :word("begin") => @depth += 1
    :word("case") if not follows_end => @depth += 1
    :word("end") => @depth -= 1
    // The END before one of these closed something that wasn't counted.
    :word("if" | "loop" | "while" | "repeat") if follows_end => @depth += 1
    else => {}
  }
}

// A table or a column may be called "event", too.
fn may_name_routine(earlier: [Token]) -> Bool {
  earlier.first() is some(:word("create" | "alter"))
    and not earlier.first_items(3).any(token => token is :word("table" | "index" | "view"))
}
