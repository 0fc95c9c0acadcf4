// Splits a script into statements.
import scan { Scanner }
import ./nesting { Nesting }
import ./tokens { Token }

const indents = ascii_set(" \t")

// `tokens` leaves out the semicolon, and `text` has it.
pub data Statement {
  line: Int,
  last_line: Int,
  text: Str,
  tokens: List<Token>,
  has_block: Bool,  // It's a block such as BEGIN … END, or runs into one for want of a semicolon.
}

// Gives the statements of a script, in order.
pub type Reader { pub readonly rest: Str, size: Size, lines: scan.LineIndex, first_line: Int }

pub fn of(script: Str, first_line: Int = 1) -> Reader {
  claim result.rest == script

  Reader { rest: script, size: script.size, lines: scan.LineIndex.new(script), first_line }
}

pub Reader is Iterator {
  fn next(edit self) -> Statement? {
    // Nothing is passed over but whitespace, comments and stray semicolons.
    claim match result {
      some(statement) =>
        tokens.after_filler(statement.text + @rest) == tokens.after_filler(old @rest)
      none => tokens.after_filler(old @rest).is_empty()
    }

    start = skip_to_statement(@rest)
    if start.is_empty() { return none }

    var input = scan.new(start)
    (found, has_block) = read_statement(edit input)
    if is_followed_by_rows(input.text_since(0)) { skip_through_line(edit input, ends_rows) }
    text = start[..input.offset()].trim_end_chars(tokens.blanks)
    @rest = start[text.size..]
    line = @first_line - 1 + @lines.line_at(@size - start.size)
    Statement { line, last_line: line + text.count("\n"), text, tokens: found, has_block }
  }
}

fn skip_to_statement(text: Str) -> Str {
  claim tokens.after_filler(result) == tokens.after_filler(text)

  var input = scan.new(text)
  loop {
    tokens.skip_blanks(edit input)
    if not input.eat(";") { return input.rest }
  }
}

// Returns its tokens, and whether it has a block.
fn read_statement(edit input: Scanner) -> (List<Token>, Bool) {
  // A client's commands and MySQL's # comments end with their line.
  if input.peek_byte() is some('\\' | '.' | '#') {
    tokens.skip_line(edit input)
    return ([:unclear], false)
  }

  // After MySQL's DELIMITER command, semicolons end nothing until a "DELIMITER ;" restores them.
  if input.rest.first_bytes(10).trim_end().equals_no_case_ascii("delimiter") {
    skip_through_line(edit input, line => line.lower_ascii().words().list() is ["delimiter", ";"])
    return ([:unclear], false)
  }

  if input.peek_byte() == '/' and not input.rest.starts_with("/*") {
    _ = input.eat("/")  // This has Oracle's client run the block above.
    return ([:unclear], false)
  }

  var found = List<Token>(), open = Nesting.new(), before_token = input
  while tokens.next(edit input, open.is_in_array()) is some(token) {
    if token is :word("go") and not tokens.expects_name(found) and eat_rest_of_go(edit input) {
      if found.is_empty() { return ([:unclear], false) }
      input = before_token
      break
    }

    open.follow(token, found)
    if token == :symbol(';') and not open.holds_semicolons() { break }
    found.push(token)
    before_token = input
  }

  (found, open.has_block())
}

// In SQL Server, a line with only GO and perhaps a count ends even the body of a procedure. Call
// this after the word, to consume the rest of such a line.
fn eat_rest_of_go(edit input: Scanner) -> Bool {
  before = input.text[..input.offset() - "go".size].trim_end_chars(indents)
  if before.bytes.last() is not (none | some('\n')) { return false }

  var ahead = input
  (count, _) = ahead.eat_until('\n').cut_text("--")
  if not count.trim().bytes.all(c => c.is_digit()) { return false }
  input = ahead
  true
}

// The lines after Postgres's COPY … FROM stdin, or its client's \copy, are data and not SQL.
fn is_followed_by_rows(statement: Str) -> Bool {
  var input = scan.new(statement.trim_prefix("\\"))
  if tokens.next(edit input) is not some(:word("copy")) { return false }
  if tokens.next(edit input) is some(:symbol('(')) { return false }  // It copies from a query.

  while tokens.next(edit input) is some(token) {
    if token is :word("from") { return tokens.next(edit input) is some(:word("stdin")) }
  }

  false
}

fn ends_rows(line: Str) -> Bool { line is "\\." | "\\.\r" }

fn skip_through_line(edit input: Scanner, is_last: fn(Str) -> Bool) {
  while not input.is_at_end() {
    line = input.eat_until('\n')
    _ = input.eat("\n")
    if is_last(line) { return }
  }
}
