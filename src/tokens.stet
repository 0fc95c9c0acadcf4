// Reads SQL a token at a time. It isn't told the dialect, so it marks what dialects disagree on.
import scan { Scanner }

pub type Token =
  | word(Text)    // A keyword, a bare name or a number, in lower case.
  | quoted(Text)  // A name that was in quotes or brackets.
  | string(Str)   // As it's written, with its quotes.
  | symbol(u8)
  | unclear  // Text that could hide a statement.

pub const blanks = ascii_set(" \t\r\n\u{c}")
const line_ends = ascii_set("\r\n")

fn is_name_char(c: Char) -> Bool { c is 'a'..='z' | 'A'..='Z' | '0'..='9' | '_' or Int(c) > 127 }

// What's left of the text after any whitespace, semicolons and comments at its start. What's in
// /*! … */ isn't a comment, since MySQL runs it.
pub spec fn after_filler(text: [u8]) -> [u8] {
  opaque

  decreases text.size

  if text.first() is some(' ' | '\t' | '\r' | '\n' | 0x0c | ';') { return after_filler(text[1..]) }
  if text.starts_with("--") {
    return after_filler(text[2..][text[2..].find_in_or_end(ascii_set("\r\n"))..])
  }

  if text.starts_with("/*") and not text.starts_with("/*!") and not text.starts_with("/*M!") {
    end = first_split_index(text[2..], "*/", 0)
    if end >= 0 { return after_filler(text[2..][end + 2..]) }
  }

  text
}

// Skips whitespace and the comments that every dialect ignores.
pub fn skip_blanks(edit input: Scanner) {
  claim after_filler(input.rest) == after_filler(old input.rest)

  loop {
    invariant after_filler(input.rest) == after_filler(old input.rest)

    spec before = input.rest.bytes
    spec count = before.skip(0, blanks)
    proof blanks_are_filler(before, count)
    input.skip_while(blanks)
    prove input.rest == before[count..]
    if not skip_comment(edit input) { return }
  }
}

// Returns false, and skips nothing, unless a comment that every dialect ignores comes next.
fn skip_comment(edit input: Scanner) -> Bool {
  claim after_filler(input.rest) == after_filler(old input.rest)

  spec before = input.rest.bytes
  if input.eat("--") {
    skip_line(edit input)
    prove input.rest == before[2..][before[2..].find_in_or_end(line_ends)..]
  } else if is_plain_comment(input.rest) {
    spec end = first_split_index(before[2..], "*/", 0)
    _ = input.eat("/*")
    prove input.rest == before[2..]
    _ = eat_through(edit input, "*/")
    prove input.rest == before[2..][end + 2..]
  } else {
    return false
  }

  true
}

proof fn blanks_are_filler(text: [u8], count: Int) {
  require 0 <= count <= text.size, every at in 0..count { blanks.has(text[at]) }
  decreases count
  claim after_filler(text[count..]) == after_filler(text)

  if count > 0 { blanks_are_filler(text[1..], count - 1) }
}

pub fn skip_line(edit input: Scanner) { _ = input.eat_until_one_of(line_ends) }

// MySQL runs what's in /*! … */, and only some databases let comments nest.
fn is_plain_comment(text: Str) -> Bool {
  claim if result {
    text.starts_with("/*")
      and not (text.starts_with("/*!") or text.starts_with("/*M!"))
      and first_split_index(text.bytes[2..], "*/", 0) >= 0
  }

  inside = text.strip_prefix("/*") else return false
  (body, some(after)) = inside.cut_text("*/") else return false
  may_nest = body.contains("/*") and after.contains("*/")
  not (body.starts_with("!") or body.starts_with("M!") or may_nest)
}

// Returns none at the end of the input.
pub fn next(edit input: Scanner, is_in_array: Bool = false) -> Token? {
  skip_blanks(edit input)
  first = try input.peek_byte()
  start = input.offset()
  if input.eat("/*!") or input.eat("/*M!") {
    _ = eat_through(edit input, "*/")
    return :unclear
  }

  if input.eat("/*") { return give_up(edit input) }

  // This is a comment in MySQL, but an operator in Postgres. With no space, # may begin a name.
  if input.eat("# ") or input.eat("#\t") {
    skip_line(edit input)
    return :unclear
  }

  if input.eat("E'") or input.eat("e'") {
    return read_quoted(edit input, start, "'", has_escapes: true)
  }

  for quote in ["'", "\"", "`"] {
    if input.eat(quote) {
      return read_quoted(edit input, start, quote, has_escapes: false)
    }
  }

  if first == '[' and eat_bracketed_name(edit input, is_in_array) is some(name) {
    // Over several lines, a stray bracket is likelier than a name, and it could hide statements.
    return if name.has('\n') { :unclear } else { :quoted(name.lower_ascii()) }
  }

  if eat_between(edit input, "$", "$", is_name_char) is some(tag) {
    return if eat_through(edit input, "${tag}$") {
      :string(input.text_since(start))
    } else {
      :unclear
    }
  }

  word = input.eat_chars_while(c => is_name_char(c) or c == '$')
  if not word.is_empty() {
    if word.bytes.all(c => c.is_digit()) { _ = input.eat(".") }  // This dot qualifies no name.
    return :word(word.lower_ascii())
  }

  _ = input.next()
  if first is '#' | '\\' { :unclear } else { :symbol(first) }
}

// Whether a name or a value has to come after these tokens. If so, a word such as "end" is no
// keyword.
pub fn expects_name(earlier: [Token]) -> Bool {
  match earlier.last() {
    some(:symbol(symbol)) => symbol is not (')' | ']' | ';' | ':' | '*')
    some(:word(word)) => words_before_names.has(word)
    else => false
  }
}

const words_before_names: List<Text> = [
  "select", "distinct", "from", "join", "where", "by", "having", "returning", "into", "set",
  "declare", "and", "or", "not", "between", "when", "of", "add", "column", "to",
]

// `expects_name` goes by the last token alone. This isn't misled by the end of a placeholder, or by
// a variable or a column that's called "to" or the like.
pub fn surely_expects_name(earlier: [Token]) -> Bool {
  earlier is not ([.., :symbol('}' | '?')] | [.., :symbol('@' | '.'), :word(_)])
    and expects_name(earlier)
}

// More words are followed by a name or a value, if the tokens can't be a routine's body.
pub fn expects_name_outside_body(earlier: [Token]) -> Bool {
  expects_name(earlier)
    or (earlier.last() is some(:word(word)) and words_before_names_outside_body.has(word))
}

const words_before_names_outside_body: List<Text> = [
  "as", "on", "then", "else", "exists", "alter", "change", "drop", "modify", "rename", "after",
]

// There's no telling where the later statements begin, so they all become part of this one.
fn give_up(edit input: Scanner) -> Token {
  _ = input.eat_chars_while(_ => true)
  :unclear
}

// Consumes all the input, and returns false, if `end` never comes.
fn eat_through(edit input: Scanner, end: Str) -> Bool {
  _ = input.eat_until_text(end)
  input.eat(end)
}

fn eat_between(edit input: Scanner, open: Str, close: Str, is_inside: fn(Char) -> Bool) -> Text? {
  var ahead = input
  if not ahead.eat(open) { return none }
  text = ahead.eat_chars_while(is_inside)
  if not ahead.eat(close) { return none }
  input = ahead
  text
}

// Brackets quote a name in SQLite and SQL Server, but in Postgres they hold an array's items or an
// index. Where they may be those, only plain words are taken for a name.
fn eat_bracketed_name(edit input: Scanner, is_in_array: Bool) -> Text? {
  before = input.text_since(0)
  may_be_array = is_in_array
    or before.trim_end().last_bytes(5).equals_no_case_ascii("array")
    or (before.bytes.last() is some(c) and (c is ')' | ']' | '"' or is_name_char(Char(c))))
    or input.rest.first_bytes(8).equals_no_case_ascii("[(select")
  if may_be_array {
    return eat_between(edit input, "[", "]", c => is_name_char(c) or c == ' ')
  }

  eat_between(edit input, "[", "]", c => c != ']')
}

// Reads what follows the opening quote of a token that begins at `start`.
fn read_quoted(edit input: Scanner, start: Size, quote: Str, has_escapes: Bool) -> Token {
  from input

  loop {
    piece = input.eat_until_text(quote)
    if not input.eat(quote) { return :unclear }

    backslashes = piece.size - (piece.bytes.find_last_where(c => c != '\\') else -1) - 1
    if backslashes % 2 == 1 {
      // 'it\'s' can only be MySQL's escape, but 'C:\' may be a whole string.
      is_escape = has_escapes or (input.peek() is some(c) and is_name_char(c))
      if not is_escape { return give_up(edit input) }
    } else if not input.eat(quote) {
      break
    }
  }

  written = input.text_since(start)
  if quote == "'" { :string(written) } else { :quoted(unquote(written, quote)) }
}

// Only double quotes keep a name's case.
fn unquote(written: Str, quote: Str) -> Text {
  name = written.trim_prefix(quote).trim_suffix(quote).replace(quote.repeat(2), quote)
  if quote == "\"" { name } else { name.lower_ascii() }
}

// Where only a name can come, SQLite takes a string in plain single quotes for one.
pub fn name_in_string(token: Token) -> Text? {
  if token is :string(written) and written.starts_with("'") { unquote(written, "'") } else { none }
}

pub fn name_in(token: Token) -> Text? {
  match token {
    :word(word) if not is_number(word) => word
    :quoted(name) => name
    else => none
  }
}

pub fn is_number(word: Str) -> Bool { word.bytes.all(c => c.is_digit()) }

// The $ is part of a word, and the brace is a token of its own.
pub fn begins_with_placeholder(rest: [Token]) -> Bool {
  rest is [:word(start), :symbol('{'), ..] and start.ends_with("$")
}
