// Follows a statement's tokens, to tell which of its semicolons end it. One inside parentheses, or
// in the body of a trigger or a procedure, ends nothing. If it did, the body's statements would be
// rehearsed as if they ran at once. So when in doubt, a body goes on.
import ./missing_semicolons
import ./tokens { Token }

// A block may have IF, ELSE or WHILE before it. A routine is a trigger, a procedure or the like.
type Body = block | routine

pub type Nesting {
  parentheses: Int = 0,
  arrays: Int = 0,
  blocks: Int = 0,
  body: Body? = none,  // What has been begun or announced so far.
}

pub fn Nesting.new() -> Nesting { Nesting {} }

pub fn Nesting.holds_semicolons(self) -> Bool { @parentheses > 0 or @blocks > 0 }

pub fn Nesting.is_in_array(self) -> Bool { @arrays > 0 }

pub fn Nesting.has_block(self) -> Bool { @body is some(:block) }

pub fn Nesting.follow(edit self, token: Token, earlier: [Token]) {
  if @parentheses <= 0
      and earlier.last() is some(:word("begin"))
      and @is_block(earlier[..earlier.size - 1], token) {
    @body = @body else :block
    @blocks += 1
  }

  match token {
    :symbol('(') => @parentheses += 1
    :symbol(')') => @parentheses -= 1
    :symbol('[') => @arrays += 1
    :symbol(']') => @arrays -= 1
    :word(_) if @parentheses > 0 => {}
    :word(word) if @body is none => @body = announced_body(word, earlier)
    :word(word) => @follow_body(word, earlier)
    else => {}
  }
}

// Tells a block's BEGIN from a transaction's, and from a name, by the tokens on either side of it.
// Those before it may be a whole statement with no semicolon.
fn Nesting.is_block(self, before: [Token], next: Token) -> Bool {
  if tokens.surely_expects_name(before) { return false }
  if @body is some(:routine) { return true }  // Its body may begin with BEGIN TRAN.
  if next is :word(word) and transaction_words.has(word) { return false }
  if before.is_empty() { return next is not (:symbol(';') | :unclear) }
  @has_block() or missing_semicolons.begins_block(before, next)
}

// After BEGIN, these start a transaction.
const transaction_words: List<Text> = [
  "transaction", "tran", "work", "deferred", "immediate", "exclusive", "isolation", "read",
  "deferrable", "distributed",
]

fn announced_body(word: Str, earlier: [Token]) -> Body? {
  if earlier.is_empty() {
    return if word is "if" | "else" | "while" { :block } else { none }
  }

  if word is not ("trigger" | "procedure" | "proc" | "function" | "event") { return none }

  // A table, a view or a column may be called "event", too.
  is_first = earlier[0] is :word("create" | "alter")
    and not earlier.any(token => token is :word("table" | "index" | "view"))
  if is_first or missing_semicolons.begins_routine(earlier, word) { :routine } else { none }
}

fn Nesting.follow_body(edit self, word: Str, earlier: [Token]) {
  previous: Str = if earlier.last() is some(:word(last)) { last } else { "" }
  is_name = tokens.expects_name(earlier)
  match word {
    "case" if previous != "end" => @blocks += 1
    "end" if not is_name and previous is not ("then" | "else" | "as" | "on") => @blocks -= 1
    // The END before one of these closed something that wasn't counted.
    "if" | "loop" | "while" | "repeat" | "conversation" if previous == "end" => @blocks += 1
    "transaction" if previous == "end" and @has_block() => @blocks += 1
    // In SQL Server, a body needs no BEGIN, and then only GO ends it.
    _ if previous == "as" and @blocks == 0 and body_openings.has(word) => @blocks = 1
    else => {}
  }
}

const body_openings: List<Text> = [
  "set", "declare", "if", "while", "print", "exec", "execute", "with", "select", "insert", "update",
  "delete", "merge", "truncate", "create", "alter", "drop",
]
