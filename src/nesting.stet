// Follows a statement's tokens, to tell which of its semicolons end it. One inside parentheses, or
// in the body of a trigger or a procedure, ends nothing. If it did, the body's statements would be
// rehearsed as if they ran at once. So when in doubt, a body goes on.
import ./tokens { Token }

pub type Nesting {
  parentheses: Int = 0,
  arrays: Int = 0,
  blocks: Int = 0,
  may_have_body: Bool = false,
}

pub fn Nesting.new() -> Nesting { Nesting {} }

pub fn Nesting.holds_semicolons(self) -> Bool { @parentheses > 0 or @blocks > 0 }

pub fn Nesting.is_in_array(self) -> Bool { @arrays > 0 }

pub fn Nesting.follow(edit self, token: Token, earlier: [Token]) {
  match token {
    :symbol('(') => @parentheses += 1
    :symbol(')') => @parentheses -= 1
    :symbol('[') => @arrays += 1
    :symbol(']') => @arrays -= 1
    :word(_) if @parentheses > 0 => {}
    :word(word) => {
      if earlier is [:word("begin")] and not transaction_words.has(word) {
        @may_have_body = true
        @blocks = 1
      }

      if @may_have_body {
        @follow_body(word, earlier)
      } else {
        @may_have_body = announces_body(word, earlier)
      }
    }
    else => {}
  }
}

// After BEGIN, these start a transaction. Any other word starts a block.
const transaction_words: List<Text> = [
  "transaction", "tran", "work", "deferred", "immediate", "exclusive", "isolation", "read",
  "deferrable", "distributed",
]

fn announces_body(word: Str, earlier: [Token]) -> Bool {
  if earlier.is_empty() { return word is "if" | "else" | "while" }

  // A table, a view or a column may be called "event", too.
  word is "trigger" | "procedure" | "proc" | "function" | "event"
    and earlier[0] is :word("create" | "alter")
    and not earlier.any(token => token is :word("table" | "index" | "view"))
}

fn Nesting.follow_body(edit self, word: Str, earlier: [Token]) {
  previous: Str = if earlier.last() is some(:word(last)) { last } else { "" }
  is_name = tokens.expects_name(earlier)
  match word {
    "begin" if not is_name => @blocks += 1
    "case" if previous != "end" => @blocks += 1
    "end" if not is_name and previous is not ("then" | "else" | "as" | "on") => @blocks -= 1
    // The END before one of these closed something that wasn't counted.
    "if" | "loop" | "while" | "repeat" if previous == "end" => @blocks += 1
    // In SQL Server, a body needs no BEGIN, and then only GO ends it.
    _ if previous == "as" and @blocks == 0 and body_openings.has(word) => @blocks = 1
    else => {}
  }
}

const body_openings: List<Text> = [
  "set", "declare", "if", "while", "print", "exec", "execute", "with", "select", "insert", "update",
  "delete", "merge", "truncate", "create", "alter", "drop",
]
