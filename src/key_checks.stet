// Reads the PRAGMA and SET statements that turn a database's checks of foreign keys off and on.
import scan { Scanner }
import ./token_lists { items_of }
import ./tokens { Token }

// Returns whether foreign keys are checked after the statement, or none if it doesn't set that.
pub fn set_by(statement: Str) -> Bool? {
  var input = scan.new(statement)
  match next_token(edit input) {
    some(:word("pragma")) => set_by_pragma(remaining_tokens(edit input))
    some(:word("set")) => items_of(remaining_tokens(edit input), :settings)
      .filter_map(it => set_by_assignment(it))
      .last()
    else => none
  }
}

fn set_by_pragma(pragma: [Token]) -> Bool? {
  unqualified = if pragma is [_, :symbol('.'), ..] { pragma[2..] } else { pragma }
  [:word("foreign_keys"), :symbol('=' | '('), ..] = unqualified else return none
  value = unqualified[2..].filter(token => token != :symbol(')'))
  not (is_off(value) or value is [:word("false" | "no")])
}

fn set_by_assignment(assignment: [Token]) -> Bool? {
  equals = try assignment.find(:symbol('='))
  has_colon = assignment[..equals].last() is some(:symbol(':'))
  target = assignment[..if has_colon { equals - 1 } else { equals }]
  if target.last() is not some(:word("foreign_key_checks")) { return none }

  // A single @ makes it the user's variable, and GLOBAL only affects later connections.
  is_this_session = target[..target.size - 1] is []
    | [:word("session" | "local")]
    | [:symbol('@'), :symbol('@')]
    | [:symbol('@'), :symbol('@'), :word("session" | "local"), :symbol('.')]
  if is_this_session { not is_off(assignment[equals + 1..]) } else { none }
}

fn is_off(value: [Token]) -> Bool { value is [:word("0" | "off")] }

fn remaining_tokens(edit input: Scanner) -> List<Token> {
  var found = List<Token>()
  while next_token(edit input) is some(token) and token != :symbol(';') { found.push(token) }
  found
}

// A setting's name and its value mean the same in any quotes, so those are read as words.
fn next_token(edit input: Scanner) -> Token? {
  skip_as_mysql_does(edit input)
  match try tokens.next(edit input) {
    :string(written) => :word(written.trim_chars("'").lower_ascii())
    :quoted(name) => :word(name.lower_ascii())
    token => token
  }
}

// MySQL runs what's inside /*!40014 … */, so only the marks around it are skipped.
fn skip_as_mysql_does(edit input: Scanner) {
  loop {
    tokens.skip_blanks(edit input)
    if input.eat("/*!") or input.eat("/*M!") {
      _ = input.eat_chars_while(c => c.is_digit())
    } else if input.eat("#") {
      tokens.skip_line(edit input)
    } else if not input.eat("*/") {
      return
    }
  }
}
