// Splits and searches lists of tokens, with regard to their parentheses.
import ./tokens { Token }

pub type ListKind =
  | general   // Brackets nest as parentheses do, and a closing one with no partner ends the list.
  | settings  // What follows SET. Only parentheses nest, and the list goes on to the last token.

// Splits at the commas that aren't nested.
pub fn items_of(list: [Token], kind: ListKind = :general) -> List<[Token]> {
  var items = List<[Token]>(), start: Size = 0, end = list.size, depth = 0
  for at, token in list {
    match token {
      :symbol('[' | ']') if kind is :settings => {}
      :symbol('(' | '[') => depth += 1
      :symbol(')' | ']') if depth > 0 or kind is :settings => depth -= 1
      :symbol(')' | ']') => {
        end = at
        break
      }
      :symbol(',') if depth == 0 => {
        items.push(list[start..at])
        start = at + 1
      }
      else => {}
    }
  }

  items.push(list[start..end])
  items
}

// The position after the partner of the parenthesis at `open`, or the list's end if it has no
// partner. Returns none if there's no opening parenthesis there.
pub fn after_parentheses(list: [Token], open: Size) -> Size? {
  if list.get(open) is not some(:symbol('(')) { return none }
  var depth = 0
  for at in open..list.size {
    if list[at] is :symbol('(') { depth += 1 }
    if list[at] is :symbol(')') { depth -= 1 }
    if depth == 0 { return at + 1 }
  }

  list.size
}

// The first place outside parentheses where no name has to come, and the rest passes the test.
pub fn find_keyword(list: [Token], is_match: fn([Token]) -> Bool) -> Size? {
  var at: Size = 0
  while at < list.size {
    if is_match(list[at..]) and not tokens.surely_expects_name(list[..at]) { return at }
    at = after_parentheses(list, at) else (at + 1)
  }

  none
}
