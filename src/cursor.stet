// Goes through a list of tokens, whether that's a whole statement or a piece of one.
part of sql

type Cursor { tokens: [Token], at: Size = 0 }

fn Cursor.earlier(self) -> [Token] { @tokens[..@at] }

fn Cursor.rest(self) -> [Token] { @tokens[@at..] }

fn Cursor.peek(self, ahead: Int = 0) -> read Token? { @tokens.get(@at + ahead) }

// Consumes the words of `phrase` if they all come next.
fn Cursor.eat(edit self, phrase: Str) -> Bool {
  // Most tokens are settled here, with no need to split the phrase.
  if not (@peek() is some(:word(first)) and phrase.starts_with(first)) { return false }

  var count = 0
  for expected in phrase.words() {
    if not (@peek(count) is some(:word(word)) and word == expected) { return false }
    count += 1
  }

  @at += count
  true
}

fn Cursor.eat_any(edit self, phrases: [Text]) -> Bool {
  // This is asked of nearly every token, and most of them don't even begin like a phrase.
  some(:word(word)) = @peek() else return false
  initial = word[0]
  for phrase in phrases {
    if phrase[0] == initial and @eat(phrase) { return true }
  }

  false
}

fn Cursor.eat_symbol(edit self, symbol: u8) -> Bool {
  if @peek() is not some(:symbol(found)) or found != symbol { return false }
  @at += 1
  true
}

// Consumes a parenthesis, if one is next, and all up to its partner.
fn Cursor.skip_parentheses(edit self) -> Bool {
  @at = after_parentheses(@tokens, @at) else return false
  true
}
