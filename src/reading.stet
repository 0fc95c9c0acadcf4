// Reads one script into a draft, with an entry for each thing that its statements do.
import ./down_sections { Piece }
import ./key_checks
import ./scripts { Unrecognized }
import ./sql
import ./statements { Statement }
import ./tokens { Token }

const excerpt_bytes = 72

// A script that's been read by itself. What some of its statements do depends on the other scripts.
pub data Draft { name: Text, source: List<u8>, entries: List<Entry>, down_lines: List<Int> }

pub type Entry =
  | operation(sql.Operation, line: Int)
  | doubt(sql.Doubt, Unrecognized)  // It has its listing, in case it isn't rehearsed.
  | unrecognized(Unrecognized)
  | guess(sql.Guess, line: Int)  // This follows the listing of its statement.

pub fn parse(name: Str, source: [u8], reads_columns: Bool = true) -> Draft {
  claim result.name == name and result.source == source

  // Each piece of the script is read, in order, unless it's a Down section. Then it's named.
  claim any down_sections.divide(divided) returned pieces {
    divided == source
      and entries_in.calls.size == pieces.count(it => not it.is_down)
      and result.down_lines == pieces.filter(it => it.is_down).map(it => it.line)
  }

  claim before entries_in(script, piece, _, with_columns) {
    last down_sections.divide returned pieces
      and script == source
      and with_columns == reads_columns
      and pieces.filter(it => not it.is_down).get(entries_in.calls.size) == piece
  }

  claim result.entries == entries_in.calls.flat_map(call => call.result else [])

  var entries = List<Entry>(), down_lines = List<Int>(), checks_foreign_keys = true
  divided_source = down_sections.divide(source)
  for at, piece in divided_source {
    spec done = divided_source[..at]

    invariant entries_in.calls.size == done.count(it => not it.is_down)
    invariant down_lines == done.filter(it => it.is_down).map(it => it.line)

    if piece.is_down {
      down_lines.push(piece.line)
    } else {
      entries.append(entries_in(source, piece, edit checks_foreign_keys, reads_columns))
    }
  }

  Draft { name, source, entries, down_lines }
}

// An old project may predate UTF-8, or come from a Mac that ended its lines with CR alone.
fn decode(source: [u8]) -> Text {
  text: Text = match source.utf8() {
    some(utf8) => utf8.trim_prefix("\u{feff}")
    none => Text.from_latin1(source)
  }

  if text.has('\n') { text } else { text.replace("\r", "\n") }
}

fn entries_in(
  source: [u8],
  piece: Piece,
  edit checks_foreign_keys: Bool,
  reads_columns: Bool,
) -> List<Entry> {
  // The whole piece is read, and the result has just what `entries_of` gives for each statement.
  claim statements.of.calls.size == 1
    and statements.of(decode(source[piece.start..piece.end]), piece.line) called
  claim last statements.Reader.next returned none
  claim entries_of.calls.size == statements.Reader.next.calls.size - 1
  claim before entries_of(statement, _, _) {
    last statements.Reader.next returned read
      and read == some(statement)
      and entries_of.calls.size == statements.Reader.next.calls.size - 1
  }

  // Columns are read if they were asked for, unless they're those of an INSERT that was read
  // before.
  claim before entries_of(statement, _, with_columns) {
    with_columns == reads_columns
      or (reads_columns and any entries_of(earlier, _, was_read) returned _ {
        was_read
          and not sql.insert_outline(statement.tokens).is_empty()
          and sql.insert_outline(statement.tokens) == sql.insert_outline(earlier.tokens)
      })
  }

  claim result == entries_of.calls.flat_map(call => call.result else [])

  text = decode(source[piece.start..piece.end])
  var reader = statements.of(text, piece.line), entries = List<Entry>()
  var shortcut = InsertShortcut {}
  while reader.next() is some(statement) {
    written = statement.text
    found = shortcut.read(statement, checks_foreign_keys, reads_columns)
    if found is [:unrecognized(_)] and key_checks.set_by(written) is some(is_on) {
      checks_foreign_keys = is_on
    }

    entries.append(found)
  }

  entries
}

// A dump may list a table's columns for each of a million rows. Only the first of those can fail,
// so an INSERT isn't read for columns if it names the same ones as the statement before it.
type InsertShortcut {
  previous: List<Token> = [],  // It's empty after a listed statement, whose columns weren't read.
}

fn InsertShortcut.read(
  edit self,
  take statement: Statement,
  checks_foreign_keys: Bool,
  reads_columns: Bool,
) -> List<Entry> {
  if @is_repeat(statement) {
    return entries_of(statement, checks_foreign_keys, reads_columns: false)
  }

  entries = entries_of(statement, checks_foreign_keys, reads_columns)
  @previous = if entries is [:unrecognized(_), ..] { [] } else { statement.tokens }
  entries
}

fn InsertShortcut.is_repeat(self, statement: Statement) -> Bool {
  outline = sql.insert_outline(statement.tokens)
  not outline.is_empty() and outline == sql.insert_outline(@previous)
}

fn entries_of(statement: Statement, checks_foreign_keys: Bool, reads_columns: Bool) -> List<Entry> {
  // A statement is listed unless it's understood, and each thing that it does is kept.
  claim if sql.meaning_of(statement, checks_foreign_keys, reads_columns) fails _ {
    result is [:unrecognized(listing), ..]
      and is_listing_of(listing, statement)
      and result[1..]
        == sql.guesses_for(statement.tokens).map(it => Entry.guess(it, statement.line))
  }

  claim if sql.meaning_of(statement, checks_foreign_keys, reads_columns) returns meaning {
    match meaning {
      :operations(operations) =>
        result == operations.map(operation => Entry.operation(operation, statement.line))
      :doubt(doubt) =>
        result is [:doubt(kept, listing)] and kept == doubt and is_listing_of(listing, statement)
    }
  }

  meaning = sql.meaning_of(statement, checks_foreign_keys, reads_columns) catch _ {
    guesses = sql.guesses_for(statement.tokens).map(guess => Entry.guess(guess, statement.line))
    return [Entry.unrecognized(listing_of(statement))] + guesses
  }

  match take meaning {
    :operations(operations) => operations.map(operation => :operation(operation, statement.line))
    :doubt(doubt) => [:doubt(doubt, listing_of(statement))]
  }
}

spec fn is_listing_of(listing: Unrecognized, statement: Statement) -> Bool {
  listing.line == statement.line and listing.last_line == statement.last_line
}

fn listing_of(statement: Statement) -> Unrecognized {
  excerpt = excerpt_of(statement.text)
  Unrecognized { line: statement.line, last_line: statement.last_line, excerpt }
}

fn excerpt_of(statement: Str) -> Text {
  var excerpt = ""
  for word in statement.words() {
    if not excerpt.is_empty() { excerpt.push(' ') }
    excerpt.add(word)
    if excerpt.size > excerpt_bytes { return "{excerpt.first_bytes(excerpt_bytes)}..." }
  }

  excerpt
}
