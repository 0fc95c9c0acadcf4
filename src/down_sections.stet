// Finds the sections that goose, sql-migrate and dbmate only run to undo a script. This goes by
// lines of bytes, so that nothing in such a section can affect how the rest is read.
import ./tokens

// The bytes of a script from `start` to `end`, which begin on `line`.
pub data Piece { is_down: Bool, start: Size, end: Size, line: Int }

const down_markers: List<Text> = ["-- +goose down", "-- +migrate down", "-- migrate:down"]
const up_markers: List<Text> = ["-- +goose up", "-- +migrate up", "-- migrate:up"]

pub fn divide(script: [u8]) -> List<Piece> {
  claim are_pieces_of(script, result) and result.last()?.end == script.size

  line_end = line_end_of(script)
  var pieces = List<Piece>(), is_down = false, start: Size = 0, line = 1
  loop {
    invariant are_pieces_of(script, pieces) and start == (pieces.last()?.end else 0)
    invariant if pieces.is_empty() { not is_down } else { has_marker_at(script, start, is_down) }

    end = next_marker(script, start, not is_down, line_end)
    pieces.push(Piece { is_down, start, end, line })
    if end == script.size { return pieces }
    line += script[start..end].count(c => c == line_end)
    (is_down, start) = (not is_down, end)
  }
}

// The first piece is Up, even if it has to be empty. Each later one begins where the last ended,
// with a Down line or an Up line that says which it is, and has no line of the other kind.
spec fn are_pieces_of(script: [u8], pieces: [Piece]) -> Bool {
  every at, piece in pieces {
    piece.start <= piece.end <= script.size
      and (every inside in piece.start..piece.end {
        not has_marker_at(script, inside, not piece.is_down)
      })
      and if at == 0 {
        piece.start == 0 and not piece.is_down
      } else {
        piece.start == pieces[at - 1].end and has_marker_at(script, piece.start, piece.is_down)
      }
  }
}

spec fn has_marker_at(script: [u8], at: Int, is_down: Bool) -> Bool {
  0 <= at < script.size
    and (at == 0 or script[at - 1] == line_end_of(script))
    and is_marker(script, at, is_down)
}

// Returns the end of the script if there's no such line.
fn next_marker(script: [u8], from: Size, is_down: Bool, line_end: u8) -> Size {
  proved require line_end == line_end_of(script)
  proved require from <= script.size and (from == 0 or script[from - 1] == line_end)
  claim from <= result and (result == script.size or has_marker_at(script, result, is_down))
  claim every at in from..result { not has_marker_at(script, at, is_down) }

  var start = from
  while start < script.size and not is_marker(script, start, is_down) {
    start += 1 + (script[start..].find(line_end) else return script.size)
  }

  start
}

fn line_end_of(script: [u8]) -> u8 {
  if script.has('\n') { '\n' } else { '\r' }
}

// Whether the line that begins at `start` is a Down line, or else an Up line.
fn is_marker(script: [u8], start: Size, is_down: Bool) -> Bool {
  line = if start == 0 { script.strip_prefix("\u{feff}") else script } else { script[start..] }
  line.starts_with("--") and (if is_down { down_markers } else { up_markers }).any(marker => {
    line.starts_with_no_case_ascii(marker)
      and (line.size == marker.size or tokens.blanks.has(line[marker.size]))
  })
}
