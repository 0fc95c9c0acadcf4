// Finds the sections that goose, sql-migrate and dbmate only run to undo a script. This goes by
// lines of bytes, so that nothing in such a section can affect how the rest is read.
import ./tokens

// The bytes of a script from `start` to `end`, which begin on `line`.
pub data Piece { is_down: Bool, start: Size, end: Size, line: Int }

const down_markers: List<Text> = ["-- +goose down", "-- +migrate down", "-- migrate:down"]
const up_markers: List<Text> = ["-- +goose up", "-- +migrate up", "-- migrate:up"]

// The pieces are Up and Down by turns. The first is Up, even if it has to be empty.
pub fn divide(script: [u8]) -> List<Piece> {
  // Every byte is in one piece.
  claim result.size > 0 and result[0].start == 0 and result[result.size - 1].end == script.size
  claim every at, piece in result {
    piece.start <= piece.end <= script.size and (at == 0 or piece.start == result[at - 1].end)
  }

  // Only a Down line begins a Down section, no Up line is inside one, and no Down line is outside.
  claim every piece in result {
    (not piece.is_down or has_marker_at(script, piece.start, is_down: true))
      and every at in piece.start..piece.end { not has_marker_at(script, at, not piece.is_down) }
  }

  line_end = line_end_of(script)
  var pieces = List<Piece>(), is_down = false, start: Size = 0, line = 1
  loop {
    var end = start, next_line = line
    while end < script.size and not is_marker(script, end, not is_down) {
      end = min(end + script[end..].find_or_end(line_end) + 1, script.size)
      next_line += 1
    }

    pieces.push(Piece { is_down, start, end, line })
    if end == script.size { return pieces }
    (is_down, start, line) = (not is_down, end, next_line)
  }
}

spec fn has_marker_at(script: [u8], at: Int, is_down: Bool) -> Bool {
  0 <= at < script.size
    and (at == 0 or script[at - 1] == line_end_of(script))
    and is_marker(script, at, is_down)
}

fn line_end_of(script: [u8]) -> u8 {
  if script.has('\n') { '\n' } else { '\r' }
}

// Whether the line that begins at `start` is a Down line, or else an Up line.
fn is_marker(script: [u8], start: Size, is_down: Bool) -> Bool {
  line = if start == 0 { script.strip_prefix("\u{feff}") else script } else { script[start..] }
  line.starts_with("--") and (if is_down { down_markers } else { up_markers }).any(marker => {
    line.starts_with_no_case_ascii(marker)
      and (line.size == marker.size or tokens.blanks.has(line[marker.size]))
  })
}
