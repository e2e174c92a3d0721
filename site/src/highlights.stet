// Cuts the typed text into pieces, so that the editor can highlight some of them.
import ./flags { Flag }
import ./layout { Layout }
import ./outline { Kind }
import ./paper { Side }
import ./syntax { is_sheet_break }
import ./trims { Saving }
import ./typed_text { Extract, lines_of }

pub type Highlight = ordinary | flagged | trim

// `starts` is the side that begins here, for any but the first.
pub data Piece { text: Text, highlight: Highlight = :ordinary, starts: Side? = none }

// An empty line has no kind, and nor has a break.
pub data ShownLine {
  pieces: List<Piece>,
  is_break: Bool,
  is_waiting: Bool = false,
  kind: Kind? = none,
}

pub fn highlight_lines(
  text: Str,
  layout: Layout,
  flags: [Flag],
  savings: [Saving],
) -> List<ShownLine> {
  // Each character is a piece at first, so that a column can index them.
  var lines = lines_of(text).map(chars => ShownLine {
    pieces: chars.map(char => Piece { text: "{char}" }),
    is_break: is_sheet_break(chars),
  })

  for paragraph in layout.paragraphs { lines[paragraph.line].kind = paragraph.kind }
  for index, edit line in lines {
    line.is_waiting = line.is_break and layout.is_break_waiting(index)
  }

  for saving in savings {
    for trim in saving.trims { paint(edit lines, trim.cut, :trim) }
  }

  for flag in flags {
    for place in flag.places { paint(edit lines, place, :flagged) }
  }

  for index in 1..layout.sides.size {
    if layout.sides[index].is_empty() { continue }
    row = layout.rows[layout.sides[index].from]
    lines[row.line].pieces[row.cells[0].column].starts = layout.paper.side(index)
  }

  lines.map(line => ShownLine { ..line, pieces: merged(line.pieces) })
}

fn paint(edit lines: List<ShownLine>, extract: Extract, highlight: Highlight) {
  for column in extract.from..extract.to {
    lines[extract.line].pieces[column].highlight = highlight
  }
}

fn merged(pieces: [Piece]) -> List<Piece> {
  var runs = List<Piece>()
  for piece in pieces {
    if runs.last()?.highlight == piece.highlight and piece.starts is none {
      runs[runs.size - 1].text.add(piece.text)
    } else {
      runs.push(piece)
    }
  }

  runs
}
