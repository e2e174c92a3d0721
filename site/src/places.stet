// Converts between places in the typed text and places on the sheets.
import ./cells { text_of }
import ./layout { Row }
import ./typed_text { lines_of }

pub data Place { line: Int, column: Int }

pub fn place_after(start_of_text: Str) -> Place {
  lines = lines_of(start_of_text)
  Place { line: lines.size - 1, column: lines[lines.size - 1].size }
}

pub fn text_before(text: Str, place: Place) -> Text {
  var lines = lines_of(text)
  lines.truncate(place.line + 1)
  lines[place.line].truncate(place.column)
  lines.map(chars => text_of(chars)).join("\n")
}

// Gives none for a place in an empty line, which isn't embossed.
pub fn row_at(rows: [Row], place: Place) -> Int? {
  first = try rows.find_where(row => row.line == place.line)
  rows.find_last_where(row => row.line == place.line and row.cells[0].column <= place.column)
    else first
}

test "a place leads back to the text before it" (before: Text, after: Text) {
  expect text_before(before + after, place_after(before)) == before
}

// These lines go in place of what's between two positions, which count UTF-16 units.
pub data Change { from: Int, to: Int, lines: List<Text> }

// The lines from the first that differs to the last.
pub fn changed_lines(earlier: Str, later: Str) -> Change {
  (was, now) = (earlier.split('\n').list(), later.split('\n').list())
  most_kept = min(was.size, now.size) - 1
  var above = 0, below = 0
  while above < most_kept and was[above] == now[above] { above += 1 }
  while above + below < most_kept and was[was.size - 1 - below] == now[now.size - 1 - below] {
    below += 1
  }

  Change {
    from: was.first_items(above).sum(line => line.utf16_size() + 1),
    to: earlier.utf16_size() - was.last_items(below).sum(line => line.utf16_size() + 1),
    lines: now[above..now.size - below].map(line => "{line}"),
  }
}

expect changed_lines("🙂\n₹\na\n₹\nb", "🙂\nRs\na\nRs\nb")
  == Change { from: 3, to: 8, lines: ["Rs", "a", "Rs"] }

expect changed_lines("é", "") == Change { from: 0, to: 1, lines: [""] }
