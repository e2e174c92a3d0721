// Converts between places in the typed text and places on the sheets.
import ./cells { text_of }
import ./layout { Row }
import ./typed_text { lines_of }

pub data Place { line: Int, column: Int }

pub fn place_after(start_of_text: Str) -> Place {
  lines = lines_of(start_of_text)
  Place { line: lines.size - 1, column: lines[lines.size - 1].size }
}

pub fn text_before(text: Str, place: Place) -> Text {
  var lines = lines_of(text)
  lines.truncate(place.line + 1)
  lines[place.line].truncate(place.column)
  lines.map(chars => text_of(chars)).join("\n")
}

// Gives none for a place in an empty line, which isn't embossed.
pub fn row_at(rows: [Row], place: Place) -> Int? {
  first = try rows.find_where(row => row.line == place.line)
  rows.find_last_where(row => row.line == place.line and row.cells[0].column <= place.column)
    else first
}

test "a place leads back to the text before it" (before: Text, after: Text) {
  expect text_before(before + after, place_after(before)) == before
}
