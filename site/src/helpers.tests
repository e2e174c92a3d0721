import ./cells { Cell, as_unicode, no_dots }
import ./layout { Layout }
import ./output { handout_text }
import ./paper { Height, Paper }

// Paper of 40 cells, whose sides soon fill.
pub const five_lines = Paper { height: 5 }
pub const five_lines_both_sides = Paper { height: 5, is_two_sided: true }

// At 40 cells, this takes two rows.
pub const long_heading = "# Words that we have learned in this lesson so far\n"

// The cells as text, with a plain space for an empty cell so that tests can be read.
pub fn dots(row: [Cell]) -> Text { as_unicode(row).replace("{no_dots}", " ") }

// Prose that takes this many rows, and that no trim could shorten.
pub fn hellos(count: Int) -> Text { "Hello\n".repeat(count) }

// "1. Say." and then the parts "(a) x", "(b) x" and so on, to make this many lines in all.
pub fn exercise_of(lines: Int) -> Text {
  "1. Say.\n" + List.filled_by(lines - 1, at => "({Char(Int('a') + at)}) x\n").join("")
}

// How many rows each side has.
pub fn sides(text: Str, on: Paper = five_lines) -> List<Int> {
  Layout(text, on).sides.map(side => side.to - side.from)
}

// The typed lines from `from` up to `to` must be on one side, if they'd fit on one.
pub fn expect_together_if_they_fit(laid_out: Layout, from: Int, to: Int) {
  paper = laid_out.paper
  room = if paper.is_numbered { paper.height - 1 } else { paper.height }
  rows_on_each = laid_out.sides.map(side => {
    laid_out.rows[side.from..side.to].count(row => from <= row.line < to)
  })

  expect rows_on_each.sum() > room or rows_on_each.count(rows => rows > 0) == 1
}

const spaces = ascii_set(" ")

// The empty cells before each copied line, with a "|" where a sheet ends. A slash ends a typed
// line.
pub fn indents(typed: Str, height: Height = 25) -> Text {
  braille = handout_text(Layout(typed.replace(" / ", "\n"), Paper { height }), :ascii)
  sheets = braille.split('\u{c}').list()
  sheets.map(sheet => sheet.lines().map(line => "{line.skip(0, spaces)}").join(" ")).join(" | ")
}
