import ./cells { Cell, as_unicode, no_dots }

// The cells as text, with a plain space for an empty cell so that tests can be read.
pub fn dots(row: [Cell]) -> Text { as_unicode(row).replace("{no_dots}", " ") }

pub fn hellos(count: Int) -> Text { "Hello\n".repeat(count) }

// "1. Say." and then the parts "(a) x", "(b) x" and so on, to make this many lines in all.
pub fn exercise_of(lines: Int) -> Text {
  "1. Say.\n" + List.filled_by(lines - 1, at => "({Char(Int('a') + at)}) x\n").join("")
}
