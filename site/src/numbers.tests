import ./braille { translate }
import ./helpers { dots }

fn marked(print: Str) -> Text { dots(translate(print.chars.list())) }

test "one number sign covers a number's digits, commas and decimal point" {
  expect marked("1,00,000.50") == "⠼⠁⠂⠚⠚⠂⠚⠚⠚⠲⠑⠚"
  expect marked(".5") == "⠼⠲⠑"
  expect marked("p.5") == "⠏⠲⠼⠑"
}

test "a space, a hyphen, a colon or a slash ends a number" {
  expect marked("1 2-3:4/5") == "⠼⠁ ⠼⠃⠤⠼⠉⠒⠼⠙⠸⠌⠼⠑"
}

test "a to j get a letter sign after a digit, even across a full stop or a comma" {
  expect marked("32") == "⠼⠉⠃"
  expect marked("3b") == "⠼⠉⠰⠃"
  expect marked("3.b") == "⠼⠉⠲⠰⠃"
  expect marked("3,j") == "⠼⠉⠂⠰⠚"
  expect marked("3…a") == "⠼⠉⠲⠲⠲⠰⠁"
  expect marked("3ab4") == "⠼⠉⠰⠁⠃⠼⠙"
}

test "no cell is spent on a letter that can't be misread" {
  expect marked("3rd") == "⠼⠉⠗⠙"
  expect marked("3B") == "⠼⠉⠠⠃"
  expect marked("3 b 3-b") == "⠼⠉ ⠃ ⠼⠉⠤⠃"
}
