import ./braille { translate }
import ./helpers { dots }

fn with_signs(print: Str) -> Text { dots(translate(print.chars.list())) }

test "one number sign covers a number's digits, commas and decimal point" {
  expect with_signs("1,00,000.50") == "⠼⠁⠂⠚⠚⠂⠚⠚⠚⠲⠑⠚"
  expect with_signs(".5") == "⠼⠲⠑"
  expect with_signs("p.5") == "⠏⠲⠼⠑"
}

test "a space, a hyphen, a colon or a slash ends a number" {
  expect with_signs("1 2-3:4/5") == "⠼⠁ ⠼⠃⠤⠼⠉⠒⠼⠙⠸⠌⠼⠑"
}

test "a to j get a letter sign after a digit, even across a full stop or a comma" {
  expect with_signs("32") == "⠼⠉⠃"
  expect with_signs("3b") == "⠼⠉⠰⠃"
  expect with_signs("3.b") == "⠼⠉⠲⠰⠃"
  expect with_signs("3,j") == "⠼⠉⠂⠰⠚"
  expect with_signs("3…a") == "⠼⠉⠲⠲⠲⠰⠁"
  expect with_signs("3ab4") == "⠼⠉⠰⠁⠃⠼⠙"
}

test "no cell is spent on a letter that can't be misread" {
  expect with_signs("3rd") == "⠼⠉⠗⠙"
  expect with_signs("3B") == "⠼⠉⠠⠃"
  expect with_signs("3 b 3-b") == "⠼⠉ ⠃ ⠼⠉⠤⠃"
}
