import ./helpers { dots }
import ./spelling { spell }

fn marked(print: Str) -> Text { dots(mark_capitals(spell(print.chars.list()))) }

test "one sign announces a letter, and two a word" {
  expect marked("I am Ravi") == "⠠⠊ ⠁⠍ ⠠⠗⠁⠧⠊"
  expect marked("a BIG CAT sat") == "⠁ ⠠⠠⠃⠊⠛ ⠠⠠⠉⠁⠞ ⠎⠁⠞"
  expect marked("McD") == "⠠⠍⠉⠠⠙"
}

test "a word in capitals ends at a mark, or is ended before a small letter" {
  expect marked("DON'T") == "⠠⠠⠙⠕⠝⠄⠠⠞"
  expect marked("U.K.") == "⠠⠥⠲⠠⠅⠲"
  expect marked("CDs") == "⠠⠠⠉⠙⠠⠄⠎"
}

test "three words in capitals are a passage" {
  expect marked("A BIG CAT sat") == "⠠⠠⠠⠁ ⠃⠊⠛ ⠉⠁⠞⠠⠄ ⠎⠁⠞"
  expect marked("GO - GO GO!") == "⠠⠠⠠⠛⠕ ⠤ ⠛⠕ ⠛⠕⠠⠄⠖"
  expect marked("A BIG Cat") == "⠠⠁ ⠠⠠⠃⠊⠛ ⠠⠉⠁⠞"
}

test "only capital signs are added" (line: List<Char>) {
  expect mark_capitals(spell(line)).filter(cell => cell.role != :capital_sign) == spell(line)
}
