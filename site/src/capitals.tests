import ./helpers { dots }
import ./spelling { spell }

fn with_signs(print: Str) -> Text { dots(add_capital_signs(spell(print.chars.list()))) }

test "one sign announces a letter, and two a word" {
  expect with_signs("I am Ravi") == "⠠⠊ ⠁⠍ ⠠⠗⠁⠧⠊"
  expect with_signs("a BIG CAT sat") == "⠁ ⠠⠠⠃⠊⠛ ⠠⠠⠉⠁⠞ ⠎⠁⠞"
  expect with_signs("McD") == "⠠⠍⠉⠠⠙"
}

test "a word in capitals ends at punctuation, or is ended before a small letter" {
  expect with_signs("DON'T") == "⠠⠠⠙⠕⠝⠄⠠⠞"
  expect with_signs("U.K.") == "⠠⠥⠲⠠⠅⠲"
  expect with_signs("CDs") == "⠠⠠⠉⠙⠠⠄⠎"
}

test "three words in capitals are a passage" {
  expect with_signs("A BIG CAT sat") == "⠠⠠⠠⠁ ⠃⠊⠛ ⠉⠁⠞⠠⠄ ⠎⠁⠞"
  expect with_signs("GO - GO GO!") == "⠠⠠⠠⠛⠕ ⠤ ⠛⠕ ⠛⠕⠠⠄⠖"
  expect with_signs("A BIG Cat") == "⠠⠁ ⠠⠠⠃⠊⠛ ⠠⠉⠁⠞"
}

test "only capital signs are added" (line: List<Char>) {
  expect add_capital_signs(spell(line)).filter(cell => cell.role != :capital_sign) == spell(line)
}
