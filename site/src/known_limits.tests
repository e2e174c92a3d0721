// These pin the limits that README.md gives, and not what a teacher would want. outline.tests has
// the other labels that are misread.
import test_tabs { css }
import ./flags { find_flags }
import ./helpers { dots, five_lines, hellos, indents, sides }
import ./layout { Layout }
import ./page_helpers { tab_with }
import ./paper as papers { Paper }

fn braille_of(text: Str) -> List<Text> {
  Layout(text, Paper {}).rows.map(row => "{dots(row.cells).trim()}")
}

test "a trim can take a later option with its label, or a blank" with test_tabs {
  (question, cut) = each(
    ("1. Who flew? (a) crow (b) fox (c) hen", "(c) hen"),
    ("1. The crow was looking for some cold ______.", "______"),
  )
  tab = tab_with(hellos(4) + question, on: five_lines)
  expect tab.texts(css(".sheet header span")) == ["4 of 5 lines", "2 of 5 lines"]
  expect tab.texts(css(".savings mark")) == [cut]
}

test "an exercise whose label isn't known is split, unless its parts are marked" {
  (question, first, second) = each(
    ("Q.I Give the plural.", "1. box", "2. child"),
    ("Exercise: 1", "(a) box", "(b) child"),
    ("1: Give the plural.", "(a) box", "(b) child"),
    ("Q1. Read.", "Q1.1 Who?", "Q1.2 Why?"),
  )
  above = "Name\nClass\nDate\n{question}\n"
  expect sides("{above}{first}\n{second}") == [5, 1]
  expect sides("{above}> {first}\n> {second}") == [3, 3]
}

test "an example that begins with Ex. I is read as an exercise, unless it's marked" {
  expect indents("1. Change. / Ex. I go - I went / 2. Write.") == "0 0 2"
  expect indents("1. Change. / > Ex. I go - I went / 2. Write.") == "0 2 0"
}

test "a > or # that's meant as text is dropped from the start of a line, with no flag" {
  text = "{each(">", "#")} is a sign"
  expect braille_of(text) == ["⠊⠎ ⠁ ⠎⠊⠛⠝"] and find_flags(text).is_empty()
}

test "five or more missing letters read as one blank" {
  expect braille_of(each("e______t", "e_____t", "e_t")) == ["⠑⠨⠤⠞"]
}

test "some apostrophes and quotation marks get the wrong sign" {
  expect braille_of("Add 's or s' to it.") == ["⠠⠁⠙⠙ ⠠⠦⠎ ⠕⠗ ⠎⠠⠴ ⠞⠕ ⠊⠞⠲"]
  expect braille_of("\"Twinkle\nstar.\"") == ["⠦⠠⠞⠺⠊⠝⠅⠇⠑", "⠎⠞⠁⠗⠲⠠⠶"]
  expect braille_of(`said,"Go`) == braille_of("said,?Go")
}
