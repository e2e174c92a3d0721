import test_tabs { css }
import ./helpers { exercise_of, five_lines, five_lines_both_sides, hellos }
import ./page_helpers { flip_switch, tab_with }

with test_tabs

test "unsupported characters are highlighted in the text and on the sheet" {
  tab = tab_with("Pay ₹5\n\n# 🙂 for जल")
  expect tab.texts(css(".highlights .flagged")) == ["₹", "🙂", "जल"]
  expect tab.texts(css(".sheet .tint-missing")) == ["₹", "🙂", "ज", "ल"]
}

test "a bar shows which lines an exercise keeps together" {
  tab = tab_with("Read.\n1. Pick.\nhot or cold\n\nWell done.")
  expect tab.texts(css(".in-exercise")) == ["1. Pick.", "hot or cold"]
}

test "the text shows where a sheet begins, even inside a paragraph, and what to trim" {
  tab = tab_with(hellos(24) + "The crow flew over the fields to look for water.")
  expect tab.texts(css(".sheet-start")) == ["Sheet 2"]
  expect tab.texts(css(".sheet-start + .trim")) == ["for water"]
}

test "the bar and the drawn sheets keep options with their question" {
  second = "(ii) What did she see?\n(A) a pot\n(B) a well\n2. Write."
  tab = tab_with(
    "1. Choose.\n(i) Who was thirsty?\n(A) a crow\n(B) a fox\n{second}",
    on: five_lines,
  )
  expect tab.texts(css(".opens-exercise")) == ["1. Choose.", "2. Write."]
  expect tab.count(css(".in-exercise")) == 8
  expect tab.texts(css("#sheet-2 .print")).join("\n") == second
}

test "the bar and the drawn sheets follow the marks" {
  tab = tab_with(
    "Name\nClass\nDate\nName the bird.\n> (a) crow\n> (b) hen\n# Signs\n> 3 > 2",
    on: five_lines,
  )
  expect tab.texts(css(".opens-exercise")) == ["Sheet 2 Name the bird."]
  expect tab.count(css(".in-exercise")) == 3
  expect tab.texts(css("#sheet-2 .print"))
    == ["Name the bird.", "(a) crow", "(b) hen", "Signs", "3 > 2"]
  expect tab.texts(css(".syntax code")).has(">")
}

test "the start of a back looks different from the start of a sheet, and an empty one has none" {
  tab = tab_with(hellos(4) + exercise_of(7), on: five_lines_both_sides)
  expect tab.texts(css(".typed:has(.sheet-start)")) == ["Sheet 2 1. Say."]
  expect tab.texts(css(".typed:has(.back-start)")) == ["Back (e) x"]
  flip_switch(tab)
  expect tab.texts(css(".sheet-start, .back-start")) == ["Sheet 2", "Sheet 3"]
}

test "a break looks different from text, and isn't embossed" {
  tab = tab_with("Hello\n  ---  \n----\na --- b")
  expect tab.count(css(".sheet-break")) == 1 and tab.count(css("#typed-1.sheet-break")) == 1
  expect tab.texts(css(".sheet .print")) == ["Hello", "----", "a --- b"]
  expect tab.texts(css("#typed-2 .sheet-start")) == ["Sheet 2"]
  expect tab.texts(css(".syntax span")).has("--- new sheet")
}

test "a break says that it waits, for just as long as its exercise fits on a sheet" {
  tab = tab_with(
    "---\n1. Say.\n---\n" + "- x\n".repeat(6) + "2. Say.\n---\nHello\n---",
    on: five_lines_both_sides,
  )
  expect tab.count(css(".sheet-break")) == 4 and tab.count(css(".waiting")) == 1
  expect tab.texts(css("#typed-2 .waiting")) == ["Waits, to keep these lines together"]
  expect tab.texts(css(".typed:has(.sheet-start)")) == ["Sheet 2 2. Say.", "Sheet 3 Hello"]
  flip_switch(tab)
  expect tab.count(css(".waiting")) == 0
  expect tab.texts(css("#typed-3 .sheet-start")) == ["Sheet 2"]
}

test "the textarea lies exactly over its highlights" {
  set_time_limit(120s)
  tab = tab_with(hellos(40))
  expect tab.bounding_box("Handout text") == tab.bounding_box(css(".highlights"))
}
