import test_tabs { css }
import ./helpers { exercise_of, five_lines_both_sides, hellos, long_heading }
import ./page_helpers { flip_switch, tab_with }

with test_tabs

test "the dots, the tints and the print are each drawn at their own cell" {
  tab = tab_with("3b")

  // After an indent of two come dots 3456, 14, 56 and 12.
  expect tab.attribute(css(".sheet .dots"), "d")
    == "M46 41h0M54 25h0M54 33h0M54 41h0"
      + "M66 25h0M74 25h0"
      + "M94 33h0M94 41h0"
      + "M106 25h0M106 33h0"
  expect tab.texts(css(".sheet .print")) == ["3b"]
  expect tab.attribute(css(".sheet .print"), "x") == "70 110"
  expect tab.attribute(css(".sheet .tint-digit"), "transform") == "translate(40)"
  expect tab.attribute(css(".sheet .tint-letter"), "transform") == "translate(80)"
}

test "lines wrap by cells, and each shows how many it takes" {
  // This is 39 characters in print.
  tab = tab_with("1. Asha and Ravi met 12 friends in Pune")
  expect tab.texts(css(".sheet .print")) == ["1. Asha and Ravi met 12 friends in", "Pune"]
  expect tab.texts(css(".cell-count")) == ["38", "7"]
  expect tab.texts(css(".spare")) == ["23 lines to spare"]
}

test "a sheet that ends early says why" {
  tab = tab_with(hellos(23) + "7. Pick one of these.\n(a) hot\n(b) cold")
  expect tab.texts(css("#sheet-2 .print")) == ["7. Pick one of these.", "(a) hot", "(b) cold"]
  expect tab.texts(css(".sheet header span")) == ["23 of 25 lines", "3 of 25 lines"]
  expect tab.texts(css(".spare"))
    == ["2 lines left empty, to keep “7. Pick one of…” together", "22 lines to spare"]

  tab.type("Handout text", hellos(24) + "# Rivers\nThe Ganga")
  expect tab.texts(css("#sheet-1 .spare"))
    == ["1 line left empty, to keep “Rivers” with what follows"]
}

test "a heading that moves to stay whole doesn't say that it's kept with what follows" {
  tab = tab_with(hellos(24) + long_heading)
  expect tab.texts(css(".sheet header span")) == ["24 of 25 lines", "2 of 25 lines"]
  expect tab.texts(css("#sheet-1 .spare"))
    == ["1 line left empty, to keep “Words that we have…” together"]

  tab.type("Handout text", hellos(24) + long_heading + "crow")
  expect tab.texts(css("#sheet-1 .spare"))
    == ["1 line left empty, to keep “Words that we have” with what follows"]
}

test "an empty handout has no sheets, and says what to do" {
  tab = tab_with("")
  expect tab.count(css(".sheet")) == 0
  expect tab.is_visible("Type or paste a handout, and its braille will appear here.")
}

test "on both sides, each drawn side says which sheet it's on and which way up" {
  tab = tab_with(hellos(4) + exercise_of(7), on: five_lines_both_sides)
  expect tab.texts(css(".sheet h3, .empty-back b"))
    == ["Sheet 1 of 2, front", "Sheet 1 of 2, back", "Sheet 2 of 2, front", "Sheet 2 of 2, back"]
  expect tab.texts(css(".sheet header span")) == ["4 of 5 lines", "5 of 5 lines", "2 of 5 lines"]
  expect tab.texts(css("#sheet-2-back .print")) == ["(e) x", "(f) x"]
  expect tab.texts(css(".sum h2, .sum .sides")) == ["2 sheets", "(3 sides)"]

  flip_switch(tab)
  expect tab.texts(css(".sheet h3, .empty-back"))
    == ["Sheet 1 of 3", "Sheet 2 of 3", "Sheet 3 of 3"]
}

test "an empty back names the exercise or part that's kept together, and not what leads up to it" {
  (text, name) = each(
    (exercise_of(7), "1. Say."),
    ("# Words\n" + exercise_of(7), "1. Say."),
    ("Exercise 2\n" + exercise_of(7) + exercise_of(7), "1. Say."),
    ("Name the bird.\n" + "> x\n".repeat(6), "Name the bird."),
  )
  tab = tab_with(hellos(4) + text, on: five_lines_both_sides)
  expect tab.has_text(css("#sheet-1-back"), "is left empty, to keep “{name}…” together")
}

test "an empty back's note goes when the back is needed" {
  tab = tab_with(hellos(4) + exercise_of(7), on: five_lines_both_sides)
  expect tab.count(css(".empty-back")) == 1
  tab.type("Handout text", hellos(6))
  expect tab.count(css(".empty-back")) == 0
  expect tab.texts(css("#sheet-1-back .print")) == ["Hello"]
}

test "a sheet that ends at a break says so" {
  tab = tab_with(hellos(2) + "---\n" + each("Hello", "# Answers"))
  expect tab.texts(css(".spare"))
    == ["23 lines left empty, since you asked for a new sheet", "24 lines to spare"]
}

test "an empty back says whether a break left it empty, or an exercise did" {
  tab = tab_with(hellos(2) + "---\n" + hellos(4) + exercise_of(7), on: five_lines_both_sides)
  expect tab.texts(css(".empty-back")) == [
    "Sheet 1 of 3, back is left empty, since you asked for a new sheet.",
    "Sheet 2 of 3, back is left empty, to keep “1. Say.…” together on one sheet.",
  ]
}
