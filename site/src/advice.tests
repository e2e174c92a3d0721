import test_tabs { css }
import ./helpers { five_lines, five_lines_both_sides, hellos }
import ./page_helpers { flip_switch, tab_with }

with test_tabs

// Each of these runs onto a second line, the first by two words and the second by one.
const field = "The crow flew over the field to look for water.\n"
const stones = "She dropped the stones in, one after another.\n"

test "trims are listed easiest first, with what they would save" {
  tab = tab_with(hellos(22) + field + stones)
  expect tab.texts(css(".savings h2")) == ["One small trim would fit this on 1 sheet"]
  expect tab.has_text(css(".savings > p"), "Shorten any one of these to save 12 sheets in all.")
  expect tab.texts(css(".savings li p")) == ["…in, one after another", "…field to look for water"]
  expect tab.texts(css(".savings small")) == ["1 word, 8 cells", "2 words, 10 cells"]
}

test "Show selects a trim's words, and deleting them saves the sheet" {
  tab = tab_with("“Crow”\n" + hellos(23) + field)
  tab.click("Show for water")
  tab.press("backspace")
  expect tab.texts(css(".sheet .print")).last() == "The crow flew over the field to look."
  expect tab.texts(css(".verdict")) == ["It fits on one sheet, with 0 lines to spare."]
  expect tab.count(css(".savings")) == 0
}

test "trims that only work together say so" {
  tab = tab_with(hellos(48) + field + stones)
  tab.type("Copies", "5")
  tab.press("enter")
  expect tab.texts(css(".savings h2")) == ["2 small trims would fit this on 2 sheets"]
  expect tab.has_text(css(".savings > p"), "Shorten all of these to save 5 sheets in all.")
  expect tab.texts(css(".savings mark")) == ["for water", "another"]
}

test "no trim is offered when none would help" {
  tab = tab_with(hellos(27) + field)
  expect tab.texts(css(".verdict"))
    == ["The last sheet has 4 lines. No small trim was found that saves a sheet."]
}

test "unsupported characters are listed, and can be selected to retype" {
  tab = tab_with("₹5 for 🙂 and ₹6 for जल")
  expect tab.texts(css(".flags h2")) == ["No braille sign in 4 places"]
  expect tab.texts(css(".flags li p")) == ["₹ 2 times", "🙂", "जल"]
  tab.click("Show जल")
  tab.press("x")
  expect tab.value("Handout text") == "₹5 for 🙂 and ₹6 for x"
}

test "a replacement is made everywhere, and can be undone" {
  tab = tab_with("₹5 and ₹6")
  tab.click("Use “Rs”")
  expect tab.value("Handout text") == "Rs 5 and Rs 6" and tab.count(css(".flags")) == 0
  tab.click("Undo")
  expect tab.value("Handout text") == "₹5 and ₹6"
}

test "each flag's button says what it would type, and pressing them all leaves no flag" {
  set_time_limit(120s)
  tab = tab_with("2¼ kg ▪ ₨5 for Ravi´s po\u{200b}t")
  offers: List<Text> = ["Use “1/4”", "Use “•”", "Use “Rs”", "Use “'”", "Remove"]
  expect tab.texts(css(".flags button:not([aria-label])")) == offers
  for offer in offers { tab.click(offer) }
  expect tab.value("Handout text") == "2 1/4 kg • Rs 5 for Ravi's pot"
  expect tab.count(css(".flags")) == 0
}

test "Rs keeps each price as it was" {
  tab = tab_with("₹.50 or ₹50 or ₹0.50")
  tab.click("Use “Rs”")
  expect tab.value("Handout text") == "Rs.50 or Rs 50 or Rs 0.50"
}

test "Undo is withdrawn once it would lose newer typing" {
  tab = tab_with("₹5")
  tab.click("Use “Rs”")
  expect tab.is_visible("Undo")
  tab.type("Handout text", "Rs 5 each")
  expect not tab.is_visible("Undo")
}

const story = "Read the story of the thirsty crow again."

test "on both sides, a trim that saves a whole sheet is suggested" {
  tab = tab_with(hellos(9) + story, on: five_lines_both_sides)
  expect tab.texts(css(".savings h2")) == ["One small trim would fit this on 1 sheet"]
  expect tab.has_text(css(".savings > p"), "Shorten this to save 12 sheets in all.")
  expect tab.texts(css(".savings mark")) == ["again"]
}

test "a trim that saves only a side isn't suggested" {
  tab = tab_with(hellos(each(4, 14)) + story, on: five_lines_both_sides)
  expect tab.count(css(".savings, .trim")) == 0
  flip_switch(tab)
  expect tab.texts(css(".savings mark")) == ["again"]
}

test "the note about the last sheet counts the lines on both its sides" {
  tab = tab_with(hellos(3), on: five_lines_both_sides)
  expect tab.texts(css(".verdict")) == ["It fits on one sheet, with 7 lines to spare."]
  tab.type("Handout text", hellos(9))
  expect tab.texts(css(".verdict")) == ["It fits on one sheet, with 1 line to spare."]
  for (lines, on_last_sheet) in [(12, 2), (18, 8), (23, 3)] {
    tab.type("Handout text", hellos(lines))
    expect tab.has_text(css(".verdict"), "The last sheet has {on_last_sheet} lines.")
  }
}

test "a trim is suggested if it saves a sheet before a break, but not if the break would undo that" {
  tab = tab_with(hellos(4) + "{story}\n---\n" + hellos(5), on: five_lines)
  expect tab.texts(css(".sheet header span")) == ["5 of 5 lines", "1 of 5 lines", "5 of 5 lines"]
  expect tab.texts(css(".savings h2")) == ["One small trim would fit this on 2 sheets"]
  expect tab.has_text(css(".savings > p"), "Shorten this to save 12 sheets in all.")
  expect tab.texts(css(".savings mark")) == ["again"]

  tab.type("Handout text", "{story}\n---\n" + hellos(4))
  expect tab.texts(css(".sheet header span")) == ["2 of 5 lines", "4 of 5 lines"]
  expect tab.count(css(".savings")) == 0
}
