import test_tabs { BrowserTab, becomes_true, css, open_tab, role }
import ./helpers { exercise_of, five_lines_both_sides, hellos }
import ./page_helpers { flip_switch, tab_with }

with test_tabs

fn figures(tab: BrowserTab) -> List<Text> { tab.texts(css(".sum h2, .sum .sides, .sum strong")) }

test "the paper is counted for the whole class" {
  tab = tab_with(hellos(25))
  expect figures(tab) == ["1 sheet", "12 in all"]
  tab.type("Handout text", hellos(51))
  tab.type("Copies", "7")
  tab.press("enter")
  expect figures(tab) == ["3 sheets", "21 in all"]
  tab.type("Handout text", "")
  expect figures(tab) == ["0 sheets", "0 in all"]
}

test "a number of copies that makes no sense is ignored" {
  tab = tab_with(hellos(26))
  tab.type("Copies", each("0", "", "-3", "many"))
  tab.focus("Handout text")
  expect figures(tab) == ["2 sheets", "24 in all"]
  expect tab.value("Copies") == "12"
}

test "there can be from 1 to 9,999 copies" {
  tab = open_tab("/")
  for copies in ["9999", "10000"] {
    tab.type("Copies", copies)
    tab.focus("Handout text")
    expect figures(tab) == ["2 sheets", "19,998 in all"] and tab.value("Copies") == "9999"
  }

  tab.type("Copies", "1")
  tab.focus("Handout text")
  expect tab.is_visible("copy =") and figures(tab) == ["2 sheets", "2 in all"]
  expect tab.has_text(css(".savings > p"), "to save 1 sheet in all")
}

test "each miniature shows its own sheet" {
  tab = tab_with(hellos(25) + "1. Go\nnow")
  expect tab.attribute(css(".tally nav > :last-child path"), "d") == "M0 0H7M2 1H5"
}

test "the chosen cells and lines reshape the sheets, and are remembered" {
  tab = tab_with(hellos(4) + "The crow flew over the fields")
  tab.click("40 cells × 25 lines")
  tab.type("Cells in a line", "20")
  tab.type("Lines on a sheet", "5")
  tab.reload()
  expect tab.is_visible("20 cells × 5 lines")
  expect tab.texts(css("#sheet-2 .print")) == ["over the fields"]
}

test "numbering takes a line from each sheet, whatever its size" {
  tab = tab_with(hellos(27))
  tab.click("40 cells × 25 lines")
  tab.click("Number each sheet on its last line")
  tab.click("A4")
  expect tab.is_visible("30 cells × 27 lines")
  expect tab.texts(css("#sheet-2 .print")) == ["Hello", "2"]
  expect tab.texts(css("#sheet-2 .line-number")) == ["1", "27"]
}

test "a sheet's number isn't counted as a line to spare" {
  tab = tab_with(hellos(20))
  tab.click("40 cells × 25 lines")
  tab.click("Number each sheet on its last line")
  expect tab.texts(css(".sheet header span, .spare")) == ["20 of 24 lines", "4 lines to spare"]
  expect tab.texts(css(".verdict")) == ["It fits on one sheet, with 4 lines to spare."]
}

test "on both sides, the tally gives sheets and sides, and each copy begins on a fresh sheet" {
  tab = tab_with(hellos(10), on: five_lines_both_sides)
  expect figures(tab) == ["1 sheet", "(2 sides)", "12 in all"]
  tab.type("Handout text", hellos(1))
  expect figures(tab) == ["1 sheet", "(1 side)", "12 in all"]
  tab.type("Handout text", "")
  expect figures(tab) == ["0 sheets", "(0 sides)", "0 in all"]
  tab.type("Handout text", hellos(11))
  expect figures(tab) == ["2 sheets", "(3 sides)", "24 in all"]
  flip_switch(tab)
  expect figures(tab) == ["3 sheets", "36 in all"]
}

test "older settings keep their values with the switch off, and then it's remembered" {
  tab = tab_with(hellos(1))
  older = `{"paper":{"width":30,"height":27,"is_numbered":true},"copies":20}`
  tab.store(:local, "settings", older)
  tab.reload()
  expect tab.value("Copies") == "20"
  tab.click("30 cells × 27 lines")
  expect tab.is_checked("Number each sheet on its last line")
  expect not tab.is_checked("Emboss on both sides")

  tab.click("Emboss on both sides")
  tab.click("A5")
  tab.reload()
  tab.click("20 cells × 18 lines")
  expect tab.is_checked("Emboss on both sides")
  expect tab.is_checked("Number each side on its last line")
  expect tab.value("Lines on a side") == "18" and tab.value("Copies") == "20"
}

test "the miniatures pair each front with its back" {
  tab = tab_with(hellos(4) + exercise_of(7) + "\n" + hellos(4), on: five_lines_both_sides)
  expect [1, 2, 3].map(sheet => tab.count(css(".pair:nth-child({sheet}) button"))) == [2, 2, 1]
  expect tab.attribute(css(".pair .unused"), "aria-label") == "Go to sheet 1, back"
  expect tab.attribute(css(".pair .unused path"), "d") == ""
  expect tab.attribute(css(".pair:last-child button"), "aria-label") == "Go to sheet 3, front"
  expect tab.attribute(css(".pair:last-child path"), "d") == "M2 0H8"
}

test "both sides fit on a phone, and a miniature leads to its own side" {
  set_time_limit(120s)
  tab = tab_with(hellos(4) + exercise_of(7) + "\n" + hellos(100), on: five_lines_both_sides)
  tab.resize(each(320, 360), 740)
  expect not tab.overflows_horizontally(css(".scroller"))
  tab.click(role(:tab, "Braille"))
  for part in ["html", ".tally", ".desk"] { expect not tab.overflows_horizontally(css(part)) }

  tab.click("Go to sheet 2, back")
  top = tab.bounding_box(css(".desk")).y
  expect becomes_true(5s, () => (tab.bounding_box(css("#sheet-2-back")).y - top).abs() < 20.0)
}

test "the tally counts the sheets that a break asks for" {
  tab = tab_with(hellos(2) + "---\nHello", on: five_lines_both_sides)
  expect figures(tab) == ["2 sheets", "(2 sides)", "24 in all"]
  expect tab.attribute(css(".pair .unused"), "aria-label") == "Go to sheet 1, back"
  flip_switch(tab)
  expect figures(tab) == ["2 sheets", "24 in all"]
  tab.type("Handout text", "---")
  expect figures(tab) == ["0 sheets", "0 in all"]
  expect tab.is_visible("Type or paste a handout, and its braille will appear here.")
}
