// The teacher's copy, as the print styles show it. test/printed-pages checks where its pages break.
import test_tabs { BrowserTab, css, role }
import ./helpers { exercise_of, five_lines_both_sides, hellos }
import ./page_helpers { reload_on, tab_with }
import ./paper as papers { Paper }

with test_tabs

// In pixels, what both A4 and Letter paper have inside margins of 10 mm.
const page_width = 718
const page_height = 980

fn shown_lines(tab: BrowserTab) -> List<Text> { tab.screen().lines()[1..].map(line => "{line}") }

test "a printout has every sheet and nothing else, from a wide window or either tab of a phone" {
  set_time_limit(120s)
  tab = tab_with(hellos(24) + "1. Pay ₹5\n(a) 3b")
  phone_tab = each("", "Text", "Braille")
  tab.resize(if phone_tab.is_empty() { 1280 } else { 360 }, 740)
  if not phone_tab.is_empty() { tab.click(role(:tab, phone_tab)) }
  tab.click("My handouts")
  tab.click("Print a teacher’s copy")
  on_screen = shown_lines(tab)

  tab.set_printing(true)
  expect shown_lines(tab).map(line => "{line.first_bytes(12)}") == ["Sheet 1 of 2", "Sheet 2 of 2"]
  expect tab.texts(css("#sheet-1 .print")) == List.filled(24, "Hello")
  expect tab.texts(css("#sheet-2 .print")) == ["1. Pay 5", "(a) 3b"]
  expect tab.texts(css(".tint-missing")) == ["₹"]
  expect tab.bounding_boxes(css(".dots")).size == 26

  tab.set_printing(false)
  expect shown_lines(tab) == on_screen and tab.is_visible("Get braille")
}

test "each sheet fits a printed page and fills its width or height, whatever the braille paper" {
  set_time_limit(120s)
  tab = tab_with(hellos(41))
  tab.resize(page_width, page_height)
  is_two_sided = each(false, true)
  for (width, height) in [(40, 25), (30, 27), (20, 18), (20, 5), (20, 40), (48, 5), (48, 40)] {
    for is_numbered in [false, true] {
      reload_on(tab, Paper { width, height, is_numbered, is_two_sided })
      tab.set_printing(true)
      sheets = tab.bounding_boxes(css(".sheet"))
      expect sheets.size == 41.ceil_div(if is_numbered { height - 1 } else { height })
      for sheet in sheets {
        expect sheet.x >= 0 and sheet.x + sheet.width <= F64(page_width)
        expect sheet.height <= F64(page_height)
        expect max(sheet.width / F64(page_width), sheet.height / F64(page_height)) > 0.9
      }
    }
  }
}

test "on both sides, a printout names each side that has braille, and leaves out an empty back" {
  set_time_limit(120s)
  tab = tab_with(hellos(4) + exercise_of(7), on: five_lines_both_sides)
  expect tab.is_visible(css(".empty-back"))
  tab.set_printing(true)
  expect not tab.is_visible(css(".empty-back"))
  expect tab.bounding_boxes(css(".sheet")).size == 3
  expect tab.texts(css(".sheet h3"))
    == ["Sheet 1 of 2, front", "Sheet 2 of 2, front", "Sheet 2 of 2, back"]
}

test "a printout leaves out a back that a break left empty" {
  set_time_limit(120s)
  tab = tab_with(hellos(2) + "---\nHello", on: five_lines_both_sides)
  tab.set_printing(true)
  expect not tab.is_visible(css(".empty-back"))
  expect tab.bounding_boxes(css(".sheet")).size == 2
  expect tab.texts(css(".sheet h3")) == ["Sheet 1 of 2, front", "Sheet 2 of 2, front"]
}

test "an empty handout has nothing to print" {
  tab = tab_with(each("", "---"))
  tab.click("My handouts")
  expect tab.is_disabled("Print a teacher’s copy")
}

test "the browser's own Print leaves out whatever is open over the sheets" {
  set_time_limit(120s)
  tab = tab_with("Pay ₹5")
  tab.click(
    each("Get braille", "Reading the dots", "My handouts", "40 cells × 25 lines", "Use “Rs”")
  )
  tab.set_printing(true)
  expect shown_lines(tab).map(line => "{line.first_bytes(12)}") == ["Sheet 1 of 1"]
}
