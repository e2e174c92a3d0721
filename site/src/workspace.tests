import test_tabs { css, open_tab, role }

with test_tabs

test "a phone shows one half at a time, and a line of braille leads back to its text" {
  set_time_limit(120s)
  tab = open_tab("/")
  tab.resize(360, 740)
  expect tab.is_visible("Handout text") and not tab.is_visible("Sheet 1 of 2")
  tab.click(role(:tab, "Braille"))
  expect tab.is_visible("Sheet 1 of 2") and not tab.is_visible("Handout text")
  expect not tab.overflows_horizontally(css("html"))
  tab.click(css("#row-1"))
  expect tab.is_focused("Handout text")
}

test "deleted text can be brought back after a tablet is turned" {
  set_time_limit(120s)
  tab = open_tab("/")
  tab.resize(1100, 800)
  typed = tab.value("Handout text")
  tab.press_in("Handout text", "ctrl+a")
  tab.press("backspace")
  expect tab.value("Handout text") == ""
  tab.resize(800, 1100)
  tab.press_in("Handout text", "ctrl+z")
  expect tab.value("Handout text") == typed
}

test "the editor keeps its focus, caret and history between any two sizes of window" {
  set_time_limit(120s)
  (from, to) = (each(360, 900, 901, 1400), each(360, 900, 901, 1400))
  tab = open_tab("/")
  tab.resize(from, 800)
  typed = tab.value("Handout text")
  tab.press_in("Handout text", "ctrl+home")
  tab.press("delete")
  tab.resize(to, 700)
  expect tab.is_focused("Handout text") and not tab.overflows_horizontally(css("main"))
  expect tab.is_visible("Sheet 1 of 2") == (to > 900)
  tab.press("delete")
  expect tab.value("Handout text") == typed[2..]
  for _ in 0..2 { tab.press("ctrl+z") }
  expect tab.value("Handout text") == typed
}

// The panel is drawn by hand, so this checks that it has the ids that the tabs use.
test "the halves are the tabs' panel, but only while there are tabs" {
  set_time_limit(120s)
  tab = open_tab("/")
  tab.resize(360, 740)
  tab.click(role(:tab, "Braille"))
  (selected, panel) = (css("[aria-selected=true]"), css("[role=tabpanel]"))
  expect tab.attribute(selected, "aria-controls") == tab.attribute(panel, "id")
  expect tab.attribute(selected, "id") == tab.attribute(panel, "aria-labelledby")
  tab.resize(1400, 740)
  expect tab.count(panel) == 0
}
