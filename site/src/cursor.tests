import test_tabs { css }
import ./helpers { hellos }
import ./page_helpers { tab_with }

with test_tabs

test "the line that's being typed is picked out on its sheet" {
  tab = tab_with("A title\nThe crow flew over the fields to look for water.")
  expect tab.texts(css(".current .print")) == ["for water."]
  tab.type("Handout text", "A title\n")
  expect tab.count(css(".current")) == 0
}

test "clicking a line of braille puts the caret before its words" {
  tab = tab_with("🙂 “A title”\nThe crow flew over the fields to look for water.\nThe end")
  tab.click(css(".line:nth-of-type(3)"))
  expect tab.is_focused("Handout text")
  expect tab.texts(css(".current .print")) == ["for water."]
  tab.press("x")
  expect tab.value("Handout text").contains("look xfor water")
}

test "the caret is followed onto a later sheet, and is let go with the focus" {
  tab = tab_with(hellos(25) + "The end")
  expect tab.texts(css(".current .print")) == ["The end"]
  tab.focus("Copies")
  expect tab.count(css(".current")) == 0
}
