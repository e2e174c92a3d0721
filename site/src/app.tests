import test_tabs { css, open_tab }

with test_tabs

test "a first visit shows a sample that runs onto a second sheet" {
  tab = open_tab("/")
  expect tab.texts(css(".sheet h3")) == ["Sheet 1 of 2", "Sheet 2 of 2"]
  expect tab.texts(css(".sheet .print"))[0] == "The Thirsty Crow"
}
