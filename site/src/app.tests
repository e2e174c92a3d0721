import test_tabs { css, open_tab }
import ./braille_line { Tint }

with test_tabs

test "a first visit shows a sample that runs onto a second sheet" {
  tab = open_tab("/")
  expect tab.texts(css(".sheet h3")) == ["Sheet 1 of 2", "Sheet 2 of 2"]
  expect tab.texts(css(".sheet .print"))[0] == "The Thirsty Crow"
}

test "the key draws the signs that it describes" {
  tab = open_tab("/")
  tab.click("Reading the dots")
  tints = List.filled_by(8, at => tab.count(css("dialog dt:nth-of-type({at + 1}) .tint")))
  expect tints == [1, 2, 5, 1, 2, 0, 0, 1]
  expect tab.texts(css("dialog dt:nth-of-type(7) .print")) == ["b__k"]
  tab.click("Close")
  expect tab.count(css("dialog dt")) == 0
}

test "random use doesn't break the page" {
  set_time_limit(120s)
  open_tab("/").run_random_steps(120)
}

test "saved settings that make no sense give way to the usual ones" {
  tab = open_tab("/")
  tab.store(:local, "settings", `{"paper": {"width": 32}}`)
  tab.reload()
  expect tab.is_visible("32 cells × 25 lines")
  tab.store(:local, "settings", `{"paper": {"width": 0}}`)
  tab.reload()
  expect tab.is_visible("40 cells × 25 lines")
}

// On the sheets a tint is explained only by a tooltip, which takes a mouse.
test "the key explains every tint" {
  tab = open_tab("/")
  tab.click("Reading the dots")
  badges = tab.texts(css("dialog .tint"))
  for tint in Tint.all { expect tint.badge.is_empty() or badges.has(tint.badge) }
  expect tab.count(css("dialog .tint-missing")) == 1
}
