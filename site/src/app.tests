import test_tabs { css, open_tab }
import ./braille_line { Tint }

with test_tabs

test "a first visit shows a sample that runs onto a second sheet" {
  tab = open_tab("/")
  expect tab.texts(css(".sheet h3")) == ["Sheet 1 of 2", "Sheet 2 of 2"]
  expect tab.texts(css(".sheet .print"))[0] == "The Thirsty Crow"
}

test "the worksheet in README.md takes the sheets and gives the braille that it says" {
  tab = open_tab("/")
  tab.click("My handouts")
  tab.click("New handout")
  worksheet = """
    # The Crow
    Class 4b
    A thirsty crow saw a pot.
    1. Who was thirsty?
    2. Fill in the blanks.
    (a) The crow saw a ___.
    (b) It has 2 l__s.
    """
  tab.type("Handout text", worksheet)
  expect tab.texts(css(".sheet header span")) == ["7 of 25 lines"]
  tab.click("40 cells × 25 lines")
  tab.type("Lines on a sheet", "5")
  tab.press("escape")
  expect tab.texts(css(".sheet header span")) == ["4 of 5 lines", "3 of 5 lines"]

  first = """
                   ⠠⠞⠓⠑ ⠠⠉⠗⠕⠺
      ⠠⠉⠇⠁⠎⠎ ⠼⠙⠰⠃
      ⠠⠁ ⠞⠓⠊⠗⠎⠞⠽ ⠉⠗⠕⠺ ⠎⠁⠺ ⠁ ⠏⠕⠞⠲
    ⠼⠁⠲ ⠠⠺⠓⠕ ⠺⠁⠎ ⠞⠓⠊⠗⠎⠞⠽⠦
    """
  second = """
    ⠼⠃⠲ ⠠⠋⠊⠇⠇ ⠊⠝ ⠞⠓⠑ ⠃⠇⠁⠝⠅⠎⠲
      ⠐⠣⠁⠐⠜ ⠠⠞⠓⠑ ⠉⠗⠕⠺ ⠎⠁⠺ ⠁ ⠨⠤⠲
      ⠐⠣⠃⠐⠜ ⠠⠊⠞ ⠓⠁⠎ ⠼⠃ ⠇⠨⠤⠨⠤⠎⠲
    """
  tab.click("Get braille")
  tab.click("Copy")
  expect tab.copied() == "{first}\n\u{c}{second}\n".replace(" ", "\u{2800}")
}

test "the key draws the signs that it describes" {
  tab = open_tab("/")
  tab.click("Reading the dots")
  tints = List.filled_by(8, at => tab.count(css("dialog dt:nth-of-type({at + 1}) .tint")))
  expect tints == [1, 2, 5, 1, 2, 0, 0, 1]
  expect tab.texts(css("dialog dt:nth-of-type(7) .print")) == ["b__k"]
  tab.click("Close")
  expect tab.count(css("dialog dt")) == 0
}

test "random use doesn't break the page" {
  set_time_limit(120s)
  open_tab("/").run_random_steps(120)
}

test "saved settings that make no sense give way to the usual ones" {
  tab = open_tab("/")
  tab.store(:local, "settings", `{"paper": {"width": 32}}`)
  tab.reload()
  expect tab.is_visible("32 cells × 25 lines")
  tab.store(:local, "settings", `{"paper": {"width": 0}}`)
  tab.reload()
  expect tab.is_visible("40 cells × 25 lines")
}

// On the sheets a tint is explained only by a tooltip, which takes a mouse.
test "the key explains every tint" {
  tab = open_tab("/")
  tab.click("Reading the dots")
  badges = tab.texts(css("dialog .tint"))
  for tint in Tint.all { expect tint.badge.is_empty() or badges.has(tint.badge) }
  expect tab.count(css("dialog .tint-missing")) == 1
}
