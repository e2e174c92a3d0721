// The browser's own undo, after the page has changed the text.
import test_tabs { BrowserTab }
import ./page_helpers { tab_with }

with test_tabs

const field = "Handout text"

// Types over a story, as a paste does, and then makes a replacement.
fn tab_after_replacement() -> BrowserTab {
  tab = tab_with("My story.")
  tab.press_in(field, "ctrl+a")
  tab.paste(field, "Pay ₹5")
  tab.click("Use “Rs”")
  tab
}

test "Ctrl+Z takes back a replacement, and then what came before it" {
  set_time_limit(120s)
  tab = tab_after_replacement()
  expect tab.value(field) == "Pay Rs 5"
  tab.press_in(field, "ctrl+z")
  expect tab.value(field) == "Pay ₹5"
  tab.press("ctrl+z")
  expect tab.value(field) == "My story."
}

test "undo and redo come back to a replacement in text that was typed key by key" {
  set_time_limit(120s)
  tab = tab_with("")
  tab.focus(field)
  for char in "A pen costs ₹5.".chars {
    tab.press(if char == ' ' { "space" } else { "{char}" })
  }

  tab.click("Use “Rs”")
  tab.click(field)
  for keys in ["ctrl+z", "ctrl+z", "ctrl+shift+z", "ctrl+shift+z"] {
    tab.press(keys)
    expect "A pen costs ₹5.".starts_with(tab.value(field))
      or tab.value(field) == "A pen costs Rs 5."
  }

  expect tab.value(field) == "A pen costs Rs 5."
}

test "typing after a replacement can be undone" {
  set_time_limit(120s)
  tab = tab_after_replacement()
  tab.press_in(field, "ctrl+end")
  tab.press("0")
  expect tab.value(field) == "Pay Rs 50"
  tab.press("ctrl+z")
  expect tab.value(field) == "Pay Rs 5"
}
