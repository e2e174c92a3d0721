import test_tabs { BrowserTab, open_tab, wait }

with test_tabs

const notice = "Your saved handouts couldn’t be read."

fn opened_with(stored: Str) -> BrowserTab {
  tab = open_tab("/")
  tab.store(:unsent, "handouts", stored)
  tab.reload()
  tab
}

test "damaged handouts get a notice, which outlasts typing, and stay in storage" {
  tab = opened_with(`{broken`)
  expect tab.value("Handout text") == sample and tab.is_visible(notice)
  tab.type("Handout text", "a")
  wait(1h)
  expect tab.is_visible(notice)
  expect tab.stored(:unsent, "handouts.unread") == `{broken`
}

test "a first visit has no such notice" {
  tab = open_tab("/")
  expect tab.value("Handout text") == sample and not tab.is_visible(notice)
}
