import test_tabs { BrowserTab, open_tab, wait }

with test_tabs

const notice = "Your saved handouts couldn’t be read."

fn opened_with(stored: Str) -> BrowserTab {
  tab = open_tab("/")
  tab.store(:unsent, "handouts", stored)
  tab.reload()
  tab
}

test "damaged handouts get a notice, which outlasts typing, and stay in storage" {
  tab = opened_with(`{broken`)
  expect tab.value("Handout text") == sample and tab.is_visible(notice)
  tab.type("Handout text", "a")
  wait(1h)
  expect tab.is_visible(notice)
  expect tab.stored(:unsent, "handouts.unread") == `{broken`
}

test "a first visit has no such notice" {
  tab = open_tab("/")
  expect tab.value("Handout text") == sample and not tab.is_visible(notice)
}

test "any damage gets one notice, however soon it's found, until that's dismissed" {
  damaged = each(
    "",
    "null",
    "[]",
    `{"handouts": 3}`,
    `{"handouts": [{"id": "a"}]}`,
    `{"handouts": [{"id": "a", "text": "Riv`,
  )
  tab = opened_with(`{"handouts": [{"id": "a", "text": "Rivers"}]}`)
  expect tab.value("Handout text") == "Rivers" and not tab.is_visible(notice)
  tab.store(:unsent, "handouts", damaged)
  if each(true, false) { tab.reload() }
  wait(1s)
  expect tab.is_visible(notice)
  tab.click("Dismiss")
  wait(1s)
  expect not tab.is_visible(notice)
  tab.type("Handout text", "Hills")
  expect not tab.is_visible(notice)
  expect tab.stored(:unsent, "handouts.unread") == damaged
}

test "the notice ends with the visit, once readable handouts have been saved" {
  tab = opened_with(`{broken`)
  tab.reload()
  expect tab.is_visible(notice)
  tab.type("Handout text", "Hills")
  tab.reload()
  expect tab.value("Handout text") == "Hills" and not tab.is_visible(notice)
}
