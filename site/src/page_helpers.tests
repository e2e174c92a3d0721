import test_tabs { BrowserTab, open_tab }

// Prose that takes this many rows, and that no trim could shorten.
pub fn filler(rows: Int) -> Text { "line\n".repeat(rows) }

pub fn tab_with(text: Str) -> BrowserTab {
  tab = open_tab("/")
  tab.type("Handout text", "")
  tab.paste("Handout text", text)
  tab
}

// A tab that's set to 40 cells and 5 lines, on both sides.
pub fn two_sided_tab(text: Str) -> BrowserTab {
  tab = tab_with(text)
  tab.store(:local, "settings", `{"paper": {"height": 5, "is_two_sided": true}}`)
  tab.reload()
  tab
}

pub fn flip_switch(tab: BrowserTab) {
  tab.click("40 cells × 5 lines")
  tab.click("Emboss on both sides")
  tab.press("escape")
}
