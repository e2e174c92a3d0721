import test_tabs { BrowserTab, open_tab }

// Prose that takes this many rows, and that no trim could shorten.
pub fn filler(rows: Int) -> Text { "line\n".repeat(rows) }

pub fn tab_with(text: Str) -> BrowserTab {
  tab = open_tab("/")
  tab.type("Handout text", "")
  tab.paste("Handout text", text)
  tab
}
