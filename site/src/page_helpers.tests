import json
import test_tabs { BrowserTab, open_tab }
import ./paper as papers { Paper }

// With no paper given, the tab has the settings of a first visit.
pub fn tab_with(text: Str, on: Paper? = none) -> BrowserTab {
  tab = open_tab("/")
  tab.type("Handout text", "")
  tab.paste("Handout text", text)
  if on is some(paper) { reload_on(tab, paper) }
  tab
}

pub fn reload_on(tab: BrowserTab, paper: Paper) {
  tab.store(:local, "settings", "\{\"paper\": {json.encode(paper)}}")
  tab.reload()
}

// Turns "Emboss on both sides" off or on, in a tab that has five lines.
pub fn flip_switch(tab: BrowserTab) {
  tab.click("40 cells × 5 lines")
  tab.click("Emboss on both sides")
  tab.press("escape")
}
