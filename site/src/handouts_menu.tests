import test_tabs { BrowserTab, css, open_tab, wait }
import ./page_helpers { tab_with }

with test_tabs

fn pick(tab: BrowserTab, item: Str) {
  tab.click("My handouts")
  tab.click(css("[role^=menuitem]", text: item))
}

fn titles(tab: BrowserTab) -> List<Text> {
  tab.click("My handouts")
  listed = tab.texts(css("[role=menuitemradio]"))
  tab.press("escape")
  listed
}

test "handouts are kept apart, and the latest comes back after a reload" {
  tab = tab_with("# Rivers")
  pick(tab, "New handout")
  expect tab.value("Handout text") == "" and tab.is_focused("Handout text")
  tab.type("Handout text", "# Hills")
  tab.reload()
  expect tab.value("Handout text") == "# Hills"
  expect titles(tab) == ["Hills", "Rivers"]
  pick(tab, "Rivers")
  expect tab.texts(css(".sheet .print")) == ["Rivers"]
}

test "a new handout that's left empty isn't kept" {
  tab = tab_with("# Rivers")
  pick(tab, "New handout")
  pick(tab, "New from the sample")
  expect titles(tab) == ["The Thirsty Crow", "Rivers"]
}

test "changing a duplicate leaves the original alone" {
  tab = tab_with("# Rivers")
  pick(tab, "Duplicate this one")
  expect tab.value("Handout text") == "# Rivers"
  tab.type("Handout text", "# Lakes")
  expect titles(tab) == ["Lakes", "Rivers"]
}

test "a deletion can be undone, without losing what was typed since" {
  tab = tab_with("# Rivers")
  pick(tab, "Delete this one")
  expect titles(tab).is_empty()
  tab.type("Handout text", "# Hills")
  tab.click("Undo")
  expect tab.value("Handout text") == "# Rivers"
  expect titles(tab) == ["Rivers", "Hills"]
}

test "two tabs can work on different handouts at once" {
  first = tab_with("# Rivers")
  second = open_tab("/")
  pick(second, "New handout")
  second.type("Handout text", "# Hills")
  expect first.value("Handout text") == "# Rivers"
  first.type("Handout text", "# Lakes")
  wait(1s)
  expect second.value("Handout text") == "# Hills"
  expect titles(second) == ["Lakes", "Hills"]
}

test "typing goes on when the device can't save" {
  tab = tab_with("# Rivers")
  tab.set_storage_full(true)
  tab.type("Handout text", "# Rivers and lakes")
  expect tab.texts(css(".sheet .print")) == ["Rivers and lakes"]
}

test "undoing a deletion keeps what another tab has typed in its place" {
  first = tab_with("# Rivers")
  second = open_tab("/")
  pick(first, "Delete this one")
  wait(1s)
  second.type("Handout text", "# Hills")
  wait(1s)
  first.click("Undo")
  wait(1s)
  expect second.value("Handout text") == "# Hills"
  expect titles(first) == ["Rivers", "Hills"]
}

type Step = write | start | duplicate | open_last

test "undoing a deletion brings one handout back and changes no other" {
  set_time_limit(120s)
  steps = [each(Step.all), each(Step.all)]
  first = tab_with("# Lakes")
  pick(first, "New handout")
  first.type("Handout text", "# Rivers")
  second = open_tab("/")
  pick(first, "Delete this one")
  for at, step in steps {
    tab = if at == 0 { first } else { second }
    wait(1s)
    match step {
      :write => tab.type("Handout text", "{at}")
      :start => pick(tab, "New handout")
      :duplicate => if tab.value("Handout text") != "" { pick(tab, "Duplicate this one") }
      :open_last => {
        tab.click("My handouts")
        tab.click(css("[role=menuitemradio]:last-child"))
      }
    }
  }

  wait(1s)
  before = titles(first)
  first.click("Undo")
  expect first.value("Handout text") == "# Rivers"
  expect titles(first) == ["Rivers"] + before
}
