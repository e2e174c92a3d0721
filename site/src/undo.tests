// The browser's own undo, after the page has changed the text.
import random
import test_tabs { BrowserTab, css, becomes_true, open_tab, role, wait }
import ./helpers { hellos }
import ./page_helpers { tab_with }
import ./sample { sample }

with test_tabs

const field = "Handout text"

// Types over a story, as a paste does, and then makes a replacement.
fn tab_after_replacement() -> BrowserTab {
  tab = tab_with("My story.")
  tab.press_in(field, "ctrl+a")
  tab.paste(field, "Pay ₹5")
  tab.click("Use “Rs”")
  tab
}

test "Ctrl+Z takes back a replacement, and then what came before it" {
  set_time_limit(120s)
  tab = tab_after_replacement()
  expect tab.value(field) == "Pay Rs 5"
  tab.press_in(field, "ctrl+z")
  expect tab.value(field) == "Pay ₹5"
  tab.press("ctrl+z")
  expect tab.value(field) == "My story."
}

test "undo and redo come back to a replacement in text that was typed key by key" {
  set_time_limit(120s)
  tab = tab_with("")
  tab.focus(field)
  for char in "A pen costs ₹5.".chars {
    tab.press(if char == ' ' { "space" } else { "{char}" })
  }

  tab.click("Use “Rs”")
  tab.click(field)
  for keys in ["ctrl+z", "ctrl+z", "ctrl+shift+z", "ctrl+shift+z"] {
    tab.press(keys)
    expect "A pen costs ₹5.".starts_with(tab.value(field))
      or tab.value(field) == "A pen costs Rs 5."
  }

  expect tab.value(field) == "A pen costs Rs 5."
}

test "typing after a replacement can be undone" {
  set_time_limit(120s)
  tab = tab_after_replacement()
  tab.press_in(field, "ctrl+end")
  tab.press("0")
  expect tab.value(field) == "Pay Rs 50"
  tab.press("ctrl+z")
  expect tab.value(field) == "Pay Rs 5"
}

test "Ctrl+Z takes back the page's Undo, and a change to several lines in one step" {
  set_time_limit(120s)
  tab = tab_with("🙂\n₹5\nor\n₹6\nEnd")
  tab.click("Use “Rs”")
  tab.click("Undo")
  tab.press_in(field, "ctrl+z")
  expect tab.value(field) == "🙂\nRs 5\nor\nRs 6\nEnd"
  tab.press("ctrl+z")
  tab.reload()
  expect tab.value(field) == "🙂\n₹5\nor\n₹6\nEnd"
}

test "a replacement leaves the text where it's scrolled to, and doesn't take the focus" {
  set_time_limit(120s)
  tab = tab_with(hellos(80) + "₹5")
  tab.reload()
  top = tab.bounding_box(css("#typed-0")).y
  tab.click("Use “Rs”")
  expect tab.value(field) == hellos(80) + "Rs 5" and not tab.is_focused(field)
  expect tab.bounding_box(css("#typed-0")).y == top
}

test "a replacement that spans over 200 lines ends the undo, but later typing has its own" {
  set_time_limit(120s)
  between = each(198, 199)
  (typed, mended) = ("₹5\n{hellos(between)}₹6", "Rs 5\n{hellos(between)}Rs 6")
  tab = tab_with(typed)
  tab.click("Use “Rs”")
  tab.press_in(field, "x")
  tab.press("ctrl+z")
  expect tab.value(field) == mended
  tab.press("ctrl+z")
  expect tab.value(field) == if between == 198 { typed } else { mended }
}

test "another tab ends the undo only if it changes this handout, and leaves the focus" {
  set_time_limit(120s)
  tab = tab_with("Rivers")
  tab.press_in(field, "x")
  other = open_tab("/")
  is_same_handout = each(true, false)
  if not is_same_handout {
    other.click("My handouts")
    other.click("New handout")
  }

  other.type(field, "Hills")
  wait(1s)
  expect tab.is_focused(field)
  tab.press("ctrl+z")
  expect tab.value(field) == if is_same_handout { "Hills" } else { "Rivers" }
}

test "the page's Undo isn't offered in another handout, even one with the same text" {
  set_time_limit(120s)
  tab = tab_after_replacement()
  expect tab.is_visible("Undo")
  tab.click("My handouts")
  tab.click("Duplicate this one")
  expect not tab.is_visible("Undo")
}

type Step =
  | type_key
  | paste
  | paste_over_all
  | replace
  | replace_and_undo
  | replace_and_undo_from_braille
  | type_in_other_tab
  | duplicate

fn take_step(tab: BrowserTab, step: Step, edit had: Set<Text>) {
  if step is :replace | :replace_and_undo | :replace_and_undo_from_braille {
    if not tab.value(field).contains("₹") { take_step(tab, :paste, edit had) }
    tab.click("Use “Rs”")
    had.add(tab.value(field))
  }

  match step {
    :type_key => tab.press_in(field, "x")
    :paste => tab.paste(field, "₹{had.size}\n🙂 ")
    :paste_over_all => {
      tab.press_in(field, "ctrl+a")
      tab.paste(field, "Pay ₹{had.size}")
    }
    :replace => {}
    :replace_and_undo => tab.click("Undo")
    :replace_and_undo_from_braille => {
      tab.click(role(:tab, "Braille"))
      tab.click("Undo")
      tab.click(role(:tab, "Text"))
    }
    :type_in_other_tab => {
      if tab.value(field).is_empty() { take_step(tab, :paste, edit had) }
      other = open_tab("/")
      other.type(field, "Changed {had.size}")
      other.close()
      expect becomes_true(5s, () => tab.value(field) == "Changed {had.size}")
    }
    :duplicate => {
      if tab.value(field).is_empty() { return }
      tab.click("My handouts")
      tab.click("Duplicate this one")
      had.clear()
    }
  }

  had.add(tab.value(field))
}

// The window is narrow, so that the text can be out of sight when the page changes it.
test "whatever changes the text, undo and redo give only texts that the handout has had" {
  set_time_limit(120s)
  var dice = random.new(each(0..4)), steps = Step.all[..] + Step.all, had = Set<Text>()
  dice.shuffle(edit steps)
  tab = tab_with("My story.")
  tab.resize(800, 900)
  for text in [sample, "", "My story."] { had.add(text) }
  for step in steps {
    take_step(tab, step, edit had)
    (undone, redone) = (dice.below(4), dice.below(4))
    for keys in List.filled(undone, "ctrl+z") + List.filled(redone, "ctrl+shift+z") {
      tab.press_in(field, keys)
      text = tab.value(field)
      expect (step, text, had.has(text)) == (step, text, true)
      drawn = tab.texts(css(".typed > :is(.ordinary, .flagged, .trim)"))
      expect drawn.join("").words().list().join("") == text.words().list().join("")
    }
  }
}
