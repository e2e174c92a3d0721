// Keeps the editor's undo safe. That's the browser's own, whose steps fit only the text that they
// were made in. So the page either types a change in, or starts a new textarea, which has no steps.
import browser
import ./cursor
import ./desk

// Chromium lays the text out again for each line that's typed in, so thousands take many seconds.
const most_lines_retyped = 200

// The text that the textarea's undo steps lead up to.
var typed = desk.text
pub var renewals = 0

// This covers any change that wasn't typed in, such as one from another tab.
task renew {
  restart on desk.text

  if desk.text == @typed { return }
  @typed = desk.text
  @renewals += 1
  if has_focus() {
    await next_draw()
    cursor.field()?.focus(prevent_scroll: true)
  }
}

// One change of several lines can send an event for each, with the same text.
pub fn take_input(text: Str) {
  if text == @typed { return }
  @typed = text
  desk.write(text)
  cursor.read_caret()
}

fn has_focus() -> Bool { document.active_element?.id == cursor.field_id }

// Changes the open handout, in one step that Ctrl+Z can take back if the browser allows.
pub fn rewrite(text: Str) {
  retype(text)
  desk.write(text)
}

// Typing needs the focus, and scrolls to the caret, so both are put back afterward.
fn retype(text: Str) {
  editor = cursor.field() else return
  change = changed_lines(editor.value, text)
  if change.lines.size > most_lines_retyped { return }

  scroller = editor.closest(".scroller") else panic("the textarea is in the editor")
  (focused, top) = (document.active_element?.as<HTMLElement>(), scroller.scroll_top)
  editor.focus(prevent_scroll: true)

  // It can't take the focus while it's out of sight.
  if not has_focus() { return }
  editor.set_selection_range(change.from, change.to)
  _ = document.exec_command(:insert_text, change.lines.join("\n"))
  @typed = editor.value
  editor.blur()
  focused?.focus(prevent_scroll: true)
  scroller.scroll_top = top
}

// These lines go in place of what's between two positions, which count UTF-16 units.
data Change { from: Int, to: Int, lines: List<Text> }

// The lines from the first that differs to the last.
fn changed_lines(earlier: Str, later: Str) -> Change {
  (was, now) = (earlier.split('\n').list(), later.split('\n').list())
  most_kept = min(was.size, now.size) - 1
  var above = 0, below = 0
  while above < most_kept and was[above] == now[above] { above += 1 }
  while above + below < most_kept and was[was.size - 1 - below] == now[now.size - 1 - below] {
    below += 1
  }

  Change {
    from: was.first_items(above).sum(line => line.utf16_size() + 1),
    to: earlier.utf16_size() - was.last_items(below).sum(line => line.utf16_size() + 1),
    lines: now[above..now.size - below].map(line => "{line}"),
  }
}

expect changed_lines("🙂\n₹\na\n₹\nb", "🙂\nRs\na\nRs\nb")
  == Change { from: 3, to: 8, lines: ["Rs", "a", "Rs"] }

expect changed_lines("é", "") == Change { from: 0, to: 1, lines: [""] }
