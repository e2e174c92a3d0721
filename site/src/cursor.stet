// The editor's caret, which the sheets follow, and which other parts of the page can move.
import browser
import ./desk
import ./places { Place, place_after, row_at, text_before }
import ./typed_text { Extract }

// The id of the editor's textarea.
pub const field_id = "handout-text"

pub table Half | title: Str {
  text         | "Text"
  braille      | "Braille"
}

// The half that a narrow window shows.
pub var half = Half.text

// This is none while the editor doesn't have the focus.
var caret: Place? = none
pub live current_row = if @caret is some(place) { row_at(desk.laid_out.rows, place) } else { none }

pub fn show(chosen: Half) { @half = chosen }

pub fn field() -> HTMLTextAreaElement? {
  (try document.get_element_by_id(field_id)).as<HTMLTextAreaElement>()
}

pub fn read_caret() {
  editor = field() else return
  @caret = place_after(String.slice(editor.value, 0, editor.selection_end))
}

pub fn forget_caret() { @caret = none }

pub action select(extract: Extract) {
  restart if running

  from = text_before(desk.text, Place { line: extract.line, column: extract.from })
  to = text_before(desk.text, Place { line: extract.line, column: extract.to })
  @half = :text
  await next_draw()

  editor = field() else return
  editor.set_selection_range(from.utf16_size(), to.utf16_size())
  editor.focus(prevent_scroll: true)
  Window.scroll_into_view("typed-{extract.line}")
  read_caret()
}
