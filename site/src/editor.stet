// An ordinary textarea, so that typing and undo are the browser's own. A clear copy of its text
// lies behind it and wraps in the same way, and carries the highlights.
import ./cursor
import ./desk
import ./highlights { ShownLine, highlight_lines }
import ./text_field

pub view Editor() {
  live lines = highlight_lines(desk.text, desk.laid_out, desk.flagged, desk.savings)

  <div class="editor">
    <p class="syntax" id="syntax">
      <span><code>"#"</code>" heading"</span>
      <span><code>"1."</code>" exercise"</span>
      <span><code>"(a)"</code>" part"</span>
      <span><code>">"</code>" inside the line above"</span>
      <span><code>"___"</code>" blank to fill in"</span>
      <span><code>"---"</code>" new sheet"</span>
    </p>
    <div class="scroller">
      <div class="layers">
        <div class="highlights" aria-hidden="true">
          for index, line in @lines key index { <TypedLine index={index} line={line}/> }
        </div>
        <textarea
          id={cursor.field_id}
          key={(desk.open_id, text_field.renewals)}
          aria-label="Handout text"
          aria-describedby="syntax"
          placeholder="# A title\n\nA few lines to read.\n\n1. A question about them"
          value={desk.text}
          on.input={text_field.take_input(value)}
          on.keyup={cursor.read_caret()}
          on.pointerup={cursor.read_caret()}
          on.blur={cursor.forget_caret()}
        ></textarea>
      </div>
    </div>
  </div>
}

view TypedLine(index: Int, line: ShownLine) {
  <div
    id="typed-{index}"
    class="typed"
    class.heading={line.kind == :heading}
    class.in-exercise={line.kind is some(:exercise(_))}
    class.opens-exercise={line.kind == :exercise(0)}
    class.sheet-break={line.is_break}
  >
    if line.is_waiting { <b class="waiting">"Waits, to keep these lines together"</b> }
    for at, piece in line.pieces key at {
      if piece.starts is some(side) {
        if side.face == :back {
          <span class="back-start"><b>"Back"</b></span>
        } else {
          <span class="sheet-start"><b>"Sheet {side.sheet}"</b></span>
        }
      }
      <span class={piece.highlight.name}>{piece.text}</span>
    }
  </div>
}
