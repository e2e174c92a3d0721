// The sheets, as they'll come out of the embosser.
import ./braille_line { BrailleLine }
import ./cells { Cell }
import ./cursor
import ./desk
import ./drawing { cell_width, print_of, row_height }
import ./layout { Layout, Row }
import ./paper as papers { Side }
import ./typed_text { Extract }

pub view Sheets() {
  task follow_caret {
    restart on cursor.current_row

    if cursor.current_row is some(row) { Window.scroll_into_view("row-{row}") }
  }

  paper = desk.laid_out.paper
  shape = F64(paper.width * cell_width) / F64(paper.height * row_height)

  <div class="sheets" style.--cells={paper.width} style.--shape={shape}>
    for index, span in desk.laid_out.sides key index {
      if span.is_empty() {
        <EmptyBack layout={desk.laid_out} index={index}/>
      } else {
        <DrawnSide layout={desk.laid_out} index={index}/>
      }
    }
    if desk.laid_out.sides.is_empty() {
      <p class="empty">"Type or paste a handout, and its braille will appear here."</p>
    }
  </div>
}

pub fn anchor_of(side: Side) -> HtmlName {
  if side.face == :back { "sheet-{side.sheet}-back" } else { "sheet-{side.sheet}" }
}

fn title_of(side: Side, layout: Layout) -> Text {
  "Sheet {side.sheet} of {layout.sheet_count()}{side.face.suffix}"
}

view EmptyBack(layout: Layout, index: Int) {
  span = layout.sides.get(index) else return

  if not span.is_empty() { return }

  side = layout.paper.side(index)

  <p class="empty-back" id={anchor_of(side)}>
    <b>{title_of(side, layout)}</b>
    if layout.asked_starts.has(span.to) {
      " is left empty, since you asked for a new sheet."
    } else {
      " is left empty, to keep “{opening_of(layout.kept_after(span))}…” together on one sheet."
    }
  </p>
}

view DrawnSide(layout: Layout, index: Int) {
  span = layout.sides.get(index) else return
  paper = layout.paper
  side = paper.side(index)
  used = span.to - span.from
  spare = paper.room() - used

  <article class="sheet" id={anchor_of(side)} aria-label="Sheet {side.sheet}{side.face.suffix}">
    <header>
      <h3>{title_of(side, layout)}</h3>
      <span>"{used} of {paper.room()} lines"</span>
    </header>
    for at, row in layout.rows[span.from..span.to] key at {
      <Line
        number={at + 1}
        cells={row.cells}
        width={paper.width}
        id="row-{span.from + at}"
        class.current={cursor.current_row == span.from + at}
        on.click={cursor.select(start_of(row))}
      />
    }
    if spare > 0 {
      <div class="spare" style.aspect-ratio="{paper.width * cell_width} / {spare * row_height}">
        <p>{spare_note(layout, span.to, spare)}</p>
      </div>
    }
    if paper.is_numbered and layout.embossed(index).last() is some(foot) {
      <Line number={paper.height} cells={foot} width={paper.width}/>
    }
  </article>
}

view Line(number: Int, cells: [Cell], width: Int, ...div) {
  <div class="line" role="presentation" ...>
    <span class="line-number" aria-hidden="true">"{number}"</span>
    <BrailleLine cells={cells} width={width}/>
    <span
      class="cell-count"
      class.full={cells.size == width}
      data-tip="{cells.size} of {width} cells"
    >
      "{cells.size}"
    </span>
  </div>
}

fn start_of(row: Row) -> Extract {
  Extract { line: row.line, from: row.cells[0].column, to: row.cells[0].column }
}

fn opening_of(row: Row) -> Text { print_of(row.cells).words().list().first_items(4).join(" ") }

// Says why a side ends early. `next` is the first row that isn't on it.
fn spare_note(layout: Layout, next: Int, spare: Int) -> Text {
  lines = spare.with_noun("line", "lines")
  row = layout.rows.get(next) else return "{lines} to spare"
  if layout.asked_starts.has(next) { return "{lines} left empty, since you asked for a new sheet" }
  opening = opening_of(row)
  if row.level.kind == :heading and not is_moved_alone(layout, next, spare) {
    "{lines} left empty, to keep “{opening}” with what follows"
  } else {
    "{lines} left empty, to keep “{opening}…” together"
  }
}

// Whether the heading that begins at the row `first` is too long for the spare lines, and has only
// other headings with it on its side.
fn is_moved_alone(layout: Layout, first: Int, spare: Int) -> Bool {
  side = layout.sides.last_where(span => span.from == first) else panic("a side begins there")
  rows = layout.rows[side.from..side.to]
  rows.all(row => row.level.kind == :heading)
    and rows.count(row => row.line == rows[0].line) > spare
}
