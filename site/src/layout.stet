// Lays a handout out on sheets. The preview and the copied braille both come from here.
import ./braille { translate }
import ./cells { Cell }
import ./numbers { has_no_false_digits }
import ./outline { Kind, Paragraph, read_outline }
import ./paging { Span, covers, exercise_end, paginate, splits_nothing }
import ./paper { Paper, Width }
import ./wrapping { Margins, wrap }

// Deeper parts than this aren't indented further, or they'd leave little room for words.
const deepest_indented = 3

pub data Row { cells: List<Cell>, line: Int, kind: Kind }

spec fn is_sound(row: [Cell], width: Int) -> Bool { row.size <= width and has_no_false_digits(row) }

pub type Layout {
  pub readonly paper: Paper,
  pub readonly paragraphs: List<Paragraph>,
  pub readonly rows: List<Row>,
  pub readonly sheets: List<Span>,
}
  claim every row in @rows { is_sound(row.cells, @paper.width) }
  claim covers(@sheets, @rows.size)
  claim every sheet in @sheets {
    0 <= sheet.from < sheet.to <= min(sheet.from + @paper.room(), @rows.size)
  }
  claim every sheet in @sheets {
    splits_nothing(@rows.map(row => row.kind), @paper.room(), sheet.to)
  }

pub fn Layout.new(text: Str, paper: Paper) -> Layout {
  paragraphs = read_outline(text)
  kinds = paragraphs.map(paragraph => paragraph.kind)
  var rows = List<Row>()
  for at, paragraph in paragraphs {
    rows.append(rows_of(paragraph, margins_of(kinds, at), paper.width))
  }

  sheets = paginate(rows.map(row => row.kind), paper.room())
  Layout { paper, paragraphs, rows, sheets }
}

// Each level of an exercise starts two cells further in. Every row that runs over starts further in
// than all of them, so that a finger going down the margin meets only labels.
pub fn margins_of(kinds: [Kind], at: Int) -> Margins {
  match kinds[at] {
    :heading => :centred
    :prose => :indented(2, 0)
    :exercise(depth) => {
      start = kinds[..at + 1].find_last(:exercise(0)) else panic("a part is in an exercise")
      deepest = kinds[start..exercise_end(kinds, start)].map(kind => kind.depth()).max() else 0
      :indented(2 * min(depth, deepest_indented), 2 * min(deepest, deepest_indented) + 2)
    }
  }
}

pub fn rows_of(paragraph: Paragraph, margins: Margins, width: Width) -> List<Row> {
  claim every row in result { is_sound(row.cells, width) }

  var rows = List<Row>()
  for cells in take wrap(translate(paragraph.chars, start: paragraph.start), margins, width) {
    // A row that runs over counts as a part of its paragraph, which keeps the two together.
    kind = if rows.is_empty() { paragraph.kind } else { paragraph.kind.deeper() }
    rows.push(Row { cells, line: paragraph.line, kind })
  }

  rows
}

// Every line that's embossed on a sheet, from the top, including any number at its foot.
pub fn Layout.embossed(self, index: Int) -> List<List<Cell>> {
  require 0 <= index < @sheets.size
  claim result.size <= @paper.height
  claim every line in result { is_sound(line, @paper.width) }

  sheet = @sheets[index]
  var lines = @rows[sheet.from..sheet.to].map(row => row.cells)
  if @paper.is_numbered {
    lines.grow_by(@paper.room() - lines.size, [])
    lines.push(number_row(index + 1, @paper.width))
  }

  lines
}

fn number_row(number: Int, width: Width) -> List<Cell> {
  claim is_sound(result, width)

  wrap(translate("{number}".chars.list()), :right, width)[0]
}
