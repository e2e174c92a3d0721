// Breaks a paragraph into rows. Its indicators are already among its cells, so they all count.
import ./cells { Cell, Pattern, no_dots }
import ./fidelity { has_no_lookalikes, typed_cells }
import ./numbers { has_no_false_digits, reader_is_in_number }
import ./paper { Width }
import ./reading_on {
  carry_number_over, ends_in_dot_five, is_in_number, is_readable, read_as_paragraphs,
  read_on_rightly, reads_rightly,
}

// Ends a row in the middle of a word. A hyphen would change the meaning of a number or an address.
pub const continuation_sign: Pattern = '⠐'

// A centred row keeps this many cells clear on each side, so that fingers can tell it from text.
const heading_margin = 3

pub type Indent = Int where 0 <= it <= 8
pub type Margins = centred | right | indented(first: Indent, rest: Indent)

// The cells that wrapping may neither add nor drop.
spec fn content(row: [Cell]) -> [Cell] {
  row.filter(cell => cell.role is not :space | :continuation_sign)
}

spec fn is_in_word(cells: [Cell], at: Int) -> Bool {
  0 <= at < cells.size and cells[at].role != :space
}

// Each row begins with the empty cells of its margin, and so is just what will be embossed.
pub fn wrap(paragraph: [Cell], margins: Margins, width: Width) -> List<List<Cell>> {
  proved require is_readable(paragraph)
  claim every row in result { 0 < row.size <= width }
  claim every row in result { has_no_false_digits(row) and has_no_lookalikes(row) }
  claim result.flat_map(row => content(row)) == content(paragraph)
  claim result.flat_map(row => typed_cells(row)) == typed_cells(paragraph)
  claim read_as_paragraphs(result)

  var rows = List<List<Cell>>(), from = 0
  while from < paragraph.size {
    invariant rows.flat_map(row => content(row)) == content(paragraph[..from])
    invariant rows.flat_map(row => typed_cells(row)) == typed_cells(paragraph[..from])
    invariant every row in rows {
      0 < row.size <= width and has_no_false_digits(row) and has_no_lookalikes(row)
    }

    invariant read_on_rightly(rows)
    invariant carry_number_over(rows)
      == (is_in_word(paragraph, from) and reader_is_in_number(paragraph, from))

    if paragraph[from].role == :space {
      from += 1
      continue
    }

    kept_clear = match margins {
      :centred => 2 * heading_margin
      :right => 0
      :indented(first, rest) => if rows.is_empty() { first } else { rest }
    }

    (size, is_divided) = next_break(paragraph[from..], width - kept_clear)
    spare = width - size - (if is_divided { 1 } else { 0 })
    indent = match margins {
      :centred => spare / 2
      :right => spare
      :indented(_, _) => kept_clear
    }

    rows.push(row_of(paragraph, from, from + size, indent, is_divided))
    from += size
  }

  rows
}

// How many cells go on this row, and whether that divides a word.
fn next_break(rest: [Cell], room: Int) -> (Int, Bool) {
  proved require rest.size > 0 and rest[0].role != :space and 2 <= room <= 48
  claim 0 < result.0 <= rest.size
  claim result.0 + (if result.1 { 1 } else { 0 }) <= room
  claim result.1 == is_in_word(rest, result.0)

  if rest.size <= room { return (rest.size, false) }
  if rest[..room + 1].find_last_where(cell => cell.role == :space) is some(space) {
    return (space, false)
  }

  // The word is longer than a row. A character's cells and its indicators still stay together.
  for size in reverse 1..room {
    if rest[size].column != rest[size - 1].column { return (size, true) }
  }

  (room - 1, true)
}

fn row_of(paragraph: [Cell], from: Int, to: Int, indent: Int, is_divided: Bool) -> List<Cell> {
  proved require 0 <= from < to <= paragraph.size and indent >= 0
  proved require is_readable(paragraph)
  proved require is_in_word(paragraph, from) and is_divided == is_in_word(paragraph, to)
  claim result.size == indent + to - from + (if is_divided { 1 } else { 0 })
  claim content(result) == content(paragraph[from..to])
  claim typed_cells(result) == typed_cells(paragraph[from..to])
  claim has_no_false_digits(result)
  claim has_no_lookalikes(result)
  spec is_carried_over = reader_is_in_number(paragraph, from)
  claim reads_rightly(result, is_carried_over)
  claim ends_in_dot_five(result) == is_divided
  claim if is_divided {
    is_in_number(result, result.size - 1, is_carried_over) == reader_is_in_number(paragraph, to)
  }

  var row = empty_cells(indent, paragraph[from].column)
  row.extend(paragraph[from..to])
  if is_divided {
    column = paragraph[to - 1].column
    row.push(Cell { pattern: continuation_sign, role: :continuation_sign, column })
  }

  // Starting partway through a paragraph can't put the reader in a number.
  prove every at in 0..=to - from {
    if reader_is_in_number(row, indent + at) { reader_is_in_number(paragraph, from + at) }
  }

  proof reading_on.reads_as_unbroken(row, indent, paragraph, from, to - from)

  row
}

fn empty_cells(count: Int, column: Int) -> List<Cell> {
  List.filled(count, Cell { pattern: no_dots, role: :space, column })
}
