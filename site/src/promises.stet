// What the other files' claims add up to, from the typed text to the dots. A pupil can't feel a
// cell's role, so none of these promises trusts one.
import ./fidelity { is_typed, lengthens_blank, stands_for }
import ./flags { find_flags, is_flagged }
import ./layout { Layout, Row, cells_in, cells_of_line, spell_out }
import ./numbers { feels_like_digit, is_read_as_digit }
import ./paper { Paper }
import ./reading_on { carry_number_over, is_in_number, reads_rightly }
import ./signs { is_space, is_supported }
import ./syntax { words_start }
import ./typed_text { lines_of }

// Whether a pupil who has read all the rows above takes this cell for a digit.
spec fn is_digit_to_pupil(rows: [Row], index: Int, at: Int) -> Bool {
  row = rows.get(index) else return false
  cell = row.cells.get(at) else return false
  feels_like_digit(cell.pattern)
    and is_in_number(row.cells, at, carry_number_over(cells_in(rows)[..index]))
}

// Whatever a pupil reads as a digit was typed as that digit, whether they read on from the row
// above or start at this one.
pub proof fn only_digits_are_read_as_digits(text: Str, paper: Paper, index: Int) {
  claim if Layout(text, paper) returns layout and layout.rows.get(index) is some(row) {
    every at, cell in row.cells {
      if is_digit_to_pupil(layout.rows, index, at) or is_read_as_digit(row.cells, at) {
        typed = lines_of(text)[row.line][cell.column]
        typed is '0'..='9' and stands_for(cell.pattern, :numeral, typed)
      }
    }
  }

  if Layout(text, paper) returns layout and 0 <= index < layout.rows.size {
    cells_were_typed(layout.rows, lines_of(text))
    reading_on.each_row_reads_rightly(cells_in(layout.rows), index)
  }
}

spec fn is_digit_read(rows: [Row], line: Int, column: Int) -> Bool {
  any index, row in rows {
    row.line == line
      and (any at, cell in row.cells {
        cell.column == column and is_digit_to_pupil(rows, index, at)
      })
  }
}

// A pupil who reads on from row to row misses no digit.
pub proof fn every_digit_is_read(text: Str, paper: Paper) {
  claim if Layout(text, paper) returns layout {
    every line, chars in lines_of(text) {
      every column, char in chars {
        if char is '0'..='9' { is_digit_read(layout.rows, line, column) }
      }
    }
  }

  if Layout(text, paper) returns layout {
    lines = lines_of(text)
    cells_were_typed(layout.rows, lines)
    characters_have_cells(layout.rows, lines)

    prove every index, row in layout.rows {
      every at, cell in row.cells {
        if is_typed(cell) and lines[row.line][cell.column] is '0'..='9' {
          is_digit_read(layout.rows, row.line, cell.column)
        }
      }
    } by {
      digit_cell_is_read(layout, index, at, lines[row.line][cell.column])
    }
  }
}

proof fn digit_cell_is_read(layout: Layout, index: Int, at: Int, digit: Char) {
  require 0 <= index < layout.rows.size and 0 <= at < layout.rows[index].cells.size

  spec cell = layout.rows[index].cells[at]

  require digit is '0'..='9' and stands_for(cell.pattern, cell.role, digit)

  claim is_digit_read(layout.rows, layout.rows[index].line, cell.column)

  prove feels_like_digit(cell.pattern)
  reading_on.each_row_reads_rightly(cells_in(layout.rows), index)
}

spec fn has_full_cell(rows: [Row], line: Int, column: Int) -> Bool {
  any row in rows {
    row.line == line and (any cell in row.cells { cell.column == column and cell.pattern == '⠿' })
  }
}

// The teacher is warned of every full cell that a pupil will meet, and of nothing else.
pub proof fn full_cells_stand_at_flags(text: Str, paper: Paper, line: Int, column: Int) {
  claim if Layout(text, paper) returns layout and find_flags(text) returns flags {
    has_full_cell(layout.rows, line, column) == is_flagged(flags, line, column)
  }

  if Layout(text, paper) returns layout and find_flags(text) returns flags {
    lines = lines_of(text)
    cells_were_typed(layout.rows, lines)
    characters_have_cells(layout.rows, lines)
    is_unsupported = 0 <= line < lines.size
      and 0 <= column < lines[line].size
      and not is_supported(lines[line][column])
    prove has_full_cell(layout.rows, line, column) == is_unsupported
    prove is_flagged(flags, line, column) == is_unsupported
  }
}

proof fn cells_were_typed(rows: [Row], lines: [List<Char>]) {
  require spell_out(rows, lines)
  claim every row in rows {
    every cell in row.cells {
      if is_typed(cell) {
        lines[row.line].get(cell.column) is some(char) and stands_for(cell.pattern, cell.role, char)
      }
    }
  }

  prove every row in rows {
    every cell in row.cells {
      if is_typed(cell) { cells_of_line(rows, row.line).has(cell) }
    }
  }
}

proof fn characters_have_cells(rows: [Row], lines: [List<Char>]) {
  require spell_out(rows, lines)
  claim every line, chars in lines {
    every column in words_start(chars)..chars.size {
      is_space(chars[column])
        or lengthens_blank(chars, column)
        or (any row in rows {
          row.line == line and (any cell in row.cells { is_typed(cell) and cell.column == column })
        })
    }
  }

  prove every line in 0..lines.size {
    every cell in cells_of_line(rows, line) {
      is_typed(cell) and (any row in rows { row.line == line and row.cells.has(cell) })
    }
  }
}
