// What the other files' claims add up to, from the typed text to the dots. A pupil can't feel a
// cell's role, so none of these promises trusts one.
import ./fidelity { is_typed, lengthens_blank, stands_for }
import ./flags { find_flags, is_flagged }
import ./layout { Layout, Row, cells_of_line, spell_out }
import ./outline { lines_of, words_start }
import ./paper { Paper }
import ./signs { is_space, is_supported }

spec fn has_full_cell(rows: [Row], line: Int, column: Int) -> Bool {
  any row in rows {
    row.line == line and (any cell in row.cells { cell.column == column and cell.pattern == '⠿' })
  }
}

// The teacher is warned of every full cell that a pupil will meet, and of nothing else.
pub proof fn full_cells_stand_at_flags(text: Str, paper: Paper, line: Int, column: Int) {
  claim if Layout(text, paper) returns layout and find_flags(text) returns flags {
    has_full_cell(layout.rows, line, column) == is_flagged(flags, line, column)
  }

  if Layout(text, paper) returns layout and find_flags(text) returns flags {
    lines = lines_of(text)
    cells_were_typed(layout.rows, lines)
    characters_have_cells(layout.rows, lines)
    is_unsupported = 0 <= line < lines.size
      and 0 <= column < lines[line].size
      and not is_supported(lines[line][column])
    prove has_full_cell(layout.rows, line, column) == is_unsupported
    prove is_flagged(flags, line, column) == is_unsupported
  }
}

proof fn cells_were_typed(rows: [Row], lines: [List<Char>]) {
  require spell_out(rows, lines)
  claim every row in rows {
    every cell in row.cells {
      if is_typed(cell) {
        lines[row.line].get(cell.column) is some(char) and stands_for(cell.pattern, cell.role, char)
      }
    }
  }

  prove every row in rows {
    every cell in row.cells {
      if is_typed(cell) { cells_of_line(rows, row.line).has(cell) }
    }
  }
}

proof fn characters_have_cells(rows: [Row], lines: [List<Char>]) {
  require spell_out(rows, lines)
  claim every line, chars in lines {
    every column in words_start(chars)..chars.size {
      is_space(chars[column])
        or lengthens_blank(chars, column)
        or (any row in rows {
          row.line == line and (any cell in row.cells { is_typed(cell) and cell.column == column })
        })
    }
  }

  prove every line in 0..lines.size {
    every cell in cells_of_line(rows, line) {
      is_typed(cell) and (any row in rows { row.line == line and row.cells.has(cell) })
    }
  }
}
