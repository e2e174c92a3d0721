// What it means for cells to say what was typed. This is stated apart from the code that it checks.
import ./cells { Cell, Role }
import ./signs { is_space, is_supported }

// Whether a cell stands for a typed character, as spaces and indicators don't.
pub spec fn is_typed(cell: Cell) -> Bool {
  cell.role is :letter | :numeral | :punctuation | :unsupported
}

pub spec fn typed_cells(row: [Cell]) -> [Cell] { row.filter(is_typed) }

// No other sign uses the empty cell or the full one, so a reader can tell these two roles.
pub spec fn has_no_lookalikes(row: [Cell]) -> Bool {
  opaque

  every cell in row {
    (cell.pattern == '\u{2800}') == (cell.role == :space)
      and (cell.pattern == '⠿') == (cell.role == :unsupported)
  }
}

// Whether these typed cells have a line's characters from the column `from` up to `to`.
pub spec fn spells(cells: [Cell], line: [Char], from: Int, to: Int) -> Bool {
  opaque

  invents_nothing(cells, line, to) and is_in_order(cells) and omits_nothing(cells, line, from, to)
}

spec fn invents_nothing(cells: [Cell], line: [Char], to: Int) -> Bool {
  every cell in cells {
    0 <= cell.column < min(to, line.size) and stands_for(cell.pattern, cell.role, line[cell.column])
  }
}

// Only punctuation may take more than one cell.
spec fn is_in_order(cells: [Cell]) -> Bool {
  every at in 1..cells.size {
    cells[at - 1].column < cells[at].column
      or (cells[at - 1].column == cells[at].column and cells[at].role == :punctuation)
  }
}

spec fn omits_nothing(cells: [Cell], line: [Char], from: Int, to: Int) -> Bool {
  every column in 0..line.size {
    if from <= column < to and not is_space(line[column]) and not lengthens_blank(line, column) {
      any cell in cells { cell.column == column }
    }
  }
}

// A blank has one sign, which belongs to its first character. Each missing letter has its own.
pub spec fn lengthens_blank(line: [Char], column: Int) -> Bool {
  not is_missing_letter(line, column)
    and (any from in 0..column {
      any to in column + 1..=line.size { is_blank(line, from, to) }
    })
}

// Whether this column is in a row of at most four underscores that touches a letter.
pub spec fn is_missing_letter(line: [Char], column: Int) -> Bool {
  any from in 0..=column {
    any to in column + 1..=min(from + 4, line.size) {
      (before, after) = (line.get(from - 1) else ' ', line.get(to) else ' ')
      (every at in from..to { line[at] == '_' })
        and before != '_'
        and after != '_'
        and (before is 'a'..='z' | 'A'..='Z' or after is 'a'..='z' | 'A'..='Z')
    }
  }
}

pub spec fn is_blank(line: [Char], from: Int, to: Int) -> Bool {
  if not (0 <= from < to <= line.size) { return false }
  run = line[from..to]
  run.all(char => char == '_')
    or (run.all(char => char is '.' | '…')
      and run.sum(char => if char == '…' { 3 } else { 1 }) >= 5)
}

// The full stop of ".5" is the only numeral that isn't a digit.
pub spec fn stands_for(pattern: Char, role: Role, char: Char) -> Bool {
  dots = Int(pattern) - 0x2800
  match char {
    'a'..='z' => role == :letter and dots == letter_dots(Int(char) - Int('a'))
    'A'..='Z' => role == :letter and dots == letter_dots(Int(char) - Int('A'))
    '1'..='9' => role == :numeral and dots == letter_dots(Int(char) - Int('1'))
    '0' => role == :numeral and dots == letter_dots(9)
    '.' if role == :numeral => pattern == '⠲'
    _ if is_supported(char) => role == :punctuation and not is_space(char) and 0 < dots < 0b111111
    else => role == :unsupported and dots == 0b111111
  }
}

// Braille's own scheme, with dot 1 as the lowest bit and a as letter 0. The second ten letters add
// dot 3 to the first ten, and the rest add dot 6 too. The w came later, and is a j with dot 6.
spec fn letter_dots(letter: Int) -> Int {
  match letter {
    0..=9 => upper_dots(letter)
    10..=19 => upper_dots(letter - 10) + 0b000100
    20 | 21 => upper_dots(letter - 20) + 0b100100
    22 => upper_dots(9) + 0b100000
    else => upper_dots(letter - 21) + 0b100100
  }
}

spec fn upper_dots(letter: Int) -> Int {
  match letter {
    0 => 0b00001
    1 => 0b00011
    2 => 0b01001
    3 => 0b11001
    4 => 0b10001
    5 => 0b01011
    6 => 0b11011
    7 => 0b10011
    8 => 0b01010
    else => 0b11010
  }
}

// One more sign spells one more character, or a whole blank.
pub proof fn spells_next_sign(
  cells: [Cell],
  sign: [Cell],
  line: [Char],
  from: Int,
  at: Int,
  to: Int,
) {
  require spells(cells, line, from, at) and 0 <= at < line.size
  require to == at + 1 or is_blank(line, at, to)
  require every column in at + 1..to { not is_missing_letter(line, column) }
  require every cell in sign {
    cell.column == at and stands_for(cell.pattern, cell.role, line[at])
  }

  require sign.size == 1 or (sign.size > 1 and sign.all(cell => cell.role == :punctuation))
  claim spells(cells + sign, line, from, to)
}

pub proof fn spells_past_spaces(cells: [Cell], line: [Char], from: Int, at: Int, to: Int) {
  require spells(cells, line, from, at) and 0 <= at <= to <= line.size
  require every column in at..to { is_space(line[column]) }
  claim spells(cells, line, from, to)
}
