// The digits share their cells with the letters a to j. A number sign turns those cells into digits
// until the number ends, so a letter that comes straight after one needs a letter sign.
import ./cells { Cell, Pattern }
import ./fidelity { has_no_lookalikes, typed_cells }
import ./reading_on { ends_in_dot_five, has_no_space_after_dot_five, has_whole_words }

pub const number_sign: Pattern = '⠼'
pub const letter_sign: Pattern = '⠰'

// Whether a reader, who has only the dots, is in a number on reaching the cell at `at`. A number
// carries on through full stops and commas. This is stated apart from the code that it checks.
pub spec fn reader_is_in_number(row: [Cell], at: Int) -> Bool {
  decreases at

  if at <= 0 or at > row.size { return false }
  before = row[at - 1].pattern
  carries_on = feels_like_digit(before) or before is '⠲' | '⠂'
  before == '⠼' or (carries_on and reader_is_in_number(row, at - 1))
}

// The digits are the cells that have a dot on top, a dot on the left, and none in the bottom row.
pub spec fn feels_like_digit(pattern: Pattern) -> Bool {
  bits = Int(pattern) - 0x2800
  bits & 0b001001 != 0 and bits & 0b000011 != 0 and bits & 0b100100 == 0
}

pub spec fn is_read_as_digit(row: [Cell], at: Int) -> Bool {
  0 <= at < row.size and feels_like_digit(row[at].pattern) and reader_is_in_number(row, at)
}

// Nothing but a digit is read as one.
pub spec fn has_no_false_digits(row: [Cell]) -> Bool {
  every at in 0..row.size {
    if is_read_as_digit(row, at) { row[at].role == :numeral }
  }
}

pub spec fn has_no_missed_digits(row: [Cell]) -> Bool {
  every at in 0..row.size {
    if row[at].role == :numeral { reader_is_in_number(row, at) }
  }
}

fn is_a_to_j(pattern: Pattern) -> Bool {
  claim result == feels_like_digit(pattern)

  pattern is '⠁' | '⠃' | '⠉' | '⠙' | '⠑' | '⠋' | '⠛' | '⠓' | '⠊' | '⠚'
}

spec fn without_signs(row: [Cell]) -> [Cell] {
  row.filter(cell => cell.role is not :number_sign | :letter_sign)
}

pub fn add_number_signs(spelled: [Cell]) -> List<Cell> {
  claim has_no_false_digits(result)
  claim has_no_missed_digits(result)
  claim without_signs(result) == without_signs(spelled)
  claim typed_cells(result) == typed_cells(spelled)
  claim if has_no_lookalikes(spelled) { has_no_lookalikes(result) }
  claim if has_whole_words(spelled) { has_whole_words(result) }

  var writer = Writer {}
  for at, cell in spelled {
    invariant if has_no_space_after_dot_five(spelled) { has_no_space_after_dot_five(writer.row) }
    invariant ends_in_dot_five(writer.row) == ends_in_dot_five(spelled[..at])

    if cell.role == :numeral and not writer.in_number {
      writer.add(Cell { pattern: number_sign, role: :number_sign, column: cell.column })
    } else if cell.role != :numeral and writer.in_number and is_a_to_j(cell.pattern) {
      writer.add(Cell { pattern: letter_sign, role: :letter_sign, column: cell.column })
    }

    writer.add(cell)
  }

  writer.row
}

type Writer { row: List<Cell> = [], in_number: Bool = false }
  claim @in_number == reader_is_in_number(@row, @row.size)
  claim has_no_false_digits(@row) and has_no_missed_digits(@row)

fn Writer.add(edit self, cell: Cell) {
  proved require if cell.role == :numeral { @in_number }
  proved require if @in_number and feels_like_digit(cell.pattern) { cell.role == :numeral }

  @row.push(cell)
  proof reader_never_looks_ahead(old @row, @row)

  carries_on = is_a_to_j(cell.pattern) or cell.pattern is '⠲' | '⠂'
  @in_number = cell.pattern == number_sign or (@in_number and carries_on)
}

proof fn reader_never_looks_ahead(start: [Cell], row: [Cell]) {
  require start.is_prefix_of(row)
  claim every at in 0..=start.size {
    reader_is_in_number(row, at) == reader_is_in_number(start, at)
  }
}
