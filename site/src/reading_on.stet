// How a pupil reads down a sheet. A row that ends in dot 5 goes on after the next row's margin, and
// so does any number that it was in. This is stated apart from the code that it checks.
import ./cells { Cell }
import ./fidelity { has_no_lookalikes }
import ./numbers {
  feels_like_digit, has_no_false_digits, has_no_missed_digits, reader_is_in_number,
}

// Whether the reader is in a number on reaching the cell at `at`, or the row's end.
pub spec fn is_in_number(row: [Cell], at: Int, is_carried_over: Bool) -> Bool {
  decreases at

  if at < 0 or at > row.size { return false }
  if every earlier in 0..at { row[earlier].pattern == '\u{2800}' } { return is_carried_over }
  before = row[at - 1].pattern
  carries_on = feels_like_digit(before) or before is '⠲' | '⠂'
  before == '⠼' or (carries_on and is_in_number(row, at - 1, is_carried_over))
}

// Whether the reader of these rows takes a number on to the next.
pub spec fn carry_number_over(rows: [List<Cell>]) -> Bool {
  decreases rows.size

  last = rows.last() else return false
  last.size > 0
    and last[last.size - 1].pattern == '⠐'
    and is_in_number(last, last.size - 1, carry_number_over(rows[..rows.size - 1]))
}

// The reader is in a number at every digit, and reads nothing else as one.
pub spec fn reads_rightly(row: [Cell], is_carried_over: Bool) -> Bool {
  opaque

  every at, cell in row {
    if cell.role == :numeral or feels_like_digit(cell.pattern) {
      is_in_number(row, at, is_carried_over) == (cell.role == :numeral)
    }
  }
}

pub spec fn read_on_rightly(rows: [List<Cell>]) -> Bool {
  decreases rows.size

  last = rows.last() else return true
  above = rows[..rows.size - 1]
  read_on_rightly(above) and reads_rightly(last, carry_number_over(above))
}

// Whole paragraphs leave no number open, so any others can follow them.
pub spec fn read_as_paragraphs(rows: [List<Cell>]) -> Bool {
  read_on_rightly(rows) and not carry_number_over(rows)
}

// Some punctuation signs begin with dot 5. If one ended a word, it could be taken for the
// continuation sign.
pub spec fn has_no_space_after_dot_five(row: [Cell]) -> Bool {
  every at in 1..row.size {
    if row[at].role == :space { row[at - 1].pattern != '⠐' }
  }
}

pub spec fn ends_in_dot_five(row: [Cell]) -> Bool {
  row.size > 0 and row[row.size - 1].pattern == '⠐'
}

// No word stops partway through such a sign.
pub spec fn has_whole_words(row: [Cell]) -> Bool {
  opaque

  has_no_space_after_dot_five(row) and not ends_in_dot_five(row)
}

// What a paragraph has to be like for its rows to read on rightly, wherever they're broken.
pub spec fn is_readable(paragraph: [Cell]) -> Bool {
  opaque

  has_no_false_digits(paragraph)
    and has_no_missed_digits(paragraph)
    and has_no_lookalikes(paragraph)
    and has_whole_words(paragraph)
}

// A row that has a margin and then a paragraph's cells from `from` is read as the paragraph is.
pub proof fn reads_as_unbroken(row: [Cell], indent: Int, paragraph: [Cell], from: Int, size: Int) {
  require 0 <= from and 0 <= size <= paragraph.size - from and 0 <= indent <= row.size - size
  require every at in 0..indent { row[at].pattern == '\u{2800}' }
  require every at in 0..size { row[indent + at] == paragraph[from + at] }
  require size == 0 or paragraph[from].pattern != '\u{2800}'
  claim every at in indent..=indent + size {
    is_in_number(row, at, reader_is_in_number(paragraph, from))
      == reader_is_in_number(paragraph, from + at - indent)
  }

  if size > 0 { reads_as_unbroken(row, indent, paragraph, from, size - 1) }
}

pub proof fn reading_starts_afresh(above: [List<Cell>], below: [List<Cell>]) {
  require read_as_paragraphs(above)
  claim carry_number_over(above + below) == carry_number_over(below)
  claim read_on_rightly(above + below) == read_on_rightly(below)

  if below.size > 0 { reading_starts_afresh(above, below[..below.size - 1]) }
}

pub proof fn each_row_reads_rightly(rows: [List<Cell>], index: Int) {
  require read_on_rightly(rows) and 0 <= index < rows.size
  claim reads_rightly(rows[index], carry_number_over(rows[..index]))

  if index < rows.size - 1 { each_row_reads_rightly(rows[..rows.size - 1], index) }
}
