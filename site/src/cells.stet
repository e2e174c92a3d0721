// The braille cell, which everything else is measured in.

// Six dots, written as the Unicode character that shows them.
pub type Pattern = Char where '\u{2800}' <= it <= '⠿'

pub const no_dots: Pattern = '\u{2800}'

// What a cell is there for. A reader can't feel this, and has only the dots to go by.
pub type Role =
  | space
  | letter
  | numeral
  | punctuation
  | unsupported
  | capital_sign
  | number_sign
  | letter_sign
  | continuation_sign

pub data Cell {
  pattern: Pattern,
  role: Role,
  // Which character of the typed line this cell belongs to. An indicator shares its letter's.
  column: Int,
  // The print character to show above the cell.
  print: Char? = none,
}

// The raised dots, which are numbered 1 to 3 down the left and 4 to 6 down the right.
pub fn raised_dots(pattern: Pattern) -> List<Int> {
  bits = Int(pattern) - Int(no_dots)
  [1, 2, 3, 4, 5, 6].filter(dot => (bits >> (dot - 1)) & 1 == 1)
}

expect raised_dots('⠼') == [3, 4, 5, 6]
expect raised_dots('⠃') == [1, 2]
expect raised_dots(no_dots).is_empty()

pub fn as_unicode(cells: [Cell]) -> Text { text_of(cells.map(cell => cell.pattern)) }

pub fn text_of(chars: [Char]) -> Text {
  claim utf8_chars(result) == chars.map(char => Int(char))

  var text = ""
  for char in chars { text.push_char(char) }
  text
}
