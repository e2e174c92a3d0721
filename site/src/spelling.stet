// Spells print out as cells, a character at a time. Indicators are added afterward.
import ./cells { Cell, Role, no_dots }
import ./fidelity {
  has_no_lookalikes, is_blank, is_missing_letter, spells, stands_for, typed_cells,
}
import ./reading_on { has_whole_words }
import ./signs { is_letter, is_space }

// Four dots are still an ellipsis and a full stop.
const fewest_dots_in_a_blank = 5

// A longer row of underscores is room for an answer, as in "Name_____".
const most_missing_letters = 4

// Spells a line from the column `start` on. A run of spaces takes one cell, or none at either end.
pub fn spell(line: [Char], start: Int = 0) -> List<Cell> {
  claim spells(typed_cells(result), line, start, line.size)
  claim has_no_lookalikes(result)
  claim has_whole_words(result)

  var spelled = List<Cell>(), quotes = OpenQuotes {}, column = start
  while column < line.size {
    // Nothing so far has been lost.
    invariant spells(typed_cells(spelled), line, start, column)
    invariant has_no_lookalikes(spelled)
    invariant has_whole_words(spelled)

    spec done = typed_cells(spelled)
    if blank_size(line, column) is some(size) {
      blank = cells_of(signs.answer_blank, :punctuation, column, '_')
      prove every cell in blank { cell.pattern is '⠨' | '⠤' }
      proof fidelity.spells_next_sign(done, blank, line, start, column, column + size)
      spelled.append(blank)
      column += size
    } else if is_space(line[column]) {
      end = column + run_size(line[column..], is_space)

      // Spaces need no cells of their own.
      proof fidelity.spells_past_spaces(done, line, start, column, end)
      if column > start and end < line.size {
        spelled.push(Cell { pattern: no_dots, role: :space, column, print: ' ' })
      }

      column = end
    } else {
      (sign, role) = sign_at(line[start..], column - start, edit quotes)
      made = cells_of(sign, role, column, line[column])
      proof fidelity.spells_next_sign(done, made, line, start, column, column + 1)
      spelled.append(made)
      column += 1
    }
  }

  spelled
}

// When a sign has several cells, its print goes over the one that's nearest to its word.
fn cells_of(sign: Str, role: Role, column: Int, print: Char) -> List<Cell> {
  claim result.size == sign.char_list().size > 0
  claim if role is :letter | :numeral | :punctuation | :unsupported {
    typed_cells(result) == result
  }

  claim every at, cell in result {
    cell.pattern == sign.char_list()[at] and cell.role == role and cell.column == column
  }

  var made = sign.chars.list().map(pattern => Cell { pattern, role, column })
  is_closing = print is ')' | ']' | '}' | '…' or sign == signs.closing_single_quote
  made[if is_closing { 0 } else { made.size - 1 }].print = print
  made
}

fn run_size(chars: [Char], belongs: fn(Char) -> Bool) -> Int {
  chars.find_where(char => not belongs(char)) else chars.size
}

// A blank to fill in is a row of underscores or dots, and has one sign however long it is. But each
// letter that's missing from a word is a blank of its own, so that a pupil can count them.
fn blank_size(line: [Char], column: Int) -> Int? {
  claim if result is some(size) {
    is_blank(line, column, column + size)
      and (every later in column + 1..column + size { not is_missing_letter(line, later) })
  }

  chars = line[column..]
  if chars[0] == '_' {
    from = (line[..column].find_last_where(char => char != '_') else -1) + 1
    to = column + run_size(chars, char => char == '_')
    touches_letter = is_letter(char_at(line, from - 1)) or is_letter(char_at(line, to))
    return if touches_letter and to - from <= most_missing_letters { 1 } else { to - column }
  }

  size = run_size(chars, char => char is '.' | '…')
  dots = chars[..size].sum(char => if char == '…' { 3 } else { 1 })
  if dots >= fewest_dots_in_a_blank { size } else { none }
}

fn sign_at(line: [Char], column: Int, edit quotes: OpenQuotes) -> (Text, Role) {
  proved require 0 <= column < line.size and not is_space(line[column])
  claim every pattern in result.0.char_list() { stands_for(pattern, result.1, line[column]) }
  claim result.1 == :punctuation or result.0.char_list().size == 1
  claim result.0.char_list().last() != '⠐'

  char = line[column]
  if is_letter(char) { return ("{signs.letter(char)}", :letter) }
  if char.is_digit() { return ("{signs.digit(char)}", :numeral) }
  usual = signs.punctuation(char) else return ("{signs.placeholder}", :unsupported)

  match char {
    '.' if starts_word(line, column) and char_at(line, column + 1).is_digit() => (usual, :numeral)
    '?' if starts_word(line, column) => (signs.lone_question_mark, :punctuation)
    '"' | '“' | '”' => (quotes.double_sign(line, column) else usual, :punctuation)
    '\'' | '‘' | '’' => (quotes.single_sign(line, column) else usual, :punctuation)
    else => (usual, :punctuation)
  }
}

// Beyond either end, a line reads as spaces.
fn char_at(line: [Char], column: Int) -> Char { line.get(column) else ' ' }

fn starts_word(line: [Char], column: Int) -> Bool {
  before = line[..column].last_where(char => char is not '"' | '\'' | '“' | '‘') else ' '
  is_space(before) or before is '(' | '[' | '{' | '-' | '–' | '—'
}

fn can_open(line: [Char], column: Int) -> Bool {
  follows_pause = char_at(line, column - 1) is ',' | ':'
  (starts_word(line, column) or follows_pause) and not is_space(char_at(line, column + 1))
}

fn can_close_single(line: [Char], column: Int) -> Bool {
  next = char_at(line, column + 1)
  line[column] is '\'' | '’' and not is_letter(next) and not next.is_digit()
}

fn is_closed_later(line: [Char], column: Int) -> Bool {
  for later in column + 1..line.size {
    if can_close_single(line, later) { return true }
  }

  false
}

// No apostrophe comes between a stop and the end of a word.
fn must_close_single(line: [Char], column: Int) -> Bool {
  if line[column] is not '\'' | '’' { return false }
  after = line[column..].first_where(char => char is not '"' | '\'' | '”' | '’') else ' '
  char_at(line, column - 1) is '.' | ',' | '?' | '!' | '…'
    and (is_space(after) or after is ')' | ']')
}

// Whether the open quotation goes on past this column, as it does past the apostrophe in
// ‘Where are the girls’ bags?’
fn must_close_later(line: [Char], column: Int) -> Bool {
  for later in column + 1..line.size {
    if must_close_single(line, later) { return true }
    if line[later] == '‘' or (line[later] == '\'' and can_open(line, later)) { return false }
  }

  false
}

// A keyboard has one key for both ends of a quotation, but braille has a sign for each.
type OpenQuotes { in_double: Bool = false, in_single: Bool = false }

// Gives none for a quote that is neither end, such as the one for inches.
fn OpenQuotes.double_sign(edit self, line: [Char], column: Int) -> Text? {
  closes = line[column] == '”' or (line[column] == '"' and @in_double)
  @in_double = not closes and (line[column] == '“' or can_open(line, column))
  if closes { signs.closing_quote } else if @in_double { signs.opening_quote } else { none }
}

// Gives none for an apostrophe.
fn OpenQuotes.single_sign(edit self, line: [Char], column: Int) -> Text? {
  // A curly quote may close a quotation that began on an earlier line.
  closes = if must_close_single(line, column) {
    @in_single or line[column] == '’'
  } else {
    @in_single and can_close_single(line, column) and not must_close_later(line, column)
  }

  if closes {
    @in_single = false
    return signs.closing_single_quote
  }

  opens = line[column] == '\'' and can_open(line, column) and is_closed_later(line, column)
  if not opens and line[column] != '‘' { return none }
  @in_single = true
  signs.opening_single_quote
}
