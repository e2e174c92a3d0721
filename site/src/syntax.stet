// Reads what's typed to shape a handout, and isn't embossed: the "#" of a heading, each *mark* ">",
// and a line of "---", which is a *break*.
import ./signs { is_space }

// Whether a typed line is a break, which asks for a new sheet.
pub fn is_sheet_break(chars: [Char]) -> Bool {
  claim result == (any from in 0..chars.size - 2 {
    every column, char in chars {
      if from <= column < from + 3 { char == '-' } else { is_space(char) }
    }
  })

  from = chars.find_where(char => not is_space(char)) else return false
  ['-', '-', '-', ..] = chars[from..] else return false
  chars[from + 3..].all(is_space)
}

// The column where a line's words begin, which is its end if it has none.
pub fn words_start(chars: [Char]) -> Int {
  // A break has no words. Otherwise only spaces are left out, and either marks or a heading's "#",
  // but never both.
  claim 0 <= result <= chars.size
  claim if is_sheet_break(chars) {
    result == chars.size
  } else {
    (every column in 0..result { is_space(chars[column]) or chars[column] == '>' })
      or (every column in 0..result { is_space(chars[column]) or chars[column] == '#' })
  }

  if is_sheet_break(chars) { return chars.size }
  sign = if chars.first_where(char => not is_space(char)) == '>' { '>' } else { '#' }
  start = chars.find_where(char => not is_space(char) and char != sign) else return chars.size
  is_number_sign = start > 0 and chars[start - 1] == '#' and chars[start].is_digit()
  if is_number_sign { start - 1 } else { start }
}

pub fn marks_of(chars: [Char]) -> Size {
  claim result
    == chars[..chars.find_where(char => not is_space(char) and char != '>') else chars.size].count(
      char => char == '>'
    )

  chars[..words_start(chars)].count(char => char == '>')
}

pub fn has_heading_sign(chars: [Char], start: Int) -> Bool { chars[..start].has('#') }
