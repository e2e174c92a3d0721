// The signs of uncontracted Unified English Braille (UEB).
import ./cells { Pattern }

const alphabet: List<Char> = "⠁⠃⠉⠙⠑⠋⠛⠓⠊⠚⠅⠇⠍⠝⠕⠏⠟⠗⠎⠞⠥⠧⠺⠭⠽⠵".chars.list()
const digits: List<Char> = "⠚⠁⠃⠉⠙⠑⠋⠛⠓⠊".chars.list()

pub const answer_blank = "⠨⠤"
pub const opening_quote = "⠦"
pub const closing_quote = "⠴"
pub const opening_single_quote = "⠠⠦"
pub const closing_single_quote = "⠠⠴"

// At the start of a word, a bare question mark would be read as an opening quote.
pub const lone_question_mark = "⠰⠦"

// A full cell holds the place of a character that has no sign here.
pub const placeholder: Pattern = '⠿'

pub fn is_letter(char: Char) -> Bool { char is 'a'..='z' | 'A'..='Z' }

// Text that's pasted from a word processor has tabs, no-break spaces and thin spaces too.
pub fn is_space(char: Char) -> Bool {
  char is ' ' | '\t' | '\r' | '\u{a0}' | '\u{2000}'..='\u{200a}' | '\u{202f}'
}

pub fn is_supported(char: Char) -> Bool {
  is_letter(char) or char.is_digit() or is_space(char) or punctuation(char) is not none
}

pub fn letter(char: Char) -> Pattern { alphabet[Int(char.lower_ascii()) - Int('a')] }

pub fn digit(char: Char) -> Pattern { digits[Int(char) - Int('0')] }

// The usual punctuation signs. A few depend on what's around them, which spelling.stet decides.
pub table punctuation(char: Char) -> Str? {
  ','               => "⠂"
  ';'               => "⠆"
  ':'               => "⠒"
  '.'               => "⠲"
  '!'               => "⠖"
  '?'               => "⠦"
  '…'               => "⠲⠲⠲"
  '\'' or '’'       => "⠄"
  '‘'               => opening_single_quote
  '“'               => opening_quote
  '”'               => closing_quote
  '"'               => "⠠⠶"
  '-' or '‐' or '‑' => "⠤"
  '–' or '—'        => "⠠⠤"
  '_'               => answer_blank
  '('               => "⠐⠣"
  ')'               => "⠐⠜"
  '['               => "⠨⠣"
  ']'               => "⠨⠜"
  '{'               => "⠸⠣"
  '}'               => "⠸⠜"
  '/'               => "⠸⠌"
  '\\'              => "⠸⠡"
  '•'               => "⠸⠲"
  '#'               => "⠸⠹"
  '&'               => "⠈⠯"
  '@'               => "⠈⠁"
  '*'               => "⠐⠔"
  '+'               => "⠐⠖"
  '−'               => "⠐⠤"
  '×'               => "⠐⠦"
  '÷'               => "⠐⠌"
  '='               => "⠐⠶"
  '<'               => "⠈⠣"
  '>'               => "⠈⠜"
  '%'               => "⠨⠴"
  '°'               => "⠘⠚"
  '$'               => "⠈⠎"
  '£'               => "⠈⠇"
  '€'               => "⠈⠑"
  else              => none
}
