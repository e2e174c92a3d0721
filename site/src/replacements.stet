// Offers supported text in place of a flag's characters, and puts it in without changing a number.
import unicode
import ./cells { text_of }
import ./flags { Flag, is_control_or_odd_space }
import ./signs { is_letter, is_space }
import ./typed_text { lines_of }

// Each sort of replacement has these spaces, unless what's beside it calls for none. Without its
// space, "1½" would turn into "11/2".
table Sort | space_before: Str | space_after: Str {
  rupees   | ""                | " "
  fraction | " "               | ""
  stop     | ""                | ""
  other    | ""                | ""
}

table written_out(char: Char) -> (Str, Sort)? {
  '₹' or '₨' => ("Rs", :rupees)
  '½'        => ("1/2", :fraction)
  '¼'        => ("1/4", :fraction)
  '¾'        => ("3/4", :fraction)
  '।'        => (".", :stop)
  '`' or '´' => ("'", :other)
  '●' or '▪' => ("•", :other)
  else       => none
}

// What one character can be typed as.
data PlainForm { text: Text, sort: Sort = :other }

fn PlainForm.spaced(self) -> Text { "{@sort.space_before}{@text}{@sort.space_after}" }

fn plain_form(char: Char) -> PlainForm? {
  if is_control_or_odd_space(char) { return PlainForm { text: " " } }
  if vanishes(char) { return PlainForm { text: "" } }
  if written_out(char) is some((text, sort)) { return PlainForm { text, sort } }
  base = unicode.nfd("{char}").chars.list()[0]
  if is_letter(base) { PlainForm { text: "{base}" } } else { none }
}

// Supported text that says the same, if there is any. It's empty if they can simply be removed.
pub fn replacement_for(flag: Flag) -> Text? {
  // An accent on a digit can be part of the number, as the dot of a recurring decimal is.
  if flag.follows_digit and flag.text.chars.any(is_accent) { return none }

  var plain = ""
  for char in flag.text.chars { plain.add((try plain_form(char)).spaced()) }
  plain
}

// `text` is what the flag was found in. Its characters may be in a longer run too, which stays.
pub fn mend(text: Str, flag: Flag) -> Text {
  if replacement_for(flag) is none { return text }
  var lines = lines_of(text)
  for place in reverse flag.places {
    for column in reverse place.from..place.to { mend_at(edit lines[place.line], column) }
  }

  lines.map(chars => text_of(chars)).join("\n")
}

// Replaces one character, with whatever spaces leave the numbers around it as they were.
fn mend_at(edit line: List<Char>, column: Int) {
  plain =
    plain_form(line.remove(column)) else panic("each character of a replacement has a plain form")
  before = line[..column].filter(other => not vanishes(other)).last_items(2)

  // "Rs .50" would be half a rupee.
  can_touch = (plain.sort == :rupees and begins_with_point(line[column..]))
    or (plain.sort == :fraction and can_touch_fraction(before))
  typed = if can_touch { plain.text } else { plain.spaced() }

  // "1/25" would be one number, and so would "4.5".
  could_join =
    plain.sort == :fraction or (plain.sort == :stop and not is_letter(before.last() else ' '))
  if could_join and digit_after_stops(line[column..]) is some(at) { line.insert(column + at, ' ') }

  line = line[..column] + typed.chars.list() + line[column..]
}

// Whether these would begin with a decimal point, if a space came before them.
fn begins_with_point(chars: [Char]) -> Bool {
  chars.filter(char => not vanishes(char) and not is_quote(char)) is ['.', '0'..='9', ..]
}

fn is_quote(char: Char) -> Bool { char is '"' | '\'' | '“' | '‘' | '`' | '´' }

// A fraction that begins a word needs no space, and one would part it from its minus sign.
fn can_touch_fraction(before: [Char]) -> Bool {
  last = before.last() else return true
  is_space(last) or (last is '-' | '−' | '–' and before is not ['0'..='9', _])
}

// A number in braille carries on through stops and commas.
fn digit_after_stops(chars: [Char]) -> Int? {
  at = try chars.find_where(char => not vanishes(char) and char is not '.' | ',' | '…')
  if chars[at].is_digit() { at } else { none }
}

// Such a character's replacement is nothing, so it can't be relied on to keep two others apart.
fn vanishes(char: Char) -> Bool { unicode.is_default_ignorable(char) or is_accent(char) }

fn is_accent(char: Char) -> Bool { char is '\u{300}'..='\u{333}' }
