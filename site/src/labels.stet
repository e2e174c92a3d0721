// Recognises the labels that teachers put before exercises, such as "3.", "(b)" and "Q2".

// Down to `number`, a label goes inside any that's listed before it here. The rest go inside those,
// in an order that depends on what's typed. An `inner_number` labels a part, and a `choice` is a
// capital that labels an answer to pick. Only a label's place in the outline can show those two.
pub type Style =
  | exercise
  | capital_roman
  | capital
  | question
  | number
  | inner_number
  | choice
  | small
  | small_roman
  | bullet

// As in "1.", "1)" and "(1)".
pub type Brackets = neither | closing | both

pub data Label { style: Style, name: Text, brackets: Brackets = :neither }

const letters = ascii_set_where(byte => byte is 'a'..='z' | 'A'..='Z')
const digits = ascii_set("0123456789")
const dots_and_spaces = ascii_set(". ")

// `line` has no spaces at its start, and only plain ones elsewhere.
pub fn label_of(line: Str) -> Label? {
  (first_word, _) = line.cut(' ')
  if first_word is "-" | "*" | "•" { return Label { style: :bullet, name: first_word } }
  if worded_label(line) is some(label) { label } else { short_label(line) }
}

// Such as "Exercise B" or "Q.4".
fn worded_label(line: Str) -> Label? {
  word = leading_name(line)
  name = leading_name(line[line.skip(word.size, dots_and_spaces)..])
  match (word.lower_ascii(), try style_of(name)) {
    ("exercise" | "ex", :number | :capital | :capital_roman) => Label { style: :exercise, name }
    ("question" | "q", :number) => Label { style: :question, name }
    else => none
  }
}

// Such as "4.", "b)" or "(iv)".
fn short_label(line: Str) -> Label? {
  bare = line.strip_prefix("(") else line
  name = leading_name(bare)
  style = try style_of(name)
  rest = bare[name.size..]
  if rest.starts_with(")") {
    return Label { style, name, brackets: if line.starts_with("(") { :both } else { :closing } }
  }

  // A full stop also turns up in "2.5 litres", "e.g." and "M. K. Gandhi".
  after = try rest.strip_prefix(".")
  is_label = if style == :number {
    after.skip(0, digits) == 0
  } else {
    after.is_empty() or (after.starts_with(" ") and not (style == :capital and is_initial(after)))
  }

  if is_label { Label { style, name } } else { none }
}

fn is_initial(text: Str) -> Bool { text.trim().bytes is ['A'..='Z', '.', ..] }

// The run of digits or of letters that `text` starts with.
fn leading_name(text: Str) -> Str { text[..max(text.skip(0, digits), text.skip(0, letters))] }

fn style_of(name: Str) -> Style? {
  first = try name.bytes.first()
  if first.is_digit() {
    return if name.size <= 3 { :number } else { none }
  }

  if name.bytes.all(byte => byte is 'i' | 'v' | 'x') { return :small_roman }
  if name.bytes.all(byte => byte is 'I' | 'V' | 'X') { return :capital_roman }
  if name.size > 1 { none } else if first is 'a'..='z' { :small } else { :capital }
}
