// Recognises the labels that teachers put before exercises, such as "3.", "(b)" and "Q2".
import ./cells { text_of }
import ./signs { is_space }

// Down to `number`, a label goes inside any that's listed before it here. The rest go inside those,
// in an order that depends on what's typed. An `inner_number` labels a part, and a `choice` is a
// capital that labels an answer to pick. Only a label's place in the outline can show those two, or
// whether the `initial` that begins "B. M. K. Gandhi" is a choice or no label at all.
pub type Style =
  | exercise
  | capital_roman
  | capital
  | question
  | number
  | inner_number
  | choice
  | small
  | small_roman
  | bullet
  | initial

// Whether this is one of the styles after `number`, whose order depends on what's typed.
pub fn Style.is_part(self) -> Bool { Int(self) > Int(Style.number) }

// Whether an exercise in the style `inner` goes inside one in this style, as "1." does inside "A.".
pub fn Style.outranks(self, inner: Style) -> Bool { Int(self) < Int(inner) }

// As "Exercise 1" and "Q1" have.
pub fn Style.has_word(self) -> Bool { self is :exercise | :question }

// As in "1.", "1)" and "(1)".
pub type Brackets = neither | closing | both

pub data Label {
  style: Style,
  name: Text,
  brackets: Brackets = :neither,
  // How far the line takes a list of letters, as "(a) hot (b) cold" takes it to "b".
  last_name: Text,
}

// Whether `later` can be the next in this label's list. That may go across the line, or down from
// its start.
pub fn Label.leads_to(self, later: Label) -> Bool {
  is_next_letter(@name, later.name) or is_next_letter(@last_name, later.name)
}

fn is_next_letter(earlier: Str, later: Str) -> Bool {
  [before] = earlier.bytes else return false
  [after] = later.bytes else return false
  Int(after) == Int(before) + 1
}

const letters = ascii_set_where(byte => byte is 'a'..='z' | 'A'..='Z')
const digits = ascii_set("0123456789")
const dots_and_spaces = ascii_set(". ")
const label_endings = ascii_set(".:) ")

// The labels of a typed line whose words begin at the column `start`.
pub fn labels_at(chars: [Char], start: Int) -> List<Label> {
  labels_of(text_of(chars[start..].map(char => if is_space(char) { ' ' } else { char })))
}

// Whether the line's first label has the number 1, as "1.", "(1)" and "Q1" have.
pub fn is_numbered_one(chars: [Char], start: Int) -> Bool {
  labels_at(chars, start).first()?.name.to_int() == 1
}

// The label that a line begins with, and then any that begin lists straight after it, as in
// "1. (a)". `line` has no spaces at its start, and only plain ones elsewhere.
fn labels_of(line: Str) -> List<Label> {
  (first_word, _) = line.cut(' ')
  if first_word is "-" | "*" | "•" { return [label_named(first_word, :bullet)] }

  (first, after_first) = worded_label(line) else short_label(line) else return []
  var labels: List<Label> = [first], words = after_first
  while first.style != :initial and short_label(words) is some((inner, after)) {
    if inner.style == :initial or inner.name is not "1" | "a" | "i" | "A" | "I" { break }
    labels.push(inner)
    words = after
  }

  labels.map(label => Label { ..label, last_name: last_name_in(words, label) })
}

fn last_name_in(words: Str, label: Label) -> Text {
  var name = label.name, follows_label = true
  for word in words.words() {
    // The "C." of "B. C. V. Raman" isn't the next option.
    if follows_label and is_initial(word) { continue }
    follows_label = false
    (later, _) = short_label(word) else continue
    if later.brackets == label.brackets and is_next_letter(name, later.name) {
      name = later.name
      follows_label = true
    }
  }

  name
}

fn label_named(name: Str, style: Style, brackets: Brackets = :neither) -> Label {
  Label { style, name, brackets, last_name: name }
}

// Such as "Exercise B", "Q.4" or "Ques-2", and the words after it.
fn worded_label(line: Str) -> (Label, Str)? {
  word = leading_name(line)
  rest = without_hyphen(line[line.skip(word.size, dots_and_spaces)..])
  name = leading_name(rest)

  // The second number of "Q2.1." begins no list.
  ending = rest[name.size..]
  words = if ending.bytes is ['.', '0'..='9', ..] {
    ""
  } else {
    ending[ending.skip(0, label_endings)..]
  }

  match (word.lower_ascii(), try style_of(name)) {
    ("exercise" | "ex" | "activity", :number | :capital | :capital_roman) =>
      (label_named(name, :exercise), words)
    ("question" | "ques" | "que" | "q", :number) => (label_named(name, :question), words)
    else => none
  }
}

fn without_hyphen(text: Str) -> Str {
  for hyphen in ["-", "‐", "‑"] {
    if text.strip_prefix(hyphen) is some(rest) { return rest.trim() }
  }

  text
}

// Such as "4.", "b)" or "(iv)", and the words after it.
fn short_label(line: Str) -> (Label, Str)? {
  bare = line.strip_prefix("(") else line
  name = leading_name(bare)
  style = try style_of(name)
  rest = bare[name.size..]
  if rest.strip_prefix(")") is some(words) {
    brackets: Brackets = if line.starts_with("(") { :both } else { :closing }
    return (label_named(name, style, brackets: brackets), words.trim())
  }

  // A full stop also turns up in "2.5 litres", "e.g." and "M. K. Gandhi".
  after = try rest.strip_prefix(".")
  is_label = if style == :number {
    after.skip(0, digits) == 0
  } else {
    after.is_empty() or after.starts_with(" ")
  }

  if not is_label { return none }
  is_doubtful = style == :capital and is_initial(after)
  (label_named(name, if is_doubtful { :initial } else { style }), after.trim())
}

fn is_initial(text: Str) -> Bool { text.trim().bytes is ['A'..='Z', '.', ..] }

// The run of digits or of letters that `text` starts with.
fn leading_name(text: Str) -> Str { text[..max(text.skip(0, digits), text.skip(0, letters))] }

fn style_of(name: Str) -> Style? {
  first = try name.bytes.first()
  if first.is_digit() {
    return if name.size <= 3 { :number } else { none }
  }

  if name.bytes.all(byte => byte is 'i' | 'v' | 'x') { return :small_roman }
  if name.bytes.all(byte => byte is 'I' | 'V' | 'X') { return :capital_roman }
  if name.size > 1 { none } else if first is 'a'..='z' { :small } else { :capital }
}
