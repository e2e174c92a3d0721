import ./helpers { exercise_of, five_lines_both_sides, hellos }
import ./paper { Height, Paper }

const small = Paper { width: 20, height: 5 }
const spaces = ascii_set(" ")

fn ascii(text: Str) -> Text {
  handout_text(Layout(text, Paper {}), :ascii).words().list().join(" ")
}

test "lines end as each format expects, and a form feed starts the next sheet" {
  laid_out = Layout("a\nb\nc\nd\n1. E\nf", small)
  expect handout_text(laid_out, :ascii) == "  A\r\n  B\r\n  C\r\n  D\r\n\u{c}#A4 ,E\r\n  F\r\n"
  expect handout_text(laid_out, :unicode)
    == "  ⠁\n  ⠃\n  ⠉\n  ⠙\n\u{c}⠼⠁⠲ ⠠⠑\n  ⠋\n".replace(" ", "{no_dots}")
}

test "a form feed goes between sides, and an empty back is one empty line" {
  paper = five_lines_both_sides
  front = "  ,HELLO\r\n".repeat(5)
  expect handout_text(Layout(hellos(11), paper), :ascii) == "{front}\u{c}{front}\u{c}  ,HELLO\r\n"

  laid_out = Layout(hellos(4) + exercise_of(7), paper)
  brf = handout_text(laid_out, :ascii)
  expect brf.starts_with("  ,HELLO\r\n".repeat(4) + "\u{c}\r\n\u{c}#A4 ,SAY4\r\n")
  expect brf.ends_with(`"<F"> X` + "\r\n")
  expect handout_text(laid_out, :unicode).contains("⠕\n\u{c}\n\u{c}⠼⠁⠲")
}

test "every sign has its ASCII form" {
  expect ascii("abcdefghijklmnopqrstuvwxyz 1234567890a")
    == "ABCDEFGHIJKLMNOPQRSTUVWXYZ #ABCDEFGHIJ;A"
  expect ascii(", ; : . ! x? … x'x - — _") == "1 2 3 4 6 X8 444 X'X - ,- .-"
  expect ascii(`‘x’ “x” ( ) [ ] { } / \ • #`) == `,8X,0 8X0 "< "> .< .> _< _> _/ _* _4 _?`
  expect ascii("& @ * + − × ÷ = < > % ° $ £ € ₹")
    == `@& @A "9 "6 "- "8 "/ "7 @< @> .0 ^J @S @L @E =`
}

// Reads ASCII braille back into print as a pupil would, from the dots alone.
fn read_back(braille: Str) -> Text {
  joined = braille.replace(form_feed, "").replace("\r\n", "\n")
  var print = "", in_number = false, capitals = 0, is_continued = false
  for cell in joined.chars {
    if is_continued and cell.is_space() { continue }
    is_continued = cell == '"'
    match cell {
      '"' => continue
      ',' => capitals += 1
      '\'' => capitals = 0
      '4' => print.add(".")
      '1' => print.add(",")
      '-' => print.add("-")
      ' ' | '\n' => print.add(" ")
      'A'..='J' if in_number => print.add("{(Int(cell) - Int('A') + 1) % 10}")
      'A'..='Z' => print.push_char(if capitals > 0 { cell } else { cell.lower_ascii() })
      else => {}
    }

    in_number = cell == '#' or (in_number and cell is 'A'..='J' | '4' | '1')
    keeps_capitals = cell == ',' or capitals == 3 or (capitals == 2 and cell is 'A'..='Z')
    if not keeps_capitals { capitals = 0 }
  }

  print
}

const pieces: List<Text> = [
  "a", "j", "k", "B", "Z", "1", "0", ".", ",", "-", " ", "\n", "GO ", "A B C", "3b",
  "1234567890123", "\n---\n",
]

test "a pupil reads back what was typed, and it fits the paper" (picks: List<u8>, height: u8) {
  // A row of dots would be a blank to fill in, which this reader has not learned.
  text = picks.map(pick => pieces[Int(pick) % pieces.size]).join("").replace("..", ". .")
  paper = Paper { width: 20, height: 5 + Int(height) % 4 }
  braille = handout_text(Layout(text, paper), :ascii)
  embossed = text.lines().filter(line => line.trim() != "---").join("\n")
  expect read_back(braille).words().list() == embossed.words().list()
  for sheet in braille.split_text(form_feed) {
    expect sheet.lines().size <= paper.height
    expect sheet.lines().all(line => line.size <= paper.width)
  }
}

test "a divided number reads on, even past a sheet's number" {
  (width, is_numbered) = (each(20, 31, 48), each(false, true))
  (opening, words) = each(("", ""), ("# ", ""), ("1. ", "1. "))
  for digits in width - 10..2 * width {
    for ending in ["2", "b", ".5", ".b", ",0", "B2"] {
      word = "1".repeat(digits) + ending
      above = "x\n".repeat(if is_numbered { 3 } else { 4 })
      laid_out = Layout("{above}{opening}{word}\nb", Paper { width, height: 5, is_numbered })
      sheets = handout_text(laid_out, :ascii).split_text(form_feed).list()
      bodies =
        sheets.map(sheet => sheet.lines().first_items(if is_numbered { 4 } else { 5 }).join("\n"))
      expect read_back(bodies.join("\n")).words().list() == "{above}{words}{word} b".words().list()
    }
  }
}

// The empty cells before each copied line, with a "|" where a sheet ends. A slash ends a typed
// line.
fn indents(typed: Str, height: Height = 25) -> Text {
  braille = handout_text(Layout(typed.replace(" / ", "\n"), Paper { height }), :ascii)
  sheets = braille.split_text(form_feed).list()
  sheets.map(sheet => sheet.lines().map(line => "{line.skip(0, spaces)}").join(" ")).join(" | ")
}

test "questions (i) and (ii) keep their options (a) and (b)" {
  typed = "1. Choose. / (i) Who was thirsty? / (a) a crow / (b) a fox"
    + " / (ii) What did she see? / (a) a pot / (b) a well"
  expect indents(typed, height: 5) == "0 2 4 4 | 2 4 4"
}

test "each exercise has its own order of letters and Roman numerals" {
  expect indents("1. x / (a) x / (i) x / (ii) x / (b) x / 2. x / (i) x / (a) x / (b) x / (ii) x")
    == "0 2 4 4 2 0 2 4 4 2"
}

test "questions (i) and (ii) keep their options (A) and (B)" {
  typed = "1. Choose. / (i) Who was thirsty? / (A) a crow / (B) a fox"
    + " / (ii) What did she see? / (A) a pot / (B) a well / 2. Write."
  expect indents(typed, height: 5) == "0 2 4 4 | 2 4 4 0"
}

test "a question (a) keeps its options A. and B." {
  expect indents("1. Choose. / (a) Who was thirsty? / A. a crow / B. a fox / (b) Why? / 2. Write.")
    == "0 2 4 4 2 0"
}

test "an exercise keeps its parts (1) and (2)" {
  typed = "Name / Class / Date / 1. Give the plural. / (1) box / (2) child / 2. Write."
  expect indents(typed, height: 5) == "2 2 2 | 0 2 2 0"
}

test "a number that continues no inner list is an exercise" {
  expect indents("1. Give the plural. / 1) box / 2. Write. / 3) Read. / 4. Say.") == "0 2 0 0 0"
}

test "an (i) after (h) is a letter, and capitals can label both exercises and options" {
  expect indents("1. x / (g) x / (h) x / (i) x / (j) x") == "0 2 2 2 2"
  expect indents("A. Pick. / 1. x / A. x / B. x / 2. x / B. Match. / 1. x") == "0 2 4 4 2 0 2"
}

test "a question keeps options that are typed two to a line" {
  typed = "Name / Class / Date / 1. Who? / (A) a crow (B) a fox / (C) a cat (D) a hen / 2. Why?"
  expect indents(typed, height: 5) == "2 2 2 | 0 2 2 0"
  expect indents("1. x / (e) x (f) x / (g) x (h) x / (i) x (j) x / (k) x") == "0 2 2 2 2"
}

test "a question keeps options that are names with initials" {
  first = each("A. Nehru / B. M. K. Gandhi", "A. M. K. Gandhi / B. Nehru")
  expect indents("Name / Class / 1. Who? / {first} / C. Bose / 2. Why?", height: 5)
    == "2 2 | 0 2 2 2 0"
}

test "a first part that's typed on its exercise's line still begins the list" {
  expect indents("1. (a) Who? / (i) x / (ii) x / (b) Why? / (i) x / (ii) x / 2. x", height: 5)
    == "0 4 4 | 2 4 4 0"
  expect indents("Name / Class / Date / Q1. (A) Pick. / x / (B) Match. / Q2. x", height: 5)
    == "2 2 2 | 0 4 2 0"
}

test "a section after options that are written another way keeps its questions" {
  typed = "B. Pick. / 1. x / (A) yes / (B) no / C. Match. / 1. x / 2. x"
  expect indents(typed, height: 5) == "0 2 4 4 | 0 2 2"
}

test "a question keeps its options after a bullet" {
  typed = "Name / Class / 1. Pick. / - a hint / A. yes / B. no / 2. x"
  expect indents(typed, height: 5) == "2 2 | 0 2 2 2 0"
}

test "Exercise H keeps its sections I. and II." {
  typed = "Name / Class / Date / Roll / Exercise H / I. Pick. / II. Match."
  expect indents(typed, height: 5) == "2 2 2 2 | 0 2 2"
}

test "a quotation opens straight after a heading's #" { expect ascii(`#"Crow"`) == "8,CROW0" }

test "a question keeps statements that are marked as inside it" {
  typed = "Name / Class / 1. Which is true? / > I. Crows fly. / > II. Foxes fly."
    + " / (a) only I / (b) both / 2. Why?"
  expect indents(typed, height: 5) == "2 2 | 0 2 2 2 2 | 0"
}

test "a question with no label keeps the options that are marked as inside it" {
  typed = "Name / Class / Date / Name the bird. / > (a) crow / > (b) hen"
  expect indents(typed, height: 5) == "2 2 2 | 0 2 2"
}

test "an exercise keeps marked lines across an empty line" {
  typed = "Name / Class / 1. Fill in. /  / > crow fox hen / > The ___ flew. / > The ___ ran."
    + " / 2. Why?"
  expect indents(typed, height: 5) == "2 2 | 0 2 2 2 0"
}

test "a marked line's label has no say" {
  expect indents("1. Who? (A) crow (B) fox / > (C) hen (D) owl / 2. Why? / a. x / >(a) y / b. x")
    == "0 2 0 2 4 2"
}

test "a marked line goes inside the nearest with fewer marks, unless that's a heading" {
  typed = "1. x / >> y / >> z / > > > w / > v / # Signs / > 3 > 2"
  expect indents(typed) == "0 2 2 4 2 17 2"
  braille = handout_text(Layout(typed.replace(" / ", "\n"), Paper {}), :unicode)
  expect braille.lines().last() == "  ⠼⠉ ⠈⠜ ⠼⠃".replace(" ", "{no_dots}")
}

test "a line keeps its marked lines, even if its exercise is too long for a sheet" {
  typed = "Name / Class / Date / 1. Which? / > I. x / > II. x / (a) x / (b) x / (c) x"
  expect indents(typed, height: 5) == "2 2 2 | 0 2 2 2 2 | 2"
  typed_on_one_line =
    "Name / Class / Date / 1. (a) Who? / > (i) x / > (ii) x / (b) x / (c) x / (d) x"
  expect indents(typed_on_one_line, height: 5) == "2 2 2 | 0 2 2 2 2 | 2"
}

// The "(i)" is deeper than the marked line before it, but it's a part of "(a)".
test "a marked line takes in no unmarked one" {
  typed = "1. (a) Who? / > x / > x / > x / (i) x / (ii) x / (iii) x"
  expect indents(typed, height: 5) == "0 2 2 2 4 | 4 4"
}

test "Ques 1. and the like keep their parts" {
  word = each("Ques ", "Que.", "Q-", "Activity ", "Exercise-")
  typed = "Name / Class / Date / {word}1. Give the plural. / (a) box / (b) child / {word}2. Write."
  expect indents(typed, height: 5) == "2 2 2 | 0 2 2 0"
}

test "only a short row of underscores that touches a letter is several blanks" {
  expect ascii("Name___") == ",NAME.-.-.-"
  expect ascii("Name_____") == ",NAME.-"
  expect ascii("a ___ b") == "A .- B"
  expect ascii("4__") == "#D.-"
}

test "Q1 keeps parts whose items are numbered 1. and 2." {
  (first, second) = each(("A.", "B."), ("(a)", "(b)"))
  typed = "Name / Class / Q1. Do as directed. / {first} Give the plural. / 1. box / 2. child"
    + " / {second} Give the opposite. / 1. hot / 2. low / Q2. Write."
  expect indents(typed, height: 8) == "2 2 | 0 2 4 4 2 4 4 0"
}

test "questions 1. and 2. straight under Q1 keep their options" {
  expect indents("Q1. Pick. / 1. Who? / A. crow / B. hen / 2. Why? / Q2. Write.") == "0 2 4 4 2 0"
}
