import ./helpers { exercise_of, five_lines_both_sides, hellos }
import ./paper { Paper }

const small = Paper { width: 20, height: 5 }

fn ascii(text: Str) -> Text {
  handout_text(Layout(text, Paper {}), :ascii).words().list().join(" ")
}

test "lines end as each format expects, and a form feed starts the next sheet" {
  laid_out = Layout("a\nb\nc\nd\n1. E\nf", small)
  expect handout_text(laid_out, :ascii) == "  A\r\n  B\r\n  C\r\n  D\r\n\u{c}#A4 ,E\r\n  F\r\n"
  expect handout_text(laid_out, :unicode)
    == "  ⠁\n  ⠃\n  ⠉\n  ⠙\n\u{c}⠼⠁⠲ ⠠⠑\n  ⠋\n".replace(" ", "{no_dots}")
}

test "a form feed goes between sides, and an empty back is one empty line" {
  paper = five_lines_both_sides
  front = "  ,HELLO\r\n".repeat(5)
  expect handout_text(Layout(hellos(11), paper), :ascii) == "{front}\u{c}{front}\u{c}  ,HELLO\r\n"

  laid_out = Layout(hellos(4) + exercise_of(7), paper)
  brf = handout_text(laid_out, :ascii)
  expect brf.starts_with("  ,HELLO\r\n".repeat(4) + "\u{c}\r\n\u{c}#A4 ,SAY4\r\n")
  expect brf.ends_with(`"<F"> X` + "\r\n")
  expect handout_text(laid_out, :unicode).contains("⠕\n\u{c}\n\u{c}⠼⠁⠲")
}

test "every sign has its ASCII form" {
  expect ascii("abcdefghijklmnopqrstuvwxyz 1234567890a")
    == "ABCDEFGHIJKLMNOPQRSTUVWXYZ #ABCDEFGHIJ;A"
  expect ascii(", ; : . ! x? … x'x - — _") == "1 2 3 4 6 X8 444 X'X - ,- .-"
  expect ascii(`‘x’ “x” ( ) [ ] { } / \ • #`) == `,8X,0 8X0 "< "> .< .> _< _> _/ _* _4 _?`
  expect ascii("& @ * + − × ÷ = < > % ° $ £ € ₹")
    == `@& @A "9 "6 "- "8 "/ "7 @< @> .0 ^J @S @L @E =`
}

// Reads ASCII braille back into print as a pupil would, from the dots alone.
fn read_back(braille: Str) -> Text {
  joined = braille.replace(form_feed, "").replace("\r\n", "\n")
  var print = "", in_number = false, capitals = 0, is_continued = false
  for cell in joined.chars {
    if is_continued and cell.is_space() { continue }
    is_continued = cell == '"'
    match cell {
      '"' => continue
      ',' => capitals += 1
      '\'' => capitals = 0
      '4' => print.add(".")
      '1' => print.add(",")
      '-' => print.add("-")
      ' ' | '\n' => print.add(" ")
      'A'..='J' if in_number => print.add("{(Int(cell) - Int('A') + 1) % 10}")
      'A'..='Z' => print.push_char(if capitals > 0 { cell } else { cell.lower_ascii() })
      else => {}
    }

    in_number = cell == '#' or (in_number and cell is 'A'..='J' | '4' | '1')
    keeps_capitals = cell == ',' or capitals == 3 or (capitals == 2 and cell is 'A'..='Z')
    if not keeps_capitals { capitals = 0 }
  }

  print
}

const pieces: List<Text> = [
  "a", "j", "k", "B", "Z", "1", "0", ".", ",", "-", " ", "\n", "GO ", "A B C", "3b",
  "1234567890123", "\n---\n",
]

test "a pupil reads back what was typed, and it fits the paper" (picks: List<u8>, height: u8) {
  // A row of dots would be a blank to fill in, which this reader has not learned.
  text = picks.map(pick => pieces[Int(pick) % pieces.size]).join("").replace("..", ". .")
  paper = Paper { width: 20, height: 5 + Int(height) % 4 }
  braille = handout_text(Layout(text, paper), :ascii)
  embossed = text.lines().filter(line => line.trim() != "---").join("\n")
  expect read_back(braille).words().list() == embossed.words().list()
  for sheet in braille.split_text(form_feed) {
    expect sheet.lines().size <= paper.height
    expect sheet.lines().all(line => line.size <= paper.width)
  }
}

test "a divided number reads on, even past a sheet's number" {
  (width, is_numbered) = (each(20, 31, 48), each(false, true))
  (opening, words) = each(("", ""), ("# ", ""), ("1. ", "1. "))
  for digits in width - 10..2 * width {
    for ending in ["2", "b", ".5", ".b", ",0", "B2"] {
      word = "1".repeat(digits) + ending
      above = "x\n".repeat(if is_numbered { 3 } else { 4 })
      laid_out = Layout("{above}{opening}{word}\nb", Paper { width, height: 5, is_numbered })
      sheets = handout_text(laid_out, :ascii).split_text(form_feed).list()
      bodies =
        sheets.map(sheet => sheet.lines().first_items(if is_numbered { 4 } else { 5 }).join("\n"))
      expect read_back(bodies.join("\n")).words().list() == "{above}{words}{word} b".words().list()
    }
  }
}

test "a quotation opens straight after a heading's #" { expect ascii(`#"Crow"`) == "8,CROW0" }

test "only a short row of underscores that touches a letter is several blanks" {
  expect ascii("Name___") == ",NAME.-.-.-"
  expect ascii("Name_____") == ",NAME.-"
  expect ascii("a ___ b") == "A .- B"
  expect ascii("4__") == "#D.-"
}
