import ./paper { Paper }

const small = Paper { width: 20, height: 5 }

fn ascii(text: Str) -> Text {
  handout_text(Layout(text, Paper {}), :ascii).words().list().join(" ")
}

test "lines end as each format expects, and a form feed starts the next sheet" {
  laid_out = Layout("a\nb\nc\nd\n1. E\nf", small)
  expect handout_text(laid_out, :ascii) == "  A\r\n  B\r\n  C\r\n  D\r\n\u{c}#A4 ,E\r\n  F\r\n"
  expect handout_text(laid_out, :unicode)
    == "  ⠁\n  ⠃\n  ⠉\n  ⠙\n\u{c}⠼⠁⠲ ⠠⠑\n  ⠋\n".replace(" ", "{no_dots}")
}

test "every sign has its ASCII form" {
  expect ascii("abcdefghijklmnopqrstuvwxyz 1234567890a")
    == "ABCDEFGHIJKLMNOPQRSTUVWXYZ #ABCDEFGHIJ;A"
  expect ascii(", ; : . ! x? … x'x - — _") == "1 2 3 4 6 X8 444 X'X - ,- .-"
  expect ascii(`‘x’ “x” ( ) [ ] { } / \ • #`) == `,8X,0 8X0 "< "> .< .> _< _> _/ _* _4 _?`
  expect ascii("& @ * + − × ÷ = < > % ° $ £ € ₹")
    == `@& @A "9 "6 "- "8 "/ "7 @< @> .0 ^J @S @L @E =`
}

// Reads ASCII braille back into print as a pupil would, from the dots alone, and skips the spaces.
fn read_back(braille: Str) -> Text {
  joined = braille.replace(form_feed, "").replace("\r\n", "\n")
  var print = "", in_number = false, capitals = 0, is_continued = false
  for cell in joined.chars {
    if is_continued and cell.is_space() { continue }
    is_continued = cell == '"'
    match cell {
      '"' => continue
      ',' => capitals += 1
      '\'' => capitals = 0
      '4' => print.add(".")
      '1' => print.add(",")
      '-' => print.add("-")
      'A'..='J' if in_number => print.add("{(Int(cell) - Int('A') + 1) % 10}")
      'A'..='Z' => print.push_char(if capitals > 0 { cell } else { cell.lower_ascii() })
      else => {}
    }

    in_number = cell == '#' or (in_number and cell is 'A'..='J' | '4' | '1')
    keeps_capitals = cell == ',' or capitals == 3 or (capitals == 2 and cell is 'A'..='Z')
    if not keeps_capitals { capitals = 0 }
  }

  print
}

const pieces: List<Text> = [
  "a", "j", "k", "B", "Z", "1", "0", ".", ",", "-", " ", "\n", "GO ", "A B C", "3b",
  "1234567890123",
]

test "a pupil reads back what was typed, and it fits the paper" (picks: List<u8>, height: u8) {
  // A row of dots would be a blank to fill in, which this reader has not learned.
  text = picks.map(pick => pieces[Int(pick) % pieces.size]).join("").replace("..", ". .")
  paper = Paper { width: 20, height: 5 + Int(height) % 4 }
  braille = handout_text(Layout(text, paper), :ascii)
  expect read_back(braille) == text.words().list().join("")
  for sheet in braille.split_text(form_feed) {
    expect sheet.lines().size <= paper.height
    expect sheet.lines().all(line => line.size <= paper.width)
  }
}
