import ./helpers { dots, expect_together_if_they_fit, hellos }

const small = Paper { width: 20, height: 5 }

fn sheets(text: Str, paper: Paper = small) -> List<List<Text>> {
  laid_out = Layout(text, paper)
  List.filled_by(laid_out.sides.size, index => laid_out.embossed(index).map(line => dots(line)))
}

test "prose is indented on its first row, and an exercise on its later ones" {
  expect sheets("# crow\na crow sat on a wall\n\n1. a crow sat on a wall")
    == [["        ⠉⠗⠕⠺", "  ⠁ ⠉⠗⠕⠺ ⠎⠁⠞ ⠕⠝ ⠁", "⠺⠁⠇⠇", "⠼⠁⠲ ⠁ ⠉⠗⠕⠺ ⠎⠁⠞ ⠕⠝ ⠁", "  ⠺⠁⠇⠇"]]
}

test "an exercise with parts runs over further in, and moves to the next sheet whole" {
  expect sheets("a\nb\n1. a crow sat on a wall\na. a crow sat on a wall")
    == [["  ⠁", "  ⠃"], ["⠼⠁⠲ ⠁ ⠉⠗⠕⠺ ⠎⠁⠞ ⠕⠝ ⠁", "    ⠺⠁⠇⠇", "  ⠁⠲ ⠁ ⠉⠗⠕⠺ ⠎⠁⠞ ⠕⠝ ⠁", "    ⠺⠁⠇⠇"]]
}

test "a sheet's number takes its last line, on the right" {
  margin = " ".repeat(18)
  expect sheets("a\nb\nc\nd\ne", paper: Paper { ..small, is_numbered: true })
    == [["  ⠁", "  ⠃", "  ⠉", "  ⠙", "{margin}⠼⠁"], ["  ⠑", "", "", "", "{margin}⠼⠃"]]
}

test "a number of two digits ends in the last cell too" {
  embossed = sheets(hellos(38), paper: Paper { ..small, is_numbered: true })
  expect embossed.size == 10
  expect embossed[9] == ["  ⠠⠓⠑⠇⠇⠕", "  ⠠⠓⠑⠇⠇⠕", "", "", " ".repeat(17) + "⠼⠁⠚"]
}

test "levels stop at six cells, and the rows that run over go further in than any of them" {
  text = "Exercise 1\nI. Do.\nA. Pick.\n1. Who?\n(a) crow\n(i) the crow that sat on a wall"
  expect Layout(text, Paper { width: 20 }).rows
      .map(row => row.cells.find_where(cell => cell.role != :space) else -1)
    == [0, 2, 4, 6, 6, 6, 8, 8]
}

test "an empty handout takes no paper" { expect sheets(" \n\n").is_empty() }

test "any text can be laid out" (text: Text, paper: Paper) { _ = sheets(text, paper: paper) }

type WordCount = Int where 0 <= it <= 12

// The proof starts from the rows' kinds. This starts from what was typed.
test "a typed exercise that fits on a sheet is on one" (exercises: List<List<WordCount>>) {
  var lines = List<Text>(), typed = List<Span>()
  for parts in exercises.first_items(12) {
    from = lines.size
    lines.push("{typed.size + 1}. Say")
    for words in parts.first_items(4) { lines.push("(a){" crow".repeat(words)}") }
    typed.push(Span { from, to: lines.size })
  }

  laid_out = Layout(lines.join("\n"), Paper { width: 20, height: 8 })
  for exercise in typed {
    expect_together_if_they_fit(laid_out, exercise.from, exercise.to)
  }
}
