// What a pupil gets from lines that are marked with ">".
import random
import ./braille { translate }
import ./cells { no_dots }
import ./helpers { dots, expect_together_if_they_fit, indents }
import ./layout { Layout }
import ./outline { Kind, read_outline }
import ./output { handout_text }
import ./paper { Paper }

test "a question keeps statements that are marked as inside it" {
  typed = "Name / Class / 1. Which is true? / > I. Crows fly. / > II. Foxes fly."
    + " / (a) only I / (b) both / 2. Why?"
  expect indents(typed, height: 5) == "2 2 | 0 2 2 2 2 | 0"
}

test "a question with no label keeps the options that are marked as inside it" {
  typed = "Name / Class / Date / Name the bird. / > (a) crow / > (b) hen"
  expect indents(typed, height: 5) == "2 2 2 | 0 2 2"
}

test "an exercise keeps marked lines across an empty line" {
  typed = "Name / Class / 1. Fill in. /  / > crow fox hen / > The ___ flew. / > The ___ ran."
    + " / 2. Why?"
  expect indents(typed, height: 5) == "2 2 | 0 2 2 2 0"
}

test "a marked line's label has no say" {
  expect indents("1. Who? (A) crow (B) fox / > (C) hen (D) owl / 2. Why? / a. x / >(a) y / b. x")
    == "0 2 0 2 4 2"
}

test "a marked line goes inside the nearest with fewer marks, unless that's a heading" {
  typed = "1. x / >> y / >> z / > > > w / > v / # Signs / > 3 > 2"
  expect indents(typed) == "0 2 2 4 2 17 2"
  braille = handout_text(Layout(typed.replace(" / ", "\n"), Paper {}), :unicode)
  expect braille.lines().last() == "  ⠼⠉ ⠈⠜ ⠼⠃".replace(" ", "{no_dots}")
}

test "a line keeps its marked lines, even if its exercise is too long for a sheet" {
  typed = "Name / Class / Date / 1. Which? / > I. x / > II. x / (a) x / (b) x / (c) x"
  expect indents(typed, height: 5) == "2 2 2 | 0 2 2 2 2 | 2"
  typed_on_one_line =
    "Name / Class / Date / 1. (a) Who? / > (i) x / > (ii) x / (b) x / (c) x / (d) x"
  expect indents(typed_on_one_line, height: 5) == "2 2 2 | 0 2 2 2 2 | 2"
}

// The "(i)" is deeper than the marked line before it, but it's a part of "(a)".
test "a marked line takes in no unmarked one" {
  typed = "1. (a) Who? / > x / > x / > x / (i) x / (ii) x / (iii) x"
  expect indents(typed, height: 5) == "0 2 2 2 4 | 4 4"
}

// The rest make up handouts with marks anywhere, among labels of every sort, and check them against
// the rules in README.md.
const wordings: List<Text> = [
  "", "", "Who?", "crow fox hen", "Exercise 1", "I. x", "A. x", "B. x", "Q1", "1. x", "1. (a) x",
  "1. (a) (i) x", "(a) x", "(h) x", "(i) x", "(1) x", "(A) x (B) x", "(C) x", "- x", "A. M. K. Rao",
  "# Signs", "#1", "# > x", "3 > 2", `"Go"`, "?", ".5",
]

const spacings: List<Text> = [">", "> ", " >", "\t>\u{a0}"]

data Line { marks: Int, typed: Text, words: Text }

fn made_up(seed: Int) -> List<Line> {
  var dice = random.new(seed), lines = List<Line>()
  for _ in 0..dice.below(40) {
    marks = [0, 0, 0, 0, 1, 1, 1, 2, 2, 3][dice.below(10)]
    wording = wordings[dice.below(wordings.size)]
    words = wording + " crow".repeat(if wording.is_empty() { 0 } else { dice.below(3).pow(3) })
    typed = List.filled_by(marks, _ => spacings[dice.below(spacings.size)]).join("") + words
    lines.push(Line { marks, typed, words })
  }

  lines
}

fn lay_out(lines: [Line], paper: Paper) -> Layout {
  Layout(lines.map(line => line.typed).join("\n"), paper)
}

fn Line.is_marked(self) -> Bool { @marks > 0 and not @words.is_empty() }

fn line_outside(lines: [Line], at: Int) -> Int? {
  lines[..at].find_last_where(above => not above.words.is_empty() and above.marks < lines[at].marks)
}

// An empty line has no kind.
fn right_kinds(lines: [Line]) -> List<Kind?> {
  var kinds: List<Kind?> = List.filled(lines.size, none), unmarked = List<Int>()
  for at, line in lines {
    if not line.is_marked() { unmarked.push(at) }
  }

  for paragraph in read_outline(unmarked.map(at => lines[at].words).join("\n")) {
    kinds[unmarked[paragraph.line]] = paragraph.kind
  }

  for at, line in lines {
    if not line.is_marked() { continue }
    kinds[at] = :prose
    outer = line_outside(lines, at) else continue
    if kinds[outer] == :prose { kinds[outer] = :exercise(0) }
    if kinds[outer] is some(:exercise(depth)) { kinds[at] = :exercise(depth + 1) }
  }

  kinds
}

test "marks set the levels of their own lines, and change no others" (seed: u16) {
  lines = made_up(seed)
  rows = lay_out(lines, Paper {}).rows
  for at, kind in right_kinds(lines) {
    typed = lines[..at + 1].map(line => line.typed).join(" / ")
    expect (typed, rows.first_where(row => row.line == at)?.level.kind) == (typed, kind)
  }
}

test "marks take no cells, and the rest of a marked line is all embossed" (seed: u16) {
  lines = made_up(seed)
  rows = lay_out(lines, Paper {}).rows
  for at, line in lines {
    if line.marks == 0 { continue }
    embossed = rows.filter(row => row.line == at).map(row => "{dots(row.cells).trim()}")
    expect embossed.join(" ") == dots(translate(line.words.chars.list()))
  }
}

type Height = Int where 5 <= it <= 12

fn expect_none_split(lines: [Line], paper: Paper) {
  laid_out = lay_out(lines, paper)
  for from, kind in right_kinds(lines) {
    if kind is none | some(:heading) { continue }
    var to = from + 1
    for at in from + 1..lines.size {
      if lines[at].words.is_empty() { continue }
      if lines[at].marks <= lines[from].marks { break }
      to = at + 1
    }

    if to == from + 1 { continue }
    expect_together_if_they_fit(laid_out, from, to)
  }
}

test "a line and all that's marked as inside it are on one sheet, if they fit" (
  seed: u16,
  height: Height,
  is_numbered: Bool,
) {
  expect_none_split(made_up(seed), Paper { height, is_numbered })
}
