import random
import ./cells { text_of }
import ./paper { Paper }
import ./typed_text { lines_of }

const small = Paper { width: 20, height: 5 }

// Each of these takes two rows, with just its last word on the second.
const wall = "a crow sat on a Wall."
const pot = "a crow sat on the pot."

fn savings(lines: [Str]) -> List<Saving> {
  find_savings(Layout(lines.map(line => "{line}").join("\n"), small))
}

test "each paragraph that could save a sheet is found, easiest first" {
  of_pot = Trim { cut: Extract { line: 1, from: 17, to: 21 }, words: 1, cells: 4, rows: 1 }
  of_wall = Trim { cut: Extract { line: 0, from: 15, to: 20 }, words: 1, cells: 6, rows: 1 }
  expect savings([wall, pot, "a", "b"])
    == [Saving { trims: [of_pot], sheets: 1 }, Saving { trims: [of_wall], sheets: 1 }]
}

test "nothing is suggested for one sheet, or if it would take a large cut" {
  expect savings([wall, pot, "a"]).is_empty()
  expect savings(["a crow sat on the extraordinary", "a", "b", "c", "d"]).is_empty()
}

test "a saved row that an exercise can't use isn't suggested" {
  found = savings([wall, "a", "b", "1. x", "x", "x", "x", "", pot])
  expect found.map(saving => saving.trims[0].cut.line) == [8]
}

test "one row can save a sheet by letting a whole exercise move up" {
  found = savings([wall, "1. x", "x", "x", "x"])
  expect found.map(saving => (saving.trims[0].rows, saving.sheets)) == [(1, 1)]
}

// Six words would do, but then the full stop wouldn't fit on the row before.
test "a long paragraph may give up two rows, and keeps its full stop" {
  found = savings(["a crow sat on the " + "crow sat on the wall ".repeat(5) + "too."])
  expect found.map(saving => (saving.trims[0].words, saving.trims[0].cells)) == [(7, 30)]
}

test "up to three paragraphs may save a sheet together" {
  found = savings([wall, pot, wall, "a"])
  expect found.map(saving => saving.trims.map(trim => trim.cut.line)) == [[0, 1]]
  expect savings([wall, wall, wall, wall])[0].trims.size == 3
  expect savings([wall, wall, wall, wall, "a"]).is_empty()
}

const samples: List<Text> = [
  wall,
  pot,
  "",
  "# {wall}",
  "1. {pot}",
  "(a) {wall}",
  "> {pot}",
  ">>a",
  "---",
  "A CROW SAT ON A POT",
  "a",
  "{pot} {wall} 3b?",
]

fn sheets_after(text: Str, cuts: [Extract], paper: Paper) -> Int {
  var lines = lines_of(text)
  for cut in cuts { lines[cut.line].remove_range(cut.from, cut.to) }
  Layout(lines.map(line => text_of(line)).join("\n"), paper).sheet_count()
}

// Cuts the highlighted words of each saving, as the teacher would, and counts the sheets again.
fn checked_savings(text: Str, paper: Paper) -> List<Saving> {
  before = Layout(text, paper)
  found = find_savings(before)
  for saving in found {
    expect sheets_after(text, saving.trims.map(trim => trim.cut), paper) == saving.sheets
    expect saving.sheets < before.sheet_count() and 1 <= saving.trims.size <= 3
  }

  found
}

test "making a saving's cuts really leaves the sheets that it says" (picks: List<u8>) {
  text = picks.first_items(20).map(pick => samples[Int(pick) % samples.size]).join("\n")
  _ = checked_savings(text, small)
  _ = checked_savings(text, Paper { ..small, is_two_sided: true })
}

test "on every paper, a trim is offered just when one row would save a sheet" {
  set_time_limit(120s)
  (width, is_numbered, is_two_sided) = (each(20..=48), each(false, true), each(false, true))
  for height in 5..=40 {
    paper = Paper { width, height, is_numbered, is_two_sided }
    rows = (if is_numbered { height - 1 } else { height }) * (if is_two_sided { 2 } else { 1 })
    full_sheet = "{"x".repeat(width - 2)} y" + "\na".repeat(rows - 2)
    trim = Trim {
      cut: Extract { line: 0, from: width - 2, to: width },
      words: 1,
      cells: 2,
      rows: 1,
    }

    expect checked_savings(full_sheet, paper).is_empty()
    expect checked_savings(full_sheet + "\na", paper) == [Saving { trims: [trim], sheets: 1 }]
    expect checked_savings(full_sheet + "\na\na", paper).is_empty()
  }
}

const openings: List<Text> = [
  "", "\n", "# ", "1. ", "Q2 ", "(a) ", "(i) ", "- ", "Exercise ", "A. ", "> ", ">>",
]

const vocabulary: List<Text> = [
  "a", "crow", "pebbles", "Nagpur", "GO", "B.", "3b", "1,000", "'the", "pot'", `"so"`, "why?",
  "___", "b__k", ".......", "₹", "extraordinarily-long-winded", "no!!!!!!!!!!!!!",
]

// A handout that has only just run on to another sheet, since that's when a trim may help.
fn overflowing(seed: Int, paper: Paper) -> Text {
  var dice = random.new(seed), text = ""
  full_sheets = 1 + dice.below(2)
  while Layout(text, paper).sheet_count() <= full_sheets {
    text.add(openings[dice.below(openings.size)])
    for _ in 0..=dice.below(paper.width / 2) {
      text.add("{vocabulary[dice.below(vocabulary.size)]} ")
    }

    text.add("\n")
  }

  text
}

test "a saving holds on any paper, with sheets numbered or not" (seed: u16, paper: Paper) {
  set_time_limit(120s)
  _ = checked_savings(overflowing(seed, paper), paper)
}

test "those handouts do get savings, of one trim and of several, on the usual papers" {
  set_time_limit(120s)
  (width, height) = each((40, 25), (30, 27), (20, 18))
  paper = Paper { width, height, is_numbered: each(false, true) }
  var found = List<Saving>()
  for seed in 0..20 {
    found.append(checked_savings(overflowing(seed, paper), paper))
  }

  expect found.count(saving => saving.trims.size == 1) >= 10
  expect found.any(saving => saving.trims.size > 1)
}

test "a divided word's continuation sign isn't counted as something to cut" {
  found = savings(["a crow sat on the " + "crow sat on the wall ".repeat(3) + "x".repeat(22)])
  expect found.map(saving => saving.trims[0].cells) == [23]
}

test "a trim counts on numbered parts moving with their exercise" {
  found = savings([wall, "a", "1. x", "(1) x", "(2) x", "2. x", "(1) x", "(2) x"])
  expect found.map(saving => (saving.trims[0].cut.line, saving.sheets)) == [(0, 2)]
}

// Without its number the line would be prose, which is indented and so would still run over.
test "a trim doesn't cut a label, or a heading's only word" {
  expect savings(["a", "b", "Exercise 1!!!!!!!!!!", "c", "d"]).is_empty()
  expect savings(["Exercise 1", "I.", "A.", "QUESTION 10:", "(a) d"]).is_empty()
  expect savings(["# a!!!!!!!!!!!!!!!", "b", "c", "d", "e"]).is_empty()
}

test "a saving holds where a cut would unmake a label, or make one" {
  above = each("a\nb", "1. a\n(a) b")
  opening = each("# a", "#  a b", "Exercise 1", "Q 2", "3 a", "A. B", "b c", "- a", "(a) b")
  for count in 0..24 {
    for ending in [".{"!".repeat(count)}", ".{" !".repeat(count)}"] {
      _ = checked_savings("{above}\n{opening}{ending}\nc\nd", small)
    }
  }
}

// Without its "(B)", the "(C)" below would be read as a section.
test "a trim doesn't cut an option's label from a line that it shares" {
  expect savings(["1. Who?", "(A) a big crow (B)", "(C) x", "2. x", "3. x"]).is_empty()
}

test "a trim counts on marked lines moving with the line above" {
  exercise = "1. x\n> x\n> x\n(a) x\n(b) x\n(c) x\n(d) x"
  found = savings([wall, "a", exercise, "(e) x"])
  expect found.map(saving => (saving.trims[0].cut.line, saving.sheets)) == [(0, 2)]
  expect savings([wall, "a", "b", exercise]).is_empty()
}

test "on both sides, trims are joined only to save a whole sheet" {
  paper = Paper { ..small, is_two_sided: true }
  opening = "{wall}\n{pot}\n"
  found = checked_savings(opening + "a\n".repeat(8), paper)
  expect found.map(saving => (saving.trims.size, saving.sheets)) == [(2, 1)]
  expect checked_savings(opening + "a\n".repeat(each(3, 13)), paper).is_empty()
}

test "one row can save a sheet by letting a longer exercise stay on it" {
  paper = Paper { ..small, is_two_sided: true }
  exercise = "1. x\n" + "x\n".repeat(6)
  expect checked_savings("{wall}\na\nb\n{exercise}", paper).map(saving => saving.sheets) == [1]

  // Here the exercise moves either way, though the trim would leave its sides fuller.
  expect checked_savings("{wall}\na\nb\nc\n{exercise}\nd\ne\nf\ng", paper).is_empty()
}

test "a trim that lets an exercise fit on a sheet counts on a break in it waiting" {
  found = checked_savings("1. {pot}\n- x\n---\n- x\n- x\n- x", small)
  expect found.map(saving => saving.sheets) == [1]
}
