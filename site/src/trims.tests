import ./cells { text_of }
import ./outline { lines_of }
import ./paper { Paper }

const small = Paper { width: 20, height: 5 }

// Each of these takes two rows, with just its last word on the second.
const wall = "a crow sat on a Wall."
const pot = "a crow sat on the pot."

fn savings(lines: [Str]) -> List<Saving> {
  find_savings(Layout(lines.map(line => "{line}").join("\n"), small))
}

test "each paragraph that could save a sheet is found, easiest first" {
  of_pot = Trim { cut: Extract { line: 1, from: 17, to: 21 }, words: 1, cells: 4, rows: 1 }
  of_wall = Trim { cut: Extract { line: 0, from: 15, to: 20 }, words: 1, cells: 6, rows: 1 }
  expect savings([wall, pot, "a", "b"])
    == [Saving { trims: [of_pot], sheets: 1 }, Saving { trims: [of_wall], sheets: 1 }]
}

test "nothing is suggested for one sheet, or if it would take a large cut" {
  expect savings([wall, pot, "a"]).is_empty()
  expect savings(["a crow sat on the extraordinary", "a", "b", "c", "d"]).is_empty()
}

test "a saved row that an exercise can't use isn't suggested" {
  found = savings([wall, "a", "b", "1. x", "x", "x", "x", "", pot])
  expect found.map(saving => saving.trims[0].cut.line) == [8]
}

test "one row can save a sheet by letting a whole exercise move up" {
  found = savings([wall, "1. x", "x", "x", "x"])
  expect found.map(saving => (saving.trims[0].rows, saving.sheets)) == [(1, 1)]
}

// Six words would do, but then the full stop wouldn't fit on the row before.
test "a long paragraph may give up two rows, and keeps its full stop" {
  found = savings(["a crow sat on the " + "crow sat on the wall ".repeat(5) + "too."])
  expect found.map(saving => (saving.trims[0].words, saving.trims[0].cells)) == [(7, 30)]
}

test "up to three paragraphs may save a sheet together" {
  found = savings([wall, pot, wall, "a"])
  expect found.map(saving => saving.trims.map(trim => trim.cut.line)) == [[0, 1]]
  expect savings([wall, wall, wall, wall])[0].trims.size == 3
  expect savings([wall, wall, wall, wall, "a"]).is_empty()
}

const samples: List<Text> = [
  wall,
  pot,
  "",
  "# {wall}",
  "1. {pot}",
  "(a) {wall}",
  "A CROW SAT ON A POT",
  "a",
  "{pot} {wall} 3b?",
]

test "making a saving's cuts really leaves the sheets that it says" (picks: List<u8>) {
  text = picks.first_items(20).map(pick => samples[Int(pick) % samples.size]).join("\n")
  before = Layout(text, small)
  for saving in find_savings(before) {
    var lines = lines_of(text)
    for trim in saving.trims {
      lines[trim.cut.line].remove_range(trim.cut.from, trim.cut.to)
    }

    after = Layout(lines.map(line => text_of(line)).join("\n"), small)
    expect after.sheets.size == saving.sheets and saving.sheets < before.sheets.size
  }
}

test "a divided word's continuation sign isn't counted as something to cut" {
  found = savings(["a crow sat on the " + "crow sat on the wall ".repeat(3) + "x".repeat(22)])
  expect found.map(saving => saving.trims[0].cells) == [23]
}

test "a trim counts on numbered parts moving with their exercise" {
  found = savings([wall, "a", "1. x", "(1) x", "(2) x", "2. x", "(1) x", "(2) x"])
  expect found.map(saving => (saving.trims[0].cut.line, saving.sheets)) == [(0, 2)]
}
