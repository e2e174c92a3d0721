// Where a heading goes when it takes several rows.
import ./helpers { exercise_of, hellos }
import ./layout { Layout }
import ./paper { Paper }

const narrow = Paper { width: 20, height: 5 }

// On narrow paper, this takes two rows.
const crow = "# The Thirsty Crow\n"

// How many rows each side has.
fn sides(text: Str, paper: Paper) -> List<Int> {
  Layout(text, paper).sides.map(side => side.to - side.from)
}

test "a heading that doesn't fit with its exercise stays whole, and wastes no sheet" {
  text = crow + exercise_of(17) + "2. Write."
  a5 = Paper { width: 20, height: 18 }
  expect sides(text, a5) == [2, 18]
  expect Layout(text, Paper { ..a5, is_two_sided: true }).sheet_count() == 1

  words = "# Words that we have learned in this lesson so far\n1. Say.\n"
  expect sides(words + "- x\n".repeat(23) + "2. Write.", Paper {}) == [2, 25]
}

test "a heading begins the next side if it doesn't all fit where it is" {
  expect sides(hellos(4) + crow, narrow) == [4, 2]
}

test "a heading still moves with what follows, if they fit together" {
  expect sides(hellos(2) + crow + exercise_of(2) + "2. Write.", narrow) == [2, 5]
}

test "a heading that's too long for a side runs on, and its end goes with what follows" {
  long = "# {"crow ".repeat(21)}\n"
  expect sides(long, narrow) == [5, 2]
  expect sides(long + "Hello", narrow) == [3, 5]
}
