// Where a heading goes when it takes several rows.
import ./helpers { exercise_of, hellos, long_heading, sides }
import ./layout { Layout }
import ./paper { Paper }

const narrow = Paper { width: 20, height: 5 }

// On narrow paper, this takes two rows.
const crow = "# The Thirsty Crow\n"

test "a heading that doesn't fit with its exercise stays whole, and wastes no sheet" {
  text = crow + exercise_of(17) + "2. Write."
  a5 = Paper { width: 20, height: 18 }
  expect sides(text, on: a5) == [2, 18]
  expect Layout(text, Paper { ..a5, is_two_sided: true }).sheet_count() == 1

  words = long_heading + "1. Say.\n"
  expect sides(words + "- x\n".repeat(23) + "2. Write.", on: Paper {}) == [2, 25]
}

test "a heading begins the next side if it doesn't all fit where it is" {
  expect sides(hellos(4) + crow, on: narrow) == [4, 2]
}

test "a heading still moves with what follows, if they fit together" {
  expect sides(hellos(2) + crow + exercise_of(2) + "2. Write.", on: narrow) == [2, 5]
}

test "a heading that's too long for a side runs on, and its end goes with what follows" {
  long = "# {"crow ".repeat(21)}\n"
  expect sides(long, on: narrow) == [5, 2]
  expect sides(long + "Hello", on: narrow) == [3, 5]
}

// Each of these fits on a side.
type Rows = Int where 1 <= it <= 5
type Block = heading(Rows) | exercise(Rows) | line

fn Block.rows(self) -> Int {
  match self {
    :heading(rows) | :exercise(rows) => rows
    :line => 1
  }
}

fn Block.typed(self) -> Text {
  match self {
    :heading(rows) => "#{" extraordinary".repeat(rows)}\n"
    :exercise(rows) => exercise_of(rows)
    :line => "\nHello\n"
  }
}

// A slow model of README.md's rule, which shares nothing with the code.
fn right_sides(blocks: [Block], room: Int) -> List<Int> {
  var filled = List<Int>()
  for at, block in blocks {
    follower = blocks[at..].find_where(later => later is not :heading(_)) else 0
    together = blocks[at..=at + follower].sum(later => later.rows())
    needed = if together <= room { together } else { block.rows() }
    if (filled.last() else room) + needed > room { filled.push(0) }
    filled[filled.size - 1] += block.rows()
  }

  filled
}

type Height = Int where 6 <= it <= 9

test "a heading moves with what follows, or else stays if all of it fits, or else moves whole" (
  blocks: List<Block>,
  height: Height,
  is_numbered: Bool,
  is_two_sided: Bool,
) {
  paper = Paper { width: 20, height, is_numbered, is_two_sided }
  text = blocks.map(block => block.typed()).join("")
  expect sides(text, on: paper) == right_sides(blocks, paper.room())
}
