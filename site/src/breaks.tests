import ./helpers { dots, exercise_of, hellos }
import ./layout { Layout }
import ./output { handout_text }

const small = Paper { height: 5 }

// How many rows each side has.
fn sides(text: Str, on: Paper = small) -> List<Int> {
  Layout(text, on).sides.map(side => side.to - side.from)
}

// The number at the foot of a side.
fn number_on(layout: Layout, index: Int) -> Text { dots(layout.embossed(index)[4]).trim() }

// This takes two rows.
const long_heading = "# Words that we have learned in this lesson so far\n"

test "what follows a break goes on a fresh sheet, however much room is left" {
  text = hellos(2) + "---\nHello"
  expect sides(text) == [2, 1]
  expect handout_text(Layout(text, small), :ascii) == "  ,HELLO\r\n  ,HELLO\r\n\u{c}  ,HELLO\r\n"

  answers = Layout(exercise_of(3) + "---\n# Answers\nHello", Paper { height: 25 })
  expect answers.sides.map(side => side.to - side.from) == [3, 2]
  expect answers.rows[answers.sides[1].from].kind == :heading
}

test "a break never makes a blank sheet" {
  expect sides(hellos(5) + "---\nHello") == [5, 1]
  expect sides("---\nHello\n---\n\n  ---  \nHello\n---") == [1, 1]
  expect sides("---").is_empty()
}

test "any other line with hyphens is embossed" { expect sides("Hello\n----\na --- b") == [3] }

test "a heading just above a break stays where it is" {
  expect sides("# Test\n---\nHello") == [1, 1]
  expect sides(hellos(4) + "# Test\n---\nHello") == [5, 1]
  expect sides(hellos(4) + "# Unit\n# Test\n---\nHello") == [5, 1, 1]
  expect sides(hellos(4) + long_heading + "---\nHello") == [5, 1, 1]
}

test "numbers count on past a break" {
  laid_out = Layout(hellos(2) + "---\nHello", Paper { ..small, is_numbered: true })
  expect [0, 1].map(index => number_on(laid_out, index)) == ["⠼⠁", "⠼⠃"]
}

test "a break waits for the end of an exercise that fits on a sheet" {
  expect sides("1. Say.\n(a) x\n---\n(b) x") == [3]
  expect sides("1. Say.\n(a) x\n---\n(b) x\n2. Say.") == [3, 1]
  expect sides("1. Say.\n---\n(a) x\n---\n(b) x\n---\n2. Say.") == [3, 1]
  expect sides("Name the bird.\n---\n> crow\nHello") == [2, 1]
  expect sides(exercise_of(4) + "---\n(d) x\n2. Say.") == [5, 1]
}

test "a break works at once between exercises, and before an unlabelled line or a heading" {
  expect sides(exercise_of(2) + "---\n" + each("2. Say.", "Hello", "# Answers")) == [2, 1]
}

test "in an exercise that's too long for a sheet, a break waits only for a part or marked lines" {
  rest = "(c) x\n(d) x\n(e) x"
  expect sides("1. Say.\n(a) x\n---\n(b) x\n{rest}") == [2, 4]
  expect sides("1. Say.\n---\n(a) x\n(b) x\n{rest}") == [1, 5]
  expect sides("1. Say.\n(a) x\n---\n(i) x\n(b) x\n{rest}") == [3, 4]
  expect sides("1. Say.\n---\n> x\n(b) x\n{rest}") == [2, 4]
}
