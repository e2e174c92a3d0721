import ./helpers {
  dots, exercise_of, five_lines, five_lines_both_sides, hellos, long_heading, sides,
}
import ./layout { Layout }
import ./paper { Paper }

fn fronts_and_backs(text: Str) -> List<Int> { sides(text, on: five_lines_both_sides) }

// The first part of an exercise, with this many rows in all.
fn part_of(rows: Int) -> Text { "(a) x\n" + "- x\n".repeat(rows - 1) }

// This takes two rows.
const long_question = "1. Say all that you have learned in this lesson.\n"

test "prose fills each front and then its back" {
  expect fronts_and_backs("").is_empty()
  expect fronts_and_backs(hellos(5)) == [5]
  expect fronts_and_backs(hellos(10)) == [5, 5]
  expect fronts_and_backs(hellos(11)) == [5, 5, 1]
}

test "an exercise that fits on a side moves to the next side, by the same rules as ever" {
  expect fronts_and_backs(hellos(3) + exercise_of(3)) == [3, 3]
  expect fronts_and_backs(hellos(6) + "# Words\n" + exercise_of(4)) == [5, 1, 5]
  expect fronts_and_backs(hellos(6) + "# Words\n" + exercise_of(5)) == [5, 2, 5]
}

test "a longer exercise stays if it can end on its sheet, and otherwise moves to the next front" {
  expect fronts_and_backs(hellos(2) + exercise_of(7)) == [5, 4]
  expect fronts_and_backs(hellos(3) + exercise_of(7)) == [5, 5]
  expect fronts_and_backs(hellos(4) + exercise_of(7)) == [4, 0, 5, 2]
  expect fronts_and_backs(hellos(5) + exercise_of(6)) == [5, 0, 5, 1]
  expect sides(hellos(4) + exercise_of(7), on: five_lines) == [4, 5, 2]
}

test "each side has its own number, and an empty back is counted but carries none" {
  numbered = Paper { ..five_lines_both_sides, height: 6, is_numbered: true }
  text = hellos(4) + exercise_of(7)
  expect sides(text, on: numbered) == [4, 0, 5, 2]
  laid_out = Layout(text, numbered)
  expect laid_out.embossed(1) == [[]]
  expect [0, 2, 3].map(index => "{dots(laid_out.embossed(index)[5]).trim()}") == ["⠼⠁", "⠼⠉", "⠼⠙"]
}

test "headings move with a longer exercise, as far as they fit on its sheet" {
  expect fronts_and_backs(hellos(6) + "# Words\n" + exercise_of(7)) == [5, 1, 5, 3]
  expect fronts_and_backs(hellos(6) + "# Words\n" + exercise_of(10)) == [5, 2, 5, 5]
  expect fronts_and_backs(hellos(6) + "# Unit\n# Words\n" + exercise_of(8)) == [5, 1, 5, 5]
  expect fronts_and_backs(hellos(6) + "# Unit\n# Words\n" + exercise_of(9)) == [5, 2, 5, 5]
  expect fronts_and_backs("# Words\n" + exercise_of(10)) == [1, 0, 5, 5]
}

test "a line that can't go with its exercise stays, rather than take a side or a sheet to itself" {
  expect fronts_and_backs(hellos(4) + "# Words\n" + exercise_of(10)) == [5, 0, 5, 5]
  expect fronts_and_backs(hellos(9) + "# Words\n" + exercise_of(10)) == [5, 5, 5, 5]
  expect fronts_and_backs(hellos(8) + "# Unit\n# Words\n" + exercise_of(9)) == [5, 4, 5, 5]
  expect fronts_and_backs(hellos(9) + "1. Say.\n" + part_of(10)) == [5, 5, 5, 5]
}

test "an exercise that doesn't fit on a sheet runs on, even if only its whole parts make it so" {
  expect fronts_and_backs(hellos(6) + exercise_of(11)) == [5, 5, 5, 2]
  parts = ["a", "b", "c"].map(letter => "({letter}) x\n(i) x\n(ii) x\n").join("")
  expect fronts_and_backs(hellos(6) + "1. Say.\n{parts}") == [5, 5, 3, 3]
}

test "a line moves with its marked lines, if they fit on a sheet" {
  marked = "> x\n".repeat(6)
  expect fronts_and_backs(hellos(6) + "1. Say.\n{marked}(a) x\n(b) x\n(c) x\n(d) x")
    == [5, 1, 5, 5, 1]
}

test "a long part moves, and takes the opening lines of the exercises that it begins" {
  rest = "(b) x\n(c) x\n(d) x\n(e) x\n"
  expect fronts_and_backs(hellos(6) + "# Words\nExercise 1\n1. Say.\n{part_of(7)}{rest}")
    == [5, 1, 5, 5, 4]
  expect fronts_and_backs(hellos(6) + "# Words\nExercise 1\n1. Say.\n{part_of(9)}{rest}")
    == [5, 3, 5, 5, 4]
  expect fronts_and_backs(hellos(5) + "1. Say.\nA hint\n{part_of(7)}{rest}") == [5, 2, 5, 5, 1]
}

test "a heading or an opening line that runs over moves whole, or not at all" {
  expect fronts_and_backs(hellos(6) + long_heading + exercise_of(8)) == [5, 1, 5, 5]
  expect fronts_and_backs(hellos(6) + long_heading + exercise_of(9)) == [5, 3, 5, 4]
  expect fronts_and_backs(hellos(6) + long_question + part_of(8) + "(b) x") == [5, 1, 5, 5, 1]
  expect fronts_and_backs(hellos(6) + long_question + part_of(9) + "(b) x") == [5, 3, 5, 5]
}
