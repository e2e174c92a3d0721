import random
import ./helpers {
  dots, exercise_of, five_lines, five_lines_both_sides, hellos, long_heading, sides,
}
import ./layout { Layout }
import ./output { handout_text }
import ./sides_model { Height, expect_nothing_split, made_up, right_sides, right_starts }
import ./trims { find_savings }

// The number at the foot of a side.
fn number_on(layout: Layout, index: Int) -> Text { dots(layout.embossed(index)[4]).trim() }

test "what follows a break goes on a fresh sheet, however much room is left" {
  text = hellos(2) + "---\nHello"
  expect sides(text) == [2, 1]
  expect handout_text(Layout(text, five_lines), :ascii)
    == "  ,HELLO\r\n  ,HELLO\r\n\u{c}  ,HELLO\r\n"

  answers = Layout(exercise_of(3) + "---\n# Answers\nHello", Paper { height: 25 })
  expect answers.sides.map(side => side.to - side.from) == [3, 2]
  expect answers.rows[answers.sides[1].from].level.kind == :heading
}

test "a break never makes a blank sheet" {
  expect sides(hellos(5) + "---\nHello") == [5, 1]
  expect sides("---\nHello\n---\n\n  ---  \nHello\n---") == [1, 1]
  expect sides("---").is_empty()
}

test "any other line with hyphens is embossed" { expect sides("Hello\n----\na --- b") == [3] }

test "a heading just above a break stays where it is" {
  expect sides("# Test\n---\nHello") == [1, 1]
  expect sides(hellos(4) + "# Test\n---\nHello") == [5, 1]
  expect sides(hellos(4) + "# Unit\n# Test\n---\nHello") == [5, 1, 1]
  expect sides(hellos(4) + long_heading + "---\nHello") == [4, 2, 1]
  expect sides(hellos(3) + long_heading + "---\nHello") == [5, 1]
}

test "numbers count on past a break" {
  laid_out = Layout(hellos(2) + "---\nHello", Paper { ..five_lines, is_numbered: true })
  expect [0, 1].map(index => number_on(laid_out, index)) == ["⠼⠁", "⠼⠃"]
  on_both = Layout(hellos(2) + "---\nHello", Paper { ..five_lines_both_sides, is_numbered: true })
  expect [0, 2].map(index => number_on(on_both, index)) == ["⠼⠁", "⠼⠉"]
}

test "a break waits for the end of an exercise that fits on a sheet" {
  expect sides("1. Say.\n(a) x\n---\n(b) x") == [3]
  expect sides("1. Say.\n(a) x\n---\n(b) x\n2. Say.") == [3, 1]
  expect sides("1. Say.\n---\n(a) x\n---\n(b) x\n---\n2. Say.") == [3, 1]
  expect sides("Name the bird.\n---\n> crow\nHello") == [2, 1]
  expect sides(exercise_of(4) + "---\n(d) x\n2. Say.") == [5, 1]
}

test "a break works at once between exercises, and before an unlabelled line or a heading" {
  expect sides(exercise_of(2) + "---\n" + each("2. Say.", "Hello", "# Answers")) == [2, 1]
}

test "in an exercise that's too long for a sheet, a break waits only for a part or marked lines" {
  rest = "(c) x\n(d) x\n(e) x"
  expect sides("1. Say.\n(a) x\n---\n(b) x\n{rest}") == [2, 4]
  expect sides("1. Say.\n---\n(a) x\n(b) x\n{rest}") == [1, 5]
  expect sides("1. Say.\n(a) x\n---\n(i) x\n(b) x\n{rest}") == [3, 4]
  expect sides("1. Say.\n---\n> x\n(b) x\n{rest}") == [2, 4]
}

test "on both sides, a fresh sheet is the next front" {
  text = hellos(2) + "---\nHello"
  expect sides(text, on: five_lines_both_sides) == [2, 0, 1]
  expect handout_text(Layout(text, five_lines_both_sides), :ascii)
    == "  ,HELLO\r\n  ,HELLO\r\n\u{c}\r\n\u{c}  ,HELLO\r\n"
  expect sides(hellos(5) + "---\nHello", on: five_lines_both_sides) == [5, 0, 1]
  expect sides(hellos(7) + "---\nHello", on: five_lines_both_sides) == [5, 2, 1]
  expect sides(hellos(10) + "---\nHello\n---", on: five_lines_both_sides) == [5, 5, 1]
}

test "on both sides, a heading above a break doesn't move with a longer exercise below it" {
  expect sides(hellos(6) + "# Test\n---\n" + exercise_of(7), on: five_lines_both_sides)
    == [5, 2, 5, 2]
  expect sides(hellos(6) + "# Test\n---\n# Words\n" + exercise_of(7), on: five_lines_both_sides)
    == [5, 2, 5, 3]
}

test "a heading above a break stays where it is, even if a sheet would begin there anyway" {
  above = hellos(4) + "# Unit\n# Test\n"
  expect sides(above + exercise_of(10), on: five_lines_both_sides) == [4, 2, 5, 5]
  expect sides(above + "---\n" + exercise_of(10), on: five_lines_both_sides) == [5, 1, 5, 5]

  // One that doesn't all fit there begins the next side, with a break or without.
  for between in ["", "---\n"] {
    expect sides(hellos(4) + long_heading + between + exercise_of(10), on: five_lines_both_sides)
      == [4, 2, 5, 5]
  }
}

test "on both sides, a break waits for an exercise that fits on the two of a sheet" {
  opening = exercise_of(2) + "---\n"
  expect sides(opening + "- x\n".repeat(8) + "2. Say.", on: five_lines_both_sides) == [5, 5, 1]
  expect sides(opening + "- x\n".repeat(4) + "2. Say.", on: five_lines_both_sides) == [1, 5, 1]
  expect sides("1. Say.\n---\n" + "- x\n".repeat(6) + "2. Say.", on: five_lines_both_sides)
    == [5, 2, 1]
  expect sides("1. Say.\n---\n" + "- x\n".repeat(10), on: five_lines_both_sides) == [1, 0, 5, 5]
}

const answer_key = "---\n1. A crow.\n2. Thirst."

test "answers that begin at 1 after a break get a sheet of their own, at the margin" {
  text = "Q1. Who?\nQ2. Why?\n{answer_key}"
  expect sides(text, on: Paper {}) == [2, 2]
  expect Layout(text, Paper {}).rows.all(row => row.cells[0].role != :space)
  expect sides(text, on: Paper { is_two_sided: true }) == [2, 0, 2]
  expect sides("Q1. Who?\n(a) crow\n(b) hen\n{answer_key}", on: Paper {}) == [3, 2]
  expect sides("A. Read the story.\nA crow was thirsty.\n---\n1. Who was thirsty?", on: Paper {})
    == [2, 1]
}

test "no trim saves a sheet by putting the answers with the questions" {
  text = "Exercise 1\n1. Who?\n2. Read the story of the thirsty crow again.\n{answer_key}"
  expect sides(text) == [4, 2]
  expect find_savings(Layout(text, five_lines)).is_empty()
}

test "a break still waits if what follows it isn't number 1, or is marked" {
  expect sides("Exercise 1\n1. Who?\n---\n2. Why?\nExercise 2", on: Paper {}) == [3, 1]
  expect sides("1. Say.\n---\n(a) x\n2. Write.", on: Paper {}) == [2, 1]
  expect sides("Q1. Say.\n---\n{each("(i) x", "11. x", "(a) 1. x", "> 1. x")}\nQ2. Write.")
    == [2, 1]
  expect sides("Q1. Say.\n---\n> x\n1. x\nQ2. Write.") == [3, 1]
}

// Puts breaks anywhere among the typed lines.
fn with_breaks(text: Str, seed: Int) -> Text {
  var dice = random.new(seed), broken = ""
  for line in text.split('\n') {
    while dice.below(10) == 0 { broken.add("---\n") }
    broken.add("{line}\n")
  }

  broken
}

test "with breaks anywhere, the sides are the model's, and still split nothing" (
  seed: u16,
  height: Height,
  is_numbered: Bool,
  is_two_sided: Bool,
) {
  set_time_limit(120s)
  paper = Paper { width: 20, height, is_numbered, is_two_sided }
  text = with_breaks(made_up(seed, paper.room()), seed)
  laid_out = Layout(text, paper)
  starts = right_starts(text, laid_out)
  expect laid_out.asked_starts == starts
  expect laid_out.sides == right_sides(laid_out, starts: starts)
  expect_nothing_split(laid_out)

  // Any other empty back has an exercise to name.
  for back in laid_out.sides.filter(side => side.is_empty() and not starts.has(side.to)) {
    expect laid_out.kept_after(back).level.kind is :exercise(_)
  }
}

// What a handout can begin with, and be sure of a fresh sheet after a break.
const fresh_starts: List<Text> = [
  "# Answers", "Hello", "1. x", "1) x", "(1) x", "01. x", "1. (a) x", "Q1", "Ques-1", "Exercise 1",
]

test "handouts that are joined by a break give the braille that they gave apart" (
  seeds: (u16, u16),
  height: Height,
  is_two_sided: Bool,
) {
  set_time_limit(120s)
  paper = Paper { width: 20, height, is_two_sided }
  first = made_up(seeds.0, height) + "# The end of all this story\n".repeat(seeds.0 % 4)
  second = "{fresh_starts[seeds.1 % fresh_starts.size]}\n" + made_up(seeds.1, height)
  (before, after) =
    (handout_text(Layout(first, paper), :ascii), handout_text(Layout(second, paper), :ascii))
  ends_on_front = is_two_sided and before.bytes.count(byte => byte == '\u{c}') % 2 == 0
  between = if ends_on_front { "\u{c}\r\n\u{c}" } else { "\u{c}" }
  expect handout_text(Layout("{first}---\n{second}", paper), :ascii) == before + between + after
}

test "a break where a sheet begins anyway changes nothing" (
  seed: u16,
  height: Height,
  is_two_sided: Bool,
) {
  set_time_limit(120s)
  paper = Paper { width: 20, height, is_two_sided }
  text = made_up(seed, height)
  laid_out = Layout(text, paper)
  for index in 0..laid_out.sides.size by paper.sides_per_sheet() {
    row = laid_out.rows[laid_out.sides[index].from]
    if row.level.is_run_over { continue }

    // On both sides, a heading may have moved towards an exercise that then left it behind. With a
    // break it stays where it is, which the test above checks.
    if is_two_sided and laid_out.rows.last_where(it => it.line < row.line)?.level.kind == :heading {
      continue
    }

    // A break would turn a question 1 into a new exercise, which the test above checks too.
    var lines = text.lines().map(line => "{line}")
    if row.level.kind.depth() > 0 and lines[row.line].starts_with("1.") { continue }
    lines.insert(row.line, "---")
    expect Layout(lines.join("\n"), paper).sides == laid_out.sides
  }
}
