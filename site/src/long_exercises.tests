// Makes up handouts with exercises of about a sheet's length, and compares their sides with a slow
// model of the rules in README.md. The model shares only the filling of single sides with the code.
import random
import ./layout { Layout, Row }
import ./outline { Kind }
import ./output { handout_text }
import ./paging { Span, paginate }
import ./paper { Paper }

const labels: List<Text> = ["Exercise 1", "1.", "(a)", "(i)", "-"]

fn typed_line(edit dice: random.Rng, opening: Str) -> Text {
  "{opening} x{" crow".repeat([0, 0, 0, 0, 0, 0, 0, 0, 4, 8][dice.below(10)])}\n"
}

// An exercise of about this many lines, with parts and marked lines of any size.
fn typed_exercise(edit dice: random.Rng, level: Int, lines: Int) -> Text {
  var text = typed_line(edit dice, labels[level]), left = lines - 1
  if dice.below(5) == 0 {
    for _ in 0..dice.below(lines) {
      text.add(typed_line(edit dice, [">", ">>", ">>"][dice.below(3)]))
      left -= 1
    }
  }

  while left > 0 and level + 1 < labels.size {
    size = if dice.below(2) == 0 { 1 } else { 1 + dice.below(left) }
    text.add(typed_exercise(edit dice, level + 1, size))
    left -= size
  }

  text
}

fn made_up(seed: Int, room: Int) -> Text {
  var dice = random.new(seed), text = ""
  for _ in 0..=dice.below(8) {
    for _ in 0..dice.below(room) { text.add(typed_line(edit dice, "\n")) }
    for _ in 0..dice.below(3) { text.add(typed_line(edit dice, "#")) }
    text.add(typed_exercise(edit dice, dice.below(2), 1 + dice.below(3 * room)))
  }

  text
}

// Puts breaks anywhere among the typed lines.
fn with_breaks(text: Str, seed: Int) -> Text {
  var dice = random.new(seed), broken = ""
  for line in text.split('\n') {
    while dice.below(10) == 0 { broken.add("---\n") }
    broken.add("{line}\n")
  }

  broken
}

// The first row of a paragraph, or the end of the rows after the last.
fn first_row(layout: Layout, at: Int) -> Int {
  line = layout.paragraphs.get(at)?.line else return layout.rows.size
  layout.rows.count(row => row.line < line)
}

// The rows of the exercise or part that a paragraph begins, and of it with its marked lines.
fn wholes_at(layout: Layout, at: Int) -> List<Span> {
  (first, below) = (layout.paragraphs[at], layout.paragraphs[at + 1..])
  :exercise(depth) = first.kind else return []
  marked = below.find_where(later => later.marks <= first.marks) else below.size
  parts = below.find_where(later => later.kind.depth() <= depth) else below.size
  var sizes = List<Int>()
  if first.marks == 0 { sizes.push(parts) }
  if first.marks > 0 or marked > 0 { sizes.push(marked) }
  sizes.map(size => Span { from: first_row(layout, at), to: first_row(layout, at + 1 + size) })
}

// How these rows would be broken if they were a handout of their own, on one side of the paper.
fn alone(layout: Layout, from: Int, to: Int) -> List<Span> {
  paginate(layout.rows[from..to].map(row => row.level()), layout.paper.room())
    .map(side => Span { from: from + side.from, to: from + side.to })
}

// The first row that would move with the whole that the paragraph at `at` begins.
fn first_moved(layout: Layout, at: Int, whole: Span) -> Int {
  var first = at
  while first > 0 {
    is_heading = layout.paragraphs[first - 1].kind == :heading
    around = wholes_at(layout, first - 1)
    is_opening = not around.is_empty() and around.all(outer => outer.to >= whole.to)
    fits = alone(layout, first_row(layout, first - 1), whole.to).size <= 2
    if not ((is_heading or is_opening) and fits) { break }
    first -= 1
  }

  first_row(layout, first)
}

// The rows where breaks begin a sheet. Each waits for the end of any whole that fits on one.
fn right_starts(text: Str, layout: Layout) -> List<Int> {
  kept = List
    .filled_by(layout.paragraphs.size, at => wholes_at(layout, at))
    .flat_map(wholes => wholes)
    .filter(it => alone(layout, it.from, it.to).size <= layout.paper.sides_per_sheet())
  var starts = List<Int>()
  for line, typed in text.lines() {
    if typed != "---" { continue }
    var start = layout.rows.count(row => row.line < line)
    while kept.first_where(it => it.from < start < it.to) is some(whole) { start = whole.to }
    if 0 < start < layout.rows.size and not starts.has(start) { starts.push(start) }
  }

  starts
}

// The sides fill as ever, until one has room for all that's left before `end`.
fn filled(layout: Layout, from: Int, end: Int) -> List<Span> {
  sides = alone(layout, from, layout.rows.size)
  last = sides.find_where(side => end - side.from <= layout.paper.room()) else return []
  sides[..last] + [Span { from: sides[last].from, to: end }]
}

fn right_sides(layout: Layout, starts: [Int] = []) -> List<Span> {
  var sides = List<Span>(), from = 0
  for end in starts + [layout.rows.size] {
    if layout.paper.is_two_sided {
      if sides.size % 2 == 1 { sides.push(Span { from, to: from }) }
      sides.append(fronts_and_backs(layout, from, end))
    } else {
      sides.append(filled(layout, from, end))
    }

    from = end
  }

  sides
}

// The sides for rows that begin on a fresh sheet, and that no break divides.
fn fronts_and_backs(layout: Layout, from: Int, end: Int) -> List<Span> {
  room = layout.paper.room()
  var done = List<Span>(), ahead = filled(layout, from, end), placed = from
  for at in 0..layout.paragraphs.size {
    // The parts of a whole that fits on a sheet go where it goes.
    if not (placed <= first_row(layout, at) < end) { continue }
    whole =
      wholes_at(layout, at).first_where(it => alone(layout, it.from, it.to).size <= 2) else continue
    placed = whole.to
    first = first_moved(layout, at, whole)
    if whole.to - whole.from <= room or first <= ahead[0].from { continue }

    // It stays if it ends on the first sheet that has room for all that's above it.
    above = ahead.find_where(side => first - side.from <= room) else panic("each row is on a side")
    if above / 2 == ahead.count(side => side.to < whole.to) / 2 { continue }
    done.extend(ahead[..above])
    done.push(Span { from: ahead[above].from, to: first })
    if done.size % 2 == 1 { done.push(Span { from: first, to: first }) }
    ahead = filled(layout, first, end)
  }

  done + ahead
}

// Reads the sides back from the copied braille, as an embosser would.
fn expect_nothing_split(layout: Layout) {
  var side_of_row = List<Int>()
  for index, side in handout_text(layout, :ascii).split('\u{c}').list() {
    lines = side.lines().first_items(layout.paper.room())
    side_of_row.grow_by(lines.count(line => not line.is_blank()), index)
  }

  expect side_of_row.size == layout.rows.size
  for at, paragraph in layout.paragraphs {
    if paragraph.kind == :heading {
      expect side_of_row[first_row(layout, at)] == side_of_row[first_row(layout, at + 1) - 1]
    }

    for whole in wholes_at(layout, at) {
      (first, last) = (side_of_row[whole.from], side_of_row[whole.to - 1])
      sides_needed = alone(layout, whole.from, whole.to).size
      expect sides_needed > 1 or first == last
      if layout.paper.is_two_sided { expect sides_needed > 2 or first / 2 == last / 2 }
    }
  }
}

type Height = Int where 5 <= it <= 12

fn lay_out(seed: Int, height: Height, is_numbered: Bool) -> Layout {
  paper = Paper { width: 20, height, is_numbered, is_two_sided: true }
  Layout(made_up(seed, paper.room()), paper)
}

test "the sides are the model's, and split nothing that fits on a side or a sheet" (
  seed: u16,
  height: Height,
  is_numbered: Bool,
) {
  set_time_limit(120s)
  laid_out = lay_out(seed, height, is_numbered)
  expect laid_out.sides == right_sides(laid_out)
  expect_nothing_split(laid_out)
}

test "an empty back is named for the first thing after it that fits on a sheet" (seed: u16) {
  set_time_limit(120s)
  laid_out = lay_out(seed, 5, false)
  for back in laid_out.sides.filter(side => side.is_empty()) {
    whole = List
        .filled_by(laid_out.paragraphs.size, at => wholes_at(laid_out, at))
        .flat_map(wholes => wholes)
        .first_where(it => it.from >= back.to and alone(laid_out, it.from, it.to).size <= 2)
      else panic("something is kept together")
    expect laid_out.kept_after(back) == laid_out.rows[whole.from]
    expect whole.to - whole.from > 5
  }
}

test "a long part doesn't pull its exercise apart, to move with more opening lines" {
  laid_out = lay_out(16317, 7, false)
  expect laid_out.sides == right_sides(laid_out)
  expect_nothing_split(laid_out)
}

test "those handouts leave backs empty for headings, exercises, parts and marked lines" {
  set_time_limit(120s)
  var moved = List<Row>()
  for seed in 0..200 {
    laid_out = lay_out(seed, 5, false)
    expect laid_out.sides == right_sides(laid_out)
    for back in laid_out.sides.filter(side => side.is_empty()) {
      moved.push(laid_out.rows[back.to])
    }
  }

  for kind in [Kind.heading, :exercise(0), :exercise(1), :exercise(2)] {
    expect moved.any(row => row.kind == kind)
  }

  expect moved.any(row => row.is_tied)
}

test "with breaks anywhere, the sides are the model's, and still split nothing" (
  seed: u16,
  height: Height,
  is_numbered: Bool,
  is_two_sided: Bool,
) {
  set_time_limit(120s)
  paper = Paper { width: 20, height, is_numbered, is_two_sided }
  text = with_breaks(made_up(seed, paper.room()), seed)
  laid_out = Layout(text, paper)
  starts = right_starts(text, laid_out)
  expect laid_out.asked_starts == starts
  expect laid_out.sides == right_sides(laid_out, starts: starts)
  expect_nothing_split(laid_out)

  // Any other empty back has an exercise to name.
  for back in laid_out.sides.filter(side => side.is_empty() and not starts.has(side.to)) {
    expect laid_out.kept_after(back).kind is :exercise(_)
  }
}

// What a handout can begin with, and be sure of a fresh sheet after a break.
const fresh_starts: List<Text> = [
  "# Answers", "Hello", "1. x", "1) x", "(1) x", "01. x", "1. (a) x", "Q1", "Ques-1", "Exercise 1",
]

test "handouts that are joined by a break give the braille that they gave apart" (
  seeds: (u16, u16),
  height: Height,
  is_two_sided: Bool,
) {
  set_time_limit(120s)
  paper = Paper { width: 20, height, is_two_sided }
  first = made_up(seeds.0, height) + "# The end of all this story\n".repeat(seeds.0 % 4)
  second = "{fresh_starts[seeds.1 % fresh_starts.size]}\n" + made_up(seeds.1, height)
  (before, after) =
    (handout_text(Layout(first, paper), :ascii), handout_text(Layout(second, paper), :ascii))
  ends_on_front = is_two_sided and before.bytes.count(byte => byte == '\u{c}') % 2 == 0
  between = if ends_on_front { "\u{c}\r\n\u{c}" } else { "\u{c}" }
  expect handout_text(Layout("{first}---\n{second}", paper), :ascii) == before + between + after
}

test "a break where a sheet begins anyway changes nothing" (
  seed: u16,
  height: Height,
  is_two_sided: Bool,
) {
  set_time_limit(120s)
  paper = Paper { width: 20, height, is_two_sided }
  text = made_up(seed, height)
  laid_out = Layout(text, paper)
  for index in 0..laid_out.sides.size by paper.sides_per_sheet() {
    row = laid_out.rows[laid_out.sides[index].from]
    if row.is_run_over { continue }

    // On both sides, a heading may have moved towards an exercise that then left it behind. With a
    // break it stays where it is, which the test above checks.
    if is_two_sided and laid_out.rows.last_where(it => it.line < row.line)?.kind == :heading {
      continue
    }

    // A break would turn a question 1 into a new exercise, which the test above checks too.
    var lines = text.lines().map(line => "{line}")
    if row.kind.depth() > 0 and lines[row.line].starts_with("1.") { continue }
    lines.insert(row.line, "---")
    expect Layout(lines.join("\n"), paper).sides == laid_out.sides
  }
}
