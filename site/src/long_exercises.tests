// Makes up handouts with exercises of about a sheet's length, and compares their sides with a slow
// model of the rules in README.md. The model shares only the filling of single sides with the code.
import random
import ./layout { Layout, Row }
import ./outline { Kind }
import ./output { handout_text }
import ./paging { Span, paginate }
import ./paper { Paper }

const labels: List<Text> = ["Exercise 1", "1.", "(a)", "(i)", "-"]

fn typed_line(edit dice: random.Rng, opening: Str) -> Text {
  "{opening} x{" crow".repeat([0, 0, 0, 0, 0, 0, 0, 0, 4, 8][dice.below(10)])}\n"
}

// An exercise of about this many lines, with parts and marked lines of any size.
fn typed_exercise(edit dice: random.Rng, level: Int, lines: Int) -> Text {
  var text = typed_line(edit dice, labels[level]), left = lines - 1
  if dice.below(5) == 0 {
    for _ in 0..dice.below(lines) {
      text.add(typed_line(edit dice, [">", ">>", ">>"][dice.below(3)]))
      left -= 1
    }
  }

  while left > 0 and level + 1 < labels.size {
    size = if dice.below(2) == 0 { 1 } else { 1 + dice.below(left) }
    text.add(typed_exercise(edit dice, level + 1, size))
    left -= size
  }

  text
}

fn made_up(seed: Int, room: Int) -> Text {
  var dice = random.new(seed), text = ""
  for _ in 0..=dice.below(8) {
    for _ in 0..dice.below(room) { text.add(typed_line(edit dice, "\n")) }
    for _ in 0..dice.below(3) { text.add(typed_line(edit dice, "#")) }
    text.add(typed_exercise(edit dice, dice.below(2), 1 + dice.below(3 * room)))
  }

  text
}

// The first row of a paragraph, or the end of the rows after the last.
fn first_row(layout: Layout, at: Int) -> Int {
  line = layout.paragraphs.get(at)?.line else return layout.rows.size
  layout.rows.count(row => row.line < line)
}

// The rows of the exercise or part that a paragraph begins, and of it with its marked lines.
fn wholes_at(layout: Layout, at: Int) -> List<Span> {
  (first, below) = (layout.paragraphs[at], layout.paragraphs[at + 1..])
  :exercise(depth) = first.kind else return []
  marked = below.find_where(later => later.marks <= first.marks) else below.size
  parts = below.find_where(later => later.kind.depth() <= depth) else below.size
  var sizes = List<Int>()
  if first.marks == 0 { sizes.push(parts) }
  if first.marks > 0 or marked > 0 { sizes.push(marked) }
  sizes.map(size => Span { from: first_row(layout, at), to: first_row(layout, at + 1 + size) })
}

// How these rows would be broken if they were a handout of their own, on one side of the paper.
fn alone(layout: Layout, from: Int, to: Int) -> List<Span> {
  paginate(layout.rows[from..to].map(row => row.level()), layout.paper.room())
    .map(side => Span { from: from + side.from, to: from + side.to })
}

// The first row that would move with the whole that the paragraph at `at` begins.
fn first_moved(layout: Layout, at: Int, whole: Span) -> Int {
  var first = at
  while first > 0 {
    is_heading = layout.paragraphs[first - 1].kind == :heading
    around = wholes_at(layout, first - 1)
    is_opening = not around.is_empty() and around.all(outer => outer.to >= whole.to)
    fits = alone(layout, first_row(layout, first - 1), whole.to).size <= 2
    if not ((is_heading or is_opening) and fits) { break }
    first -= 1
  }

  first_row(layout, first)
}

fn right_sides(layout: Layout) -> List<Span> {
  (room, end) = (layout.paper.room(), layout.rows.size)
  var done = List<Span>(), ahead = alone(layout, 0, end), placed = 0
  for at in 0..layout.paragraphs.size {
    // The parts of a whole that fits on a sheet go where it goes.
    if first_row(layout, at) < placed { continue }
    whole =
      wholes_at(layout, at).first_where(it => alone(layout, it.from, it.to).size <= 2) else continue
    placed = whole.to
    first = first_moved(layout, at, whole)
    if whole.to - whole.from <= room or first <= ahead[0].from { continue }

    // It stays if it ends on the first sheet that has room for all that's above it.
    above = ahead.find_where(side => first - side.from <= room) else panic("each row is on a side")
    if above / 2 == ahead.count(side => side.to < whole.to) / 2 { continue }
    done.extend(ahead[..above])
    done.push(Span { from: ahead[above].from, to: first })
    if done.size % 2 == 1 { done.push(Span { from: first, to: first }) }
    ahead = alone(layout, first, end)
  }

  done + ahead
}

// Reads the sides back from the copied braille, as an embosser would.
fn expect_nothing_split(layout: Layout) {
  var side_of_row = List<Int>()
  for index, side in handout_text(layout, :ascii).split('\u{c}').list() {
    lines = side.lines().first_items(layout.paper.room())
    side_of_row.grow_by(lines.count(line => not line.is_blank()), index)
  }

  expect side_of_row.size == layout.rows.size
  for at in 0..layout.paragraphs.size {
    for whole in wholes_at(layout, at) {
      (first, last) = (side_of_row[whole.from], side_of_row[whole.to - 1])
      sides_needed = alone(layout, whole.from, whole.to).size
      expect sides_needed > 1 or first == last
      expect sides_needed > 2 or first / 2 == last / 2
    }
  }
}

type Height = Int where 5 <= it <= 12

fn lay_out(seed: Int, height: Height, is_numbered: Bool) -> Layout {
  paper = Paper { width: 20, height, is_numbered, is_two_sided: true }
  Layout(made_up(seed, paper.room()), paper)
}

test "the sides are the model's, and split nothing that fits on a side or a sheet" (
  seed: u16,
  height: Height,
  is_numbered: Bool,
) {
  set_time_limit(120s)
  laid_out = lay_out(seed, height, is_numbered)
  expect laid_out.sides == right_sides(laid_out)
  expect_nothing_split(laid_out)
}

test "an empty back is named for the first thing after it that fits on a sheet" (seed: u16) {
  set_time_limit(120s)
  laid_out = lay_out(seed, 5, false)
  for back in laid_out.sides.filter(side => side.is_empty()) {
    whole = List
        .filled_by(laid_out.paragraphs.size, at => wholes_at(laid_out, at))
        .flat_map(wholes => wholes)
        .first_where(it => it.from >= back.to and alone(laid_out, it.from, it.to).size <= 2)
      else panic("something is kept together")
    expect laid_out.kept_after(back) == laid_out.rows[whole.from]
    expect whole.to - whole.from > 5
  }
}

test "a long part doesn't pull its exercise apart, to move with more opening lines" {
  laid_out = lay_out(16317, 7, false)
  expect laid_out.sides == right_sides(laid_out)
  expect_nothing_split(laid_out)
}

test "those handouts leave backs empty for headings, exercises, parts and marked lines" {
  set_time_limit(120s)
  var moved = List<Row>()
  for seed in 0..200 {
    laid_out = lay_out(seed, 5, false)
    expect laid_out.sides == right_sides(laid_out)
    for back in laid_out.sides.filter(side => side.is_empty()) {
      moved.push(laid_out.rows[back.to])
    }
  }

  for kind in [Kind.heading, :exercise(0), :exercise(1), :exercise(2)] {
    expect moved.any(row => row.kind == kind)
  }

  expect moved.any(row => row.is_tied)
}
