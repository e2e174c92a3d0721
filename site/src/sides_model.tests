// Makes up handouts with exercises of about a sheet's length, and works out their sides by a slow
// model of the rules in README.md. The model shares only the filling of single sides with the code.
// long_exercises.tests and breaks.tests compare the two.
import random
import ./layout { Layout }
import ./output { handout_text }
import ./paging { Span, paginate }

const labels: List<Text> = ["Exercise 1", "1.", "(a)", "(i)", "-"]

fn typed_line(edit dice: random.Rng, opening: Str) -> Text {
  "{opening} x{" crow".repeat([0, 0, 0, 0, 0, 0, 0, 0, 4, 8][dice.below(10)])}\n"
}

// An exercise of about this many lines, with parts and marked lines of any size.
fn typed_exercise(edit dice: random.Rng, level: Int, lines: Int) -> Text {
  var text = typed_line(edit dice, labels[level]), left = lines - 1
  if dice.below(5) == 0 {
    for _ in 0..dice.below(lines) {
      text.add(typed_line(edit dice, [">", ">>", ">>"][dice.below(3)]))
      left -= 1
    }
  }

  while left > 0 and level + 1 < labels.size {
    size = if dice.below(2) == 0 { 1 } else { 1 + dice.below(left) }
    text.add(typed_exercise(edit dice, level + 1, size))
    left -= size
  }

  text
}

pub fn made_up(seed: Int, room: Int) -> Text {
  var dice = random.new(seed), text = ""
  for _ in 0..=dice.below(8) {
    for _ in 0..dice.below(room) { text.add(typed_line(edit dice, "\n")) }
    for _ in 0..dice.below(3) { text.add(typed_line(edit dice, "#")) }
    text.add(typed_exercise(edit dice, dice.below(2), 1 + dice.below(3 * room)))
  }

  text
}

// The first row of a paragraph, or the end of the rows after the last.
fn first_row(layout: Layout, at: Int) -> Int {
  line = layout.paragraphs.get(at)?.line else return layout.rows.size
  layout.rows.count(row => row.line < line)
}

// The rows of the exercise or part that a paragraph begins, and of it with its marked lines.
pub fn wholes_at(layout: Layout, at: Int) -> List<Span> {
  (first, below) = (layout.paragraphs[at], layout.paragraphs[at + 1..])
  :exercise(depth) = first.kind else return []
  marked = below.find_where(later => later.marks <= first.marks) else below.size
  parts = below.find_where(later => later.kind.depth() <= depth) else below.size
  var sizes = List<Int>()
  if first.marks == 0 { sizes.push(parts) }
  if first.marks > 0 or marked > 0 { sizes.push(marked) }
  sizes.map(size => Span { from: first_row(layout, at), to: first_row(layout, at + 1 + size) })
}

// How these rows would be broken if they were a handout of their own, on one side of the paper.
pub fn alone(layout: Layout, from: Int, to: Int) -> List<Span> {
  paginate(layout.levels[from..to], layout.paper.room())
    .map(side => Span { from: from + side.from, to: from + side.to })
}

// The first row that would move with the whole that the paragraph at `at` begins.
fn first_moved(layout: Layout, at: Int, whole: Span) -> Int {
  var first = at
  while first > 0 {
    is_heading = layout.paragraphs[first - 1].kind == :heading
    around = wholes_at(layout, first - 1)
    is_opening = not around.is_empty() and around.all(outer => outer.to >= whole.to)
    fits = alone(layout, first_row(layout, first - 1), whole.to).size <= 2
    if not ((is_heading or is_opening) and fits) { break }
    first -= 1
  }

  first_row(layout, first)
}

// The rows where breaks begin a sheet. Each waits for the end of any whole that fits on one.
pub fn right_starts(text: Str, layout: Layout) -> List<Int> {
  kept = List
    .filled_by(layout.paragraphs.size, at => wholes_at(layout, at))
    .flat_map(wholes => wholes)
    .filter(it => alone(layout, it.from, it.to).size <= layout.paper.sides_per_sheet())
  var starts = List<Int>()
  for line, typed in text.lines() {
    if typed != "---" { continue }
    var start = layout.rows.count(row => row.line < line)
    while kept.first_where(it => it.from < start < it.to) is some(whole) { start = whole.to }
    if 0 < start < layout.rows.size and not starts.has(start) { starts.push(start) }
  }

  starts
}

// The sides fill as ever, until one has room for all that's left before `end`.
fn filled(layout: Layout, from: Int, end: Int) -> List<Span> {
  sides = alone(layout, from, layout.rows.size)
  last = sides.find_where(side => end - side.from <= layout.paper.room()) else return []
  sides[..last] + [Span { from: sides[last].from, to: end }]
}

pub fn right_sides(layout: Layout, starts: [Int] = []) -> List<Span> {
  var sides = List<Span>(), from = 0
  for end in starts + [layout.rows.size] {
    if layout.paper.is_two_sided {
      if sides.size % 2 == 1 { sides.push(Span { from, to: from }) }
      sides.append(fronts_and_backs(layout, from, end))
    } else {
      sides.append(filled(layout, from, end))
    }

    from = end
  }

  sides
}

// The sides for rows that begin on a fresh sheet, and that no break divides.
fn fronts_and_backs(layout: Layout, from: Int, end: Int) -> List<Span> {
  room = layout.paper.room()
  var done = List<Span>(), ahead = filled(layout, from, end), placed = from
  for at in 0..layout.paragraphs.size {
    // The parts of a whole that fits on a sheet go where it goes.
    if not (placed <= first_row(layout, at) < end) { continue }
    whole =
      wholes_at(layout, at).first_where(it => alone(layout, it.from, it.to).size <= 2) else continue
    placed = whole.to
    first = first_moved(layout, at, whole)
    if whole.to - whole.from <= room or first <= ahead[0].from { continue }

    // It stays if it ends on the first sheet that has room for all that's above it.
    above = ahead.find_where(side => first - side.from <= room) else panic("each row is on a side")
    if above / 2 == ahead.count(side => side.to < whole.to) / 2 { continue }
    done.extend(ahead[..above])
    done.push(Span { from: ahead[above].from, to: first })
    if done.size % 2 == 1 { done.push(Span { from: first, to: first }) }
    ahead = filled(layout, first, end)
  }

  done + ahead
}

// Reads the sides back from the copied braille, as an embosser would.
pub fn expect_nothing_split(layout: Layout) {
  var side_of_row = List<Int>()
  for index, side in handout_text(layout, :ascii).split('\u{c}').list() {
    lines = side.lines().first_items(layout.paper.room())
    side_of_row.grow_by(lines.count(line => not line.is_blank()), index)
  }

  expect side_of_row.size == layout.rows.size
  for at, paragraph in layout.paragraphs {
    if paragraph.kind == :heading {
      expect side_of_row[first_row(layout, at)] == side_of_row[first_row(layout, at + 1) - 1]
    }

    for whole in wholes_at(layout, at) {
      (first, last) = (side_of_row[whole.from], side_of_row[whole.to - 1])
      sides_needed = alone(layout, whole.from, whole.to).size
      expect sides_needed > 1 or first == last
      if layout.paper.is_two_sided { expect sides_needed > 2 or first / 2 == last / 2 }
    }
  }
}

pub type Height = Int where 5 <= it <= 12
