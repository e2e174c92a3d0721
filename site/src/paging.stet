// Decides where each side of paper ends, from the level of each row.
import ./outline { Kind }

// The rows from `from` up to, but not including, `to`.
pub data Span { from: Int, to: Int }

pub fn Span.is_empty(self) -> Bool { @from == @to }

// The rows of a marked line are tied. So are those that the line above it runs over onto. Every row
// of a typed line but its first is a run-over, and only the first can follow a break.
pub data Level {
  kind: Kind,
  is_tied: Bool = false,
  is_run_over: Bool = false,
  follows_break: Bool = false,
}

// Whether a row could be a part of an earlier one. Only tied rows are parts of a tied one, though
// the "(i)" of "1. (a) / > x / (i)" is deeper than the "x".
spec fn is_inside(row: Level, outer: Level) -> Bool {
  outer.kind is :exercise(depth)
    and row.kind is :exercise(inner)
    and inner > depth
    and (row.is_tied or not outer.is_tied)
}

// Whether these rows are the whole of an exercise, or the whole of one of its parts.
pub spec fn is_exercise(rows: [Level], from: Int, to: Int) -> Bool {
  0 <= from < to <= rows.size
    and rows[from].kind is :exercise(_)
    and (every at in from + 1..to { is_inside(rows[at], rows[from]) })
    and not (to < rows.size and is_inside(rows[to], rows[from]))
}

// Whether these rows are a line and all that's marked as inside it.
pub spec fn is_tied_together(rows: [Level], from: Int, to: Int) -> Bool {
  0 <= from < to <= rows.size
    and (every at in from + 1..to { rows[at].is_tied and is_inside(rows[at], rows[from]) })
    and not (to < rows.size and rows[to].is_tied and is_inside(rows[to], rows[from]))
}

// Whether these rows are the whole of one heading.
pub spec fn is_heading(rows: [Level], from: Int, to: Int) -> Bool {
  0 <= from < to <= rows.size
    and (every at in from..to {
      rows[at].kind == :heading and rows[at].is_run_over == (at > from)
    })
    and not (to < rows.size and rows[to].kind == :heading and rows[to].is_run_over)
}

// Whether these rows are any of those three, which have to share a side if they fit on one.
spec fn is_whole(rows: [Level], from: Int, to: Int) -> Bool {
  is_exercise(rows, from, to) or is_tied_together(rows, from, to) or is_heading(rows, from, to)
}

// Whether a side can end before the row `end` without splitting a whole that fits on one.
pub spec fn splits_nothing(rows: [Level], room: Int, end: Int) -> Bool {
  every from in 0..end {
    every to in end + 1..=rows.size {
      if is_whole(rows, from, to) { to - from > room }
    }
  }
}

// Whether every row is on just one side, in order.
pub spec fn covers(sides: [Span], row_count: Int) -> Bool {
  if sides.is_empty() { return row_count == 0 }
  sides[0].from == 0
    and sides[sides.size - 1].to == row_count
    and (every at in 1..sides.size { sides[at].from == sides[at - 1].to })
}

// Whether what follows a side couldn't have gone on it. This says nothing about a heading.
pub spec fn wastes_nothing(rows: [Level], room: Int, from: Int, to: Int) -> Bool {
  if not (0 <= to < rows.size and room > 0) { return to == rows.size }
  rows[to].kind == :heading or exercise_end(rows, to) - from > room
}

// `room` is the number of rows that a side holds. A sheet has to begin at each row in `starts`.
pub fn paginate(rows: [Level], room: Int, starts: [Int] = []) -> List<Span> {
  proved require room > 0 and starts.is_sorted()
  proved require every at in starts { 0 < at < rows.size and splits_nothing(rows, room, at) }
  claim covers(result, rows.size)
  claim every side in result { 0 <= side.from < side.to <= min(side.from + room, rows.size) }

  claim every side in result { splits_nothing(rows, room, side.to) }
  claim every side in result {
    starts.has(side.to) or wastes_nothing(rows, room, side.from, side.to)
  }

  claim every at in starts {
    any side in result { side.from == at }
  }

  var sides = List<Span>(), from = 0
  while from < rows.size {
    invariant every at in starts {
      at >= from or (any side in sides { side.from == at })
    }

    to = side_end_before(rows, from, room, next_start(starts, from) else rows.size)
    sides.push(Span { from, to })
    from = to
  }

  sides
}

// The first of `starts` that's after the row `from`.
pub fn next_start(starts: [Int], from: Int) -> Int? {
  proved require starts.is_sorted()
  claim if result is some(next) { next > from and starts.has(next) }
  claim every at in starts { at <= from or (result is some(next) and next <= at) }

  starts.get(starts.partition_point(at => at <= from))
}

// A side takes all that's left before `stop`, if it can. A heading that doesn't fit on a sheet with
// what follows would otherwise go after it, and then have a sheet to itself.
pub fn side_end_before(rows: [Level], from: Int, room: Int, stop: Int) -> Int {
  proved require 0 <= from <= stop <= rows.size and room > 0

  if stop - from <= room { stop } else { side_end(rows, from, room) }
}

pub fn side_end(rows: [Level], from: Int, room: Int) -> Int {
  proved require 0 <= from < rows.size and room > 0
  claim from < result <= min(from + room, rows.size)
  claim splits_nothing(rows, room, result) and wastes_nothing(rows, room, from, result)

  for at in from + 1..rows.size {
    // Whatever has begun, and fits on a side, will end on this one.
    invariant every start in 0..at {
      every end in 0..=rows.size {
        if is_whole(rows, start, end) and end - start <= room { end <= from + room }
      }
    }

    if kept_end(rows, at, room) > from + room { return at }
  }

  rows.size
}

// The end of the rows that have to share a side with the one at `at`.
fn kept_end(rows: [Level], at: Int, room: Int) -> Int {
  proved require 0 <= at < rows.size and room > 0
  claim result > at
  claim if whole_end(rows, at, room) is some(end) { result == end }

  // Only its first row decides where a heading goes.
  own = heading_around(rows, at, room) else Span { from: at, to: at + 1 }
  if own.from < at { return own.to }

  for next in at..min(at + room, rows.size) {
    // A heading isn't kept with what's beyond a break.
    if next > at and rows[next].follows_break and rows[next - 1].kind == :heading { break }
    end = whole_end(rows, next, room) else continue
    return if end - at <= room { end } else { own.to }
  }

  own.to
}

// The heading that the row at `at` is in, if it's in one that fits on a side.
pub fn heading_around(rows: [Level], at: Int, room: Int) -> Span? {
  require 0 <= at < rows.size

  from = try rows[..=at].find_last_where(row => not continues_heading(row))
  if rows[from].kind != :heading { return none }
  below = rows[at + 1..]
  to = at + 1 + (below.find_where(row => not continues_heading(row)) else below.size)
  if to - from <= room { Span { from, to } } else { none }
}

fn continues_heading(row: Level) -> Bool { row.kind == :heading and row.is_run_over }

// The end of the exercise or part that begins at `at`, or of its marked lines if only they fit on a
// side. This is none for a row that shouldn't be the last on a side: a heading, or else the first
// row of an exercise that's too long for one.
pub fn whole_end(rows: [Level], at: Int, room: Int) -> Int? {
  proved require 0 <= at < rows.size

  if rows[at].kind == :heading { return none }
  end = exercise_end(rows, at)
  if end - at <= room { return end }
  tied_end = parts_end(rows, at, only_tied: true)
  if 1 < tied_end - at <= room { tied_end } else { none }
}

// The end of the exercise or part that begins at `at`. Any other row stands by itself.
pub fn exercise_end(rows: [Level], at: Int) -> Int {
  require 0 <= at < rows.size
  claim if rows[at].kind is :exercise(_) { is_exercise(rows, at, result) } else { result == at + 1 }

  parts_end(rows, at, only_tied: rows[at].is_tied)
}

fn parts_end(rows: [Level], at: Int, only_tied: Bool) -> Int {
  :exercise(depth) = rows[at].kind else return at + 1
  var end = at + 1
  while end < rows.size
      and rows[end].kind.depth() > depth
      and (rows[end].is_tied or not only_tied) {
    end += 1
  }

  end
}
