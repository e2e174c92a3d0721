// Finds the rows that have to stay together if they fit. Such a *whole* is a heading, an exercise
// or part, or a line with all that's marked as inside it.
import ./outline { Kind }

// The rows of a marked line are tied. So are those that the line above it runs over onto. Every row
// of a typed line but its first is a run-over, and only the first can follow a break.
pub data Level {
  kind: Kind,
  is_tied: Bool = false,
  is_run_over: Bool = false,
  follows_break: Bool = false,
}

// Whether a row could be a part of an earlier one. Only tied rows are parts of a tied one, though
// the "(i)" of "1. (a) / > x / (i)" is deeper than the "x".
spec fn is_inside(row: Level, outer: Level) -> Bool {
  outer.kind is :exercise(depth)
    and row.kind is :exercise(inner)
    and inner > depth
    and (row.is_tied or not outer.is_tied)
}

// Whether these rows are the whole of an exercise, or the whole of one of its parts.
pub spec fn is_exercise(rows: [Level], from: Int, to: Int) -> Bool {
  0 <= from < to <= rows.size
    and rows[from].kind is :exercise(_)
    and (every at in from + 1..to { is_inside(rows[at], rows[from]) })
    and not (to < rows.size and is_inside(rows[to], rows[from]))
}

// Whether these rows are a line and all that's marked as inside it.
pub spec fn is_tied_together(rows: [Level], from: Int, to: Int) -> Bool {
  0 <= from < to <= rows.size
    and (every at in from + 1..to { rows[at].is_tied and is_inside(rows[at], rows[from]) })
    and not (to < rows.size and rows[to].is_tied and is_inside(rows[to], rows[from]))
}

// Whether these rows are the whole of one heading.
pub spec fn is_heading(rows: [Level], from: Int, to: Int) -> Bool {
  0 <= from < to <= rows.size
    and (every at in from..to {
      rows[at].kind == :heading and rows[at].is_run_over == (at > from)
    })
    and not (to < rows.size and rows[to].kind == :heading and rows[to].is_run_over)
}

// Whether these rows are any of those three, which have to share a side if they fit on one.
pub spec fn is_whole(rows: [Level], from: Int, to: Int) -> Bool {
  is_exercise(rows, from, to) or is_tied_together(rows, from, to) or is_heading(rows, from, to)
}

// Whether a side can end before the row `end` without splitting a whole that fits on one.
pub spec fn splits_nothing(rows: [Level], room: Int, end: Int) -> Bool {
  every from in 0..end {
    every to in end + 1..=rows.size {
      if is_whole(rows, from, to) { to - from > room }
    }
  }
}

// Whether ending a side before the row `end` would split a whole that fits on one.
pub fn splits_whole(rows: [Level], room: Int, end: Int) -> Bool {
  proved require 0 <= end < rows.size and room > 0
  claim result == not splits_nothing(rows, room, end)

  // A whole takes in only what runs over from its first row, or is deeper than that.
  (is_run_over, depth) = (rows[end].is_run_over, rows[end].kind.depth())
  if not is_run_over and depth == 0 { return false }
  for from in max(end - room, 0)..end {
    if not is_run_over and rows[from].kind.depth() >= depth { continue }
    if longest_whole_end(rows, from, from + room) is some(to) and to > end { return true }
  }

  false
}

// The end of the longest whole that begins at the row `from`, and ends by the row `limit`. If an
// exercise is too long for that, its first line and marked lines may not be. A row of prose counts
// as a whole by itself.
pub fn longest_whole_end(rows: [Level], from: Int, limit: Int) -> Int? {
  proved require 0 <= from < rows.size and from < limit
  claim if result is some(end) {
    end <= limit and (is_whole(rows, from, end) or (rows[from].kind == :prose and end == from + 1))
  }

  claim every to in from + 2..=limit {
    if is_whole(rows, from, to) { result is some(end) and to <= end }
  }

  match rows[from].kind {
    :prose => from + 1
    :heading => {
      if rows[from].is_run_over { return none }
      end = heading_end(rows, from)
      if end <= limit { end } else { none }
    }
    :exercise(_) => {
      end = exercise_end(rows, from)
      if end <= limit { return end }
      tied_end = deeper_rows_end(rows, from, only_tied: true)
      if from + 1 < tied_end <= limit { tied_end } else { none }
    }
  }
}

// The end of the heading that begins at `from`, however long it is.
fn heading_end(rows: [Level], from: Int) -> Int {
  var end = from + 1
  while end < rows.size and rows[end].kind == :heading and rows[end].is_run_over { end += 1 }
  end
}

// The end of the exercise or part that begins at `at`, however long it is. Any other row stands by
// itself.
pub fn exercise_end(rows: [Level], at: Int) -> Int {
  require 0 <= at < rows.size
  claim if rows[at].kind is :exercise(_) { is_exercise(rows, at, result) } else { result == at + 1 }

  deeper_rows_end(rows, at, only_tied: rows[at].is_tied)
}

fn deeper_rows_end(rows: [Level], at: Int, only_tied: Bool) -> Int {
  :exercise(depth) = rows[at].kind else return at + 1
  var end = at + 1
  while end < rows.size
      and rows[end].kind.depth() > depth
      and (rows[end].is_tied or not only_tied) {
    end += 1
  }

  end
}
