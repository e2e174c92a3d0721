// Decides where each sheet ends, from the kind of each row.
import ./outline { Kind }

// The rows from `from` up to, but not including, `to`.
pub data Span { from: Int, to: Int }

// Whether these rows are the whole of an exercise, or the whole of one of its parts.
pub spec fn is_exercise(rows: [Kind], from: Int, to: Int) -> Bool {
  0 <= from < to <= rows.size
    and rows[from] is :exercise(depth)
    and (every at in from + 1..to { rows[at] is :exercise(inner) and inner > depth })
    and not (to < rows.size and rows[to] is :exercise(next) and next > depth)
}

// Whether a sheet can end before the row `end` without splitting an exercise that fits on one.
pub spec fn splits_nothing(rows: [Kind], room: Int, end: Int) -> Bool {
  every from in 0..end {
    every to in end + 1..=rows.size {
      if is_exercise(rows, from, to) { to - from > room }
    }
  }
}

// Whether every row is on just one sheet, in order.
pub spec fn covers(sheets: [Span], row_count: Int) -> Bool {
  if sheets.is_empty() { return row_count == 0 }
  sheets[0].from == 0
    and sheets[sheets.size - 1].to == row_count
    and (every at in 1..sheets.size { sheets[at].from == sheets[at - 1].to })
}

// Whether what follows a sheet couldn't have gone on it. This says nothing about a heading.
pub spec fn wastes_nothing(rows: [Kind], room: Int, from: Int, to: Int) -> Bool {
  if not (0 <= to < rows.size and room > 0) { return to == rows.size }
  rows[to] == :heading or exercise_end(rows, to) - from > room
}

// `room` is the number of rows that a sheet holds.
pub fn paginate(rows: [Kind], room: Int) -> List<Span> {
  proved require room > 0
  claim covers(result, rows.size)
  claim every sheet in result {
    0 <= sheet.from < sheet.to <= min(sheet.from + room, rows.size)
  }

  claim every sheet in result { splits_nothing(rows, room, sheet.to) }
  claim every sheet in result { wastes_nothing(rows, room, sheet.from, sheet.to) }

  var sheets = List<Span>(), from = 0
  while from < rows.size {
    to = sheet_end(rows, from, room)
    sheets.push(Span { from, to })
    from = to
  }

  sheets
}

fn sheet_end(rows: [Kind], from: Int, room: Int) -> Int {
  proved require 0 <= from < rows.size and room > 0
  claim from < result <= min(from + room, rows.size)
  claim splits_nothing(rows, room, result) and wastes_nothing(rows, room, from, result)

  for at in from + 1..rows.size {
    // Every exercise that has begun, and that fits on a sheet, will end on this one.
    invariant every start in 0..at {
      every end in 0..=rows.size {
        if is_exercise(rows, start, end) and end - start <= room { end <= from + room }
      }
    }

    if kept_end(rows, at, room) > from + room { return at }
  }

  rows.size
}

// The end of the rows that have to share a sheet with the one at `at`.
fn kept_end(rows: [Kind], at: Int, room: Int) -> Int {
  proved require 0 <= at < rows.size and room > 0
  claim result > at
  claim if not is_lead_in(rows, at, room) { result == exercise_end(rows, at) }

  for next in at..min(at + room, rows.size) {
    if is_lead_in(rows, next, room) { continue }
    end = exercise_end(rows, next)
    return if end - at <= room { end } else { at + 1 }
  }

  at + 1
}

// A heading shouldn't be the last thing on a sheet, and nor should the first row of an exercise
// that's too long for one.
fn is_lead_in(rows: [Kind], at: Int, room: Int) -> Bool {
  proved require 0 <= at < rows.size

  rows[at] == :heading or exercise_end(rows, at) - at > room
}

// The end of the exercise or part that begins at `at`. Any other row stands by itself.
pub fn exercise_end(rows: [Kind], at: Int) -> Int {
  require 0 <= at < rows.size
  claim if rows[at] is :exercise(_) { is_exercise(rows, at, result) } else { result == at + 1 }

  :exercise(depth) = rows[at] else return at + 1
  var end = at + 1
  while end < rows.size and rows[end] is :exercise(inner) and inner > depth { end += 1 }
  end
}
