// Decides where each side ends when a sheet has two. They fill as in `paging`, except that what
// fits on a sheet moves to the next front rather than run onto another.
import ./paging { Span, covers, next_start, side_end, side_end_before, wastes_nothing }
import ./wholes {
  Level, exercise_end, is_exercise, is_tied_together, longest_whole_end, splits_nothing,
}

// Whether these rows are an exercise, a part, or a line with its marked lines, and would end by the
// foot of the back if they were begun at the top of a front.
pub spec fn fits_on_sheet(rows: [Level], room: Int, from: Int, to: Int) -> Bool {
  room > 0
    and (is_exercise(rows, from, to) or is_tied_together(rows, from, to))
    and not rows[from].is_run_over
    and to <= back_end(rows, from, room)
}

// Whether a sheet can end before the row `end` without splitting anything that fits on one.
pub spec fn can_end_sheet(rows: [Level], room: Int, end: Int) -> Bool {
  every from in 0..end {
    every to in end + 1..=rows.size { not fits_on_sheet(rows, room, from, to) }
  }
}

// Whether moving the rows from `at` to a new sheet keeps something whole that's too long for a
// side, and that wouldn't end on the sheet that begins at `front`.
pub spec fn is_worth_moving(rows: [Level], room: Int, front: Int, at: Int) -> Bool {
  0 <= front < at < rows.size
    and (any from in at..rows.size {
      any to in from + room + 1..=rows.size {
        fits_on_sheet(rows, room, from, to)
          and back_end(rows, front, room) < to <= back_end(rows, at, room)
      }
    })
}

// Whether each back ends where a sheet can, and is empty only if it has to be or one of `starts`
// comes next.
pub spec fn keep_sheets_whole(sides: [Span], rows: [Level], room: Int, starts: [Int]) -> Bool {
  every index, side in sides {
    if index % 2 == 0 {
      not side.is_empty()
    } else {
      can_end_sheet(rows, room, side.to)
        and (not side.is_empty()
          or starts.has(side.to)
          or is_worth_moving(rows, room, sides[index - 1].from, side.to))
    }
  }
}

// Fronts and backs take turns. An empty back has no rows, and the last one is left out. A sheet has
// to begin at each row in `starts`.
pub fn paginate_both_sides(rows: [Level], room: Int, starts: [Int]) -> List<Span> {
  proved require room > 0 and starts.is_sorted()
  proved require every at in starts {
    0 < at < rows.size and splits_nothing(rows, room, at) and can_end_sheet(rows, room, at)
  }

  claim covers(result, rows.size)
  claim every side in result {
    0 <= side.from <= side.to <= min(side.from + room, rows.size)
  }

  claim every side in result { splits_nothing(rows, room, side.to) }
  claim every side in result {
    starts.has(side.to) or wastes_nothing(rows, room, side.from, side.to)
  }

  claim keep_sheets_whole(result, rows, room, starts)
  claim every at in starts {
    any index, side in result { side.from == at and index % 2 == 0 }
  }

  var sides = List<Span>(), from = 0
  while from < rows.size {
    // Each sheet so far has both its sides, so the next side is a front.
    invariant from == rows.size or sides.size % 2 == 0
    invariant every at in starts {
      at >= from or (any index, side in sides { side.from == at and index % 2 == 0 })
    }

    back = back_of(rows, from, room, next_start(starts, from) else rows.size)
    sides.push(Span { from, to: back.from })
    if back.from < rows.size { sides.push(back) }
    from = back.to
  }

  sides
}

// The rows on the back of the sheet that begins at `from`, and that has to end by `limit`.
fn back_of(rows: [Level], from: Int, room: Int, limit: Int) -> Span {
  proved require 0 <= from < limit <= rows.size and room > 0 and can_end_sheet(rows, room, from)
  proved require splits_nothing(rows, room, limit) and can_end_sheet(rows, room, limit)
  claim from < result.from <= from + room
  claim result.from <= result.to <= min(result.from + room, limit)
  claim splits_nothing(rows, room, result.from) and splits_nothing(rows, room, result.to)
  claim result.from == limit or wastes_nothing(rows, room, from, result.from)
  claim result.to == limit or wastes_nothing(rows, room, result.from, result.to)
  claim can_end_sheet(rows, room, result.to)
  claim if result.is_empty() and result.to < limit { is_worth_moving(rows, room, from, result.to) }

  stop = first_to_move(rows, from, room, limit)
  turn = side_end_before(rows, from, room, stop)
  Span { from: turn, to: side_end_before(rows, turn, room, stop) }
}

// Where a back ends if its front begins at `from`, and nothing is moved to the next sheet.
pub fn back_end(rows: [Level], from: Int, room: Int) -> Int {
  require 0 <= from < rows.size and room > 0
  claim from < result <= min(from + 2 * room, rows.size)

  turn = side_end(rows, from, room)
  if turn < rows.size { side_end(rows, turn, room) } else { turn }
}

// The first row that has to leave the sheet that begins at `from`, or `limit` if there's none
// before that.
fn first_to_move(rows: [Level], from: Int, room: Int, limit: Int) -> Int {
  proved require 0 <= from < limit <= rows.size and room > 0
  proved require splits_nothing(rows, room, limit) and can_end_sheet(rows, room, limit)
  claim from < result <= limit
  claim splits_nothing(rows, room, result)
  claim result == limit
    or rows[result].kind == :heading
    or exercise_end(rows, result) - result > room
  claim result == limit or is_worth_moving(rows, room, from, result)

  // Whatever begins before it, and fits on a sheet but not on a side, ends on this sheet.
  claim every start in from..min(result, from + 2 * room) {
    every end in start + room + 1..=rows.size {
      if fits_on_sheet(rows, room, start, end) { end <= min(back_end(rows, from, room), result) }
    }
  }

  foot = back_end(rows, from, room)
  for at in from + 1..min(from + 2 * room + 1, limit) {
    invariant every start in from..at {
      every end in start + room + 1..=rows.size {
        if fits_on_sheet(rows, room, start, end) { end <= foot }
      }
    }

    if kept_on_sheet(rows, at, room) is some(kept) and foot < kept.to <= limit { return at }
  }

  limit
}

// The exercise or part, too long for a side, that the typed line at `at` has to share a sheet with.
// The line begins it, or else is one of the headings and opening lines that lead up to it.
pub fn kept_on_sheet(rows: [Level], at: Int, room: Int) -> Span? {
  require 0 <= at < rows.size and room > 0
  claim if result is some(kept) {
    at <= kept.from
      and kept.from + room < kept.to <= back_end(rows, at, room)
      and fits_on_sheet(rows, room, kept.from, kept.to)
      and (rows[at].kind == :heading or kept.to <= exercise_end(rows, at))
  }

  claim every to in at + room + 1..=rows.size {
    if fits_on_sheet(rows, room, at, to) { result is some(kept) and to <= kept.to }
  }

  if rows[at].is_run_over { return none }
  for from in at..min(at + 2 * room, rows.size) {
    if rows[from].kind == :heading or rows[from].is_run_over { continue }
    if exercise_end(rows, from) - from <= room { return none }

    // If it's too long for a sheet as well, this is one more opening line.
    to = sheet_whole_end(rows, from, room) else continue
    return if to - from > room and to <= back_end(rows, at, room) {
      Span { from, to }
    } else {
      none
    }
  }

  none
}

// Whether ending a sheet before the row `end` would split an exercise or part that fits on one.
pub fn splits_whole_on_sheet(rows: [Level], room: Int, end: Int) -> Bool {
  proved require 0 <= end <= rows.size and room > 0
  claim result == not can_end_sheet(rows, room, end)

  for from in max(end - 2 * room, 0)..end {
    // Filling a sheet is slow, so that's done only for what goes on past `end`.
    if exercise_end(rows, from) <= end or rows[from].is_run_over { continue }
    if sheet_whole_end(rows, from, room) is some(to) and to > end { return true }
  }

  false
}

// The end of the longest whole that begins at `from`, and fits on a sheet. A front may end early to
// keep a part whole, so a sheet doesn't always hold twice `room`, and the way to tell is to fill
// it.
fn sheet_whole_end(rows: [Level], from: Int, room: Int) -> Int? {
  proved require 0 <= from < rows.size and room > 0

  longest_whole_end(rows, from, back_end(rows, from, room))
}
