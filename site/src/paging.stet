// Decides where each side of paper ends, from the level of each row.
import ./wholes { Level, exercise_end, is_whole, longest_whole_end, splits_nothing, splits_whole }

// The rows from `from` up to, but not including, `to`.
pub data Span { from: Int, to: Int }

pub fn Span.is_empty(self) -> Bool { @from == @to }

// Whether every row is on just one side, in order.
pub spec fn covers(sides: [Span], row_count: Int) -> Bool {
  if sides.is_empty() { return row_count == 0 }
  sides[0].from == 0
    and sides[sides.size - 1].to == row_count
    and (every at in 1..sides.size { sides[at].from == sides[at - 1].to })
}

// Whether what follows a side couldn't have gone on it. This says nothing about a heading.
pub spec fn wastes_nothing(rows: [Level], room: Int, from: Int, to: Int) -> Bool {
  if not (0 <= to < rows.size and room > 0) { return to == rows.size }
  rows[to].kind == :heading or exercise_end(rows, to) - from > room
}

// `room` is the number of rows that a side holds. A sheet has to begin at each row in `starts`.
pub fn paginate(rows: [Level], room: Int, starts: [Int] = []) -> List<Span> {
  proved require room > 0 and starts.is_sorted()
  proved require every at in starts { 0 < at < rows.size and splits_nothing(rows, room, at) }
  claim covers(result, rows.size)
  claim every side in result { 0 <= side.from < side.to <= min(side.from + room, rows.size) }

  claim every side in result { splits_nothing(rows, room, side.to) }
  claim every side in result {
    starts.has(side.to) or wastes_nothing(rows, room, side.from, side.to)
  }

  claim every at in starts {
    any side in result { side.from == at }
  }

  var sides = List<Span>(), from = 0
  while from < rows.size {
    invariant every at in starts {
      at >= from or (any side in sides { side.from == at })
    }

    to = side_end_before(rows, from, room, next_start(starts, from) else rows.size)
    sides.push(Span { from, to })
    from = to
  }

  sides
}

// The first of `starts` that's after the row `from`.
pub fn next_start(starts: [Int], from: Int) -> Int? {
  proved require starts.is_sorted()
  claim if result is some(next) { next > from and starts.has(next) }
  claim every at in starts { at <= from or (result is some(next) and next <= at) }

  starts.get(starts.partition_point(at => at <= from))
}

// A side takes all that's left before `stop`, if it can. A heading that doesn't fit on a sheet with
// what follows would otherwise go after it, and then have a sheet to itself.
pub fn side_end_before(rows: [Level], from: Int, room: Int, stop: Int) -> Int {
  proved require 0 <= from <= stop <= rows.size and room > 0

  if stop - from <= room { stop } else { side_end(rows, from, room) }
}

pub fn side_end(rows: [Level], from: Int, room: Int) -> Int {
  proved require 0 <= from < rows.size and room > 0
  claim from < result <= min(from + room, rows.size)
  claim splits_nothing(rows, room, result) and wastes_nothing(rows, room, from, result)

  var at = from + 1
  while at < rows.size {
    invariant from < at <= from + room

    // Whatever has begun, and fits on a side, will end on this one.
    invariant every start in 0..at {
      every end in 0..=rows.size {
        if is_whole(rows, start, end) and end - start <= room { end <= from + room }
      }
    }

    // What's kept with this row stays or moves as one, unless the row can't leave those above it.
    kept_to = end_with_what_follows(rows, at, room)
    if kept_to > from + room and not splits_whole(rows, room, at) { return at }
    at = if kept_to <= from + room { kept_to } else { at + 1 }
  }

  rows.size
}

// Where the whole that begins at `at` ends, or else that row. But a heading, or the first row of an
// exercise that's too long for a side, shouldn't be the last on one. So those take in what they
// lead up to, if it all fits on a side.
fn end_with_what_follows(rows: [Level], at: Int, room: Int) -> Int {
  proved require 0 <= at < rows.size and room > 0
  claim result > at
  claim if longest_whole_end(rows, at, at + room) is some(end) {
    result == end or (rows[at].kind == :heading and result > end)
  }

  for next in at..min(at + room, rows.size) {
    // A heading isn't kept with what's beyond a break.
    if next > at and rows[next].follows_break and rows[next - 1].kind == :heading { break }
    if rows[next].kind == :heading { continue }
    end = longest_whole_end(rows, next, next + room) else continue
    if end <= at + room { return end }
    break
  }

  longest_whole_end(rows, at, at + room) else at + 1
}
