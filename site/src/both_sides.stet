// Decides where each side ends when a sheet has two. They fill as in `paging`, except that what
// fits on a sheet moves to the next front rather than run onto another.
import ./paging { Level, Span, exercise_end, side_end, whole_end }

// Fronts and backs take turns. An empty back has no rows, and the last one is left out.
pub fn paginate_both_sides(rows: [Level], room: Int) -> List<Span> {
  proved require room > 0

  var sides = List<Span>(), from = 0
  while from < rows.size {
    stop = first_to_move(rows, from, room)
    turn = side_end_before(rows, from, room, stop)
    to = side_end_before(rows, turn, room, stop)
    sides.push(Span { from, to: turn })
    if turn < rows.size { sides.push(Span { from: turn, to }) }
    from = to
  }

  sides
}

// A side takes all that's left before `stop`, if it can. A heading that doesn't fit on a sheet with
// what follows would otherwise go after it, and then have a sheet to itself.
fn side_end_before(rows: [Level], from: Int, room: Int, stop: Int) -> Int {
  if stop - from <= room { stop } else { side_end(rows, from, room) }
}

// Where a back ends if its front begins at `from`, and nothing is moved to the next sheet.
fn back_end(rows: [Level], from: Int, room: Int) -> Int {
  turn = side_end(rows, from, room)
  if turn < rows.size { side_end(rows, turn, room) } else { turn }
}

// The first row that has to leave the sheet that begins at `from`, or the end if there's none.
fn first_to_move(rows: [Level], from: Int, room: Int) -> Int {
  foot = back_end(rows, from, room)
  for at in from + 1..min(from + 2 * room + 1, rows.size) {
    if kept_on_sheet(rows, at, room) is some(kept) and kept.to > foot { return at }
  }

  rows.size
}

// The exercise or part, too long for a side, that the typed line at `at` has to share a sheet with.
// The line begins it, or else is one of the headings and opening lines that lead up to it.
pub fn kept_on_sheet(rows: [Level], at: Int, room: Int) -> Span? {
  if rows[at].is_run_over { return none }
  for from in at..min(at + 2 * room, rows.size) {
    if rows[from].kind == :heading or rows[from].is_run_over { continue }
    if exercise_end(rows, from) - from <= room { return none }

    // If it's too long for a sheet as well, this is one more opening line.
    to = whole_end(rows, from, back_end(rows, from, room) - from) else continue
    return if to - from > room and to <= back_end(rows, at, room) {
      Span { from, to }
    } else {
      none
    }
  }

  none
}
