// Joins the claims about marks, headings, rows and sides into promises about what was typed.
import ./both_sides { back_end }
import ./layout { Layout, Row, have_rows, is_row_of, keep_levels, levels_in }
import ./outline { Paragraph, follow_marks, is_marked_inside }
import ./paper { Paper }
import ./wholes { is_heading, is_tied_together }

// Whether each paragraph after `first`, up to and including `last`, is marked as inside it.
spec fn are_inside(paragraphs: [Paragraph], first: Int, last: Int) -> Bool {
  0 <= first <= last < paragraphs.size
    and paragraphs[first].kind != :heading
    and (every at in first + 1..=last { paragraphs[at].marks > paragraphs[first].marks })
}

// Whether those are all that's marked as inside it, and there's at least one.
spec fn are_all_inside(paragraphs: [Paragraph], first: Int, last: Int) -> Bool {
  first < last
    and are_inside(paragraphs, first, last)
    and not are_inside(paragraphs, first, last + 1)
}

// Whether the rows from `from` up to `to` are just those of these typed lines.
spec fn are_rows_of(rows: [Row], from: Int, to: Int, first_line: Int, last_line: Int) -> Bool {
  0 <= from < to <= rows.size
    and (every at, row in rows { (from <= at < to) == (first_line <= row.line <= last_line) })
}

// A line and all that's marked as inside it are never split, if they fit on one side. If they fit
// on the two of a sheet, they're never split between sheets.
pub proof fn marked_lines_are_never_split(
  text: Str,
  paper: Paper,
  first: Int,
  last: Int,
  from: Int,
  to: Int,
) {
  claim if Layout(text, paper) returns layout
      and are_all_inside(layout.paragraphs, first, last)
      and are_rows_of(
        layout.rows,
        from,
        to,
        layout.paragraphs[first].line,
        layout.paragraphs[last].line,
      ) {
    every index, side in layout.sides {
      ends_sheet = paper.is_two_sided and index % 2 == 1
      if to - from <= paper.room()
          or (ends_sheet and to <= back_end(layout.levels, from, paper.room())) {
        not (from < side.to < to)
      }
    }
  }

  if Layout(text, paper) returns layout
      and are_all_inside(layout.paragraphs, first, last)
      and are_rows_of(
        layout.rows,
        from,
        to,
        layout.paragraphs[first].line,
        layout.paragraphs[last].line,
      ) {
    rows_are_tied(layout.rows, layout.paragraphs, first, last, from, to)
  }
}

// A heading that fits on a side is never split between sides.
pub proof fn headings_are_never_split(text: Str, paper: Paper, at: Int, from: Int, to: Int) {
  claim if Layout(text, paper) returns layout
      and layout.paragraphs.get(at) is some(heading)
      and heading.kind == :heading
      and are_rows_of(layout.rows, from, to, heading.line, heading.line)
      and to - from <= paper.room() {
    every side in layout.sides { not (from < side.to < to) }
  }

  if Layout(text, paper) returns layout
      and layout.paragraphs.get(at) is some(heading)
      and heading.kind == :heading
      and are_rows_of(layout.rows, from, to, heading.line, heading.line) {
    prove is_heading(layout.levels, from, to)
  }
}

proof fn rows_are_tied(
  rows: [Row],
  paragraphs: [Paragraph],
  first: Int,
  last: Int,
  from: Int,
  to: Int,
) {
  require follow_marks(paragraphs) and keep_levels(rows, paragraphs) and have_rows(paragraphs, rows)
  require every at, paragraph in paragraphs {
    every earlier in 0..at { paragraphs[earlier].line < paragraph.line }
  }

  require every at in 1..rows.size { rows[at - 1].line <= rows[at].line }
  require are_all_inside(paragraphs, first, last)
  require are_rows_of(rows, from, to, paragraphs[first].line, paragraphs[last].line)
  claim is_tied_together(levels_in(rows), from, to) and not rows[from].level.is_run_over

  prove every at, row in rows {
    every earlier in 0..at { rows[earlier].line <= row.line }
  }

  prove every at in first + 1..=last {
    paragraphs[first].kind is :exercise(depth) and paragraphs[at].kind.depth() > depth
  } by {
    is_deeper(paragraphs, first, at)
  }

  // The rows begin with the first line's, and the rest are tied to that.
  prove rows[from].line == paragraphs[first].line
  prove is_row_of(rows, from, paragraphs, first)
  prove every at in from + 1..to {
    rows[at].level.is_tied and rows[at].level.kind.depth() > rows[from].level.kind.depth()
  }

  // The next row begins a line that's either unmarked or no deeper, so the tie ends there.
  if to < rows.size {
    prove is_row_of(rows, to, paragraphs, last + 1)
    if paragraphs[last + 1].marks > 0 { is_no_deeper(paragraphs, first, last + 1) }
  }
}

proof fn is_deeper(paragraphs: [Paragraph], first: Int, at: Int) {
  require follow_marks(paragraphs) and are_inside(paragraphs, first, at) and first < at
  claim paragraphs[first].kind is :exercise(depth) and paragraphs[at].kind.depth() > depth
  decreases at

  // It's just inside `first`, or else inside a line that's deeper than that.
  outer = paragraphs[..at].find_last_where(above => above.marks < paragraphs[at].marks) else first
  if outer > first { is_deeper(paragraphs, first, outer) }
}

proof fn is_no_deeper(paragraphs: [Paragraph], first: Int, at: Int) {
  require follow_marks(paragraphs)
    and are_inside(paragraphs, first, at - 1)
    and at < paragraphs.size
  require 0 < paragraphs[at].marks <= paragraphs[first].marks
  claim paragraphs[at].kind.depth() <= paragraphs[first].kind.depth()

  prove every outer in 0..at {
    if is_marked_inside(paragraphs, outer, at) {
      paragraphs[first].kind.depth() > paragraphs[outer].kind.depth()
    }
  } by {
    if is_marked_inside(paragraphs, outer, at) { is_deeper(paragraphs, outer, first) }
  }
}
