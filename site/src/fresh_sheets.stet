// Joins the claims about breaks, rows and sides into promises about what was typed.
import ./breaks { is_asked_start, is_free }
import ./labels { is_numbered_one }
import ./layout { Layout, Row, have_rows, is_row_of, keep_levels }
import ./outline { Paragraph, follow_breaks, has_break_between }
import ./paper { Paper }
import ./syntax { is_sheet_break }
import ./typed_text { lines_of }
import ./wholes { Level }

spec fn is_below_break(rows: [Row], lines: [List<Char>], at: Int) -> Bool {
  0 < at < rows.size and has_break_between(lines, rows[at - 1].line, rows[at].line)
}

// If a break is typed just above the row `at`, a sheet begins there, or else by the first row that
// needn't stay with the one above it. A heading, a paragraph or an outermost exercise never has to.
pub proof fn breaks_begin_sheets(text: Str, paper: Paper, at: Int, later: Int) {
  claim if Layout(text, paper) returns layout
      and is_below_break(layout.rows, lines_of(text), at)
      and at <= later < layout.rows.size
      and (layout.rows[later].level.kind.depth() == 0 or is_free(layout.levels, paper, later)) {
    any index, side in layout.sides {
      at <= side.from <= later and (index % 2 == 0 or not paper.is_two_sided)
    }
  }

  decreases later

  if Layout(text, paper) returns layout
      and is_below_break(layout.rows, lines_of(text), at)
      and at <= later < layout.rows.size {
    row_follows_break(layout.rows, layout.paragraphs, lines_of(text), at)
    if layout.rows[later].level.kind.depth() == 0 {
      // No sheet begins inside a heading, but one has begun by its first row.
      if layout.rows[later].level.is_run_over {
        prove at < later and layout.rows[later - 1].level.kind.depth() == 0
        breaks_begin_sheets(text, paper, at, later - 1)
      } else {
        prove is_free(layout.levels, paper, later)
      }
    }

    if is_free(layout.levels, paper, later) { stops_waiting(layout.levels, paper, at, later) }
  }
}

// Answers that begin at an unmarked number 1, just after a break, never share a sheet with what's
// above them.
pub proof fn number_one_begins_sheet(text: Str, paper: Paper, at: Int, first: Int) {
  claim if Layout(text, paper) returns layout
      and is_below_break(layout.rows, lines_of(text), at)
      and layout.paragraphs.get(first) is some(paragraph)
      and paragraph.line == layout.rows[at].line
      and paragraph.marks == 0
      and is_numbered_one(paragraph.chars, paragraph.start) {
    any index, side in layout.sides {
      side.from == at and (index % 2 == 0 or not paper.is_two_sided)
    }
  }

  breaks_begin_sheets(text, paper, at, at)
  if Layout(text, paper) returns layout and is_below_break(layout.rows, lines_of(text), at) {
    row_follows_break(layout.rows, layout.paragraphs, lines_of(text), at)
  }
}

// So a handout with no break is let off none of the rules about wasted paper and empty backs.
pub proof fn only_breaks_ask(text: Str, paper: Paper) {
  claim if Layout(text, paper) returns layout and not lines_of(text).any(is_sheet_break) {
    layout.asked_starts.is_empty()
  }

  if Layout(text, paper) returns layout and not lines_of(text).any(is_sheet_break) {
    prove every at in 1..layout.rows.size { not layout.rows[at].level.follows_break } by {
      row_follows_break(layout.rows, layout.paragraphs, lines_of(text), at)
    }

    prove every at: Int { not layout.asked_starts.has(at) }
  }
}

proof fn row_follows_break(rows: [Row], paragraphs: [Paragraph], lines: [List<Char>], at: Int) {
  require follow_breaks(paragraphs, lines) and keep_levels(rows, paragraphs)
  require have_rows(paragraphs, rows) and 0 < at < rows.size
  require every index, paragraph in paragraphs {
    every earlier in 0..index { paragraphs[earlier].line < paragraph.line }
  }

  require every index in 1..rows.size { rows[index - 1].line <= rows[index].line }
  claim rows[at].level.follows_break == is_below_break(rows, lines, at)

  prove every index, row in rows {
    every earlier in 0..index { rows[earlier].line <= row.line }
  }

  // If the row begins a paragraph, the row above is in the paragraph above.
  prove every index in 0..paragraphs.size {
    if is_row_of(rows, at, paragraphs, index) and rows[at - 1].line != rows[at].line {
      index > 0 and paragraphs[index - 1].line == rows[at - 1].line
    }
  }
}

proof fn stops_waiting(rows: [Level], paper: Paper, at: Int, later: Int) {
  require 0 < at <= later < rows.size and rows[at].follows_break and is_free(rows, paper, later)
  claim any start in at..=later { is_asked_start(rows, paper, start) }
  decreases later

  // Either a sheet could begin at an earlier row, or the break is still waiting at this one.
  prove every free in at..later {
    if is_free(rows, paper, free) {
      any start in at..=free { is_asked_start(rows, paper, start) }
    }
  } by {
    if is_free(rows, paper, free) { stops_waiting(rows, paper, at, free) }
  }
}
