// Lays a handout out on sheets. The preview and the copied braille both come from here.
import ./both_sides { keep_sheets_whole, kept_on_sheet, paginate_both_sides }
import ./braille { translate }
import ./breaks { find_asked_starts, is_asked_start }
import ./cells { Cell }
import ./fidelity { has_no_lookalikes, spells, typed_cells }
import ./numbers { has_no_false_digits }
import ./outline { Kind, Paragraph, read_outline }
import ./paging { Span, covers, paginate, wastes_nothing }
import ./paper { Paper, Width }
import ./reading_on { read_as_paragraphs }
import ./syntax { words_start }
import ./typed_text { lines_of }
import ./wholes { Level, splits_nothing }
import ./wrapping { Margins, wrap }

// Deeper parts than this aren't indented further, or they'd leave little room for words.
const deepest_indented = 3

// A line of braille, and the typed line that it comes from.
pub data Row { cells: List<Cell>, line: Int, level: Level }

spec fn is_sound(row: [Cell], width: Int) -> Bool {
  row.size <= width and has_no_false_digits(row) and has_no_lookalikes(row)
}

pub spec fn cells_in(rows: [Row]) -> [List<Cell>] { rows.map(row => row.cells) }

pub spec fn levels_in(rows: [Row]) -> [Level] { rows.map(row => row.level) }

// The cells that stand for the characters of one typed line, on whichever rows they are.
pub spec fn cells_of_line(rows: [Row], line: Int) -> [Cell] {
  rows.flat_map(row => if row.line == line { typed_cells(row.cells) } else { [] })
}

// Whether the rows have all that was typed, in order, and no other character.
pub spec fn spell_out(rows: [Row], lines: [List<Char>]) -> Bool {
  (every row in rows { 0 <= row.line < lines.size })
    and (every at in 1..rows.size { rows[at - 1].line <= rows[at].line })
    and (every line, chars in lines {
      spells(cells_of_line(rows, line), chars, words_start(chars), chars.size)
    })
}

// A paragraph's first row is at its level. In an exercise, those that run over are parts of it.
spec fn is_at_level(kind: Kind, is_first: Bool, paragraph: Paragraph) -> Bool {
  if not is_first and paragraph.kind is :exercise(depth) {
    kind is :exercise(inner) and inner == depth + 1
  } else {
    kind == paragraph.kind
  }
}

// Whether the row at `at` is one of this paragraph's, and has the level and the tie that it should.
pub spec fn is_row_of(rows: [Row], at: Int, paragraphs: [Paragraph], index: Int) -> Bool {
  row = rows.get(at) else return false
  paragraph = paragraphs.get(index) else return false
  is_first = at == 0 or rows[at - 1].line != row.line
  is_above_mark = index + 1 < paragraphs.size and paragraphs[index + 1].marks > 0
  paragraph.line == row.line
    and is_at_level(row.level.kind, is_first, paragraph)
    and row.level.is_tied == (paragraph.marks > 0 or (is_above_mark and not is_first))
    and row.level.is_run_over == not is_first
    and row.level.follows_break == (is_first and paragraph.follows_break)
}

pub spec fn keep_levels(rows: [Row], paragraphs: [Paragraph]) -> Bool {
  opaque

  every at in 0..rows.size {
    any index in 0..paragraphs.size { is_row_of(rows, at, paragraphs, index) }
  }
}

pub spec fn have_rows(paragraphs: [Paragraph], rows: [Row]) -> Bool {
  opaque

  every paragraph in paragraphs {
    any row in rows { row.line == paragraph.line }
  }
}

pub type Layout {
  pub readonly paper: Paper,
  pub readonly paragraphs: List<Paragraph>,
  pub readonly rows: List<Row>,
  // The level of each row, which is all that decides where the sides end.
  pub readonly levels: List<Level>,
  // The rows where a break begins a sheet.
  pub readonly asked_starts: List<Int>,
  pub readonly sides: List<Span>,
}
  claim every row in @rows { is_sound(row.cells, @paper.width) }
  claim read_as_paragraphs(cells_in(@rows))
  claim keep_levels(@rows, @paragraphs) and have_rows(@paragraphs, @rows)
  claim @levels == levels_in(@rows)
  claim covers(@sides, @rows.size)
  claim every side in @sides {
    0 <= side.from <= side.to <= min(side.from + @paper.room(), @rows.size)
  }
  claim if @paper.is_two_sided {
    keep_sheets_whole(@sides, @levels, @paper.room(), @asked_starts)
  } else {
    every side in @sides { not side.is_empty() }
  }
  claim every side in @sides { splits_nothing(@levels, @paper.room(), side.to) }
  claim every side in @sides {
    @asked_starts.has(side.to) or wastes_nothing(@levels, @paper.room(), side.from, side.to)
  }
  claim every at: Int { @asked_starts.has(at) == is_asked_start(@levels, @paper, at) }
  claim every at in @asked_starts {
    any index, side in @sides {
      side.from == at and (index % 2 == 0 or not @paper.is_two_sided)
    }
  }

pub fn Layout.new(text: Str, paper: Paper) -> Layout {
  claim result.paper == paper
  claim result.paragraphs == read_outline(text)
  claim spell_out(result.rows, lines_of(text))

  paragraphs = read_outline(text)
  kinds = paragraphs.map(paragraph => paragraph.kind)
  var rows = List<Row>()
  for at, paragraph in paragraphs {
    invariant every row in rows {
      0 <= row.line and at > 0 and row.line <= paragraphs[at - 1].line
    }

    invariant every index in 1..rows.size { rows[index - 1].line <= rows[index].line }
    invariant every done in paragraphs[..at] {
      spells(cells_of_line(rows, done.line), done.chars, done.start, done.chars.size)
    }

    invariant every line: Int {
      cells_of_line(rows, line).is_empty() or (any done in 0..at { paragraphs[done].line == line })
    }

    invariant read_as_paragraphs(cells_in(rows))
    invariant keep_levels(rows, paragraphs)
    invariant have_rows(paragraphs[..at], rows)

    is_above_mark = at + 1 < paragraphs.size and paragraphs[at + 1].marks > 0
    added = rows_of(paragraph, margins_of(kinds, at), paper.width, is_above_mark: is_above_mark)
    proof reading_on.reading_starts_afresh(cells_in(rows), cells_in(added))
    rows.append(added)
  }

  levels = rows.map(row => row.level)
  asked_starts = find_asked_starts(levels, paper)
  sides = sides_of(levels, paper, asked_starts)
  Layout { paper, paragraphs, rows, levels, asked_starts, sides }
}

// `asked` has the rows where a break begins a sheet.
pub fn sides_of(rows: [Level], paper: Paper, asked: [Int]) -> List<Span> {
  proved require asked.is_sorted() and (every at in asked { is_asked_start(rows, paper, at) })
  claim covers(result, rows.size)
  claim every side in result {
    0 <= side.from <= side.to <= min(side.from + paper.room(), rows.size)
      and splits_nothing(rows, paper.room(), side.to)
      and (asked.has(side.to) or wastes_nothing(rows, paper.room(), side.from, side.to))
  }

  claim if paper.is_two_sided {
    keep_sheets_whole(result, rows, paper.room(), asked)
  } else {
    every side in result { not side.is_empty() }
  }

  claim every at in asked {
    any index, side in result {
      side.from == at and (index % 2 == 0 or not paper.is_two_sided)
    }
  }

  if paper.is_two_sided {
    paginate_both_sides(rows, paper.room(), asked)
  } else {
    paginate(rows, paper.room(), starts: asked)
  }
}

// Each level of an exercise starts two cells further in. Every row that runs over starts further in
// than all of them, so that a finger going down the margin meets only labels.
pub fn margins_of(kinds: [Kind], at: Int) -> Margins {
  match kinds[at] {
    :heading => :centred
    :prose => :indented(2, 0)
    :exercise(depth) => {
      start = kinds[..at + 1].find_last(:exercise(0)) else panic("a part is in an exercise")
      below = kinds[start + 1..]
      parts = below[..below.find_where(kind => kind.depth() == 0) else below.size]
      deepest = parts.map(kind => kind.depth()).max() else 0
      :indented(2 * min(depth, deepest_indented), 2 * min(deepest, deepest_indented) + 2)
    }
  }
}

pub fn rows_of(
  paragraph: Paragraph,
  margins: Margins,
  width: Width,
  is_above_mark: Bool = false,
) -> List<Row> {
  claim every row in result { is_sound(row.cells, width) }
  claim read_as_paragraphs(cells_in(result))
  claim every row in result { row.line == paragraph.line }
  claim every at, row in result { is_at_level(row.level.kind, at == 0, paragraph) }
  claim every at, row in result { row.level.is_run_over == (at > 0) }
  claim every at, row in result {
    row.level.follows_break == (at == 0 and paragraph.follows_break)
  }

  claim every at, row in result {
    row.level.is_tied == (paragraph.marks > 0 or (is_above_mark and at > 0))
  }

  claim if paragraph.start == words_start(paragraph.chars)
      and paragraph.start < paragraph.chars.size {
    result.size > 0
  }

  claim spells(
    cells_of_line(result, paragraph.line),
    paragraph.chars,
    paragraph.start,
    paragraph.chars.size,
  )
  claim every line: Int {
    line == paragraph.line or cells_of_line(result, line).is_empty()
  }

  wrapped = wrap(translate(paragraph.chars, start: paragraph.start), margins, width)
  spec all = wrapped
  var rows = List<Row>()
  for at, cells in take wrapped {
    invariant cells_in(rows) == all[..at]
    invariant cells_of_line(rows, paragraph.line) == all[..at].flat_map(row => typed_cells(row))

    // A row that runs over counts as a part of its paragraph, which keeps the two together.
    kind = if rows.is_empty() { paragraph.kind } else { paragraph.kind.deeper() }
    is_tied = paragraph.marks > 0 or (is_above_mark and not rows.is_empty())
    follows_break = paragraph.follows_break and at == 0
    level = Level { kind, is_tied, is_run_over: at > 0, follows_break }
    rows.push(Row { cells, line: paragraph.line, level })
  }

  rows
}

pub fn Layout.sheet_count(self) -> Int {
  claim result == if @paper.is_two_sided { (@sides.size + 1) / 2 } else { @sides.size }

  @paper.sheets_for(@sides.size)
}

// The sides that have braille.
pub fn Layout.side_count(self) -> Int { @sides.count(side => not side.is_empty()) }

pub fn Layout.rows_on_last_sheet(self) -> Int {
  require @sides.size > 0

  @rows.size - @sides[(@sheet_count() - 1) * @paper.sides_per_sheet()].from
}

// Whether the break on this typed line is inside something that has to stay whole.
pub fn Layout.is_break_waiting(self, line: Int) -> Bool {
  below = @rows.count(row => row.line < line)
  0 < below < @rows.size and not @asked_starts.has(below)
}

// The first row of the exercise or part that an empty back keeps together, if no break left it
// empty. Headings and opening lines may come between the two.
pub fn Layout.kept_after(self, back: Span) -> read Row {
  kept = kept_on_sheet(@levels, back.to, @paper.room())
    else panic("a back is left empty only by a break, or for what has to share a sheet")
  @rows[kept.from]
}

// Every line that's embossed on a side, from the top, including any number at its foot. An empty
// back has one empty line, and no number.
pub fn Layout.embossed(self, index: Int) -> List<List<Cell>> {
  require 0 <= index < @sides.size
  claim result.size <= @paper.height
  claim every line in result { is_sound(line, @paper.width) }
  claim cells_in(@rows[@sides[index].from..@sides[index].to]).is_prefix_of(result)
  claim if @sides[index].is_empty() {
    result.size == 1 and result[0].is_empty()
  } else {
    result.size
      == if @paper.is_numbered { @paper.height } else { @sides[index].to - @sides[index].from }
  }

  side = @sides[index]
  if side.is_empty() { return [[]] }
  var lines = @rows[side.from..side.to].map(row => row.cells)
  if @paper.is_numbered {
    lines.grow_by(@paper.room() - lines.size, [])
    lines.push(number_row(index + 1, @paper.width))
  }

  lines
}

fn number_row(number: Int, width: Width) -> List<Cell> {
  claim is_sound(result, width)

  wrap(translate("{number}".chars.list()), :right, width)[0]
}
