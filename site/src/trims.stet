// Looks for small trims that would save a sheet. Since exercises move whole, saving a line doesn't
// always save paper, so each idea is tried by breaking the handout into sheets again.
import ./braille { translate }
import ./breaks { find_asked_starts }
import ./labels { labels_at }
import ./layout { Layout, Row, margins_of, rows_of, sides_of }
import ./outline { Paragraph }
import ./paper { Width }
import ./signs { is_space }
import ./typed_text { Extract }
import ./wholes { Level }
import ./wrapping { Margins }

// A trim is small if it takes at most this many rows, and a third of its paragraph's cells.
const most_rows_in_a_trim = 2
const most_trims_in_a_saving = 3

// Cutting a paragraph's last words would make it shorter by `rows`.
pub data Trim { cut: Extract, words: Int, cells: Int, rows: Int }

// Making all of these trims would leave the handout on this many sheets.
pub data Saving { trims: List<Trim>, sheets: Int }

// Each paragraph that could save a sheet by itself, easiest first. If there's none, a few may still
// do it together.
pub fn find_savings(layout: Layout) -> List<Saving> {
  if layout.sheet_count() < 2 { return [] }
  kinds = layout.paragraphs.map(paragraph => paragraph.kind)
  var savings = List<Saving>(), smallest = List<Trim>()
  for at, paragraph in layout.paragraphs {
    trims = small_trims(paragraph, margins_of(kinds, at), layout.paper.width)
    smallest.extend(trims.first_items(1))
    savings.extend(trims.filter_map(trim => saving_from(layout, [trim])).first_items(1))
  }

  if savings.is_empty() and joint_saving(layout, smallest) is some(saving) { return [saving] }
  savings.sorted_by(saving => saving.trims[0].cells)
}

// Takes the easiest trims until a sheet is saved, and then puts back any that weren't needed.
fn joint_saving(layout: Layout, trims: [Trim]) -> Saving? {
  var chosen = List<Trim>()
  for trim in trims.sorted_by(trim => trim.cells) {
    chosen.push(trim)
    if saving_from(layout, chosen) is not none { break }
  }

  for at in reverse 0..chosen.size {
    if saving_from(layout, chosen[..at] + chosen[at + 1..]) is not none { _ = chosen.remove(at) }
  }

  if chosen.size > most_trims_in_a_saving { return none }
  saving_from(layout, chosen.sorted_by(trim => trim.cut.line))
}

fn saving_from(layout: Layout, trims: [Trim]) -> Saving? {
  rows_cut = Map.of(trims, trim => (trim.cut.line, trim.rows))
  var levels = List<Level>()
  for rows in layout.rows.chunks_by(row => row.line) {
    kept = rows.size - (rows_cut.get(rows[0].line) else 0)
    for row in rows[..kept] { levels.push(row.level) }
  }

  sides = sides_of(levels, layout.paper, find_asked_starts(levels, layout.paper))
  sheets = layout.paper.sheets_for(sides.size)
  if sheets < layout.sheet_count() { Saving { trims, sheets } } else { none }
}

// The least that would save one row, and then two, as far as those are small.
fn small_trims(paragraph: Paragraph, margins: Margins, width: Width) -> List<Trim> {
  height = rows_of(paragraph, margins, width).size
  if height < 2 { return [] }
  (size, to) = (cell_count(paragraph), ending_start(paragraph.chars))
  var trims = List<Trim>()
  for later_words, from in word_ends(paragraph.chars[..to]).reversed() {
    if from <= paragraph.start { break }
    shorter = Paragraph { ..paragraph, chars: paragraph.chars[..from] + paragraph.chars[to..] }
    rows = height - rows_of(shorter, margins, width).size
    if rows <= (trims.last()?.rows else 0) { continue }

    cells = size - cell_count(shorter)
    if cells * 3 > size or rows > most_rows_in_a_trim { break }

    // With other labels, this line and those below might have other margins, or other exercises.
    if labels_at(shorter.chars, shorter.start) != labels_at(paragraph.chars, paragraph.start) {
      break
    }

    cut = Extract { line: paragraph.line, from, to }
    trims.push(Trim { cut, words: later_words + 1, cells, rows })
    if rows == most_rows_in_a_trim { break }
  }

  trims
}

// Where a paragraph's closing punctuation begins. The shorter paragraph would still need that.
fn ending_start(chars: [Char]) -> Int {
  (chars.find_last_where(char => not is_space(char) and not is_closing(char)) else -1) + 1
}

fn is_closing(char: Char) -> Bool { char is '.' | '?' | '!' | ':' | '"' | '”' | '\'' | '’' }

// The end of each word that has another after it.
fn word_ends(chars: [Char]) -> List<Int> {
  var ends = List<Int>()
  for at in 1..(chars.find_last_where(char => not is_space(char)) else 0) {
    if is_space(chars[at]) and not is_space(chars[at - 1]) { ends.push(at) }
  }

  ends
}

// The cells of a paragraph's words, and of the spaces between them.
fn cell_count(paragraph: Paragraph) -> Int {
  translate(paragraph.chars, start: paragraph.start).size
}
