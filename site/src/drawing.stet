// The geometry of a drawn row: print along the top, and dots beneath in braille's own proportions.
import ./cells { Cell, raised_dots, text_of }

pub const cell_width = 20
pub const row_height = 54

const dot_spacing = 8
const first_dot = (6, 25)

// An SVG path that has a stroke of no length at each raised dot, which a round cap makes a disc.
pub fn dots_path(row: [Cell]) -> Text {
  var path = ""
  for index, cell in row {
    for dot in raised_dots(cell.pattern) { path.add(dot_at(index, dot)) }
  }

  path
}

// The dots that aren't raised are drawn faintly, so that a sighted reader can place those that are.
pub fn guide_path(row: [Cell]) -> Text {
  var path = ""
  for index, cell in row {
    if cell.role == :space { continue }
    for dot in 1..=6 { path.add(dot_at(index, dot)) }
  }

  path
}

fn dot_at(index: Int, dot: Int) -> Text {
  x = index * cell_width + first_dot.0 + (dot - 1) / 3 * dot_spacing
  y = first_dot.1 + (dot - 1) % 3 * dot_spacing
  "M{x} {y}h0"
}

// An unsupported character is drawn by itself, since it might join or reorder its neighbours.
fn plain_print(cell: Cell) -> Char? {
  if cell.role == :unsupported { none } else { cell.print }
}

pub fn print_of(row: [Cell]) -> Text { text_of(row.filter_map(plain_print)) }

// Where each character of `print_of` goes, which is over the middle of its cell.
pub fn print_positions(row: [Cell]) -> Text {
  var positions = List<Text>()
  for index, cell in row {
    if plain_print(cell) is not none { positions.push("{index * cell_width + cell_width / 2}") }
  }

  positions.join(" ")
}

// A sheet in miniature: a stroke along each line's words, in units of cells and lines.
pub fn silhouette_path(lines: [List<Cell>]) -> Text {
  var path = ""
  for index, line in lines {
    indent = line.find_where(cell => cell.role != :space) else continue
    path.add("M{indent} {index}H{line.size}")
  }

  path
}
