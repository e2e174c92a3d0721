// What the embosser can fit on a sheet.
import json { Json }

pub type Width = Int where 20 <= it <= 48, "Choose from 20 to 48 cells."
pub type Height = Int where 5 <= it <= 40, "Choose from 5 to 40 lines."

pub data Paper {
  width: Width = 40,
  height: Height = 25,
  is_numbered: Bool = false,
  is_two_sided: Bool = false,
}

Paper is Json

// The lines of a side that are left for the handout, since a side's number takes the last one.
pub fn Paper.room(self) -> Int {
  if @is_numbered { @height - 1 } else { @height }
}

pub fn Paper.sides_per_sheet(self) -> Int {
  if @is_two_sided { 2 } else { 1 }
}

// The sheets that one copy takes. It begins on a fresh one, so a last front takes a whole sheet.
pub fn Paper.sheets_for(self, sides: Size) -> Int { sides.ceil_div(@sides_per_sheet()) }

// The suffix goes after a sheet's name, as in "Sheet 2, back".
pub table Face | suffix: Str {
  only         | ""
  front        | ", front"
  back         | ", back"
}

// Sheets count from 1.
pub data Side { sheet: Int, face: Face }

pub fn Paper.side(self, index: Int) -> Side {
  if not @is_two_sided { return Side { sheet: index + 1, face: :only } }
  Side { sheet: index / 2 + 1, face: if index % 2 == 0 { :front } else { :back } }
}
