// What the embosser can fit on a sheet.
import json { Json }

pub type Width = Int where 20 <= it <= 48, "Choose from 20 to 48 cells."
pub type Height = Int where 5 <= it <= 40, "Choose from 5 to 40 lines."

pub data Paper { width: Width = 40, height: Height = 25, is_numbered: Bool = false }
Paper is Json

// The lines of a sheet that are left for the handout, since a sheet's number takes the last one.
pub fn Paper.room(self) -> Int {
  if @is_numbered { @height - 1 } else { @height }
}
