// What the embosser can fit on a sheet.

pub type Width = Int where 20 <= it <= 48, "Choose from 20 to 48 cells."
pub type Height = Int where 5 <= it <= 40, "Choose from 5 to 40 lines."

pub data Paper { width: Width = 40, height: Height = 25 }
