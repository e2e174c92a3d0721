// From print to braille.
import ./capitals { mark_capitals }
import ./cells { Cell }
import ./fidelity { has_no_lookalikes, spells, typed_cells }
import ./numbers { has_no_false_digits, mark_numbers }
import ./spelling { spell }

// Translates a line from the column `start` on.
pub fn translate(line: [Char], start: Int = 0) -> List<Cell> {
  claim has_no_false_digits(result)
  claim spells(typed_cells(result), line, start, line.size)
  claim has_no_lookalikes(result)

  // Numbers come last, since a capital sign ends a number and so saves a letter sign.
  mark_numbers(mark_capitals(spell(line, start: start)))
}
