// From print to braille.
import ./capitals { add_capital_signs }
import ./cells { Cell }
import ./fidelity { spells, typed_cells }
import ./numbers { has_no_false_digits, add_number_signs }
import ./reading_on { is_readable }
import ./spelling { spell }

// Translates a line from the column `start` on.
pub fn translate(line: [Char], start: Int = 0) -> List<Cell> {
  claim has_no_false_digits(result)
  claim spells(typed_cells(result), line, start, line.size)
  claim is_readable(result)

  // Numbers come last, since a capital sign ends a number and so saves a letter sign.
  add_number_signs(add_capital_signs(spell(line, start: start)))
}
