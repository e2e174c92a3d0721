// Draws cells, with their print above them.
import ./cells { Cell, Role }
import ./drawing { cell_width, dots_path, guide_path, print_of, print_positions, row_height }

// The cells that have no letter of their own in print. Each is tinted, and has a small badge.
pub table Tint | badge: Str | meaning: Str {
  capital      | "↑"        | "Capital sign"
  digit        | "#"        | "Number sign"
  letter       | "ab"       | "Letter sign, so that a to j aren’t read as digits"
  continued    | "→"        | "The word goes on in the next line"
  missing      | ""         | "No braille sign for this character"
}

table tint_of(role: Role) -> Tint? {
  :capital_sign      => :capital
  :number_sign       => :digit
  :letter_sign       => :letter
  :continuation_sign => :continued
  :unsupported       => :missing
  else               => none
}

// `width` is the number of cells to leave room for.
pub view BrailleLine(cells: [Cell], width: Int) {
  <svg
    class="braille-line"
    viewBox="0 0 {width * cell_width} {row_height}"
    role="img"
    aria-label={print_of(cells)}
  >
    for index, cell in cells key index {
      tint = tint_of(cell.role) else continue
      <g
        class="tint tint-{tint.name}"
        transform="translate({index * cell_width})"
        data-tip={tint.meaning}
      >
        <rect x="0.5" y="3" width="19" height="44" rx="4"/>
        <text x="10" y="15">
          if cell.print is some(char) { "{char}" } else { {tint.badge} }
        </text>
      </g>
    }
    <text class="print" x={print_positions(cells)} y="16">{print_of(cells)}</text>
    <path class="guide" d={guide_path(cells)}/>
    <path class="dots" d={dots_path(cells)}/>
  </svg>
}
