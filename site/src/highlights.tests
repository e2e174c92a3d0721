import ./flags { find_flags }
import ./paper { Paper }
import ./signs { is_supported }
import ./trims { find_savings }

const openings: List<Text> = [
  "",
  " ",
  "\n",
  "\n# ",
  "\n1. ",
  "\n(a) ",
  "\n>",
  "\n---\n",
  "\nA crow sat on the pot",
]

// If they differed at all, the highlights would drift away from the words in front of them.
test "the pieces join up to exactly what was typed" (parts: List<(u8, Text)>, is_two_sided: Bool) {
  text = parts.first_items(12)
    .map(((pick, part)) => openings[Int(pick) % openings.size] + part.first_bytes(60))
    .join("")
  laid_out = Layout(text, Paper { width: 20, height: 5, is_two_sided })
  lines = highlight_lines(text, laid_out, find_flags(text), find_savings(laid_out))
  expect lines.map(line => line.pieces.map(piece => piece.text).join("")).join("\n") == text
}

test "just the unsupported characters are red, even inside a trim" (ending: Text) {
  text = "a crow sat on the ₹5.\nb\nc\nd\n# जल {ending.first_bytes(3)}"
  laid_out = Layout(text, Paper { width: 20, height: 5 })
  for line in highlight_lines(text, laid_out, find_flags(text), find_savings(laid_out)) {
    for piece in line.pieces {
      expect piece.text.chars.all(char => is_supported(char) != (piece.highlight == :flagged))
    }
  }
}
