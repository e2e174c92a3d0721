// The typed text as lines of characters, which is how the rest of the code counts places in it.

// Part of a typed line: the characters from the column `from` up to, but not including, `to`.
pub data Extract { line: Int, from: Int, to: Int }

pub fn lines_of(text: Str) -> List<List<Char>> {
  claim result.map(line => line.map(char => Int(char))) == text.parts('\n').map(utf8_chars)

  text.split('\n').list().map(line => line.chars.list())
}
