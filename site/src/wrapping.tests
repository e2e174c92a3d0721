import ./braille { translate }
import ./helpers { dots }

fn rows(print: Str, margins: Margins = :indented(0, 0)) -> List<Text> {
  wrap(translate(print.chars.list()), margins, 20).map(row => dots(row))
}

test "a row may be exactly full, and one indicator more moves a word down" {
  expect rows("a crow sat on a wall") == ["⠁ ⠉⠗⠕⠺ ⠎⠁⠞ ⠕⠝ ⠁ ⠺⠁⠇⠇"]
  expect rows("A crow sat on a wall") == ["⠠⠁ ⠉⠗⠕⠺ ⠎⠁⠞ ⠕⠝ ⠁", "⠺⠁⠇⠇"]
  expect rows("1 crow sat on a wall") == ["⠼⠁ ⠉⠗⠕⠺ ⠎⠁⠞ ⠕⠝ ⠁", "⠺⠁⠇⠇"]
  expect rows("a crow sat on a wall too") == ["⠁ ⠉⠗⠕⠺ ⠎⠁⠞ ⠕⠝ ⠁ ⠺⠁⠇⠇", "⠞⠕⠕"]
}

test "an indent takes up cells too" {
  expect rows("a crow sat on a wall", margins: :indented(2, 4)) == ["  ⠁ ⠉⠗⠕⠺ ⠎⠁⠞ ⠕⠝ ⠁", "    ⠺⠁⠇⠇"]
}

test "a heading is centred, with three cells clear on each side" {
  expect rows("a crow sat on a wall", margins: :centred) == ["   ⠁ ⠉⠗⠕⠺ ⠎⠁⠞ ⠕⠝", "       ⠁ ⠺⠁⠇⠇"]
}

test "a word that's longer than a row is divided with the continuation sign" {
  expect rows("x".repeat(20)) == ["⠭".repeat(20)]
  expect rows("x".repeat(21)) == ["⠭".repeat(19) + "⠐", "⠭⠭"]
}

test "a letter sign goes down to the next row with its letter" {
  expect rows("1".repeat(17) + "abc") == ["⠼{"⠁".repeat(17)}⠐", "⠰⠁⠃⠉"]
}

test "nothing takes no rows" { expect rows("  ").is_empty() }

type WordSize = Int where 1 <= it <= 12

test "a row ends only if the next word wouldn't fit" (
  sizes: List<WordSize>,
  first: Indent,
  rest: Indent,
  width: Width,
) {
  print = sizes.map(size => "x".repeat(size)).join(" ")
  wrapped = wrap(translate(print.chars.list()), :indented(first, rest), width)
  for at in 1..wrapped.size {
    next_word = dots(wrapped[at]).words().list()[0].char_count()
    expect wrapped[at - 1].size + 1 + next_word > width
  }
}
