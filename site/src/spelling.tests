import ./helpers { dots }

fn spelled_out(print: Str) -> Text { dots(spell(print.chars.list())) }

test "every letter and digit has its cell" {
  expect spelled_out("the quick brown fox") == "⠞⠓⠑ ⠟⠥⠊⠉⠅ ⠃⠗⠕⠺⠝ ⠋⠕⠭"
  expect spelled_out("jumps over a lazy dog") == "⠚⠥⠍⠏⠎ ⠕⠧⠑⠗ ⠁ ⠇⠁⠵⠽ ⠙⠕⠛"
  expect spelled_out("1234567890") == spelled_out("abcdefghij")
}

test "extra spaces cost no cells" {
  expect spelled_out("  a \t\u{a0} b  ") == "⠁ ⠃"
  expect spelled_out("   ") == ""
}

test "a blank between words takes two cells, however it's typed" {
  expect spelled_out("a {each("_", "________", ".....", "……")} b") == "⠁ ⠨⠤ ⠃"
  expect spelled_out("a ___.") == "⠁ ⠨⠤⠲"
  expect spelled_out(each("a....", "a….")) == "⠁⠲⠲⠲⠲"
}

test "straight quotes open and close as curly ones do" {
  expect spelled_out(each(`"a," b "c"`, "“a,” b “c”")) == "⠦⠁⠂⠴ ⠃ ⠦⠉⠴"
  expect spelled_out(each("'a' b", "‘a’ b")) == "⠠⠦⠁⠠⠴ ⠃"
  expect spelled_out(`"'a'"`) == "⠦⠠⠦⠁⠠⠴⠴"
  expect spelled_out(`a,"b"`) == "⠁⠂⠦⠃⠴"
}

test "apostrophes and inch signs aren't quotes" {
  expect spelled_out(each("'i'd'", "‘i’d’")) == "⠠⠦⠊⠄⠙⠠⠴"
  expect spelled_out("bees' hive") == "⠃⠑⠑⠎⠄ ⠓⠊⠧⠑"
  expect spelled_out("'tis") == "⠄⠞⠊⠎"
  expect spelled_out(`6"`) == "⠋⠠⠶"
}

test "a question mark by itself can't be taken for an opening quote" {
  expect spelled_out("a? ? (?)") == "⠁⠦ ⠰⠦ ⠐⠣⠰⠦⠐⠜"
}

test "a character gets a placeholder exactly when it's unsupported" (line: List<Char>) {
  held = spell(line).filter(cell => cell.pattern == '⠿').map(cell => line[cell.column])
  expect held == line.filter(char => not signs.is_supported(char))
}

test "a quotation isn't closed by a plural's apostrophe" {
  expect spelled_out(each("'the bees' hive?' i", "‘the bees’ hive?’ i")) == "⠠⠦⠞⠓⠑ ⠃⠑⠑⠎⠄ ⠓⠊⠧⠑⠦⠠⠴ ⠊"
}

test "a quotation that began on an earlier line is closed" {
  expect spelled_out("and sit.’") == "⠁⠝⠙ ⠎⠊⠞⠲⠠⠴"
}

table Word | print: Str | dots: Str {
  plain    | "bee"      | "⠃⠑⠑"
  singular | "bee’s"    | "⠃⠑⠑⠄⠎"
  plural   | "bees’"    | "⠃⠑⠑⠎⠄"
  clipped  | "goin’,"   | "⠛⠕⠊⠝⠄⠂"
}

table Stop  | print: Str | dots: Str {
  full_stop | "."        | "⠲"
  comma     | ","        | "⠂"
  question  | "?"        | "⠦"
  cry       | "!"        | "⠖"
}

// Nothing in print shows where ‘the bees’ hive’ ends, so a quotation with no stop is one word.
type Phrase = word(Word) | quoted_word | speech(List<Word>, Stop) | speech_in_speech(Word, Stop)

fn Phrase.in_print_and_dots(self) -> (Text, Text) {
  match self {
    :word(word) => (word.print, word.dots)
    :quoted_word => ("‘bee’", "⠠⠦⠃⠑⠑⠠⠴")
    :speech(words, stop) => (
      "‘{words.map(word => "{word.print} ").join("")}i{stop.print}’",
      "⠠⠦{words.map(word => "{word.dots} ").join("")}⠊{stop.dots}⠠⠴",
    )
    :speech_in_speech(word, stop) =>
      ("“‘{word.print} i{stop.print}’”", "⠦⠠⠦{word.dots} ⠊{stop.dots}⠠⠴⠴")
  }
}

test "each quotation and apostrophe gets its own sign" (phrases: List<Phrase>, is_curly: Bool) {
  made = phrases.map(phrase => phrase.in_print_and_dots())
  curly = made.map(both => both.0).join(" ")
  straight = curly.replace("‘", "'").replace("’", "'").replace("“", `"`).replace("”", `"`)
  expect spelled_out(if is_curly { curly } else { straight }) == made.map(both => both.1).join(" ")
}

test "what comes before a line's words has no say in how they're spelled" {
  skipped = each("#", "# ", ">", "> >").chars.list()
  for first in ' '..='~' {
    for rest in ["", "a", "5", " a", "a'", `a"`, "_a", "_"] {
      words = "{first}{rest}"
      expect dots(spell(skipped + words.chars.list(), start: skipped.size)) == spelled_out(words)
    }
  }
}

test "a pupil can count a word's missing letters" {
  expect spelled_out("b__k") == "⠃⠨⠤⠨⠤⠅"
  expect spelled_out("__ple") == "⠨⠤⠨⠤⠏⠇⠑"
  expect spelled_out("s____l") == "⠎⠨⠤⠨⠤⠨⠤⠨⠤⠇"
}

test "a row of underscores is one blank, or one for each if it's short and touches a letter" {
  neighbours = ["", "b", "K", "4", " ", " b", "b ", "-", ")", ".....", "₹"]
  for before in neighbours {
    for after in neighbours {
      touches_letter = before is "b" | "K" | " b" or after is "b" | "K" | "b "
      for size in 1..=10 {
        blanks = if touches_letter and size <= 4 { size } else { 1 }
        with_one = spelled_out("{before}*{after}")
        expect spelled_out("{before}{"_".repeat(size)}{after}")
          == with_one.replace("⠐⠔", "⠨⠤".repeat(blanks))
      }
    }
  }
}
