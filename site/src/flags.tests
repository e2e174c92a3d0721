import ./braille { translate }
import ./helpers { dots }

fn mended(text: Str) -> Text { find_flags(text)[0].mend(text) }

test "each unsupported run is listed once, with all its places" {
  expect find_flags("₹5 and जल\n\n# ₹") == [
    Flag {
      text: "₹",
      places: [Extract { line: 0, from: 0, to: 1 }, Extract { line: 2, from: 2, to: 3 }],
    },
    Flag { text: "जल", places: [Extract { line: 0, from: 7, to: 9 }] },
  ]
  expect find_flags("“Plain” text – 5 × 3…\r\n").is_empty()
}

test "a replacement keeps the meaning" {
  expect mended("₹5 and ₹6") == "Rs 5 and Rs 6"
  expect mended(each("café", "cafe\u{301}", "ca\u{200b}fe")) == "cafe"
  expect mended("1½") == "1 1/2"
  expect mended("one\u{b}two") == "one two"
}

test "a stop after a rupee sign doesn't become a decimal point" {
  expect mended("A pen costs ₹.50") == "A pen costs Rs.50"
  expect dots(translate(mended("₹.50 or ₹50 or ₹0.50").chars.list())).starts_with("⠠⠗⠎⠲⠼⠑⠚ ")
}

test "a fraction doesn't join the number after it" {
  expect mended("½5") == "1/2 5"
  expect mended("Add 1½ and ½5") == "Add 1 1/2 and 1/2 5"
}

test "the spaces around a replacement depend on the numbers beside it" {
  for (typed, right) in [
    ("₹ .5 or ₹.....", "Rs  .5 or Rs ....."),
    ("½,1 or ½.5 or ½.", "1/2, 1 or 1/2. 5 or 1/2."),
    ("-½ and −½ and 1-½ and a½", "-1/2 and −1/2 and 1- 1/2 and a 1/2"),
    ("I have 4।5 fell ।6 came।7 left।", "I have 4. 5 fell . 6 came.7 left."),
    ("1\u{200b}2", "12"),
  ] {
    expect mended(typed) == right
  }
}

test "nothing is offered that would change the meaning" {
  expect find_flags(each("≠", "x²", "जल", "🙂", "é🙂", "0.3\u{307}", "0.3\u{305}"))[0].replacement()
    is none
}

test "an invisible character is named by its code" {
  expect find_flags("a\u{200b}b")[0].name() == "hidden U+200B"
}

test "a replacement is never flagged itself" (text: Text) {
  for flag in find_flags(text) { expect find_flags(flag.replacement() else "").is_empty() }
}

// The proofs take this list as given. A character that slipped onto it would never be flagged.
test "just the listed characters are supported, and only spaces count as spaces" {
  var marks = "", spaces = ""
  for char in '\u{0}'..='\u{10ffff}' {
    if signs.is_space(char) {
      spaces.push_char(char)
    } else if is_supported(char) {
      marks.push_char(char)
    }
  }

  expect marks
    == `!"#$%&'()*+,-./0123456789:;<=>?@ABCDEFGHIJKLMNOPQRSTUVWXYZ[\]_`
      + `abcdefghijklmnopqrstuvwxyz{}£°×÷‐‑–—‘’“”•…€−`
  expect spaces
    == "\t\r \u{a0}\u{2000}\u{2001}\u{2002}\u{2003}\u{2004}\u{2005}"
      + "\u{2006}\u{2007}\u{2008}\u{2009}\u{200a}\u{202f}"
}

test "a replacement leaves alone a flagged word that has the same character" {
  expect mended("Water। जल।") == "Water. जल।"
  expect mended("a\u{200d}b क्\u{200d}ष") == "ab क्\u{200d}ष"
}

const odd_characters: List<Text> = ["₹", "é", "½", "।", "\u{200d}", "\u{301}", "ज", "🙂"]
const plain_words: List<Text> = [" ", "\n", "a", "5\r\n# "]

// The text is made of runs of odd characters, and each has plain words after it.
test "a replacement changes its flag's places, and nothing else" (picks: List<(List<u8>, u8)>) {
  runs = picks.map(
    ((odd, plain)) => (
      odd.first_items(3).map(pick => odd_characters[Int(pick) % odd_characters.size]).join(""),
      plain_words[Int(plain) % plain_words.size],
    )
  )
  text = runs.map(((odd, plain)) => odd + plain).join("")
  for flag in find_flags(text) {
    replacement = flag.replacement() else flag.text
    pasted = runs
      .map(((odd, plain)) => (if odd == flag.text { replacement } else { odd }) + plain)
      .join("")

    // The spaces around these two depend on the numbers beside them.
    if flag.text.chars.any(char => char is '½' | '।') {
      expect flag.mend(text).replace(" ", "") == pasted.replace(" ", "")
    } else {
      expect flag.mend(text) == pasted
    }
  }
}

test "every space and control character that's flagged can be seen in the list, and removed" {
  for char in '\u{0}'..='\u{ffff}' {
    is_unseen =
      unicode.category(char) is :space_separator | :line_separator | :paragraph_separator | :control
    if is_unseen and find_flags("{char}").first() is some(flag) {
      expect flag.name() == "hidden U+{Int(char).hex(4).upper_ascii()}"
      expect flag.replacement() == " "
    }
  }
}
