import ./braille { translate }
import ./flags { find_flags }
import ./helpers { dots }

fn mended(text: Str) -> Text { mend(text, find_flags(text)[0]) }

test "a replacement keeps the meaning" {
  expect mended("₹5 and ₹6") == "Rs 5 and Rs 6"
  expect mended(each("café", "cafe\u{301}", "ca\u{200b}fe")) == "cafe"
  expect mended("1½") == "1 1/2"
  expect mended("one\u{b}two") == "one two"
}

test "a stop after a rupee sign doesn't become a decimal point" {
  expect mended("A pen costs ₹.50") == "A pen costs Rs.50"
  expect dots(translate(mended("₹.50 or ₹50 or ₹0.50").chars.list())).starts_with("⠠⠗⠎⠲⠼⠑⠚ ")
}

test "a fraction doesn't join the number after it" {
  expect mended("½5") == "1/2 5"
  expect mended("Add 1½ and ½5") == "Add 1 1/2 and 1/2 5"
}

test "the spaces around a replacement depend on the numbers beside it" {
  for (typed, right) in [
    ("₹ .5 or ₹.....", "Rs  .5 or Rs ....."),
    ("½,1 or ½.5 or ½.", "1/2, 1 or 1/2. 5 or 1/2."),
    ("-½ and −½ and 1-½ and a½", "-1/2 and −1/2 and 1- 1/2 and a 1/2"),
    ("I have 4।5 fell ।6 came।7 left।", "I have 4. 5 fell . 6 came.7 left."),
    ("1\u{200b}2", "12"),
  ] {
    expect mended(typed) == right
  }
}

test "nothing is offered that would change the meaning" {
  typed = each("≠", "x²", "जल", "🙂", "é🙂", "0.3\u{307}", "0.3\u{305}")
  expect replacement_for(find_flags(typed)[0]) is none
}

test "a replacement is never flagged itself" (text: Text) {
  for flag in find_flags(text) { expect find_flags(replacement_for(flag) else "").is_empty() }
}

test "a replacement leaves alone a flagged word that has the same character" {
  expect mended("Water। जल।") == "Water. जल।"
  expect mended("a\u{200d}b क्\u{200d}ष") == "ab क्\u{200d}ष"
}

const odd_characters: List<Text> = ["₹", "é", "½", "।", "\u{200d}", "\u{301}", "ज", "🙂"]
const plain_words: List<Text> = [" ", "\n", "a", "5\r\n# "]

// The text is made of runs of odd characters, and each has plain words after it.
test "a replacement changes its flag's places, and nothing else" (picks: List<(List<u8>, u8)>) {
  runs = picks.map(
    ((odd, plain)) => (
      odd.first_items(3).map(pick => odd_characters[Int(pick) % odd_characters.size]).join(""),
      plain_words[Int(plain) % plain_words.size],
    )
  )
  text = runs.map(((odd, plain)) => odd + plain).join("")
  for flag in find_flags(text) {
    replacement = replacement_for(flag) else flag.text
    pasted = runs
      .map(((odd, plain)) => (if odd == flag.text { replacement } else { odd }) + plain)
      .join("")

    // The spaces around these two depend on the numbers beside them.
    if flag.text.chars.any(char => char is '½' | '।') {
      expect mend(text, flag).replace(" ", "") == pasted.replace(" ", "")
    } else {
      expect mend(text, flag) == pasted
    }
  }
}

test "every space and control character that's flagged can be seen in the list, and removed" {
  for char in '\u{0}'..='\u{ffff}' {
    is_unseen =
      unicode.category(char) is :space_separator | :line_separator | :paragraph_separator | :control
    if is_unseen and find_flags("{char}").first() is some(flag) {
      expect flag.name() == "hidden U+{Int(char).hex(4).upper_ascii()}"
      expect replacement_for(flag) == " "
    }
  }
}

// The rest make replacements in texts that are thick with digits and stops, and read their numbers
// from the dots before and after.
const recurring = '\u{307}'

// What the teacher sees in print. A dot above matters only on a digit, where it makes that recur.
fn as_printed(text: Str) -> List<Char> {
  var seen = List<Char>()
  for char in text.replace("\u{200b}", "").replace("\u{b}", " ").replace("`", "'").chars {
    if char != recurring or seen.last()?.is_digit() == true { seen.push(char) }
  }

  seen
}

// Each number's cells, without the stops after it. A full cell counts for what it stands for.
fn numbers_in(text: Str) -> List<Text> {
  chars = as_printed(text)
  var numbers = List<Text>(), in_number = false, stops = ""
  for cell in translate(chars) {
    if cell.pattern == '⠼' {
      numbers.push("")
      (in_number, stops) = (true, "")
    } else if in_number and cell.pattern is '⠲' | '⠂' {
      stops.push_char(cell.pattern)
    } else if in_number and "⠁⠃⠉⠙⠑⠋⠛⠓⠊⠚".contains("{cell.pattern}") {
      numbers[numbers.size - 1].add("{stops}{cell.pattern}")
      stops = ""
    } else {
      in_number = false
      if chars[cell.column] == '½' { numbers.extend(["⠁", "⠃"]) }
      if chars[cell.column] == '¾' { numbers.extend(["⠉", "⠙"]) }
      if chars[cell.column] == recurring { numbers.push("recurring") }
    }
  }

  numbers
}

// Presses the buttons in every order.
fn expect_same_numbers(text: Str) {
  for flag in find_flags(text) {
    after = mend(text, flag)
    expect (text, after, numbers_in(after)) == (text, after, numbers_in(text))
    if after != text { expect_same_numbers(after) }
  }
}

const pieces: List<Text> = [
  "5", ".", ",", "…", " ", "a", "'", "-", "₹", "½", "।", "\u{200b}", "{recurring}", "¾", "₨", "`",
  "\u{b}", "é", "●",
]

test "the numbers are read as a pupil would" {
  expect numbers_in("₹.50, 1½ or .5 of 1,000.") == ["⠑⠚", "⠁", "⠁", "⠃", "⠲⠑", "⠁⠂⠚⠚⠚"]
}

test "no replacement changes a number, whatever three things come before a digit" {
  set_time_limit(120s)
  first = pieces[each(0..pieces.size)]
  for second in pieces {
    for third in pieces { expect_same_numbers("{first}{second}{third}5") }
  }
}

test "no replacement changes a number in a longer line" (picks: List<u8>) {
  expect_same_numbers(picks.first_items(9).map(pick => pieces[Int(pick) % pieces.size]).join(""))
}
