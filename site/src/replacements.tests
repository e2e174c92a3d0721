// Makes replacements in texts that are thick with digits and stops, and reads their numbers from
// the dots before and after.
import ./braille { translate }
import ./flags { find_flags }

const recurring = '\u{307}'

// What the teacher sees in print. A dot above matters only on a digit, where it makes that recur.
fn as_printed(text: Str) -> List<Char> {
  var seen = List<Char>()
  for char in text.replace("\u{200b}", "").replace("\u{b}", " ").replace("`", "'").chars {
    if char != recurring or seen.last()?.is_digit() == true { seen.push(char) }
  }

  seen
}

// Each number's cells, without the stops after it. A full cell counts for what it stands for.
fn numbers_in(text: Str) -> List<Text> {
  chars = as_printed(text)
  var numbers = List<Text>(), in_number = false, stops = ""
  for cell in translate(chars) {
    if cell.pattern == '⠼' {
      numbers.push("")
      (in_number, stops) = (true, "")
    } else if in_number and cell.pattern is '⠲' | '⠂' {
      stops.push_char(cell.pattern)
    } else if in_number and "⠁⠃⠉⠙⠑⠋⠛⠓⠊⠚".contains("{cell.pattern}") {
      numbers[numbers.size - 1].add("{stops}{cell.pattern}")
      stops = ""
    } else {
      in_number = false
      if chars[cell.column] == '½' { numbers.extend(["⠁", "⠃"]) }
      if chars[cell.column] == '¾' { numbers.extend(["⠉", "⠙"]) }
      if chars[cell.column] == recurring { numbers.push("recurring") }
    }
  }

  numbers
}

// Presses the buttons in every order.
fn expect_same_numbers(text: Str) {
  for flag in find_flags(text) {
    mended = flag.mend(text)
    expect (text, mended, numbers_in(mended)) == (text, mended, numbers_in(text))
    if mended != text { expect_same_numbers(mended) }
  }
}

const pieces: List<Text> = [
  "5", ".", ",", "…", " ", "a", "'", "-", "₹", "½", "।", "\u{200b}", "{recurring}", "¾", "₨", "`",
  "\u{b}", "é", "●",
]

test "the numbers are read as a pupil would" {
  expect numbers_in("₹.50, 1½ or .5 of 1,000.") == ["⠑⠚", "⠁", "⠁", "⠃", "⠲⠑", "⠁⠂⠚⠚⠚"]
}

test "no replacement changes a number, whatever three things come before a digit" {
  set_time_limit(120s)
  first = pieces[each(0..pieces.size)]
  for second in pieces {
    for third in pieces { expect_same_numbers("{first}{second}{third}5") }
  }
}

test "no replacement changes a number in a longer line" (picks: List<u8>) {
  expect_same_numbers(picks.first_items(9).map(pick => pieces[Int(pick) % pieces.size]).join(""))
}
