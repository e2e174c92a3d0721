import ./cells { text_of }

// "H" for a heading, "P" for prose, and the depth for part of an exercise.
fn shape(text: Str) -> Text {
  codes = read_outline(text).map(paragraph => match paragraph.kind {
    :heading => "H"
    :prose => "P"
    :exercise(depth) => "{depth}"
  })

  codes.join("")
}

test "headings, prose and exercises are told apart, and empty lines are dropped" {
  expect shape("# Crows\n\nA crow.\nA pot.\n \n1. Who?\n2. Why?\n") == "HPP00"
  expect shape("#Crows\n#1 crow\n#\n# 2 crows") == "HPH"
  expect shape("") == ""
}

test "an exercise takes in the lines below it, up to a gap or a heading" {
  expect shape("1. Fill in.\nA ___ sat.\n\nWell done.") == "01P"
  expect shape("1. Fill in.\n# Next\nWell done.") == "0HP"
}

test "labelled parts belong to their exercise even across a gap" {
  expect shape("1.\tPick.\n\n(a) x\n\nb.\ty\n\n2. Say.") == "0110"
}

test "parts nest" {
  expect shape("Exercise 1\n1. x\n(a) x\n(i) x\n(ii) x\n(b) x\n2. x\nExercise 2") == "01233210"
  expect shape("- x\n1. x\n- x") == "001"
}

test "a letter's place decides what it labels" {
  expect shape("1. x\n(h) x\n(i) x\n(j) x") == "0111"
  expect shape("A. Pick.\n1. x\nA. x\nB. x\n2. x\nB. Match.\n1. x") == "0122101"
}

test "small letters and Roman numerals nest in the order typed" {
  expect shape("Exercise 1\n1.\n(a)\n(i)\n(b)\n2.\n(i)\n(a)\n(ii)") == "012321232"
  expect shape("(i)\n(a)\n(b)\n(ii)") == "0110"
  expect shape("1.\n(i)\n- x\n(a)\n- x\n(b)\n(ii)") == "0122321"
}

test "a letter that's also a Roman numeral stays in its own list" {
  expect shape("1.\n(i)\n(h)\n(i)\n(j)\n(ii)") == "012221"
  expect shape("1.\n(iv)\n(a)\n(v)\n(a)") == "01212"
  expect shape("1.\n(h)\n(i)\n(i)\n(j)") == "01121"
  expect shape("1.\n(a)\n(i)\n(j)") == "0122"
  expect shape("1.\n(h)\n2.\n(i)\n(j)\n(k)") == "010111"
}

test "options that begin at A go inside their part" {
  expect shape("(a)\nA)\nB)\n(b)") == "0110"
  expect shape("1.\n(a)\n- a hint\nA.\n- x\nB.\n(b)") == "0122321"
  expect shape("1.\n(a) Two blanks\nA.\nB.\nA.\nB.\n(b)") == "0122221"
  expect shape("1.\nA.\n(i)\nA.\nB.\n(ii)\nB.") == "0123321"
}

test "a capital that continues no options isn't one" {
  expect shape("A. Pick.\n(i)\n(A)\n(B)\nB. Match.\n(i)") == "012201"
  expect shape("I. Pick.\n(a)\nA.\nB.\nII. Match.") == "01220"
}

test "a list that begins at (1) or 1) goes inside the labelled line before it" {
  expect shape("1.\nRead these.\n(1)\n\n(2)\n(4)\n2.") == "011110"
  expect shape("{each("1.", "1)", "Q1", "A.", "Exercise 1")}\n(a)\n(1)\n(2)\n(b)") == "01221"
  expect shape("Exercise 1\n1)\n(1)\nA.\nB.\n(2)\n2)") == "0123321"
  expect shape("1.\n(1)\n1)\n2)\n(2)\n2.") == "012210"
  expect shape("1.\n- x\n(1)\n(2)\n- x\n2.") == "012210"
  expect shape("(a)\n(1)\n(2)\n(b)") == "0110"
}

test "under a part of Q1 or Exercise 1, a list that begins at 1. is read as (1) would be" {
  exercise = each("Q1", "Exercise 1", "Activity B")
  for (parts, levels) in [
    ("(a)\n1.\n2.\n(b)\n3.\n(c)\n1.", "01221212"),
    ("(i)\nRead these.\n1.\nA.\nB.\n2.\n(ii)", "01223321"),
    ("(a) 1. x\n2.\n(b)", "0121"),
    ("(a)\n2.\n(a)", "0112"),
  ] {
    expect shape("{exercise}\n{parts}") == levels
  }

  expect shape("Q1\n(a)\n1.\nQ2\n1.\n(a)\n2.") == "0120121"
}

test "inner numbers may begin again, or count on in the next part" {
  expect shape("1.\n(1)\n(2)\n(a)\n(1)\n(a)") == "011212"
  expect shape("1.\n(a)\n(1)\n(2)\n(b)\n(3)\n(4)\n2.") == "01221220"
}

test "an inner list ends with its exercise" {
  expect shape("Exercise 1\n1.\n1)\n2.\n3)\n4.") == "012111"
  expect shape("1.\n(1)\n# Next\n(a)\n(2)") == "01H00"
  expect shape("1.\n(1)\n\nRead.\n(2)") == "01P0"
}

test "any other number begins an exercise" {
  expect shape(each("(1)\n(a)\n(1)", "1)\n(a)\n1)", "(1)\n(a)\n1.", "1.\n(1)\n2)")) == "010"
  expect shape(each("1.\n(2)\n(3)", "- x\n(1)\n(2)")) == "000"
}

test "a heading overrules a wrong guess" {
  expect shape("1.\n(a)\n# Next\n{each("A.", "(1)", "1)", "(i)", "(b)", "- x")}") == "01H0"
  expect shape("B. Pick.\n(a)\nA.\nB.\nC. Match.") == "01222"
  expect shape("B. Pick.\n(a)\nA.\nB.\n# Next\nC. Match.") == "0122H0"
}

test "a capital goes inside Exercise H, and inside a question that has a bullet" {
  expect shape("Exercise G\nI.\nExercise H\nI.") == "0101"
  expect shape("1. Pick.\n- a hint\nA. x\nB. x") == "0111"
}

test "a letter carries on a list that's written another way, if there's no other" {
  expect shape("A. Pick.\n1.\n(A)\n(B)\nC.\nB. Match.") == "012220"
}

test "a sentence that begins with initials isn't an option" {
  expect shape("M. K. Gandhi\n1. Read.\n\nA. P. J. Kalam\n(a) Who?") == "P0P0"
  expect shape("A. Read.\n1. x\nA. P. J. Kalam\n(a) Who?\nB. Match.") == "01220"
  expect shape("A. Read.\nB. R. Ambedkar\nB. Match.") == "010"
  expect shape("1. x\n\nA. P. J. Kalam\n# B. Match") == "0PH"
}

test "options on shared lines may go across or down, and may name each other" {
  expect shape("1.\n(A) x (C) x\n(B) x (D) x\n2.") == "0110"
  expect shape("1.\n(A) Both (B) and (C)\n(B) x\n(C) x\n2.") == "01110"
  expect shape("1.\n(i)\n(ii)\n(A) (i) only\n(B) (ii) only\n2.") == "011220"
  expect shape("B. Pick.\n1.\nA. x B. x C. x D. x\nC. Match.") == "0120"
}

// These pin what README.md warns of, and not what a teacher would want.
test "the guesses that README.md warns of" {
  expect shape("1. Pick.\nI. x\nII. x\n(a) both") == "0001"
  expect shape("a. Who?\n(a) x\n(b) x") == "000"
  expect shape("1. Who? (A) x (B) x\n(C) x") == "00"
  expect shape("{each("I.Fill in", "Who?")}\n(a) x") == "P0"
  expect shape("1. Do.\nA. x\n1. box\n2. child\nB. x") == "01000"
  expect shape("Q1\n1. Do.\n(a) x\n1. box\n2. child") == "01211"
  expect shape("{each("A. Do.", "I. Do.")}\n(a) x\n1. box\n2. child") == "0111"
}

test "of # and >, only the first to come counts" {
  words = read_outline("# > a\n#>\n> # b\n>#\n> # > c\n# > # d")
    .map(paragraph => text_of(paragraph.chars[paragraph.start..]))
  expect words == ["> a", ">", "# b", "#", "# > c", "> # d"]
  expect shape("# > a\n1. x\n> # b\n(a) x") == "H011"
}

test "a line of marks alone is an empty line" {
  expect shape("1. x\n{each(">", " > >> ")}\nWell done.") == "0P"
  expect shape("Who?\n>\n>> x\n> x") == "011"
}

test "a marked line with nothing to go inside is prose, and can take others in" {
  expect shape(">> 1. x\n> (a) x") == "PP"
  expect shape("# Crows\n> x\n>> x\n> x\nx") == "H01PP"
}

test "other lines are read as if the marked ones weren't there" {
  expect shape("Who?\n> x\nWell done.\n> x\n(a) x") == "01010"
  expect shape("1. x\n\n> x\nWell done.") == "01P"
  expect shape("1. x\n\nA. M. K. Gandhi\n> x\nB. Nehru") == "0121"
  expect shape("1. x\n\nA. M. K. Gandhi\n> B. Nehru") == "001"
}

test "the mends that README.md gives" {
  expect shape("1. Which?\n> I. x\n> II. x\n(a) only I") == "0111"
  expect shape("{each("Name the bird.", "I.Fill in")}\n> (a) x\n> (b) x") == "011"
  expect shape("1. Fill in.\n\n> crow fox hen\n> The ___ flew.") == "011"
  expect shape("1. Who? (A) x (B) x\n> (C) x (D) x") == "01"
  expect shape("a. Who?\n> (a) x\n> (b) x\nb. Why?") == "0110"
  expect shape("1. Do.\nA. x\n> 1. box\n> 2. child\nB. x\n> 1. hot\n2. Write.") == "0122120"
  expect shape("(h) Who?\n> (i) x\n> (ii) x") == "011"
  expect shape("B. Pick.\n1. Who?\n> (A) x\n> (B) x\n> C. x") == "01222"
  expect shape("B. Pick.\n1. Who?\n> A. x\n> B. x\nC. Match.") == "01220"
}

test "what README.md says that a mark can't mend" {
  expect shape("1. x\n> (a) x\nA. Match.") == "011"
  expect shape("I. x\n> (a) x\nA. Match.") == "011"
  expect shape("Read.\n> 10. That was her age.") == "01"
}

test "three hyphens alone have no words, but any other line with hyphens has" {
  expect shape(each("---", "  ---  ", "\t---\u{a0}\r")) == ""
  expect shape(each("--", "----", "a --- b", "--- b", "a ---", "--- ---", "> ---", "–––")) == "P"
  expect shape("# ---\n- - -") == "H0"
}

test "number 1 just after a break begins an exercise, as it would under a heading" {
  above = each("Exercise 1\n1.\n(a)", "Q1\n(a)\n1.", "A. Read.\n1.\n(1)")
  below = each("1.\n(a)\n2.", "(1)\n(a)\n(2)", "1) (a)\n(b)\n2)", "Q1\n(1)\nQ2", "01.\n> x\n02.")
  expect shape("{above}\n---\n\n{below}") == "012010"
  expect shape("{above}\n# Answers\n{below}") == "012H010"
}

test "otherwise a break leaves the levels that an empty line would" {
  expect shape("1. Say.\n---\nHello") == "0P"
  expect shape("1. Say.\n(a) x\n---\n(b) x\n---\n> x") == "0112"
  expect shape("1. Who?\nA. M. K. Gandhi\n---\nB. Nehru\nC. Bose") == "0111"
}
