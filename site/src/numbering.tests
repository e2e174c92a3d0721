// Worksheets that are numbered in the ways that schools do, and the indents and sheets that they
// get. worksheets.tests makes up many more.
import ./helpers { indents }

test "questions (i) and (ii) keep their options (a) and (b)" {
  typed = "1. Choose. / (i) Who was thirsty? / (a) a crow / (b) a fox"
    + " / (ii) What did she see? / (a) a pot / (b) a well"
  expect indents(typed, height: 5) == "0 2 4 4 | 2 4 4"
}

test "each exercise has its own order of letters and Roman numerals" {
  expect indents("1. x / (a) x / (i) x / (ii) x / (b) x / 2. x / (i) x / (a) x / (b) x / (ii) x")
    == "0 2 4 4 2 0 2 4 4 2"
}

test "questions (i) and (ii) keep their options (A) and (B)" {
  typed = "1. Choose. / (i) Who was thirsty? / (A) a crow / (B) a fox"
    + " / (ii) What did she see? / (A) a pot / (B) a well / 2. Write."
  expect indents(typed, height: 5) == "0 2 4 4 | 2 4 4 0"
}

test "a question (a) keeps its options A. and B." {
  expect indents("1. Choose. / (a) Who was thirsty? / A. a crow / B. a fox / (b) Why? / 2. Write.")
    == "0 2 4 4 2 0"
}

test "an exercise keeps its parts (1) and (2)" {
  typed = "Name / Class / Date / 1. Give the plural. / (1) box / (2) child / 2. Write."
  expect indents(typed, height: 5) == "2 2 2 | 0 2 2 0"
}

test "a number that continues no inner list is an exercise" {
  expect indents("1. Give the plural. / 1) box / 2. Write. / 3) Read. / 4. Say.") == "0 2 0 0 0"
}

test "an (i) after (h) is a letter, and capitals can label both exercises and options" {
  expect indents("1. x / (g) x / (h) x / (i) x / (j) x") == "0 2 2 2 2"
  expect indents("A. Pick. / 1. x / A. x / B. x / 2. x / B. Match. / 1. x") == "0 2 4 4 2 0 2"
}

test "a question keeps options that are typed two to a line" {
  typed = "Name / Class / Date / 1. Who? / (A) a crow (B) a fox / (C) a cat (D) a hen / 2. Why?"
  expect indents(typed, height: 5) == "2 2 2 | 0 2 2 0"
  expect indents("1. x / (e) x (f) x / (g) x (h) x / (i) x (j) x / (k) x") == "0 2 2 2 2"
}

test "a question keeps options that are names with initials" {
  first = each("A. Nehru / B. M. K. Gandhi", "A. M. K. Gandhi / B. Nehru")
  expect indents("Name / Class / 1. Who? / {first} / C. Bose / 2. Why?", height: 5)
    == "2 2 | 0 2 2 2 0"
}

test "a first part that's typed on its exercise's line still begins the list" {
  expect indents("1. (a) Who? / (i) x / (ii) x / (b) Why? / (i) x / (ii) x / 2. x", height: 5)
    == "0 4 4 | 2 4 4 0"
  expect indents("Name / Class / Date / Q1. (A) Pick. / x / (B) Match. / Q2. x", height: 5)
    == "2 2 2 | 0 4 2 0"
}

test "a section after options that are written another way keeps its questions" {
  typed = "B. Pick. / 1. x / (A) yes / (B) no / C. Match. / 1. x / 2. x"
  expect indents(typed, height: 5) == "0 2 4 4 | 0 2 2"
}

test "a question keeps its options after a bullet" {
  typed = "Name / Class / 1. Pick. / - a hint / A. yes / B. no / 2. x"
  expect indents(typed, height: 5) == "2 2 | 0 2 2 2 0"
}

test "Exercise H keeps its sections I. and II." {
  typed = "Name / Class / Date / Roll / Exercise H / I. Pick. / II. Match."
  expect indents(typed, height: 5) == "2 2 2 2 | 0 2 2"
}

test "Ques 1. and the like keep their parts" {
  word = each("Ques ", "Que.", "Q-", "Activity ", "Exercise-")
  typed = "Name / Class / Date / {word}1. Give the plural. / (a) box / (b) child / {word}2. Write."
  expect indents(typed, height: 5) == "2 2 2 | 0 2 2 0"
}

test "Q1 keeps parts whose items are numbered 1. and 2." {
  (first, second) = each(("A.", "B."), ("(a)", "(b)"))
  typed = "Name / Class / Q1. Do as directed. / {first} Give the plural. / 1. box / 2. child"
    + " / {second} Give the opposite. / 1. hot / 2. low / Q2. Write."
  expect indents(typed, height: 8) == "2 2 | 0 2 4 4 2 4 4 0"
}

test "questions 1. and 2. straight under Q1 keep their options" {
  expect indents("Q1. Pick. / 1. Who? / A. crow / B. hen / 2. Why? / Q2. Write.") == "0 2 4 4 2 0"
}
