fn style(line: Str) -> Style? { labels_of(line).first()?.style }

test "the usual labels are recognised" {
  expect style(each("1. Go", "12) Go", "(3) Go", "4.Go", "5.")) == :number
  expect style(each("a. go", "b) go", "(c)go")) == :small
  expect style(each("(i) go", "iv. go")) == :small_roman
  expect style(each("A. Go", "(B) Go")) == :capital
  expect style(each("I. Go", "II. Go")) == :capital_roman
  expect style(each("Q1 Go", "Q.2. Go", "Question 3: Go")) == :question
  expect style(each("Exercise 1", "EXERCISE B: Go", "Ex. 2")) == :exercise
  expect style(each("- go", "• go")) == :bullet
}

test "a sentence that only starts like a label has none" {
  expect style(each("2.5 litres", "1947. A year", "3 crows", "e.g. go", "A crow", "I go")) is none
  expect style(each("Exercise a lot", "Question it", "Dr. Rao", "-5")) is none
}

test "a capital before an initial is left for the outline to settle" {
  expect labels_of("M. K. Gandhi").map(label => label.style) == [:initial]
}

fn names(line: Str) -> Text {
  labels_of(line).map(label => "{label.name}-{label.last_name}").join(" ")
}

test "a line may begin inner lists, and take lists of letters on" {
  expect names(each("1. (a) (i) Go", "1.(a)(i)Go", "Q.1: a) i. Go")) == "1-1 a-a i-i"
  expect names("1. (a) hot (b) low (c)up") == "1-1 a-c"
  expect names("(A) (i) only (B) (ii) only") == "A-B i-i"
  expect names(each("A. Nehru B. C. V. Raman", "A. Vitamin C. B. Iron")) == "A-B"
  expect names(each("(a) hot (c) low", "(a) hot b. low")) == "a-a"
  expect names(each("1. Pick (a) or (b).", "1. (b)", "1. A. R. Rahman", "Q1.1. Go")) == "1-1"
}

test "any line can be tried" (line: Text) { _ = labels_of(line) }

test "a label's word may be spelled in any way, with or without a hyphen after it" {
  word = each("Q", "Que", "Ques", "Question", "Ex", "Exercise", "Activity")
  (meant, rests) = if word.starts_with("Q") {
    (Style.question, [("1", "1-1"), ("12. Go", "12-12"), ("3: (a) Go", "3-3 a-a")])
  } else {
    (Style.exercise, [("1", "1-1"), ("B: Go", "B-B"), ("II. (a) Go", "II-II a-a")])
  }

  for spelled in ["{word}", word.lower_ascii(), word.upper_ascii()] {
    for gap in [" ", ".", ". ", "-", "- ", " - ", ".-", "‐", "‑"] {
      for (rest, named) in rests {
        line = "{spelled}{gap}{rest}"
        expect (line, style(line), names(line)) == (line, some(meant), "{named}")
      }
    }
  }
}

test "a word that only starts like a label's isn't one" {
  expect style(each("Queen 1", "Quest 1", "Activities 1", "Ex-army men", "Q--1", "Ex-")) is none
}
