fn style(line: Str) -> Style? { label_of(line)?.style }

test "the usual labels are recognised" {
  expect style(each("1. Go", "12) Go", "(3) Go", "4.Go", "5.")) == :number
  expect style(each("a. go", "b) go", "(c)go")) == :small
  expect style(each("(i) go", "iv. go")) == :small_roman
  expect style(each("A. Go", "(B) Go")) == :capital
  expect style(each("I. Go", "II. Go")) == :capital_roman
  expect style(each("Q1 Go", "Q.2. Go", "Question 3: Go")) == :question
  expect style(each("Exercise 1", "EXERCISE B: Go", "Ex. 2")) == :exercise
  expect style(each("- go", "• go")) == :bullet
}

test "a sentence that only starts like a label has none" {
  expect style(each("2.5 litres", "1947. A year", "3 crows", "e.g. go", "A crow", "I go")) is none
  expect style(each("M. K. Gandhi", "Exercise a lot", "Question it", "Dr. Rao", "-5")) is none
}

test "any line can be tried" (line: Text) { _ = label_of(line) }
