fn mended(text: Str) -> Text { find_flags(text)[0].mend(text) }

test "each unsupported run is listed once, with all its places" {
  expect find_flags("₹5 and जल\n\n# ₹") == [
    Flag {
      text: "₹",
      places: [Extract { line: 0, from: 0, to: 1 }, Extract { line: 2, from: 2, to: 3 }],
    },
    Flag { text: "जल", places: [Extract { line: 0, from: 7, to: 9 }] },
  ]
  expect find_flags("“Plain” text – 5 × 3…\r\n").is_empty()
}

test "a replacement keeps the meaning" {
  expect mended("₹5 and ₹6") == "Rs 5 and Rs 6"
  expect mended(each("café", "cafe\u{301}", "ca\u{200b}fe")) == "cafe"
  expect mended("1½") == "1 1/2"
  expect mended("one\u{b}two") == "one two"
}

test "nothing is offered that would change the meaning" {
  expect find_flags(each("≠", "x²", "जल", "🙂", "é🙂"))[0].replacement() is none
}

test "an invisible character is named by its code" {
  expect find_flags("a\u{200b}b")[0].name() == "hidden U+200B"
}

test "a replacement is never flagged itself" (text: Text) {
  for flag in find_flags(text) { expect find_flags(flag.replacement() else "").is_empty() }
}
