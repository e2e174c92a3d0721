test "each unsupported run is listed once, with all its places" {
  expect find_flags("₹5 and जल\n\n# ₹") == [
    Flag {
      text: "₹",
      places: [Extract { line: 0, from: 0, to: 1 }, Extract { line: 2, from: 2, to: 3 }],
    },
    Flag { text: "जल", places: [Extract { line: 0, from: 7, to: 9 }] },
  ]
  expect find_flags("“Plain” text – 5 × 3…\r\n").is_empty()
}

test "an invisible character is named by its code" {
  expect find_flags("a\u{200b}b")[0].name() == "hidden U+200B"
}

// The proofs take this list as given. A character that slipped onto it would never be flagged.
test "just the listed characters are supported, and only spaces count as spaces" {
  var printed = "", spaces = ""
  for char in '\u{0}'..='\u{10ffff}' {
    if signs.is_space(char) {
      spaces.push_char(char)
    } else if is_supported(char) {
      printed.push_char(char)
    }
  }

  expect printed
    == `!"#$%&'()*+,-./0123456789:;<=>?@ABCDEFGHIJKLMNOPQRSTUVWXYZ[\]_`
      + `abcdefghijklmnopqrstuvwxyz{}£°×÷‐‑–—‘’“”•…€−`
  expect spaces
    == "\t\r \u{a0}\u{2000}\u{2001}\u{2002}\u{2003}\u{2004}\u{2005}"
      + "\u{2006}\u{2007}\u{2008}\u{2009}\u{200a}\u{202f}"
}
