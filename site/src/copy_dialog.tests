import test_tabs { css, role }
import ./helpers { exercise_of, five_lines_both_sides, hellos, long_heading }
import ./page_helpers { flip_switch, tab_with }

with test_tabs

test "the braille that's shown is what's copied" {
  tab = tab_with("Class 4b")
  tab.click("Get braille")
  expect tab.has_text(css("dialog pre"), "⠠⠉⠇⠁⠎⠎\u{2800}⠼⠙⠰⠃")
  expect tab.count(css("dialog .alert")) == 0
  tab.click("Copy")
  expect tab.copied() == "\u{2800}\u{2800}⠠⠉⠇⠁⠎⠎\u{2800}⠼⠙⠰⠃\n"
  expect tab.is_visible("Copied as Unicode braille")
  tab.click(role(:tab, "ASCII braille"))
  tab.click("Copy")
  expect tab.copied() == "  ,CLASS #D;B\r\n"
}

test "the embosser's file has every sheet, and is named after the handout" {
  tab = tab_with(hellos(25) + "end")
  tab.click("Get braille")
  tab.click(role(:tab, "ASCII braille"))
  expect tab.texts(css("dialog pre"))[1] == "END"
  tab.click("Download .brf")
  [file] = tab.downloads() else panic("one file is downloaded")
  expect file.name == "Hello.brf"
  expect file.body.utf8() == "  ,HELLO\r\n".repeat(25) + "\u{c}  END\r\n"
}

test "a file's name is the first eight words of the first line that has any" {
  tab = tab_with("---\n{long_heading}Hello")
  tab.click("Get braille")
  tab.click(role(:tab, "ASCII braille"))
  tab.click("Download .brf")
  expect tab.downloads().map(file => file.name) == ["Words that we have learned in this lesson.brf"]
}

test "unsupported characters can't be copied unnoticed" {
  tab = tab_with("₹5 or ₹6")
  tab.click("Get braille")
  expect tab.has_text(css("dialog .alert"), "no braille sign in 2 places")
}

test "an empty handout has nothing to copy" { expect tab_with(" ").is_disabled("Get braille") }

test "Unicode braille downloads as a text file" {
  tab = tab_with("1. a")
  tab.click("Get braille")
  tab.click("Download .txt")
  [file] = tab.downloads() else panic("one file is downloaded")
  expect file.name == "1. a.txt" and file.body.utf8() == "⠼⠁⠲\u{2800}⠁\n"
}

test "on both sides, the dialog has a reminder, and copies the sides that the page draws" {
  tab = tab_with(hellos(4) + exercise_of(7), on: five_lines_both_sides)
  drawn = ["#sheet-1", "#sheet-1-back", "#sheet-2", "#sheet-2-back"].map(
    side => tab.count(css("{side} .line"))
  )
  expect drawn == [4, 0, 5, 2]

  tab.click("Get braille")
  expect tab.is_visible("Set your embosser to emboss on both sides.")
  tab.click(role(:tab, each("Unicode braille", "ASCII braille")))
  tab.click("Copy")
  copied = (tab.copied() else panic("it's copied")).split('\u{c}').list()
  expect copied.map(side => side.lines().count(line => not line.is_blank())) == drawn

  tab.click("Close")
  flip_switch(tab)
  tab.click("Get braille")
  expect tab.is_visible("Copy") and not tab.is_visible("Set your embosser to emboss on both sides.")
}
