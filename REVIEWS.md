# Reviews

## 2027-01-08, at e30244d

A slash separates typed lines. The paper has 40 cells, one side and no numbers.

**Tried,** on the built page in headless Chromium:

- 2,225 generated handouts with labels, marks, `---` and odd text, on generated paper. The .brf text matched the drawn dots and the tally, every line and side fitted, no sheet was blank, and the digits read back as typed. All 375 suggested savings that were carried out saved what they said.
- About 40 worksheets typed by hand, in the ways that schools number them.
- Deleting two handouts and getting both back, undoing a replacement, the browser's undo, two tabs, full storage (the page warns), bad numbers of copies, and downloads. Nothing was lost without a warning.
- Long handouts. A key takes about 0.1 s at 21 sheets, 0.3 s at 101, and 1.5 to 2 s at 401.

### Bugs

**1. A question whose parts `A.` and `B.` have numbered items is split, though it fits on a sheet.**

- Input, at 8 lines: `Name / Class / Q1. Do as directed. / A. Give the plural. / 1. box / 2. child / B. Give the opposite. / 1. hot / 2. low / Q2. Write.`
- Right: Q1 has seven lines, so it moves whole to sheet 2 (SPEC.md). `B.` starts in the same cell as `A.`, and `Q2.` in the same as `Q1.` (README.md: "B, C and so on follow at that level", and "The items of one list all start in the same cell"). It isn't among README.md's known misreadings. With `(1)` and `(2)` for the items, or with marks, the page gets it right.
- Seen: sheet 1 ends after `2. child`, and `B.` begins sheet 2. From `Q1.` on, the indents are 0, 2, 2, 2, 0, 2, 2, 2, so `B.` is at the margin and `Q2.` is inside it.
- It's the same at 25 lines with 19 lines above `Q1.`, and when typed as `Q.1 (A) …` and `(B) …`. A `---` just above `Q2.` waits, and gives no new sheet. With parts `(a)` and `(b)`, Q1 stays whole, but `(a)` is indented by 2 and `(b)` by 4.

**2. A trim can mark a whole option, with its label, as the words to cut.** This one is small.

- Input, at 5 lines: four lines of `Hello`, and then `1. Who flew? (a) crow (b) fox (c) hen`.
- Right: no trim takes `(c)`. README.md says that a trim leaves "every label on its line" as it is, and none is offered for `(a) crow (b) fox (c) hen (d) owl (e) bat`.
- Seen: "One small trim would fit this on 1 sheet", with `(c) hen` marked. For `(i) crow (ii) fox (iii) hen (iv) owl (v) bat`, it marks `owl (v) bat`.

### For the owner to decide

README.md allows each of these, but they could hurt. The worst is first.

1. **Answers typed after `---` can be embossed on the questions' sheet.** At 25 lines, `Q1. Who? / Q2. Why? / --- / 1. A crow. / 2. Thirst.` gives one sheet, since the answers are read as parts of Q2. So does `Exercise 1 / 1. Who? / 2. Why? / --- / 1. A crow. / 2. Thirst.`, and a story can't be parted from its questions in `A. Read the story. / A crow was thirsty. / --- / 1. Who was thirsty?`. These are the uses that the ticket asked for. The only warning is the small label on the `---`, and **Get braille** gives none. Typing `Answers` or a heading under the `---` avoids it. Should `---` always win?
2. **A suggested trim can save its sheet by undoing a `---`.** At 5 lines, `Exercise 1 / 1. Who? / 2. Read the story of the thirsty crow again. / --- / 1. A crow. / 2. Thirst.` has its answers on sheet 2. The page advises cutting "crow again" to save 12 sheets, and doesn't say that the answers will then join the questions, as they do.
3. **Some usual labels are misread, and their exercises split.** At 5 lines, after `Name / Class / Date`, a sheet ends inside each of `Q.I Give the plural. / 1. box / 2. child`, `Exercise: 1 / (a) box / (b) child`, `1: Give the plural. / (a) box / (b) child` and `Q1. Read. / Q1.1 Who? / Q1.2 Why?`. An example under a question, such as `Ex. I go - I went`, is read as Exercise I, and takes in the questions after it. README.md's remedy is to mark the lines with `>`.
4. **A `>` or `#` that's meant as text is dropped from the start of a line,** with no flag. `> is the sign for more than.` is embossed without its `>`, and `# of legs on a crow: ___` as a heading without its `#`.

### Noticed

**Download** saved no file, and the page said nothing, when the handout's name was over about 240 bytes. A first line of `Name:`, `Class:` and `Date:` with 80 `…` between them is enough. It isn't counted as a bug, since a browser with a window may shorten the name or ask for another, and none could be tried.
