# Reviews

## 2027-01-08, at e30244d

A slash separates typed lines. The paper has 40 cells, one side and no numbers.

**Tried,** on the built page in headless Chromium:

- 2,225 generated handouts with labels, marks, `---` and odd text, on generated paper. The .brf text matched the drawn dots and the tally, every line and side fitted, no sheet was blank, and the digits read back as typed. All 375 suggested savings that were carried out saved what they said.
- About 40 worksheets typed by hand, in the ways that schools number them.
- Deleting two handouts and getting both back, undoing a replacement, the browser's undo, two tabs, full storage (the page warns), bad numbers of copies, and downloads. Nothing was lost without a warning.
- Long handouts. A key takes about 0.1 s at 21 sheets, 0.3 s at 101, and 1.5 to 2 s at 401.

### Bugs

**1. A question whose parts `A.` and `B.` have numbered items is split, though it fits on a sheet.**

- Input, at 8 lines: `Name / Class / Q1. Do as directed. / A. Give the plural. / 1. box / 2. child / B. Give the opposite. / 1. hot / 2. low / Q2. Write.`
- Right: Q1 has seven lines, so it moves whole to sheet 2 (SPEC.md). `B.` starts in the same cell as `A.`, and `Q2.` in the same as `Q1.` (README.md: "B, C and so on follow at that level", and "The items of one list all start in the same cell"). It isn't among README.md's known misreadings. With `(1)` and `(2)` for the items, or with marks, the page gets it right.
- Seen: sheet 1 ends after `2. child`, and `B.` begins sheet 2. From `Q1.` on, the indents are 0, 2, 2, 2, 0, 2, 2, 2, so `B.` is at the margin and `Q2.` is inside it.
- It's the same at 25 lines with 19 lines above `Q1.`, and when typed as `Q.1 (A) …` and `(B) …`. A `---` just above `Q2.` waits, and gives no new sheet. With parts `(a)` and `(b)`, Q1 stays whole, but `(a)` is indented by 2 and `(b)` by 4.

**2. A trim can mark a whole option, with its label, as the words to cut.** This one is small.

- Input, at 5 lines: four lines of `Hello`, and then `1. Who flew? (a) crow (b) fox (c) hen`.
- Right: no trim takes `(c)`. README.md says that a trim leaves "every label on its line" as it is, and none is offered for `(a) crow (b) fox (c) hen (d) owl (e) bat`.
- Seen: "One small trim would fit this on 1 sheet", with `(c) hen` marked. For `(i) crow (ii) fox (iii) hen (iv) owl (v) bat`, it marks `owl (v) bat`.

### For the owner to decide

README.md allows each of these, but they could hurt. The worst is first.

1. **Answers typed after `---` can be embossed on the questions' sheet.** At 25 lines, `Q1. Who? / Q2. Why? / --- / 1. A crow. / 2. Thirst.` gives one sheet, since the answers are read as parts of Q2. So does `Exercise 1 / 1. Who? / 2. Why? / --- / 1. A crow. / 2. Thirst.`, and a story can't be parted from its questions in `A. Read the story. / A crow was thirsty. / --- / 1. Who was thirsty?`. These are the uses that the ticket asked for. The only warning is the small label on the `---`, and **Get braille** gives none. Typing `Answers` or a heading under the `---` avoids it. Should `---` always win?
2. **A suggested trim can save its sheet by undoing a `---`.** At 5 lines, `Exercise 1 / 1. Who? / 2. Read the story of the thirsty crow again. / --- / 1. A crow. / 2. Thirst.` has its answers on sheet 2. The page advises cutting "crow again" to save 12 sheets, and doesn't say that the answers will then join the questions, as they do.
3. **Some usual labels are misread, and their exercises split.** At 5 lines, after `Name / Class / Date`, a sheet ends inside each of `Q.I Give the plural. / 1. box / 2. child`, `Exercise: 1 / (a) box / (b) child`, `1: Give the plural. / (a) box / (b) child` and `Q1. Read. / Q1.1 Who? / Q1.2 Why?`. An example under a question, such as `Ex. I go - I went`, is read as Exercise I, and takes in the questions after it. README.md's remedy is to mark the lines with `>`.
4. **A `>` or `#` that's meant as text is dropped from the start of a line,** with no flag. `> is the sign for more than.` is embossed without its `>`, and `# of legs on a crow: ___` as a heading without its `#`.

### Noticed

**Download** saved no file, and the page said nothing, when the handout's name was over about 240 bytes. A first line of `Name:`, `Class:` and `Date:` with 80 `…` between them is enough. It isn't counted as a bug, since a browser with a window may shorten the name or ask for another, and none could be tried.

## 2027-01-08, second review, at 22a8f00

This one looked where the first didn't, and doesn't repeat its findings. A slash separates typed lines. Unless a case says otherwise, the paper has 40 cells, 25 lines, one side and no numbers.

**Tried,** on the built page in headless Chromium:

- What the dots mean: quotes, apostrophes, blanks, and the replacements for ₹ and fractions. There was no UEB rule book to check them against.
- Headings that wrap, on one side and both. Lists of up to 26 letters, 30 Roman numerals and 120 numbers, in 16 nestings. Only the known `(i)` under `(h)` was misread.
- Undo and redo after a replacement, after opening another handout and after typing in another tab. An input method, a killed browser, damaged storage, 61 handouts, a phone's screen, and copying over plain HTTP. No saved handout was lost.
- 72 printouts of 12 sizes of braille paper, and the editor's marks on 300 generated texts with Indian scripts and emoji. The marks' height differed from the text's once, by one line.
- One exercise of 200 questions, and one typed line of 40 sides. A key takes under 0.2 s, on one side or both.

### Bugs

**1. The page's own replacement turns fifty rupees into half a rupee.**

- Input: type `A pen costs ₹.50`, with the stop that's usual in `Rs.50`, and press **Use “Rs”**.
- Right: the price is still 50, as it is when `Rs.50` is typed, which gives ⠠⠗⠎⠲⠼⠑⠚. A replacement has to say the same as what it replaces.
- Seen: the text becomes `Rs .50`, and the braille is ⠠⠗⠎⠀⠼⠲⠑⠚ (`,RS #4EJ` in the .brf). The stop is now inside the number, so a pupil reads "point five zero". The flag goes, and nothing warns of it. Every such price in the handout changes at once.

**2. A heading that wraps is torn between two sheets, which can waste a sheet.**

- Input, on the A5 setting (20 cells, 18 lines): `# The Thirsty Crow / 1. Say.`, then 16 parts from `(a) x` to `(p) x`, and `2. Write.`
- Right: sheets of 2 and 18 lines, with the whole heading on the first. It doesn't fit on a sheet with the exercise, and README.md says that "a heading moves only if both fit on that side".
- Seen: 3 sheets. The first has only `The Thirsty`, and says "17 lines left empty, to keep “Crow” with what follows". `Crow` heads the second, and pushes `2. Write.` onto a third.
- It's the same on the usual paper, on one side or both. `# Words that we have learned in this lesson so far / 1. Say.`, 23 lines of `- x` and `2. Write.` give sides of 1, 25 and 1. On one side, a `---` under the heading gives 2 and 25.

**3. After a replacement, the keyboard's undo and redo garble the handout.**

- Input: in a new handout, type `A pen costs ₹5.` key by key, and press **Use “Rs”**. Click in the text, and press Ctrl+Z twice and Ctrl+Shift+Z twice.
- Right: the text is back at `A pen costs Rs 5.`, and is never something that it hasn't been. README.md promises the browser's own undo, and without the replacement these keys do give the sentence back.
- Seen: Ctrl+Z seems to do nothing, and then redo gives `A pen costs Rs 5.A pen costs ₹5.A pen costs ₹5.` That's saved, and is in the braille.
- One Ctrl+Z can be enough. Type `My story.`, select it all, enter `Pay ₹5` over it in one go, as a paste does, and press **Use “Rs”**. Ctrl+Z in the text then gives `Pay Rs 5My story.`

**4. On the tallest, narrowest braille paper, a printout can have a page too many.** This one is small.

- Input, at 20 cells and 40 lines: 39 lines of `Hello`, and then `# Words that we have learned / 1. Say.` Print it on Letter paper.
- Right: 2 pages, since README.md gives each side "a page of its own, and nothing else", and names Letter and the extreme sizes.
- Seen: 3 pages. It has 2 on A4, or with the heading `# The Crow`.

### For the owner to decide

README.md allows these, or says nothing of them, but they could hurt. The worst is first.

1. **A word with five or more missing letters reads as if it had one.** `e______t` and `e_t` both give ⠑⠨⠤⠞, with no flag. Should underscores with a letter on both sides always be counted?
2. **Some quotes and apostrophes get the wrong sign,** which matters on a punctuation worksheet. The print above the dots looks right, so a sighted teacher won't notice.
   - In `Add 's or s' to each noun.`, both apostrophes become quotation marks.
   - `He said,"Go home."`, with no space after the comma, gives just the same dots as `He said,?Go home.”` Ask the braille proofreader whether a pupil would read a question mark there.
   - `"Twinkle twinkle / little star."` opens with ⠦, but ends with ⠠⠶, the sign that the page gives to inches. README.md warns only of single quotations that run over lines.
3. **A trim can mark the blank itself.** At 5 lines, after four lines of `Hello`, the one word marked in `1. The crow was looking for some cold ______.` is the blank.
4. **On narrow paper, an ordinary last word hides a trim.** At 20 cells and 5 lines, after four lines of `Hello`, `The crow was thirsty.` gives 2 sheets and "No small trim was found". `Crow was thirsty.` gives 1.
5. **Printed in landscape, a side can take two pages.** The sample's 2 sheets take 4 pages of A4. The page neither asks for portrait nor says that it needs it.
