// Works out what each typed line is: a heading, a paragraph of prose, or part of an exercise.
import ./cells { text_of }
import ./labels { Brackets, Label, Style, labels_of }
import ./signs { is_space }
import ./syntax { has_heading_sign, is_sheet_break, marks_of, words_start }
import ./typed_text { lines_of }

// An exercise begins at depth 0, and takes in the deeper paragraphs that follow it. So does each of
// its parts, from its own depth.
pub type Kind = heading | prose | exercise(depth: Size)

pub fn Kind.depth(self) -> Size {
  if self is :exercise(depth) { depth } else { 0 }
}

pub fn Kind.deeper(self) -> Kind {
  if self is :exercise(depth) { :exercise(depth + 1) } else { self }
}

pub data Paragraph {
  // Which typed line this is, counting from 0.
  line: Int,
  chars: List<Char>,
  // The column where its words begin, after any "#" or marks.
  start: Int,
  // How many ">" come before its words.
  marks: Size,
  kind: Kind,
  // Whether there's a break between this and the paragraph above.
  follows_break: Bool,
}

pub spec fn are_paragraphs_of(paragraphs: [Paragraph], lines: [List<Char>]) -> Bool {
  (every at, paragraph in paragraphs {
    0 <= paragraph.line < lines.size
      and paragraph.chars == lines[paragraph.line]
      and paragraph.start == words_start(paragraph.chars)
      and paragraph.start < paragraph.chars.size
      and paragraph.marks == marks_of(paragraph.chars)
      and (every earlier in 0..at { paragraphs[earlier].line < paragraph.line })
  })
    and (every line, chars in lines {
      words_start(chars) == chars.size or (any paragraph in paragraphs { paragraph.line == line })
    })
}

// Whether a break is typed between these two lines.
pub spec fn has_break_between(lines: [List<Char>], above: Int, below: Int) -> Bool {
  any line, chars in lines { above < line < below and is_sheet_break(chars) }
}

pub spec fn follow_breaks(paragraphs: [Paragraph], lines: [List<Char>]) -> Bool {
  opaque

  every at, paragraph in paragraphs {
    above = if at > 0 { paragraphs[at - 1].line } else { -1 }
    paragraph.follows_break == has_break_between(lines, above, paragraph.line)
  }
}

// Whether `outer` is the nearest paragraph above `at` that has fewer marks, and isn't a heading.
pub spec fn is_marked_inside(paragraphs: [Paragraph], outer: Int, at: Int) -> Bool {
  0 <= outer < at < paragraphs.size
    and paragraphs[outer].kind != :heading
    and paragraphs[outer].marks < paragraphs[at].marks
    and (every between in outer + 1..at { paragraphs[between].marks >= paragraphs[at].marks })
}

// A marked line is one level inside that paragraph. If it has none, it's inside nothing.
pub spec fn follow_marks(paragraphs: [Paragraph]) -> Bool {
  opaque

  every at, paragraph in paragraphs {
    if paragraph.marks > 0 {
      paragraph.kind != :heading
        and (every outer in 0..at {
          if is_marked_inside(paragraphs, outer, at) {
            paragraphs[outer].kind is :exercise(depth) and paragraph.kind.depth() == depth + 1
          }
        })
        and (paragraph.kind.depth() == 0
          or (any outer in 0..at { is_marked_inside(paragraphs, outer, at) }))
    }
  }
}

// Whether the line's first label has the number 1, as "1.", "(1)" and "Q1" have.
pub fn is_numbered_one(chars: [Char], start: Int) -> Bool {
  labels_at(chars, start).first()?.name.to_int() == 1
}

// An unmarked number 1 just after a break is inside nothing.
pub spec fn restart_after_breaks(paragraphs: [Paragraph]) -> Bool {
  opaque

  every paragraph in paragraphs {
    if paragraph.follows_break
        and paragraph.marks == 0
        and is_numbered_one(paragraph.chars, paragraph.start) {
      paragraph.kind.depth() == 0
    }
  }
}

pub fn read_outline(text: Str) -> List<Paragraph> {
  // A heading always closes an exercise, so a teacher can overrule a wrong guess with one.
  claim every at in 1..result.size {
    if result[at - 1].kind == :heading { result[at].kind.depth() == 0 }
  }

  // Each typed line that has any words is one paragraph.
  claim are_paragraphs_of(result, lines_of(text))
  claim follow_marks(result)
  claim follow_breaks(result, lines_of(text))
  claim restart_after_breaks(result)

  var paragraphs = List<Paragraph>(), nesting = Nesting {}
  var follows_gap = false, follows_break = false
  lines = lines_of(text)
  for line, chars in lines {
    // No line so far has been lost.
    invariant are_paragraphs_of(paragraphs, lines[..line])
    invariant follow_marks(paragraphs)
    invariant follow_breaks(paragraphs, lines)
    invariant restart_after_breaks(paragraphs)
    invariant follows_break == has_break_between(lines, paragraphs.last()?.line else -1, line)
    invariant if paragraphs.last()?.kind == :heading { nesting.open.is_empty() }

    start = words_start(chars)
    marks = marks_of(chars)
    if start == chars.size {
      follows_gap = true
      if is_sheet_break(chars) { follows_break = true }
    } else if marks > 0 {
      // The lines with no marks are read as if this one weren't there.
      kind = place_marked(edit paragraphs, marks)
      paragraphs.push(Paragraph { line, chars, start, marks, kind, follows_break })
      follows_break = false
    } else {
      kind = nesting.place(chars, start, follows_gap, follows_break, lines[line + 1..])
      paragraphs.push(Paragraph { line, chars, start, marks, kind, follows_break })
      follows_gap = false
      follows_break = false
    }
  }

  paragraphs
}

// A marked line goes inside the nearest that has fewer marks. If that's prose, it's now an
// exercise.
fn place_marked(edit above: List<Paragraph>, marks: Int) -> Kind {
  outer = above.find_last_where(paragraph => paragraph.marks < marks) else return :prose
  if above[outer].kind == :heading { return :prose }
  if above[outer].kind == :prose { above[outer].kind = :exercise(0) }
  above[outer].kind.deeper()
}

pub fn labels_at(chars: [Char], start: Int) -> List<Label> {
  labels_of(text_of(chars[start..].map(char => if is_space(char) { ' ' } else { char })))
}

type Nesting {
  // The labels of the exercise and the parts that are still open, outermost first.
  open: List<Label> = [],
  // How this exercise's inner numbers are written. They may count on from one part to the next.
  inner_brackets: Set<Brackets> = Set(),
}

fn Nesting.place(
  edit self,
  chars: [Char],
  start: Int,
  follows_gap: Bool,
  follows_break: Bool,
  below: [List<Char>],
) -> Kind {
  claim if result == :heading { @open.is_empty() }
  claim if old @open.is_empty() { result.depth() == 0 }
  claim if follows_break and is_numbered_one(chars, start) { result.depth() == 0 }

  if has_heading_sign(chars, start) {
    @open.clear()
    return :heading
  }

  // Such a line may begin the answers, which mustn't be read as parts of the last question.
  if follows_break and is_numbered_one(chars, start) { @open.clear() }

  labels = labels_at(chars, start)
  if labels.first() is some(label) and (label.style != :initial or @is_option(label, below)) {
    @enter(@as_read_here(label))
    depth = @open.size - 1
    for later in labels[1..] {
      inner = @as_read_here(later)
      if @depth_of(inner) < @open.size { break }
      @enter(inner)
    }

    return :exercise(depth)
  }

  if follows_gap { @open.clear() }
  if @open.is_empty() { :prose } else { :exercise(@open.size) }
}

// "B. M. K. Gandhi" is an option if it carries on a list of them. "A. M. K. Gandhi" is one if the
// next line does.
fn Nesting.is_option(self, initial: Label, below: [List<Char>]) -> Bool {
  if initial.name != "A" {
    return @open.any(outer => outer.style == :choice and is_carried_on(outer, initial))
  }

  next = below.first_where(chars => words_start(chars) < chars.size and marks_of(chars) == 0)
    else return false
  start = words_start(next)
  second = labels_at(next, start).first() else return false
  @is_under_question() and not has_heading_sign(next, start) and is_carried_on(initial, second)
}

fn Nesting.as_read_here(self, label: Label) -> Label {
  Label { ..label, style: @style_here(label) }
}

fn Nesting.enter(edit self, label: Label) {
  @open.truncate(@depth_of(label))
  if @open.is_empty() or Int(label.style) <= Int(Style.number) { @inner_brackets.clear() }
  if label.style == :inner_number { @inner_brackets.add(label.brackets) }
  @open.push(label)
}

// A part's label carries on the open list that it belongs to, or else begins one further in.
fn Nesting.depth_of(self, label: Label) -> Int {
  match label.style {
    :inner_number => @find_written(:inner_number, label.brackets) else @open.size
    :choice => @find_letter_before(label) else @depth_outside([:choice, :bullet])
    :small | :small_roman => @find(label.style) else @depth_outside([:bullet])
    :bullet => @find(:bullet) else @open.size
    else => @open.count(outer => Int(outer.style) < Int(label.style))
  }
}

fn Nesting.find(self, style: Style) -> Int? { @open.find_where(outer => outer.style == style) }

fn Nesting.find_written(self, style: Style, brackets: Brackets) -> Int? {
  @open.find_where(outer => outer.style == style and outer.brackets == brackets)
}

// Of the lists that a letter could carry on, one that's written the same way comes first. A bare
// letter never carries on from "Exercise H".
fn Nesting.find_letter_before(self, label: Label) -> Int? {
  @open.find_last_where(earlier => earlier.style != :exercise and is_carried_on(earlier, label))
    else @open.find_last_where(earlier => earlier.style != :exercise and earlier.leads_to(label))
}

// The depth just inside the last open label that has none of these styles.
fn Nesting.depth_outside(self, styles: [Style]) -> Int {
  (@open.find_last_where(outer => not styles.has(outer.style)) else -1) + 1
}

// "(i)" is a letter after "(h)", and "A." is an answer to pick if it's under a question.
fn Nesting.style_here(self, label: Label) -> Style {
  if label.style == :number and @is_inner_number(label) { return :inner_number }
  if label.style is :exercise | :question | :number | :bullet { return label.style }
  if label.style == :initial or (label.name == "A" and @is_under_question()) { return :choice }

  // "(j)" follows the letter "(i)", even if the Roman numeral "(i)" has come since.
  follows_letter = @open.any(outer => outer.style == :small and outer.leads_to(label))
  if label.style == :small and follows_letter { return :small }
  if @find_letter_before(label) is some(depth) { @open[depth].style } else { label.style }
}

// "(1)" or "1)" begins a list inside an exercise whose own number is written another way. So does
// "1.", but only under a part of an exercise such as "Q1". A bullet at the margin has no number.
fn Nesting.is_inner_number(self, number: Label) -> Bool {
  if @open.first()?.style is none | some(:bullet) { return false }
  if @inner_brackets.has(number.brackets) { return true }
  number.name == "1"
    and (number.brackets != :neither or @is_under_part_of_worded())
    and @find_written(:number, number.brackets) is none
}

fn Nesting.is_under_part_of_worded(self) -> Bool {
  @open.any(outer => outer.style is :exercise | :question)
    and @open.any(outer => Int(outer.style) > Int(Style.number))
}

fn Nesting.is_under_question(self) -> Bool {
  @open.last_where(outer => outer.style != :bullet)?.style
      is some(:question | :number | :inner_number)
    or @open.any(outer => outer.style is :small | :small_roman)
}

fn is_carried_on(earlier: Label, later: Label) -> Bool {
  earlier.leads_to(later) and earlier.brackets == later.brackets
}
