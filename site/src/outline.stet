// Works out what each typed line is: a heading, a paragraph of prose, or part of an exercise.
import ./labels { is_numbered_one, labels_at }
import ./nesting { Nesting }
import ./syntax { has_heading_sign, is_sheet_break, marks_of, words_start }
import ./typed_text { lines_of }

// An exercise begins at depth 0, and takes in the deeper paragraphs that follow it. So does each of
// its parts, from its own depth.
pub type Kind = heading | prose | exercise(depth: Size)

pub fn Kind.depth(self) -> Size {
  if self is :exercise(depth) { depth } else { 0 }
}

pub fn Kind.deeper(self) -> Kind {
  if self is :exercise(depth) { :exercise(depth + 1) } else { self }
}

pub data Paragraph {
  // Which typed line this is, counting from 0.
  line: Int,
  chars: List<Char>,
  // The column where its words begin, after any "#" or marks.
  start: Int,
  // How many ">" come before its words.
  marks: Size,
  kind: Kind,
  // Whether there's a break between this and the paragraph above.
  follows_break: Bool,
}

pub spec fn are_paragraphs_of(paragraphs: [Paragraph], lines: [List<Char>]) -> Bool {
  (every at, paragraph in paragraphs {
    0 <= paragraph.line < lines.size
      and paragraph.chars == lines[paragraph.line]
      and paragraph.start == words_start(paragraph.chars)
      and paragraph.start < paragraph.chars.size
      and paragraph.marks == marks_of(paragraph.chars)
      and (every earlier in 0..at { paragraphs[earlier].line < paragraph.line })
  })
    and (every line, chars in lines {
      words_start(chars) == chars.size or (any paragraph in paragraphs { paragraph.line == line })
    })
}

// Whether a break is typed between these two lines.
pub spec fn has_break_between(lines: [List<Char>], above: Int, below: Int) -> Bool {
  any line, chars in lines { above < line < below and is_sheet_break(chars) }
}

pub spec fn follow_breaks(paragraphs: [Paragraph], lines: [List<Char>]) -> Bool {
  opaque

  every at, paragraph in paragraphs {
    above = if at > 0 { paragraphs[at - 1].line } else { -1 }
    paragraph.follows_break == has_break_between(lines, above, paragraph.line)
  }
}

// Whether `outer` is the nearest paragraph above `at` that has fewer marks, and isn't a heading.
pub spec fn is_marked_inside(paragraphs: [Paragraph], outer: Int, at: Int) -> Bool {
  0 <= outer < at < paragraphs.size
    and paragraphs[outer].kind != :heading
    and paragraphs[outer].marks < paragraphs[at].marks
    and (every between in outer + 1..at { paragraphs[between].marks >= paragraphs[at].marks })
}

// A marked line is one level inside that paragraph. If it has none, it's inside nothing.
pub spec fn follow_marks(paragraphs: [Paragraph]) -> Bool {
  opaque

  every at, paragraph in paragraphs {
    if paragraph.marks > 0 {
      paragraph.kind != :heading
        and (every outer in 0..at {
          if is_marked_inside(paragraphs, outer, at) {
            paragraphs[outer].kind is :exercise(depth) and paragraph.kind.depth() == depth + 1
          }
        })
        and (paragraph.kind.depth() == 0
          or (any outer in 0..at { is_marked_inside(paragraphs, outer, at) }))
    }
  }
}

// An unmarked number 1 just after a break is inside nothing.
pub spec fn restart_after_breaks(paragraphs: [Paragraph]) -> Bool {
  opaque

  every paragraph in paragraphs {
    if paragraph.follows_break
        and paragraph.marks == 0
        and is_numbered_one(paragraph.chars, paragraph.start) {
      paragraph.kind.depth() == 0
    }
  }
}

pub fn read_outline(text: Str) -> List<Paragraph> {
  // A heading always closes an exercise, so a teacher can overrule a wrong guess with one.
  claim every at in 1..result.size {
    if result[at - 1].kind == :heading { result[at].kind.depth() == 0 }
  }

  // Each typed line that has any words is one paragraph.
  claim are_paragraphs_of(result, lines_of(text))
  claim follow_marks(result)
  claim follow_breaks(result, lines_of(text))
  claim restart_after_breaks(result)

  var paragraphs = List<Paragraph>(), nesting = Nesting()
  var follows_gap = false, follows_break = false
  lines = lines_of(text)
  for line, chars in lines {
    // No line so far has been lost.
    invariant are_paragraphs_of(paragraphs, lines[..line])
    invariant follow_marks(paragraphs)
    invariant follow_breaks(paragraphs, lines)
    invariant restart_after_breaks(paragraphs)
    invariant follows_break == has_break_between(lines, paragraphs.last()?.line else -1, line)
    invariant if paragraphs.last()?.kind == :heading { nesting.open.is_empty() }

    start = words_start(chars)
    marks = marks_of(chars)
    if start == chars.size {
      follows_gap = true
      if is_sheet_break(chars) { follows_break = true }
    } else if marks > 0 {
      // The lines with no marks are read as if this one weren't there.
      kind = place_marked(edit paragraphs, marks)
      paragraphs.push(Paragraph { line, chars, start, marks, kind, follows_break })
      follows_break = false
    } else {
      kind =
        place_unmarked(edit nesting, chars, start, follows_gap, follows_break, lines[line + 1..])
      paragraphs.push(Paragraph { line, chars, start, marks, kind, follows_break })
      follows_gap = false
      follows_break = false
    }
  }

  paragraphs
}

// A marked line goes inside the nearest that has fewer marks. If that's prose, it's now an
// exercise.
fn place_marked(edit above: List<Paragraph>, marks: Int) -> Kind {
  proved require marks > 0 and follow_marks(above)
  claim every added: Paragraph {
    if added.marks == marks and added.kind == result { follow_marks(above + [added]) }
  }

  outer = above.find_last_where(paragraph => paragraph.marks < marks) else return :prose
  if above[outer].kind == :heading { return :prose }
  if above[outer].kind == :prose { above[outer].kind = :exercise(0) }
  above[outer].kind.deeper()
}

// An unmarked line goes by its labels. With none, it's inside whatever is open, unless a gap has
// closed that.
fn place_unmarked(
  edit nesting: Nesting,
  chars: [Char],
  start: Int,
  follows_gap: Bool,
  follows_break: Bool,
  below: [List<Char>],
) -> Kind {
  claim if result == :heading { nesting.open.is_empty() }
  claim if old nesting.open.is_empty() { result.depth() == 0 }
  claim if follows_break and is_numbered_one(chars, start) { result.depth() == 0 }

  if has_heading_sign(chars, start) {
    nesting.close()
    return :heading
  }

  // Such a line may begin the answers, which mustn't be read as parts of the last question.
  if follows_break and is_numbered_one(chars, start) { nesting.close() }

  if nesting.enter_line(labels_at(chars, start), below) is some(depth) { return :exercise(depth) }
  if follows_gap { nesting.close() }
  if nesting.open.is_empty() { :prose } else { :exercise(nesting.open.size) }
}
