// Works out how deep each labelled line goes, from the labels above it.
import ./labels { Brackets, Label, Style, labels_at }
import ./syntax { has_heading_sign, marks_of, words_start }

pub type Nesting {
  // The labels of the exercise and the parts that are still open, outermost first.
  pub readonly open: List<Label> = [],
  // How this exercise's inner numbers are written. They may count on from one part to the next.
  inner_brackets: Set<Brackets> = Set(),
}

pub fn Nesting.new() -> Nesting { Nesting {} }

pub fn Nesting.close(edit self) { @open.clear() }

// Opens the labels that a line begins with, and gives the depth of the first. This is none for a
// line that has no label. `below` has the typed lines after it.
pub fn Nesting.enter_line(edit self, labels: [Label], below: [List<Char>]) -> Size? {
  claim if old @open.is_empty() { result is none | some(0) }
  claim if result is none { identical(self, old self) }

  first = try labels.first()
  if first.style == :initial and not @is_option(first, below) { return none }
  @enter(@as_read_here(first))
  depth = @open.size - 1
  for later in labels[1..] {
    inner = @as_read_here(later)
    if @depth_of(inner) < @open.size { break }
    @enter(inner)
  }

  depth
}

// "B. M. K. Gandhi" is an option if it carries on a list of them. "A. M. K. Gandhi" is one if the
// next line does.
fn Nesting.is_option(self, initial: Label, below: [List<Char>]) -> Bool {
  if initial.name != "A" {
    return @open.any(outer => outer.style == :choice and is_carried_on(outer, initial))
  }

  next = below.first_where(chars => words_start(chars) < chars.size and marks_of(chars) == 0)
    else return false
  start = words_start(next)
  second = labels_at(next, start).first() else return false
  @can_begin_options() and not has_heading_sign(next, start) and is_carried_on(initial, second)
}

fn Nesting.as_read_here(self, label: Label) -> Label {
  Label { ..label, style: @style_here(label) }
}

fn Nesting.enter(edit self, label: Label) {
  @open.truncate(@depth_of(label))
  if @open.is_empty() or not label.style.is_part() { @inner_brackets.clear() }
  if label.style == :inner_number { @inner_brackets.add(label.brackets) }
  @open.push(label)
}

// A part's label carries on the open list that it belongs to, or else begins one further in.
fn Nesting.depth_of(self, label: Label) -> Int {
  match label.style {
    :inner_number => @find_written(:inner_number, label.brackets) else @open.size
    :choice => @find_letter_before(label) else @depth_outside([:choice, :bullet])
    :small | :small_roman => @find(label.style) else @depth_outside([:bullet])
    :bullet => @find(:bullet) else @open.size
    else => @open.count(outer => outer.style.outranks(label.style))
  }
}

fn Nesting.find(self, style: Style) -> Int? { @open.find_where(outer => outer.style == style) }

fn Nesting.find_written(self, style: Style, brackets: Brackets) -> Int? {
  @open.find_where(outer => outer.style == style and outer.brackets == brackets)
}

// Of the lists that a letter could carry on, one that's written the same way comes first. A bare
// letter never carries on from "Exercise H".
fn Nesting.find_letter_before(self, label: Label) -> Int? {
  @open.find_last_where(earlier => earlier.style != :exercise and is_carried_on(earlier, label))
    else @open.find_last_where(earlier => earlier.style != :exercise and earlier.leads_to(label))
}

// The depth just inside the last open label that has none of these styles.
fn Nesting.depth_outside(self, styles: [Style]) -> Int {
  (@open.find_last_where(outer => not styles.has(outer.style)) else -1) + 1
}

// "(i)" is a letter after "(h)", and "A." may be an answer to pick.
fn Nesting.style_here(self, label: Label) -> Style {
  if label.style == :number and @is_inner_number(label) { return :inner_number }
  if label.style is :exercise | :question | :number | :bullet { return label.style }
  if label.style == :initial or (label.name == "A" and @can_begin_options()) { return :choice }

  // "(j)" follows the letter "(i)", even if the Roman numeral "(i)" has come since.
  follows_letter = @open.any(outer => outer.style == :small and outer.leads_to(label))
  if label.style == :small and follows_letter { return :small }
  if @find_letter_before(label) is some(depth) { @open[depth].style } else { label.style }
}

// "(1)" or "1)" begins a list inside an exercise whose own number is written another way. So does
// "1.", but only under a part of an exercise such as "Q1". A bullet at the margin has no number.
fn Nesting.is_inner_number(self, number: Label) -> Bool {
  if @open.first()?.style is none | some(:bullet) { return false }
  if @inner_brackets.has(number.brackets) { return true }
  if number.name != "1" or @find_written(:number, number.brackets) is not none { return false }
  has_word = @open.any(outer => outer.style.has_word())
  is_in_part = @open.any(outer => outer.style.is_part())
  number.brackets != :neither or (has_word and is_in_part)
}

// Whether an "A." here would begin a list of options, and not be a section. It would straight after
// a numbered line, with or without bullets between, or anywhere inside a part such as "(a)".
fn Nesting.can_begin_options(self) -> Bool {
  @open.last_where(outer => outer.style != :bullet)?.style
      is some(:question | :number | :inner_number)
    or @open.any(outer => outer.style is :small | :small_roman)
}

fn is_carried_on(earlier: Label, later: Label) -> Bool {
  earlier.leads_to(later) and earlier.brackets == later.brackets
}
