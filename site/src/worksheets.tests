// Makes up worksheets whose levels are known, types them as a teacher would, and checks what a
// pupil gets. The proofs start from each row's level, so they can't tell if a label was misread.
import random
import ./helpers { expect_together_if_they_fit }
import ./layout { Layout }
import ./outline { Kind }
import ./paper { Paper }

// Down to `numbers`, these label exercises, and nest in this order.
type Counting =
  | exercises
  | lettered_exercises
  | capital_romans
  | capitals
  | questions
  | numbers
  | letters
  | romans
  | bullets

// The ways that a list's labels can be written.
table Form  | before: Str | after: Str | exercise: Str | question: Str | bullet: Str {
  full_stop | ""          | "."        | "Exercise "   | "Q"           | "-"
  bracket   | ""          | ")"        | "EXERCISE "   | "Q."          | "*"
  brackets  | "("         | ")"        | "Ex. "        | "Question "   | "•"
}

const romans = "i ii iii iv v vi vii viii ix x xi xii".words().list().map(word => "{word}")

// A list, and how many of its items have been typed.
data Numbering {
  counting: Counting,
  form: Form,
  items: Int = 1,
  // The first of its items on the line that has its last.
  first_on_line: Int = 1,
  // Whether its items are people's names, which begin with initials.
  has_names: Bool = false,
}

// Whether the next letter after this item's could be meant to carry the list on.
fn Numbering.is_at(self, item: Int) -> Bool { @items == item or @first_on_line == item }

fn Numbering.label(self) -> Text {
  capital = "{Char(u8(Int('A') + @items - 1))}"
  name = match @counting {
    :exercises => return "{@form.exercise}{@items}"
    :lettered_exercises => return "{@form.exercise}{capital}"
    :questions => return "{@form.question}{@items}"
    :bullets => return @form.bullet
    :numbers => "{@items}"
    :letters => capital.lower_ascii()
    :capitals => capital
    :romans => romans[@items - 1]
    :capital_romans => romans[@items - 1].upper_ascii()
  }

  "{@form.before}{name}{@form.after}{if @has_names { " M. K." } else { "" }}"
}

// Whether each of these is an exercise inside the one before, and none is a part.
fn are_all_exercises(lists: [Numbering]) -> Bool {
  for at in 1..lists.size {
    (outer, inner) = (lists[at - 1], lists[at])
    if not (Int(outer.counting) < Int(inner.counting) <= Int(Counting.numbers)) { return false }
  }

  true
}

// Whether README.md says that this list is read as one inside all of those.
fn can_nest(inner: Numbering, lists: [Numbering]) -> Bool {
  last = lists.last() else return true
  if lists[0].counting == :bullets { return false }
  alike = lists.filter(list => list.counting == inner.counting)
  is_exercise = are_all_exercises(lists + [inner])
  has_word = lists.any(list => list.counting is :exercises | :lettered_exercises | :questions)
  match inner.counting {
    :exercises | :lettered_exercises => false
    :capital_romans | :questions => is_exercise
    :capitals => is_exercise or last.counting is :questions | :numbers | :letters | :romans
    :numbers if inner.form == :full_stop and not has_word => is_exercise
    :numbers => alike.all(list => list.form != inner.form)
    :romans =>
      alike.is_empty() and not lists.any(list => list.counting == :letters and list.is_at(8))
    :letters | :bullets => alike.is_empty()
  }
}

// README.md says that a section "C." just after the options "A." and "B." is read as an option.
fn can_go_on(lists: [Numbering], level: Int) -> Bool {
  list = lists[level]
  is_next_option = list.counting == :capitals
    and lists[level + 1..].any(
      inner => inner.counting == :capitals and inner.form == list.form and inner.is_at(list.items)
    )
  list.items < romans.size and not is_next_option
}

type Levels = Int where 0 <= it <= 7
type Items = Int where 1 <= it <= 4
type Unlabelled = words | empty_line | heading

type Step =
  | begin_list(Counting, Form)
  | begin_on_same_line(Counting, Form)
  | begin_names(is_spaced_out: Bool)
  | go_on(levels_out: Levels, items: Items)
  | go_on_same_line
  | add(Unlabelled)

// A typed line, and what it's meant to be. An empty one has no kind.
data Item { label: Text, kind: Kind? }

type Worksheet { typed: List<Item> = [], lists: List<Numbering> = [], ends_in_label: Bool = false }

fn worksheet(steps: [Step]) -> List<Item> {
  var sheet = Worksheet {}
  for step in steps {
    match step {
      :begin_list(counting, form) => sheet.begin_list(Numbering { counting, form })
      :begin_on_same_line(counting, form) => sheet.begin_on_same_line(Numbering { counting, form })
      :begin_names(is_spaced_out) => sheet.begin_names(is_spaced_out)
      :go_on_same_line => sheet.go_on_same_line()
      :go_on(levels_out, items) => sheet.go_on(max(sheet.lists.size - 1 - levels_out, 0), items)
      :add(line) => sheet.add(line)
    }
  }

  sheet.typed
}

// A bullet can have only numbers inside it. Any other list goes inside the line that it's under.
fn Worksheet.begin_list(edit self, list: Numbering) {
  ends_bullets = @lists.last()?.counting == :bullets and list.counting != :numbers
  level = @lists.size - (if ends_bullets { 1 } else { 0 })
  if not can_nest(list, @lists[..level]) { return }
  @lists.truncate(level)
  @lists.push(list)
  @add_item()
}

// As in "1. (a)". Only a letter or a number can begin there, and only straight after a label.
fn Worksheet.begin_on_same_line(edit self, list: Numbering) {
  outer = @lists.last() else return
  is_alone = @ends_in_label and outer.first_on_line == outer.items and not outer.has_names
  if not is_alone or outer.counting == :bullets or list.counting is :questions | :bullets { return }
  if not can_nest(list, @lists) { return }
  @lists.push(list)
  @typed[@typed.size - 1].label.add(" {list.label()}")
}

// As in "A. M. K. Gandhi". It takes a second option to show that the first isn't a sentence.
fn Worksheet.begin_names(edit self, is_spaced_out: Bool) {
  if @lists.last()?.counting is not some(:questions | :numbers | :letters | :romans) { return }
  @begin_list(Numbering { counting: :capitals, form: :full_stop, has_names: true })
  if is_spaced_out { @add(:empty_line) }
  @go_on(@lists.size - 1, 1)
}

// As in "(a) crow (b) crow".
fn Worksheet.go_on_same_line(edit self) {
  if not @ends_in_label { return }
  edit list = @lists[@lists.size - 1]
  if list.counting is not :letters | :capitals or list.items == romans.size { return }
  list.items += 1
  @typed[@typed.size - 1].label.add(" crow {list.label()}")
}

fn Worksheet.go_on(edit self, level: Int, items: Int) {
  for _ in 0..items {
    if @lists.is_empty() or not can_go_on(@lists, level) { return }
    @lists.truncate(level + 1)
    @lists[level].items += 1
    @lists[level].first_on_line = @lists[level].items
    @add_item()
  }
}

fn Worksheet.add_item(edit self) {
  level = @lists.size - 1
  @typed.push(Item { label: @lists[level].label(), kind: :exercise(level) })
  @ends_in_label = true
}

fn Worksheet.add(edit self, line: Unlabelled) {
  @ends_in_label = false
  follows_gap = @typed.last()?.kind is none
  if line == :heading or (line == :words and follows_gap) { @lists.clear() }
  @typed.push(match line {
    :empty_line => Item { label: "", kind: none }
    :heading => Item { label: "#", kind: :heading }
    :words if @lists.is_empty() => Item { label: "A", kind: :prose }
    :words => Item { label: "I", kind: :exercise(@lists.size) }
  })
}

// Every third item runs over onto a second row.
fn lay_out(items: [Item], paper: Paper) -> Layout {
  var text = ""
  for at, item in items {
    words = if item.kind is none { 0 } else if at % 3 == 2 { paper.width / 5 } else { 1 }
    text.add("{item.label}{" crow".repeat(words)}\n")
  }

  Layout(text, paper)
}

// Indents stop at six cells, so this looks at the levels too.
fn expect_right_levels(items: [Item]) {
  rows = lay_out(items, Paper {}).rows
  for line, item in items {
    first = rows.first_where(row => row.line == line)
    labels = items[..line + 1].last_items(16).map(earlier => earlier.label).join(" / ")
    expect (labels, first?.level.kind) == (labels, item.kind)
    if item.kind is some(:exercise(level)) {
      expect first?.cells.find_where(cell => cell.role != :space) == min(2 * level, 6)
    }
  }
}

fn expect_nothing_split(items: [Item], paper: Paper) {
  laid_out = lay_out(items, paper)
  for from, question in items {
    some(:exercise(level)) = question.kind else continue
    var to = from + 1
    while to < items.size and (items[to].kind?.depth() else level + 1) > level { to += 1 }
    expect_together_if_they_fit(laid_out, from, to)
  }
}

test "the items of a list all start in their level's cell" (
  counting: Counting,
  form: Form,
  steps: List<Step>,
) {
  expect_right_levels(worksheet([:begin_list(counting, form)] + steps.first_items(40)))
}

test "a question and its options that fit on a sheet are on one" (
  counting: Counting,
  form: Form,
  steps: List<Step>,
  paper: Paper,
) {
  expect_nothing_split(worksheet([:begin_list(counting, form)] + steps.first_items(40)), paper)
}

// Generated steps seldom get deep, or as far as "(i)" and "I.", so these favour going in and on.
fn long_worksheet(seed: Int) -> List<Item> {
  var dice = random.new(seed), steps = List<Step>()
  for _ in 0..100 {
    steps.push(match dice.below(50) {
      0 => :add(:heading)
      1..=3 => :add(:empty_line)
      4..=6 => :add(:words)
      7..=10 => :go_on(dice.below(8), dice.below(4) + 1)
      11..=18 => :go_on(dice.below(2), dice.below(4) + 1)
      19..=23 => :go_on_same_line
      24 => :begin_names(dice.below(2) == 0)
      25..=28 =>
        :begin_on_same_line(Counting.all[dice.below(Counting.all.size)], Form.all[dice.below(3)])
      else => :begin_list(Counting.all[dice.below(Counting.all.size)], Form.all[dice.below(3)])
    })
  }

  worksheet(steps)
}

test "long worksheets keep their levels and their questions" (seed: u16, paper: Paper) {
  items = long_worksheet(seed)
  expect_right_levels(items)
  expect_nothing_split(items, paper)
}

test "the long worksheets have every sort of line, at every depth" {
  items = List.filled_by(100, seed => long_worksheet(seed)).flat_map(typed => typed)
  for label in [
    "Exercise 2", "Ex. B", "II.", "J.", "Q2", "10.", "(j)", "(x)", "•", "#", "A", "I", "",
  ] {
    expect items.any(item => item.label == label)
  }

  for shared in [". (a)", ") (i)", "(A) crow (B)", "crow h.", "C. M. K."] {
    expect items.any(item => item.label.contains(shared))
  }

  expect items.any(item => item.kind == :exercise(7))
}

// Chance seldom puts all five in order.
test "each choice of exercise labels nests in order, above parts of every sort" {
  chosen = each(1..32)
  var steps = List<Step>()
  for at, counting in [Counting.exercises, :capital_romans, :capitals, :questions, :numbers] {
    if (chosen >> at) & 1 == 1 { steps.push(:begin_list(counting, :full_stop)) }
  }

  exercises = steps.size
  for counting in [Counting.letters, :bullets, :numbers, :romans, :capitals] {
    steps.extend([:add(:words), :add(:empty_line), :begin_list(counting, :brackets)])
  }

  for _ in 1..exercises + 5 { steps.push(:go_on(1, 1)) }
  items = worksheet(steps)
  expect items.any(item => item.kind == :exercise(exercises + 4))
  expect items.last()?.kind == :exercise(0)
  expect_right_levels(items)
  expect_nothing_split(items, Paper { height: each(5, 12, 25) })
}

// Chance seldom comes back out of such a list to each of the lists around it.
test "a list of 1. and 2. nests under any part of an exercise whose label has a word" {
  exercise = each(Counting.exercises, :lettered_exercises, :questions)
  part = Numbering {
    counting: each(Counting.capitals, :letters, :romans, :bullets, :numbers),
    form: each(Form.bracket, :brackets),
  }

  numbers: List<Step> = [:begin_list(:numbers, :full_stop), :go_on(0, 1)]
  steps: List<Step> = [:begin_list(exercise, :full_stop), :begin_list(part.counting, part.form)]
  items = worksheet(steps + numbers + [:go_on(1, 1)] + numbers + [:go_on(2, 1)])
  expect items.map(item => item.kind?.depth() else -1) == [0, 1, 2, 2, 1, 2, 2, 0]
  expect_right_levels(items)
  expect_nothing_split(items, Paper { height: each(5, 8, 12) })
}
