// Makes up worksheets whose levels are known, types them as a teacher would, and checks what a
// pupil gets. The proofs start from each row's level, so they can't tell if a label was misread.
import ./layout { Layout }
import ./paper { Paper }

type Counting = numbers | letters | romans | capitals

table Marks | before: Str | after: Str {
  full_stop | ""          | "."
  bracket   | ""          | ")"
  brackets  | "("         | ")"
}

const romans = "i ii iii iv v vi vii viii ix x xi xii".words().list().map(word => "{word}")

// A list, and how many of its items have been typed.
data Numbering { counting: Counting, marks: Marks, items: Int = 1 }

fn Numbering.label(self) -> Text {
  name = match @counting {
    :numbers => "{@items}"
    :letters => "{Char(u8(Int('a') + @items - 1))}"
    :capitals => "{Char(u8(Int('A') + @items - 1))}"
    :romans => romans[@items - 1]
  }

  "{@marks.before}{name}{@marks.after}"
}

// Whether README.md says that this list is read as one inside all of those.
fn can_nest(inner: Numbering, lists: [Numbering]) -> Bool {
  alike = lists.filter(list => list.counting == inner.counting)
  is_after_h = lists.any(list => list.counting == :letters and list.items == 8)
  match inner.counting {
    :numbers => inner.marks != :full_stop and alike.all(list => list.marks != inner.marks)
    :romans => alike.is_empty() and not is_after_h
    :letters | :capitals => alike.is_empty()
  }
}

type Levels = Int where 0 <= it <= 3
type Items = Int where 1 <= it <= 4
type Step = begin_list(Counting, Marks) | go_on(levels_out: Levels, items: Items)

data Item { label: Text, level: Int }

fn worksheet(exercise_marks: Marks, steps: [Step]) -> List<Item> {
  var lists: List<Numbering> = [Numbering { counting: :numbers, marks: exercise_marks }]
  var typed: List<Item> = [latest_item(lists)]
  for step in steps {
    match step {
      :begin_list(counting, marks) => if can_nest(Numbering { counting, marks }, lists) {
        lists.push(Numbering { counting, marks })
        typed.push(latest_item(lists))
      }
      :go_on(levels_out, items) => {
        level = max(lists.size - 1 - levels_out, 0)
        for _ in 0..min(items, romans.size - lists[level].items) {
          lists.truncate(level + 1)
          lists[level].items += 1
          typed.push(latest_item(lists))
        }
      }
    }
  }

  typed
}

fn latest_item(lists: [Numbering]) -> Item {
  Item { label: lists[lists.size - 1].label(), level: lists.size - 1 }
}

// Every third item runs over onto a second row.
fn lay_out(items: [Item], paper: Paper) -> Layout {
  var text = ""
  for at, item in items {
    words = if at % 3 == 2 { paper.width / 5 } else { 1 }
    text.add("{item.label}{" crow".repeat(words)}\n")
  }

  Layout(text, paper)
}

test "the items of a list all start in their level's cell" (marks: Marks, steps: List<Step>) {
  items = worksheet(marks, steps.first_items(40))
  typed_lines = lay_out(items, Paper {}).rows.chunks_by(row => row.line).list()
  expect typed_lines.map(rows => rows[0].cells.find_where(cell => cell.role != :space))
    == items.map(item => some(min(2 * item.level, 6)))
}

test "a question and its options that fit on a sheet are on one" (
  marks: Marks,
  steps: List<Step>,
  paper: Paper,
) {
  items = worksheet(marks, steps.first_items(40))
  laid_out = lay_out(items, paper)
  for from, question in items {
    var to = from + 1
    while to < items.size and items[to].level > question.level { to += 1 }
    rows_on_each = laid_out.sheets.map(sheet => {
      laid_out.rows[sheet.from..sheet.to].count(row => from <= row.line < to)
    })

    expect rows_on_each.sum() > paper.room() or rows_on_each.count(rows => rows > 0) == 1
  }
}
