// Where exercises of about a sheet's length go on both sides, compared with the slow model.
import ./layout { Layout, Row }
import ./outline { Kind }
import ./paper { Paper }
import ./sides_model { Height, alone, expect_nothing_split, made_up, right_sides, wholes_at }

fn lay_out(seed: Int, height: Height, is_numbered: Bool) -> Layout {
  paper = Paper { width: 20, height, is_numbered, is_two_sided: true }
  Layout(made_up(seed, paper.room()), paper)
}

test "the sides are the model's, and split nothing that fits on a side or a sheet" (
  seed: u16,
  height: Height,
  is_numbered: Bool,
) {
  set_time_limit(120s)
  laid_out = lay_out(seed, height, is_numbered)
  expect laid_out.sides == right_sides(laid_out)
  expect_nothing_split(laid_out)
}

test "an empty back is named for the first thing after it that fits on a sheet" (seed: u16) {
  set_time_limit(120s)
  laid_out = lay_out(seed, 5, false)
  for back in laid_out.sides.filter(side => side.is_empty()) {
    whole = List
        .filled_by(laid_out.paragraphs.size, at => wholes_at(laid_out, at))
        .flat_map(wholes => wholes)
        .first_where(it => it.from >= back.to and alone(laid_out, it.from, it.to).size <= 2)
      else panic("something is kept together")
    expect laid_out.kept_after(back) == laid_out.rows[whole.from]
    expect whole.to - whole.from > 5
  }
}

// A sheet holds 14 rows. The first "(i)" takes 8, and would fit on one with the 5 of "1." and "(a)"
// above it. But all of "(a)" takes 11, and moving with "1." would push its end onto another sheet.
test "a long part doesn't pull its exercise apart, to move with more opening lines" {
  long = "x" + " crow".repeat(8)
  text = """
    x
    x
    # x
    # {long}
    Exercise 1 x
    1. {long}
    (a) x
    (i) x
    - x
    - x
    - x
    - {long}
    (i) x
    (i) x
    (a) x
    (a) x
    1. x
    """
  laid_out = Layout(text, Paper { width: 20, height: 7, is_two_sided: true })
  expect laid_out.sides.map(side => side.to - side.from) == [2, 7, 7, 7, 2]
  expect laid_out.sides == right_sides(laid_out)
  expect_nothing_split(laid_out)
}

test "those handouts leave backs empty for headings, exercises, parts and marked lines" {
  set_time_limit(120s)
  var moved = List<Row>()
  for seed in 0..200 {
    laid_out = lay_out(seed, 5, false)
    expect laid_out.sides == right_sides(laid_out)
    for back in laid_out.sides.filter(side => side.is_empty()) {
      moved.push(laid_out.rows[back.to])
    }
  }

  for kind in [Kind.heading, :exercise(0), :exercise(1), :exercise(2)] {
    expect moved.any(row => row.level.kind == kind)
  }

  expect moved.any(row => row.level.is_tied)
}
