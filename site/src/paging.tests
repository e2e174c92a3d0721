import ./outline { Kind }

// The rows are written as "H" for a heading, "P" for prose and a digit for a depth in an exercise.
// The answer has a "|" where a side ends.
fn paged(shape: Str, room: Int = 5) -> Text {
  require room > 0

  rows = shape.chars.list().map(code => match code {
    'H' => Kind.heading
    'P' => Kind.prose
    else => Kind.exercise(Int(code) - Int('0'))
  })

  paginate(rows.map(kind => Level { kind }), room)
    .map(side => "{shape[side.from..side.to]}")
    .join("|")
}

test "prose fills each side" {
  expect paged("") == ""
  expect paged("PPPPP") == "PPPPP"
  expect paged("PPPPPP") == "PPPPP|P"
}

test "an exercise moves to the next side only if it has to" {
  expect paged("PP011P") == "PP011|P"
  expect paged("PPP011P") == "PPP|011P"
  expect paged("P01111") == "P|01111"
}

test "an exercise that's too long for a side starts at once, and breaks between its parts" {
  expect paged("P011111") == "P0111|11"
  expect paged("P012122") == "P012|122"
  expect paged("PPPP012122") == "PPPP|012|122"
}

test "a heading stays with what follows it, if they fit on a side together" {
  expect paged("PPPPHP") == "PPPP|HP"
  expect paged("PPHH01") == "PP|HH01"
  expect paged("PH01111") == "PH|01111"
  expect paged("PPPPH") == "PPPPH"
  expect paged("HHHHHH") == "HHHHH|H"
}
