import ./outline { Kind }

// The rows are written as "H" for a heading, "P" for prose and a digit for a depth in an exercise.
// The answer has a "|" where a sheet ends.
fn paged(shape: Str, room: Int = 5) -> Text {
  require room > 0

  rows = shape.chars.list().map(mark => match mark {
    'H' => Kind.heading
    'P' => Kind.prose
    else => Kind.exercise(Int(mark) - Int('0'))
  })

  paginate(rows.map(kind => Level { kind }), room)
    .map(sheet => "{shape[sheet.from..sheet.to]}")
    .join("|")
}

test "prose fills each sheet" {
  expect paged("") == ""
  expect paged("PPPPP") == "PPPPP"
  expect paged("PPPPPP") == "PPPPP|P"
}

test "an exercise moves to the next sheet only if it has to" {
  expect paged("PP011P") == "PP011|P"
  expect paged("PPP011P") == "PPP|011P"
  expect paged("P01111") == "P|01111"
}

test "an exercise that's too long for a sheet starts at once, and breaks between its parts" {
  expect paged("P011111") == "P0111|11"
  expect paged("P012122") == "P012|122"
  expect paged("PPPP012122") == "PPPP|012|122"
}

test "a heading stays with what follows it, if they fit on a sheet together" {
  expect paged("PPPPHP") == "PPPP|HP"
  expect paged("PPHH01") == "PP|HH01"
  expect paged("PH01111") == "PH|01111"
  expect paged("PPPPH") == "PPPPH"
  expect paged("HHHHHH") == "HHHHH|H"
}
