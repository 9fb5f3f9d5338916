fn length_in(text: Str) -> F64 { (parse(7, text) else panic("blank")).number(:length) }

fn refusal(text: Str) -> Text {
  _ = length_in(text) catch problem { return problem.message }
  "accepted"
}

expect parse(1, " \t# nothing here") is none
expect length_in("run a b\trise=1m length=2.5m# a comment") == 2.5
expect length_in("run a b") fails Problem { line: 7, message: "this run needs length=" }

expect refusal("rum a b") == "'rum' isn't one of: belt, pulley, run, drive, takeup, condition"
expect refusal("run a length=2m") == "a run takes two names, where it begins and ends"
expect refusal("run a b length=2m length=2m") == "length is given twice"
expect refusal("run a b lenght=2m").starts_with("a run has no setting 'lenght', only: length rise")
expect refusal("run a b length=2 m").starts_with("unexpected 'm'")
expect refusal("run a,c b length=2m").starts_with("unexpected 'a,c'")
expect refusal("run a\u{1b}[2J b length=2m") == "the line has a control character"

test "a number needs its unit, and has to be in range" {
  value = each("2", "2km", "2mm", "0m", "-1m", "100001m", "1e400m", "nanm", "m", "", "1.0000001m")
  expect refusal("run a b length={value}")
    == "length has to be from 0.001m to 100000m, with at most 6 decimals, and not '{value}'"
}

test "a grip is at most 1, a wrap is under a full turn, and a percentage is at most 100" {
  (line, quantity, highest, too_high) = each(
    ("drive d grip=", Quantity.grip, "1", "1.000001"),
    ("pulley p wrap=", Quantity.wrap, "359deg", "360deg"),
    ("drive d efficiency=", Quantity.efficiency, "100%", "100.000001%"),
    ("belt hold=", Quantity.hold, "100%", "100.000001%"),
  )
  expect (parse(7, line + highest) else panic("blank")).number(quantity) succeeds
  expect (parse(7, line + too_high) else panic("blank")).number(quantity) fails Problem {
    line: 7,
    ..,
  }
}

test "a default is only for a setting that's left out" {
  run = parse(1, "run a b bags=3kg/m") else panic("blank")
  expect run.number(:bags, 9) == 3.0
  expect run.number(:rise, 9) == 9.0
}
