import ./samples { ramp, with_spare }

// What is said of the ramp after one piece of its text is replaced.
fn refusal(from: Str, to: Str) -> Text {
  _ = parse(ramp.replace(from, to)) catch problem {
    return "{problem.line else 0}: {problem.message}"
  }

  "accepted"
}

fn refusal_with(line: Str) -> Text { refusal("carriage=30kg", "carriage=30kg\n{line}") }

test "the parts are in the order of travel, and a run falls back on the belt's settings" {
  conveyor = parse(ramp)
  [:pulley(tail), :run(up), :pulley(head), :run(down)] = conveyor.parts else panic("wrong parts")
  expect (tail.name, head.name) == ("tail", "head")
  expect (up.spacing, up.bags, down.spacing, down.bags) == (1.0, 40.0, 2.0, 0.0)
  expect conveyor.drives[0].places.map(place => place.at) == [2, 0]
  expect (conveyor.belt.strength, conveyor.belt.sag, conveyor.belt.hold()) == (20_000.0, 0.02, 0.5)
}

// No two numbers are the same, and none is a default, so that none can stand in for another.
const every_setting = """
  takeup at=c,a plate=21kg carriage=22kg spare=35
  drive first at=a,c grip=0.25 efficiency=75% share=23
  run b c length=24m rise=-12.5m
  pulley c wrap=90deg drag=25N mass=26kg
  run a b length=27m rise=14m bags=28kg/m friction=0.29 rollers=30kg/m spacing=31m
  belt speed=3m/s mass=4kg/m strength=5kN sag=1% start=6s brake=7s hold=80% friction=0.08 rollers=9kg/m spacing=10m
  pulley a wrap=200deg
  run c a length=32m rise=-1.5m friction=0 rollers=0kg/m spacing=0m
  drive second at=c grip=0.33 efficiency=34%
  """

expect parse(every_setting).belt == Belt {
  speed: 3.0,
  mass: 4.0,
  strength: 5000.0,
  sag: 0.01,
  start_time: 6.0,
  brake_time: 7.0,
  hold_percent: 80,
}

test "a run's own settings come before the belt line's, even if they are 0" {
  [:run(bare), :pulley(_), :run(zeros), :pulley(_), :run(own)] =
    parse(every_setting).parts else panic("wrong parts")
  expect (own.from, own.to, own.length, own.rise, own.bags) == ("a", "b", 27.0, 14.0, 28.0)
  expect (own.friction, own.rollers, own.spacing) == (0.29, 30.0, 31.0)
  expect (zeros.friction, zeros.rollers, zeros.spacing) == (0.0, 0.0, 0.0)
  expect (bare.friction, bare.rollers, bare.spacing) == (0.08, 9.0, 10.0)
}

fn setting(key: Str, value: Int?, unit: Str) -> Text {
  if value is some(number) { "{key}={number}{unit}" } else { "" }
}

// Each setting is left out, 0 or more than 0, on the belt line and on the run's own.
test "a run only takes the belt line's rollers, or needs any, if it isn't a slider bed" {
  (belt_rollers, rollers): (Int?, Int?) = (each(none, 0, 5), each(none, 0, 3))
  (belt_spacing, spacing): (Int?, Int?) = (each(none, 0, 1), each(none, 0, 2))
  text = ramp
    .replace("rollers=5kg/m", setting("rollers", belt_rollers, "kg/m"))
    .replace("spacing=1m", setting("spacing", belt_spacing, "m"))
    .replace("spacing=2m", "spacing=2m rollers=1kg/m")
    .replace(
      "bags=",
      "{setting("rollers", rollers, "kg/m")} {setting("spacing", spacing, "m")} bags=",
    )
  expected: Int? = match spacing else belt_spacing {
    none => none
    some(0) => rollers else 0
    some(_) => rollers else belt_rollers
  }

  if expected is some(mass) {
    expect parse(text).parts[1] is :run(climb) and climb.rollers == F64(mass)
  } else {
    expect parse(text) fails Problem { line: 4, .. }
  }
}

test "a run that lacks both rollers and spacing is asked for rollers first" {
  expect refusal("rollers=5kg/m spacing=1m", "")
    == "4: this run needs rollers=, since the belt line has none"
}

test "each setting of a pulley, a drive and the take-up is read" {
  a = Place { at: 3, pulley: Pulley { name: "a", wrap: 200.0.to_radians(), drag: 0.0, mass: 0.0 } }
  c = Place { at: 1, pulley: Pulley { name: "c", wrap: 90.0.to_radians(), drag: 25.0, mass: 26.0 } }
  conveyor = parse(every_setting)
  expect conveyor.take_up == TakeUp { places: [c, a], plate: 21.0, carriage: 22.0, spare: 35 }
  expect conveyor.drives == [
    Drive { name: "first", places: [a, c], grip: 0.25, efficiency: 0.75, share: 23 },
    Drive { name: "second", places: [c], grip: 0.33, efficiency: 0.34, share: 1 },
  ]
  expect parse(every_setting.replace("carriage=22kg", "")).take_up.carriage == 0.0
}

test "a file that was saved on Windows reads the same" {
  expect parse("\u{feff}" + ramp.replace("\n", "\r\n")) == parse(ramp)
}

test "a carriage return is refused with its line's number, unless it ends that line" {
  var lines = ramp.lines().map(line => line + " # a comment")
  lines.insert(3, "")
  index = each(0..lines.size)
  at = each(0..=lines[index].size)
  is_at_end = at == lines[index].size
  lines[index].insert(at, "\r")
  text = lines.join("\n") + each("", "\n")
  if is_at_end {
    expect parse(text) == parse(ramp)
  } else {
    expect parse(text) fails Problem {
      line: index + 1,
      message: "a carriage return can only be at the end of a line",
    }
  }
}

test "only one carriage return can end a line" {
  windows = ramp.replace("\n", "\r\n")
  expect parse(windows + each("\r\r", "\r\r\n")) fails Problem { line: 7, .. }
  expect parse(ramp.replace("\n", "\r")) fails Problem { line: 1, .. }
}

test "any other kind of line break in a comment is part of that comment" {
  mark = each("\u{b}", "\u{c}", "\u{85}", "\u{2028}", "\u{2029}")
  expect parse(ramp + "\n# the old one{mark}takeup at=head plate=5kg") == parse(ramp)
}

test "there has to be exactly one tensioning device" {
  rule = "there has to be exactly one tensioning device (a takeup line)"
  expect refusal("takeup", "# takeup") == "0: {rule}, but there's none"
  expect refusal_with("takeup at=head plate=5kg") == "8: {rule}, and line 7 has another"
}

test "the belt has to be one closed loop" {
  rule = "the belt isn't one closed loop"
  expect refusal("run ", "# ") == "0: {rule}: there's no run line"
  expect refusal("run head tail", "run head tial") == "5: {rule}: no run leaves tial"
  expect refusal("run head tail", "run head head") == "5: {rule}: another run also reaches head"
  expect refusal_with("run head x length=1m") == "8: {rule}: another run also leaves head"
  expect refusal_with("run x x length=1m") == "8: {rule}: this run isn't on the loop through tail"
  expect refusal("rise=-7m", "rise=-6.5m") == "0: {rule}: its rises add up to 0.5m, and not to 0m"
}

type Millimetres = Int where 1 <= it <= 9_000_000
type OtherRuns = List<Millimetres> where 1 <= it.size <= 5

// A level loop, whose runs are on the first lines.
fn loop_of(lengths: [Amount]) -> Text {
  runs =
    List.filled_by(lengths.size, at => "run {at} {(at + 1) % lengths.size} length={lengths[at]}m")
  rest = ramp.lines().filter(line => not line.starts_with("run"))
  "{runs.join("\n")}\n{rest.join("\n").replace("tail", "0").replace("head", "1")}"
}

test "any run can be twice as long as all of the others together, and no longer" (
  drawn: OtherRuns,
  position: u8,
  more: u16,
) {
  var lengths = drawn.map(millimetres => Amount(0.001) * millimetres)
  (at, others) = (Int(position) % (drawn.size + 1), lengths.sum())
  lengths.insert(at, others * 2)
  expect parse(loop_of(lengths)) succeeds

  lengths[at] += Amount(0.000001) * (1 + Int(more))
  expect parse(loop_of(lengths)) fails Problem {
    line: at + 1,
    message: "the belt isn't one closed loop: this run is {plain(lengths[at])}m long, which is more than twice the {plain(others)}m of all the others together",
  }
}

test "a loop of one run can't meet" {
  text = ramp
    .replace("run tail head length=25m rise=7m", "run tail tail length=25m")
    .replace("run head", "# run head")
    .replace("pulley head", "# pulley head")
    .replace("head,tail", "tail")
    .replace("tail,head", "tail")
  expect parse(text) fails Problem { line: 4, .. }
}

test "other mistakes" {
  expect refusal("belt ", "# ") == "0: there has to be exactly one belt line, but there's none"
  expect refusal("drive", "#") == "0: there has to be a drive line"
  expect refusal_with("drive main") == "8: there's already a drive named main"
  expect refusal_with("pulley head wrap=9deg") == "8: there's already a pulley named head"
  expect refusal_with("pulley snub wrap=9deg") == "8: no run passes the pulley snub"
  expect refusal("at=head,tail", "at=head,x") == "6: at= lists 'x', which has no pulley line"
  expect refusal("at=head,tail", "at=head,head") == "6: at= lists head twice"
  expect refusal("grip=", "share=1.5 grip=") == "6: share has to be a whole number"
  expect refusal("25m", "6m") == "4: a run can't rise or fall by more than its length"
  expect refusal("spacing=1m", "") == "4: this run needs spacing=, since the belt line has none"
}

test "spare is a whole number from 0 to 100, and is 0 if it's left out" {
  count = each(0..=100)
  expect parse(with_spare(ramp, "{count}{each("", ".0")}")).take_up.spare == count
  expect parse(ramp) == parse(with_spare(ramp, 0))
}

test "any other spare is refused" {
  value = each("-1", "101", "100.000001", "", "two", "2kg", "2%", "1,2", "2.0000001")
  expect parse(with_spare(ramp, value)) fails Problem {
    line: 7,
    message: "spare has to be from 0 to 100, with at most 6 decimals, and not '{value}'",
  }

  expect parse(with_spare(ramp, each("0.000001", "1.5", "99.999999"))) fails Problem {
    line: 7,
    message: "spare has to be a whole number",
  }
}

test "a run can be vertical, but no steeper either way" {
  expect refusal("25m", "7m") == "accepted"
  expect refusal("25m rise=-7m", "6m rise=-7m")
    == "5: a run can't rise or fall by more than its length"
}

test "a mistake on the belt line is refused even if no run falls back on it" {
  text =
    ramp.replace("length=", "friction=0 rollers=0kg/m length=").replace("bags=", "spacing=1m bags=")
  key = each("friction", "rollers", "spacing")
  expect parse(text) succeeds
  expect parse(text.replace_first("{key}=", "{key}=-")) fails Problem { line: 1, .. }
}

test "the usual condition is first, and the others follow in the order of their lines" {
  text =
    "condition wet grip=62.5% friction=90%\n{ramp}\ncondition cold friction=130%\ncondition same"
  expect parse(ramp).conditions == [usual]
  expect parse(text).conditions.map(each => (each.name, each.friction_percent, each.grip_percent))
    == [("usual", 100, 100), ("wet", 90, 62.5), ("cold", 130, 100), ("same", 100, 100)]
}

test "a condition's percentages are from 1% to 1000%" {
  expect refusal_with("condition c friction={each("1", "1000")}%") == "accepted"
  (key, value) = (each("friction", "grip"), each("0%", "0.999999%", "1000.000001%", "90", "0.9"))
  expect refusal_with("condition c {key}={value}")
    == "8: {key} has to be from 1% to 1000%, with at most 6 decimals, and not '{value}'"
}

test "a condition can scale a setting to the end of its range, and no further" {
  (from, to, at_end, past_end, complaint) = each(
    (
      "spacing=2m",
      "spacing=2m friction=0.4",
      "friction=500",
      "friction=500.000001",
      "friction of the run from head to tail out of its range, from 0 to 2",
    ),
    (
      "friction=0.05",
      "friction=1.6",
      "friction=125",
      "friction=125.000001",
      "friction of the run from tail to head out of its range, from 0 to 2",
    ),
    (
      "drag=100N",
      "drag=800000N",
      "friction=125",
      "friction=125.000001",
      "drag of the pulley tail out of its range, from 0N to 1000000N",
    ),
    (
      "grip=0.35",
      "grip=0.1",
      "grip=1000",
      "grip=9.999999",
      "grip of the drive main out of its range, from 0.01 to 1",
    ),
    (
      "grip=0.35",
      "grip=0.1",
      "grip=10",
      "grip=1",
      "grip of the drive main out of its range, from 0.01 to 1",
    ),
    (
      "grip=0.35",
      "grip=0.4",
      "grip=250",
      "grip=250.000001",
      "grip of the drive main out of its range, from 0.01 to 1",
    ),
  )
  text = ramp.replace(from, to)
  expect parse("condition c {at_end}%\n{text}") succeeds
  expect parse("condition c {past_end}%\n{text}") fails Problem {
    line: 1,
    message: "this condition takes the {complaint}",
  }
}

test "every drive's grip is scaled, but not a friction that no run falls back on" {
  expect parse(every_setting + "\ncondition c grip=310%") fails Problem { line: 10, .. }
  text = ramp.replace("friction=0.05", "friction=2").replace("length=", "friction=0.1 length=")
  expect parse(text + "\ncondition c friction=200%") succeeds
}
