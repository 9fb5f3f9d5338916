// Reads the printed report back, and checks what it says against the slow model.
import ./description
import ./layouts
import ./model { Pace, Placing, Sample, rounding }

// A force is printed to the nearest newton.
const printing = rounding + 0.5

fn report_of(text: Str) -> Text {
  conveyor = description.parse(text)
  write(conveyor, layouts.compare(conveyor), true)
}

// The cells of each line under a heading, or no lines if the report doesn't have that heading.
fn section(report: Str, heading: Str) -> List<List<Text>> {
  text = report.split_text("\n\n").first_where(each => each.starts_with(heading)) else return []
  text.lines()[1..].map(line => {
    line.split_text("  ").filter(cell => not cell.is_blank()).map(cell => cell.trim() + "")
  })
}

fn whole(text: Str) -> Int { text.to_int() else panic("'{text}' isn't a whole number") }
fn number(text: Str) -> F64 { text.to_float() else panic("'{text}' isn't a number") }

fn placing_of(row: [Text]) -> Placing {
  Placing { drives: row[0].split(',').map(whole), take_up: whole(row[1]) }
}

// Turns "bags on 0>2 and 3>0" into the model's bits.
fn loading_of(text: Str) -> Int {
  if text == "empty" { return 0 }
  if text == "full" { return 255 }
  var bits = 0
  for stretch in text.trim_prefix("bags on ").split_text(" and ") {
    (from, to) = (whole(stretch[..1]), whole(stretch[2..]))
    for run in from..if to > from { to } else { to + 4 } { bits |= 3 << (2 * (run % 4)) }
  }

  bits
}

// The model's margin in a case such as "sag before 2, braking, bags on 0>2".
fn margin(sample: Sample, placing: Placing, plates: F64, case: Str) -> F64 {
  [check, pace_name, bags] = case.split_text(", ").list() else panic("'{case}' isn't a case")
  pace = Pace.from_name(pace_name) else panic("'{case}' has no motion")
  walk = sample.walk(placing, plates, pace, loading_of(bags))
  words = check.words().list()
  at = whole(words[2])
  (entering, leaving) = (walk.entering[at], walk.leaving[at])
  match (words[..], placing.drives.find(at)) {
    (["sag", "after", _], _) => sample.sag_margin(at, leaving)
    (["sag", "before", _], _) => sample.sag_margin((at + 3) % 4, entering)
    (["strength", "at", _], _) => sample.strength_margin(max(entering, leaving))
    (["grip", "at", _], some(drive)) => sample.grip_margin(drive, at, leaving, entering)
    (["grip", "at", _, "holding", "back"], some(drive)) =>
      sample.grip_margin(drive, at, entering, leaving)
    else => panic("'{case}' has no check")
  }
}

// These plates stop the belt slipping and sagging, and with one fewer it fails in the named case.
fn check_fewest(sample: Sample, placing: Placing, plates: F64, case: Str) {
  expect sample.worst(placing, plates).grip_or_sag > -rounding
  expect not case.starts_with("strength")
  expect plates == 0.0 or margin(sample, placing, plates - 1.0, case) < rounding
}

// These plates don't break the belt, and with one more it breaks in the named case.
fn check_most(sample: Sample, placing: Placing, plates: F64, case: Str) {
  expect plates < 0.0 or sample.worst(placing, plates).strength > -rounding
  expect case.starts_with("strength")
  expect margin(sample, placing, plates + 1.0, case) < rounding
}

// Splits "43 plates, for strength at 1, …" into the 43 and what follows the separator.
fn count_and_rest(text: Str, separator: Str) -> (F64, Text) {
  (count, some(rest)) = text.cut_text(separator) else panic("'{text}' has no '{separator}'")
  (number(count.cut(' ').0), rest)
}

test "each layout's line is true of the model, and the best come first" (sample: Sample) {
  set_time_limit(120s)
  rows = section(report_of(sample.description()), "Lightest counterweight")[1..]
  var ranks = List<(Bool, F64, F64)>(), placings = List<Placing>()
  for index, row in rows {
    if row.size == 1 { continue }
    placing = placing_of(row)
    placings.push_unique(placing)
    if row[2] == "none" {
      (fewest, needs) = count_and_rest(row[5].trim_prefix("needs "), " for ")
      but = rows[index + 1][0].replace("the bare carriage", "over -1 plates")
      (most, breaks) = count_and_rest(but.trim_prefix("but over "), " is too much for ")
      check_fewest(sample, placing, fewest, needs)
      check_most(sample, placing, most, breaks)
      expect most < fewest
      ranks.push((true, fewest, 0.0))
    } else {
      (plates, peak) = (number(row[2]), number(row[4]))
      spare = sample.worst(placing, plates).strength
      check_fewest(sample, placing, plates, row[5])
      expect spare > -rounding and spare.is_near(sample.strength_margin(peak), printing)
      expect number(row[3]) == sample.kilograms(plates)
      ranks.push((false, plates, peak))
    }
  }

  expect ranks.size == 6 and placings.size == 6
  expect every i in 1..6 { ranks[i - 1] <= ranks[i] }
}

test "the recommendation is the first layout, if that works" (sample: Sample) {
  report = report_of(sample.description())
  first = section(report, "Lightest counterweight")[1]
  rows = section(report, "Best layout")
  if first[2] == "none" {
    expect report.starts_with("No layout works.\n") and rows.is_empty()
    expect not report.contains("best layout")
    return
  }

  placing = placing_of(first)
  var expected = List<List<Text>>()
  for drive, at in placing.drives {
    expected.push(["Drive {["main", "booster"][drive]}", "at {at}"])
  }

  plates = whole(first[2]).with_noun("plate", "plates").replace(",", "")
  expected.push(["Take-up", "at {placing.take_up}"])
  expected.push(["Counterweight", "{plates}, {first[3]} kg with the carriage"])
  expected.push(["Governing case", first[5]])
  expect rows[..rows.size - 1] == expected

  (most, breaks) = count_and_rest(rows[rows.size - 1][1], ", for ")
  check_most(sample, placing, most, breaks)
}
