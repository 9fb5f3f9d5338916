// Checks what the printed report says against the slow model. readback.tests does the reading.
import ./model { Morning, Pace, Placing, Sample, Walk, drive_names, rounding }
import ./readback {
  about_the_lightest, brakes, count_and_rest, each_drive, ending, first_layout, in_morning,
  load_cases, loading_of, number, placing_of, report_of, section, whole,
}
import ./samples { ramp }

// A force is printed to the nearest newton.
const printing = rounding + 0.5

// The model's margin in a case such as "sag before 2, braking, bags on 0>2 (wet)".
fn margin(sample: Sample, placing: Placing, plates: F64, named: Str) -> F64 {
  (case, morning) = in_morning(sample, named)
  [check, pace_name, bags] = case.split_text(", ").list() else panic("'{case}' isn't a case")
  walk = if pace_name == "stopped" {
    is_backward = not check.ends_with("holding back")
    expect check.starts_with("grip") and morning.needs_grip(placing, is_backward)
    morning.stopped(placing, plates, is_backward, loading_of(bags))
  } else {
    pace = Pace.from_name(pace_name) else panic("'{case}' has no motion")
    morning.walk(placing, plates, pace, loading_of(bags))
  }

  words = check.words().list()
  at = whole(words[2])
  (entering, leaving) = (walk.entering[at], walk.leaving[at])
  match (words[..], placing.drives.find(at)) {
    (["sag", "after", _], _) => sample.sag_margin(at, leaving)
    (["sag", "before", _], _) => sample.sag_margin((at + 3) % 4, entering)
    (["strength", "at", _], _) => sample.strength_margin(max(entering, leaving))
    (["grip", "at", _], some(drive)) => morning.grip_margin(drive, at, leaving, entering)
    (["grip", "at", _, "holding", "back"], some(drive)) =>
      morning.grip_margin(drive, at, entering, leaving)
    else => panic("'{case}' has no check")
  }
}

// These plates stop the belt slipping and sagging, and with one fewer it fails in the named case.
fn check_fewest(sample: Sample, placing: Placing, plates: F64, case: Str) {
  expect sample.worst(placing, plates).grip_or_sag() > -rounding
  expect not case.starts_with("strength")
  expect plates == 0.0 or margin(sample, placing, plates - 1.0, case) < rounding
}

// These plates don't break the belt, and with one more it breaks in the named case.
fn check_most(sample: Sample, placing: Placing, plates: F64, case: Str) {
  expect plates < 0.0 or sample.worst(placing, plates).strength > -rounding
  expect case.starts_with("strength")
  expect margin(sample, placing, plates + 1.0, case) < rounding
}

test "each layout's line is true of the model, and the best come first" (sample: Sample) {
  set_time_limit(120s)
  rows = section(report_of(sample.description()), "Lightest counterweight")[1..]
  var ranks = List<(Bool, F64, F64)>(), placings = List<Placing>()
  for index, row in rows {
    if row.size == 1 { continue }
    placing = placing_of(row)
    placings.push_unique(placing)
    if row[2] == "none" {
      (fewest, needs) = count_and_rest(row[5].trim_prefix("needs "), " for ")
      but = rows[index + 1][0].replace("the bare carriage", "over -1 plates")
      (most, breaks) = count_and_rest(but.trim_prefix("but over "), " is too much for ")
      check_fewest(sample, placing, fewest, needs)
      check_most(sample, placing, most, breaks)
      expect most < fewest
      ranks.push((true, fewest, 0.0))
    } else {
      (plates, peak) = (number(row[2]), number(row[4]))
      strength_margin = sample.worst(placing, plates).strength
      check_fewest(sample, placing, plates, row[5])
      expect strength_margin > -rounding
      expect strength_margin.is_near(sample.strength_margin(peak), printing)
      expect number(row[3]) == sample.kilograms(plates)
      ranks.push((false, plates, peak))
    }
  }

  expect ranks.size == 6 and placings.size == 6
  expect every i in 1..6 { ranks[i - 1] <= ranks[i] }
}

test "the recommendation is the first layout, if that works" (sample: Sample) {
  report = report_of(sample.description())
  first = section(report, "Lightest counterweight")[1]
  rows = section(report, "Best layout")
  if first[2] == "none" {
    expect report.starts_with("No layout works.\n") and rows.is_empty()
    expect not report.contains("best layout")
    return
  }

  placing = placing_of(first)
  var expected = List<List<Text>>()
  for drive, at in placing.drives { expected.push(["Drive {drive_names[drive]}", "at {at}"]) }

  plates = whole(first[2]).with_noun("plate", "plates").replace(",", "")
  expected.push(["Take-up", "at {placing.take_up}"])
  expected.push(["Counterweight", "{plates}, {first[3]} kg with the carriage"])
  (most, breaks) = count_and_rest(rows[rows.size - 1][1], ", for ")
  check_most(sample, placing, most, breaks)

  (fewest, wanted) = (whole(first[2]), sample.spare_plates())
  fits = F64(fewest + wanted) <= most
  if wanted > 0 {
    hung = if fits { fewest + wanted } else { most.to_int() else panic("not a count") }
    count = hung.with_noun("plate", "plates").replace(",", "")
    mass = sample.kilograms(F64(hung)).to_fixed(1)
    expected.push(["To hang", "{count}, {mass} kg with the carriage ({hung - fewest} spare)"])
  }

  if not fits {
    expected.push(["but not the {wanted} spare that you asked for, which is too much for strength"])
  }

  expected.push(["Governing case", first[5]])
  expect rows[..rows.size - 1] == expected
}

// This doesn't ask how the plates were found. It hangs them, and tries every loading.
test "the plates to hang never let the belt slip, sag or break" (sample: Sample) {
  (placing, some(plates)) = first_layout(report_of(sample.description())) else return
  worst = sample.worst(placing, plates)
  expect worst.grip_or_sag() > -rounding and worst.strength > -rounding
}

test "spares change only what to hang, the pulley loads and the tensions" (sample: Sample) {
  without = report_of(Sample { ..sample, spare: none }.description())
  report = report_of(sample.description())
  if sample.spare_plates() == 0 or without.starts_with("No layout works.") {
    expect report == without
  } else {
    expect about_the_lightest(report) == about_the_lightest(without)
  }
}

test "the warnings are true of the model" (sample: Sample) {
  report = report_of(sample.description())
  lines = section(report, "Without power").map(cells => cells[0])
  var next = 0
  for (way, cure) in [("backward", "backstop or brake"), ("forward", "brake")] {
    hardest = sample.hardest_push(way == "backward")
    if lines[next] == "No loading runs {way}." {
      expect hardest < rounding
      next += 1
      continue
    }

    // The force is rounded up, so that a brake of that size does hold.
    warning = "WARNING: the belt runs {way}. It takes a {cure} of "
    force = number(lines[next].trim_prefix(warning).trim_suffix(" N to hold it."))
    expect force >= 1.0 and hardest - 0.001 < force < hardest + 1.001
    (bags, morning) = in_morning(sample, lines[next + 1].trim_prefix("Worst loading: "))
    expect morning.push(way == "backward", loading_of(bags)).is_near(hardest, rounding)
    next += 2
    if sample.booster is not none {
      expect lines[next].starts_with(each_drive)
      for drive, own in brakes(sample, report, way) {
        expect own - 1.0 < force * sample.share(drive) + 1e-9 < own + 2e-9
      }

      next += 1
    }
  }

  expect next == lines.size
  expect report.contains("trusting {sample.belt.hold.map(hold => 11 * hold) else 50}% of")
}

type Percent = Int where 0 <= it <= 99
type Millionths = Int where 0 <= it <= 999_999

test "any hold that's accepted is printed digit for digit" (percent: Percent, part: Millionths) {
  given = "{percent}.{part.zero_pad(6)}"
  var shown = copy given
  while shown.ends_with("0") { _ = shown.pop() }
  report = report_of(ramp.replace("brake=", "hold={given}% brake="))
  expect report.contains("trusting {shown.trim_suffix(".")}% of")
}

// This doesn't ask how the plates were found. It does as the report says, stops the belt under each
// loading that leans on the drives, warning or no warning, and looks for a slide.
test "with the plates and the brakes that are given, a stopped belt stays put" (sample: Sample) {
  set_time_limit(120s)
  report = report_of(sample.description())
  for way in ["backward", "forward"] {
    (is_backward, fitted) = (way == "backward", brakes(sample, report, way))
    for row in section(report, "Lightest counterweight")[1..] {
      plates = row.get(2)?.to_float() else continue
      placing = placing_of(row)
      for morning in sample.mornings() {
        check_stays_put(morning, placing, plates, is_backward, fitted)
      }
    }

    (best, some(to_hang)) = first_layout(report) else continue
    for morning in sample.mornings() {
      check_stays_put(morning, best, to_hang, is_backward, fitted)
    }
  }
}

fn check_stays_put(
  morning: Morning,
  placing: Placing,
  plates: F64,
  is_backward: Bool,
  fitted: [F64],
) {
  free = morning.with_free_drives(placing)
  for loading in 0..256 {
    if free.push(is_backward, loading) <= 0.0 { continue }
    walk = morning.stopped(placing, plates, is_backward, loading)
    needs_brakes = morning.push(is_backward, loading) > 0.0
    for drive, at in placing.drives {
      (entering, leaving) = (walk.entering[at], walk.leaving[at])
      (slack, tight) = if is_backward { (leaving, entering) } else { (entering, leaving) }
      expect morning.grip_margin(drive, at, slack, tight) > -rounding
      if needs_brakes {
        expect walk.force.abs() * morning.sample.share(drive) < fitted[drive] + 0.001
        expect morning.grip_margin(drive, at, tight, slack) > -rounding
      }
    }
  }
}

test "each condition's own plates are the model's, for each check alone" (sample: Sample) {
  set_time_limit(120s)
  report = report_of(sample.description())
  rows = section(report, "Plates for each condition alone")
  if sample.conditions.is_empty() {
    expect rows.is_empty() and not report.contains("usual")
    return
  }

  placing = first_layout(report).0
  expect rows[1..].map(row => row[0]) == sample.mornings().map(morning => morning.name)
  for index, morning in sample.mornings() {
    [_, grip, sag, strength] = rows[1 + index] else panic("not a condition")
    check_need(number(grip), plates => morning.worst(placing, plates).grip)
    check_need(number(sag), plates => morning.worst(placing, plates).sag)
    most = if strength == "none" { -1.0 } else { number(strength) }
    expect strength == "none" or (most >= 0.0 and morning.worst(placing, most).strength > -rounding)
    expect morning.worst(placing, most + 1.0).strength < rounding
  }
}

fn check_need(plates: F64, margin_with: fn(F64) -> F64) {
  expect plates >= 0.0 and margin_with(plates) > -rounding
  expect plates == 0.0 or margin_with(plates - 1.0) < rounding
}

test "a condition that scales nothing is never named, and changes no answer" (drawn: Sample) {
  alone = Sample { ..drawn, conditions: [] }.description()
  (before, after) =
    (report_of(alone), report_of(alone + "\ncondition same").replace(" (usual)", ""))
  for heading in ["Best layout", "Without power", "Lightest", "Motor power", "Pulley loads"] {
    expect section(after, heading) == section(before, heading)
  }
}

test "motor power is the most that the model asks of each drive" (sample: Sample) {
  report = report_of(sample.description())
  worst = sample.worst(first_layout(report).0, 0.0)
  rows = section(report, "Motor power")[1..]
  expect rows.size == sample.drives().size
  for index, drive in sample.drives() {
    [name, running, starting, holding_back, braking] = rows[index] else panic("not a motor")
    at_rim = sample.share(index) * sample.speed() / 1000.0
    at_shaft = at_rim * 100.0 / drive.percent()
    expect name == drive_names[index]
    expect number(running).is_near(at_shaft * worst.driving[Int(Pace.running)], 0.0051)
    expect number(starting).is_near(at_shaft * worst.driving[Int(Pace.starting)], 0.0051)
    expect number(holding_back).is_near(at_rim * worst.holding_back[Int(Pace.running)], 0.0051)
    expect number(braking)
      .is_near(sample.share(index) * worst.holding_back[Int(Pace.braking)], printing)
  }
}

test "a pulley's load is the model's highest, and some loading gives its tensions" (
  sample: Sample,
) {
  report = report_of(sample.description())
  (placing, some(plates)) = first_layout(report) else return
  worst = sample.worst(placing, plates)
  rows = section(report, "Pulley loads")[1..]
  expect rows.map(row => row[0]) == ["0", "1", "2"]
  for at, row in rows {
    (load, entering, leaving) = (number(row[1]), number(row[2]), number(row[3]))
    (pace_name, morning) = in_morning(sample, row[4])
    pace = Pace.from_name(pace_name) else panic("not a motion")
    expect load.is_near(worst.pulley_loads[at], printing)
    expect load.is_near(sample.pulley_load(at, entering, leaving), 3.0 * printing)
    walks = List.filled_by(256, bits => morning.walk(placing, plates, pace, bits))
    expect walks.any(walk => {
      walk.entering[at].is_near(entering, printing) and walk.leaving[at].is_near(leaving, printing)
    })
  }
}

// The model's bits for bags on each chosen run that can carry any.
fn bags_on(sample: Sample, is_chosen: fn(Int) -> Bool) -> Int {
  var bits = 0
  for run, station in sample.stations {
    if station.bags > 0 and is_chosen(run) { bits |= 3 << (2 * run) }
  }

  bits
}

test "the load cases are the usual ones and then the worst ones, each once" (sample: Sample) {
  report = report_of(sample.description())
  full = bags_on(sample, _ => true)
  var expected: List<Int> = [0]
  expected.push_unique(full)
  expected.push_unique(bags_on(sample, run => sample.rise(run) > 0))
  expected.push_unique(bags_on(sample, run => sample.rise(run) < 0))

  layouts = section(report, "Lightest counterweight")
  too_much = if section(report, "Best layout").last() is some(row) { row[1] } else { layouts[2][0] }
  for case in [layouts[1][5], too_much] {
    expected.push_unique(
      loading_of((in_morning(sample, case).0.cut_last(',').1 else "").trim()) & full
    )
  }

  for cells in section(report, "Without power") {
    if cells[0].strip_prefix("Worst loading: ") is some(bags) {
      expected.push_unique(loading_of(in_morning(sample, bags).0) & full)
    }
  }

  for morning in sample.mornings() {
    expect load_cases(report, morning).map(row => loading_of(row[5]) & full) == expected
  }
}

test "each load case has the model's forces and tensions" (sample: Sample) {
  report = report_of(sample.description())
  for morning in sample.mornings() { check_load_cases(report, morning) }
}

fn check_load_cases(report: Str, morning: Morning) {
  (placing, plates) = first_layout(report)
  for index, case in load_cases(report, morning) {
    bits = loading_of(case[5])
    (backward, forward) = (morning.push(true, bits), morning.push(false, bits))
    expect match case[4] {
      "RUNS BACKWARD" => backward > -rounding
      "RUNS FORWARD" => forward > -rounding
      else => case[4] == "stays" and max(backward, forward) < rounding
    }

    for pace in Pace.all {
      walk = morning.walk(placing, plates else 0.0, pace, bits)
      expect number(case[1 + Int(pace)]).is_near(walk.force, printing)
      if plates is none { continue }
      rows = section(report, "Tension in N around the best layout, {pace.name}{ending(morning)}\n")
      expected = points(walk, placing.take_up)
      expect rows[0][1 + index] == case[0]
      expect rows[1..].map(row => row[0]) == expected.map(point => point.0)
      expect every i, point in expected {
        number(rows[1 + i][1 + index]).is_near(point.1, printing)
      }
    }
  }
}

// Each point's name and tension, from the take-up around to the take-up again.
fn points(walk: Walk, take_up: Int) -> List<(Text, F64)> {
  var found: List<(Text, F64)> = [("leaving {take_up}", walk.leaving[take_up])]
  for turn in 1..=4 {
    at = (take_up + turn) % 4
    if at == 3 {
      found.push(("3", walk.entering[3]))
    } else {
      found.push(("entering {at}", walk.entering[at]))
      found.push(("leaving {at}", walk.leaving[at]))
    }
  }

  found
}
