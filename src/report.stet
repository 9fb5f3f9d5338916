// Writes the report, a section at a time.
import ./amount { plain }
import ./cases
import ./coasting { ever_slides }
import ./conveyor { Conveyor, Drive }
import ./designs { Design, stack_of }
import ./duty
import ./loading { newtons }
import ./rigging { rigs_of }
import ./safety { Rig }
import ./state { Direction }
import ./steps { by_part }
import ./tension { Circuit }
import ./wording { columns, fixed }

// The designs come with the best first.
pub fn write(conveyor: Conveyor, designs: [Design], shows_tensions: Bool) -> Text {
  claim if ever_slides(conveyor, :backward) { result.contains("WARNING: the belt runs backward") }
  claim if ever_slides(conveyor, :forward) { result.contains("WARNING: the belt runs forward") }

  // Pulley loads and tensions are only worked out for the pull of the plates to hang.
  claim before duty.peak_load(_, _, _, pull) { pull == designs[0].pull }
  claim before Circuit.tensions(_, _, pull) { pull == designs[0].pull }

  best = designs[0]
  works = best.sizing.works()
  rigs = rigs_of(best.layout, conveyor)
  var sections: List<Text> = [
    if works { recommendation(conveyor, best) } else { "No layout works.\n" },
    without_power(conveyor),
    comparison(conveyor, designs),
  ]
  if conveyor.conditions.size > 1 { sections.push(each_alone(conveyor, best, rigs)) }
  sections.push(motors(conveyor, rigs))
  if works { sections.push(pulley_loads(conveyor, best, rigs)) }
  loadings = cases.choose(conveyor, best)
  for condition, rig in rigs {
    sections.push(cases.summary(conveyor, best, condition, rig, loadings))
  }

  if works and shows_tensions {
    for condition, rig in rigs {
      sections.push(cases.tensions(conveyor, best, condition, rig, loadings))
    }
  }

  sections.join("\n")
}

fn without_power(conveyor: Conveyor) -> Text {
  claim if ever_slides(conveyor, :backward) { result.contains("WARNING: the belt runs backward") }
  claim if ever_slides(conveyor, :forward) { result.contains("WARNING: the belt runs forward") }

  "Without power, trusting {plain(conveyor.belt.hold_percent)}% of the friction\n"
    + verdict(conveyor, :backward)
    + verdict(conveyor, :forward)
}

fn verdict(conveyor: Conveyor, direction: Direction) -> Text {
  claim ever_slides(conveyor, direction)
    == result.starts_with("  WARNING: the belt runs {direction.name}")

  warning =
    coasting.warning(conveyor, direction) else return "  No loading runs {direction.name}.\n"
  cure = match direction {
    :backward => "backstop or brake"
    :forward => "brake"
  }

  force = newtons(warning.force).ceil().to_int() else panic("a description's ranges bound it")
  bags = wording.loading(conveyor.parts, warning.loading)
  "  WARNING: the belt runs {direction.name}. It takes a {cure} of {force} N to hold it.\n"
    + "    Worst loading: {bags}{wording.ending(conveyor, warning.condition)}\n"
    + each_brake(conveyor.drives, force)
}

// The plates only hold a stopped belt if every drive holds its share.
fn each_brake(drives: [Drive], force: Int) -> Text {
  if drives.size == 1 { return "" }
  forces = duty.brakes(drives, force)
  needs = List.filled_by(drives.size, at => "{forces[at]} N for {drives[at].name}")
  "    Each drive needs its own: {needs.join(", ")}\n"
}

fn recommendation(conveyor: Conveyor, best: Design) -> Text {
  (layout, sizing) = (best.layout, best.sizing)
  var rows = List<List<Text>>()
  for index, drive in conveyor.drives {
    rows.push(["Drive {drive.name}", "at {layout.drives[index].pulley.name}"])
  }

  rows.push(["Take-up", "at {layout.take_up.pulley.name}"])
  rows.push(["Counterweight", plates_and_mass(conveyor, sizing.fewest)])
  (wanted, spare) = (conveyor.take_up.spare, best.to_hang - sizing.fewest)
  if wanted > 0 {
    rows.push(["To hang", "{plates_and_mass(conveyor, best.to_hang)} ({spare} spare)"])
  }

  if spare < wanted {
    rows.push(["", "but not the {wanted} spare that you asked for, which is too much for strength"])
  }

  rows.push(["Governing case", wording.case(conveyor, layout, sizing.governing)])
  rows.push([
    "At most",
    "{plates(sizing.most)}, for {wording.case(conveyor, layout, sizing.breaking)}",
  ])
  "Best layout\n" + columns(rows, "ll")
}

fn plates(count: i128) -> Text {
  if count == 1 { "1 plate" } else { "{count} plates" }
}

fn mass(conveyor: Conveyor, count: i128) -> Text {
  fixed(conveyor.take_up.carriage + F64(count) * conveyor.take_up.plate, 1)
}

fn plates_and_mass(conveyor: Conveyor, count: i128) -> Text {
  "{plates(count)}, {mass(conveyor, count)} kg with the carriage"
}

fn comparison(conveyor: Conveyor, designs: [Design]) -> Text {
  var rows: List<List<Text>> = [
    ["Drive at", "Take-up at", "Plates", "Mass kg", "Peak N", "Governing case"],
  ]
  for design in designs {
    (layout, sizing) = (design.layout, design.sizing)
    drives = layout.drives.map(place => place.pulley.name).join(",")
    needs = wording.case(conveyor, layout, sizing.governing)
    peak = fixed(newtons(design.peak), 0)
    if sizing.works() {
      rows.push([
        drives,
        layout.take_up.pulley.name,
        "{sizing.fewest}",
        mass(conveyor, sizing.fewest),
        peak,
        needs,
      ])
    } else {
      allowed = if sizing.most < 0 {
        "the bare carriage is"
      } else {
        "over {plates(sizing.most)} is"
      }

      breaks = wording.case(conveyor, layout, sizing.breaking)
      rows.push([
        drives,
        layout.take_up.pulley.name,
        "none",
        "-",
        "-",
        "needs {plates(sizing.fewest)} for {needs}",
      ])
      rows.push(["", "", "", "", "", "but {allowed} too much for {breaks}"])
    }
  }

  "Lightest counterweight for each layout\n" + columns(rows, "llrrrl")
}

fn each_alone(conveyor: Conveyor, design: Design, rigs: [Rig]) -> Text {
  var rows: List<List<Text>> = [["Condition", "Grip needs", "Sag needs", "Strength allows"]]
  stack = stack_of(design.layout, conveyor)
  for at, condition in conveyor.conditions {
    pulls = rigs[at].separately()
    most = stack.most_for(pulls.strength)
    rows.push([
      condition.name,
      "{stack.fewest_for(pulls.grip)}",
      "{stack.fewest_for(pulls.sag)}",
      if most < 0 { "none" } else { "{most}" },
    ])
  }

  "Plates for each condition alone, in the first layout\n" + columns(rows, "lrrr")
}

fn motors(conveyor: Conveyor, rigs: [Rig]) -> Text {
  var rows: List<List<Text>> = [
    ["Drive", "Running kW", "Starting kW", "Holding back kW", "Braking force N"],
  ]
  for drive in conveyor.drives {
    motor = duty.motor(conveyor, drive, rigs)
    kilowatts =
      [motor.running, motor.starting, motor.holding_back].map(watts => fixed(watts / 1000.0, 2))
    rows.push([drive.name] + kilowatts + [fixed(motor.braking_force, 0)])
  }

  "Motor power, the most under any loading\n" + columns(rows, "lrrrr")
}

fn pulley_loads(conveyor: Conveyor, design: Design, rigs: [Rig]) -> Text {
  var rows: List<List<Text>> = [["Pulley", "Load N", "Entering N", "Leaving N", "While"]]
  step_of = by_part(design.layout, List.filled_by(conveyor.parts.size, step => step))
  for at, part in conveyor.parts {
    :pulley(pulley) = part else continue
    peak = duty.peak_load(pulley, step_of[at], rigs, design.pull)
    forces = [peak.load, peak.ends.entering, peak.ends.leaving].map(force => fixed(force, 0))
    rows.push(
      [pulley.name] + forces + [peak.motion.name + wording.ending(conveyor, peak.condition)]
    )
  }

  "Pulley loads in the best layout, the most under any loading\n" + columns(rows, "lrrrl")
}
