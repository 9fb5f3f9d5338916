// The report's load cases: the usual ones, and those that turned out to be the worst for something.
// They only illustrate the answer, which is worked out for every loading.
import ./coasting
import ./condition { Condition }
import ./conveyor { Conveyor, Part }
import ./designs { Design }
import ./loading { Loading, newtons, total_under }
import ./safety { Rig }
import ./state { Direction, Motion }
import ./steps { by_part, by_step }
import ./wording { carries, columns, ending, fixed }

// Each loading is by part, and no two are the same.
pub fn choose(conveyor: Conveyor, design: Design) -> List<Loading> {
  parts = conveyor.parts
  var candidates: List<Loading> = [
    parts.map(_ => false),
    parts.map(_ => true),
    parts.map(part => part is :run(run) and run.rise > 0),
    parts.map(part => part is :run(run) and run.rise < 0),
    by_part(design.layout, design.sizing.governing.limit.loading),
    by_part(design.layout, design.sizing.breaking.limit.loading),
  ]

  for direction in Direction.all {
    if coasting.warning(conveyor, direction) is some(warning) { candidates.push(warning.loading) }
  }

  var chosen = List<Loading>()
  for candidate in candidates {
    chosen.push_unique(List.filled_by(parts.size, at => candidate[at] and carries(parts[at])))
  }

  chosen
}

fn letter(index: Size) -> Text { "{Char(u8(index) + 'A')}" }

// The rig is the design's in this condition.
pub fn summary(
  conveyor: Conveyor,
  design: Design,
  condition: Size,
  rig: Rig,
  cases: [Loading],
) -> Text {
  var rows: List<List<Text>> = [
    ["Case", "Running", "Starting", "Braking", "Without power", "Loading"],
  ]
  for index, case in cases {
    forces = Motion.all.map(motion => {
      fixed(
        newtons(total_under(rig.circuits.of(:moving(motion)).drags, by_step(design.layout, case))),
        0,
      )
    })

    without_power = unpowered(conveyor, conveyor.conditions[condition], case)
    rows.push([letter(index)] + forces + [without_power, wording.loading(conveyor.parts, case)])
  }

  "Load cases, with the force in N that the drives give together{ending(conveyor, condition)}\n"
    + columns(rows, "lrrrll")
}

fn unpowered(conveyor: Conveyor, condition: Condition, case: Loading) -> Text {
  for direction in Direction.all {
    if total_under(conveyor.pushes(condition, direction), case) > 0 {
      return "runs {direction.name}".upper_ascii()
    }
  }

  "stays"
}

// The tension at each point in each case, with a table for each motion.
pub fn tensions(
  conveyor: Conveyor,
  design: Design,
  condition: Size,
  rig: Rig,
  cases: [Loading],
) -> Text {
  layout = design.layout
  parts = by_step(layout, conveyor.parts)
  tables = Motion.all.map(motion => {
    walks = cases.map(
      case => rig.circuits.of(:moving(motion)).tensions(by_step(layout, case), design.pull)
    )
    var rows: List<List<Text>> = [["Point"] + List.filled_by(cases.size, letter)]
    for point in 0..=parts.size {
      rows.push([point_name(parts, point)] + walks.map(walk => fixed(walk[point], 0)))
    }

    "Tension in N around the best layout, {motion.name}{ending(conveyor, condition)}\n"
      + columns(rows, "l" + "r".repeat(cases.size))
  })

  tables.join("\n")
}

fn point_name(parts: [Part], point: Size) -> Text {
  match (parts[(point + parts.size - 1) % parts.size], parts[point % parts.size]) {
    (:pulley(pulley), _) => "leaving {pulley.name}"
    (_, :pulley(pulley)) => "entering {pulley.name}"
    (:run(run), :run(_)) => run.to
  }
}
