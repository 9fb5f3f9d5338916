import ./condition { usual }
import ./description
import ./layouts
import ./samples { descent, ramp }

fn motors_of(text: Str) -> List<[F64; 4]> {
  conveyor = description.parse(text)
  rig = layouts.compare(conveyor)[0].layout.rig(conveyor, usual, layouts.states_of(conveyor, usual))
  conveyor.drives.map(drive => {
    found = motor(conveyor, drive, rig)
    [
      found.running.round(),
      found.starting.round(),
      found.holding_back.round(),
      found.braking_force.round(),
    ]
  })
}

// Full, the loop's drag is 3774.5 N running and 4689.5 N starting, at 2 m/s and 80%. Empty, it's
// 557.9 N running, and slowing 830 kg takes 830 N.
expect motors_of(ramp) == [[9436.0, 11724.0, 0.0, 272.0]]

test "a loaded descent has to be held back" {
  // The bags' 2275.1 N outweigh the 557.9 N of drag, and slowing 1,830 kg takes 1830 N more.
  expect motors_of(descent) == [[1395.0, 2432.0, 3434.0, 3547.0]]
}

test "a pulley's load is the resultant of its strands" {
  ends = Ends { entering: 400.0, leaving: 300.0 }
  pulley = Pulley { name: "p", wrap: 180.0.to_radians(), drag: 0.0, mass: 0.0 }
  expect physics.pulley_load(pulley, ends).is_near(700.0, 1e-9)
  expect physics.pulley_load(Pulley { ..pulley, wrap: 90.0.to_radians() }, ends)
    .is_near(500.0, 1e-9)
}
