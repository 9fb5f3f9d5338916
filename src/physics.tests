import ./condition { usual }
import ./description
import ./loading { newtons }
import ./samples { ramp }

// Whether a part of the ramp has these drags in newtons, to the nearest micronewton.
fn has_drag(at: Size, state: State, empty: F64, full: F64, condition: Condition = usual) -> Bool {
  conveyor = description.parse(ramp)
  found = drag(conveyor.parts[at], conveyor.belt, condition, state)
  newtons(found.empty).is_near(empty, 0.51e-6) and newtons(found.full).is_near(full, 0.51e-6)
}

fn pulley_of(degrees: F64) -> Pulley {
  Pulley { name: "p", wrap: degrees.to_radians(), drag: 0.0, mass: 0.0 }
}

// The climb is 25 m long, 24 m on the level and 7 m high. Empty, its drag is
// g * (0.05 * (5 * 25 + 10 * 24) + 10 * 7) = 88.25 g, and full it is 416.25 g.
expect has_drag(1, :moving(:running), 865.4368625, 4082.0180625)

// It moves 375 kg empty and 1,375 kg full, and gains 0.5 m/s or loses 1 m/s each second.
expect has_drag(1, :moving(:starting), 1052.9368625, 4769.5180625)
expect has_drag(1, :moving(:braking), 490.4368625, 2707.0180625)

// The way down is (18.25 - 70) g, and a pulley has 100 N and 40 kg.
expect has_drag(3, :moving(:running), -507.4941375, -507.4941375)
expect has_drag(0, :moving(:starting), 120.0, 120.0)

// At rest, the climb lifts 70 g or 350 g, and half of its friction is 9.125 g or 33.125 g.
expect has_drag(1, :stopped(:backward), 596.97981875, 3107.48221875)
expect has_drag(1, :stopped(:forward), 775.95118125, 3757.17278125)
expect has_drag(0, :stopped(:backward), -50.0, -50.0)

// Twice the friction adds 18.25 g or 66.25 g to the climb, and `hold` takes its share of that too.
// Lift and inertia stay as they were.
test "a condition scales a run's friction and a pulley's drag" {
  stiff = Condition { name: "stiff", friction_percent: 200, grip_percent: 50 }
  expect has_drag(1, :moving(:starting), 1231.908225, 5419.208625, stiff)
  expect has_drag(1, :stopped(:backward), 507.4941375, 2782.6369375, stiff)
  expect has_drag(0, :moving(:starting), 220.0, 220.0, stiff)
}

test "2% of sag needs 6.25 times the weight between two rollers, less the leeway" {
  conveyor = description.parse(ramp)
  :run(up) = conveyor.parts[1] else panic("not a run")
  expect sag_tension(up, conveyor.belt) == 3_064_578_125 - 10_000

  // At 3%, it comes to 2,043,052,083.3 micronewtons.
  expect sag_tension(up, Belt { ..conveyor.belt, sag: 0.03 }) == 2_043_052_083 - 10_000
}

expect grip(0.35, pulley_of(180.0)) == 3_002_836
expect grip(0.01, pulley_of(1.0)) == 1_000_174

test "a strand carries half of the counterweight, or more if the wrap is less than a half turn" {
  take_up = TakeUp { places: [], plate: 20.0, carriage: 40.0 }
  expect stack(take_up, pulley_of(180.0)).carriage == 196_133_000
  expect stack(take_up, pulley_of(60.0)) == Stack { carriage: 392_266_000, plate: 196_133_000 }
}
