import ./description
import ./samples { ramp }

fn ramp_drag(at: Size, motion: Motion) -> Effect {
  conveyor = description.parse(ramp)
  drag(conveyor.parts[at], conveyor.belt, motion)
}

fn pulley_of(degrees: F64) -> Pulley {
  Pulley { name: "p", wrap: degrees.to_radians(), drag: 0.0, mass: 0.0 }
}

// The climb is 25 m long, 24 m on the level and 7 m high. Empty, its drag is
// g * (0.05 * (5 * 25 + 10 * 24) + 10 * 7) = 88.25 g, and full it is 416.25 g.
expect ramp_drag(1, :running) == Effect { empty: 865_437, full: 4_082_018 }

// It moves 375 kg empty and 1,375 kg full, and gains 0.5 m/s or loses 1 m/s each second.
expect ramp_drag(1, :starting) == Effect { empty: 1_052_937, full: 4_769_518 }
expect ramp_drag(1, :braking) == Effect { empty: 490_437, full: 2_707_018 }

// The way down is (18.25 - 70) g, and a pulley has 100 N and 40 kg.
expect ramp_drag(3, :running) == Effect { empty: -507_494, full: -507_494 }
expect ramp_drag(0, :starting) == Effect { empty: 120_000, full: 120_000 }

test "2% of sag needs 6.25 times the weight between two rollers" {
  conveyor = description.parse(ramp)
  :run(up) = conveyor.parts[1] else panic("not a run")
  expect sag_tension(up, conveyor.belt) == 3_064_579
}

expect grip(0.35, pulley_of(180.0)) == 3_002_836
expect grip(0.01, pulley_of(1.0)) == 1_000_174

test "a strand carries half of the counterweight, or more if the wrap is less than a half turn" {
  take_up = TakeUp { places: [], plate: 20.0, carriage: 40.0 }
  expect stack(take_up, pulley_of(180.0)).carriage == 196_133
  expect stack(take_up, pulley_of(60.0)) == Stack { carriage: 392_266, plate: 196_133 }
}
