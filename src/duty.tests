import ./description
import ./layouts { point_of, points_of }
import ./model { Pace, Sample, rounding }
import ./ranking
import ./rigging { rigs_of }
import ./samples { descent, ramp }
import ./steps { by_part }

fn motors_of(text: Str) -> List<[F64; 4]> {
  conveyor = description.parse(text)
  rigs = rigs_of(ranking.compare(conveyor)[0].layout, conveyor)
  conveyor.drives.map(drive => {
    found = motor(conveyor, drive, rigs)
    [
      found.running.round(),
      found.starting.round(),
      found.holding_back.round(),
      found.braking_force.round(),
    ]
  })
}

// Full, the loop's drag is 3774.5 N running and 4689.5 N starting, at 2 m/s and 80%. Empty, it's
// 557.9 N running, and slowing 830 kg takes 830 N.
expect motors_of(ramp) == [[9436.0, 11724.0, 0.0, 272.0]]

test "a loaded descent has to be held back" {
  // The bags' 2275.1 N outweigh the 557.9 N of drag, and slowing 1,830 kg takes 1830 N more.
  expect motors_of(descent) == [[1395.0, 2432.0, 3434.0, 3547.0]]
}

// The friction is 557.9 N empty and 1028.6 N full. Twice that has to be driven, and half of it
// helps to hold the descent back.
test "each of a motor's figures comes from the condition that's worst for it" {
  expect motors_of(descent + "\ncondition stiff friction=200%\ncondition free friction=50%")
    == [[2790.0, 3827.0, 4463.0, 4062.0]]
}

test "every layout's motors do the most that the model asks of them" (sample: Sample) {
  set_time_limit(120s)
  conveyor = description.parse(sample.description())
  for each in ranking.compare(conveyor) {
    worst = sample.worst(points_of(each.layout), F64(each.sizing.fewest))
    rigs = rigs_of(each.layout, conveyor)
    for index, drive in conveyor.drives {
      found = motor(conveyor, drive, rigs)
      at_rim = sample.drives()[index].percent() / 100.0 / sample.speed()
      share = sample.share(index)
      expect (found.running * at_rim / share).is_near(worst.driving[Int(Pace.running)], rounding)
      expect (found.starting * at_rim / share).is_near(worst.driving[Int(Pace.starting)], rounding)
      expect (found.holding_back / sample.speed() / share).is_near(
        worst.holding_back[Int(Pace.running)],
        rounding,
      )
      expect (found.braking_force / share).is_near(worst.holding_back[Int(Pace.braking)], rounding)
    }
  }
}

fn head_load(lines: Str) -> PulleyLoad {
  conveyor = description.parse("{ramp}\n{lines}")
  best = ranking.compare(conveyor)[0]
  rigs = rigs_of(best.layout, conveyor)
  peak_load(best.layout.drives[0].pulley, 1, rigs, best.pull)
}

// The climb's 650 N of friction tighten one strand, and the way back's 179 N slacken the other. So
// each 0.0001% adds 0.00047 N.
test "a pulley's load names the first condition that's within 0.001 N of the most" {
  tied = head_load("condition a friction=100.0002%")
  expect tied.condition == 0 and tied.load > head_load("").load
  expect head_load("condition a friction=100.0003%").condition == 1
}

test "a pulley's load is the resultant of its strands" {
  ends = Ends { entering: 400.0, leaving: 300.0 }
  pulley = Pulley { name: "p", wrap: 180.0.to_radians(), drag: 0.0, mass: 0.0 }
  expect physics.pulley_load(pulley, ends).is_near(700.0, 1e-9)
  expect physics.pulley_load(Pulley { ..pulley, wrap: 90.0.to_radians() }, ends)
    .is_near(500.0, 1e-9)
}

test "every layout's pulley loads are the model's highest, with the plates to hang" (
  sample: Sample,
) {
  set_time_limit(120s)
  conveyor = description.parse(sample.description())
  for each in ranking.compare(conveyor) {
    hung = sample.worst(points_of(each.layout), F64(each.to_hang))
    rigs = rigs_of(each.layout, conveyor)
    step_of = by_part(each.layout, List.filled_by(conveyor.parts.size, step => step))
    for place in conveyor.take_up.places {
      peak = peak_load(place.pulley, step_of[place.at], rigs, each.pull)
      expect peak.load.is_near(hung.pulley_loads[point_of(place)], rounding)
    }
  }
}
