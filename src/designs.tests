import ./description
import ./layouts { points_of }
import ./loading { newtons }
import ./model { Sample, rounding }
import ./ranking { compare, summary }
import ./samples { ramp }

// By hand, with 98.07 N for a plate and 147.1 N for the carriage:
// - With the drive at the head, the tail needs 3064.6 N against sag. Braking leaves it 30 N above
//   the pull, which comes to 29.4 plates.
// - With the drive at the tail and a full belt starting, the foot of the climb is 4769.5 + 60 N
//   below the pull, which comes to 78.997 plates.
test "a climb is better pulled from the top" {
  expect summary(ramp) == ["head tail 30", "tail head 79"]
}

// The tail then needs 6129.2 N, which comes to 60.7 and 110.2 plates.
test "half the sag takes more plates" {
  expect summary(ramp.replace("brake=", "sag=1% brake=")) == ["head tail 61", "tail head 111"]
}

// At 2% of sag, the plates lead to 7918.6 N and 7954.3 N at the top of the climb or just after it.
test "a layout is ruled out if its plates would break the belt" {
  expect summary(ramp.replace("20kN", "7.955kN")) == ["head tail 30", "tail head 79"]
  expect summary(ramp.replace("20kN", "7.954kN")) == ["head tail 30", "tail head none"]
  expect summary(ramp.replace("20kN", "7.918kN")) == ["head tail none", "tail head none"]
}

test "every layout's plates are the fewest that pass in the model, and work if they can" (
  sample: Sample,
) {
  set_time_limit(120s)
  for each in compare(description.parse(sample.description())) {
    (placing, plates) = (points_of(each.layout), F64(each.sizing.fewest))
    worst = sample.worst(placing, plates)
    expect worst.grip_or_sag() > -rounding
    expect plates == 0.0 or sample.worst(placing, plates - 1.0).grip_or_sag() < rounding
    expect if each.sizing.works() { worst.strength > -rounding } else { worst.strength < rounding }
  }
}

test "every layout's peak is the model's highest tension" (sample: Sample) {
  set_time_limit(120s)
  conveyor = description.parse(sample.description())
  for each in compare(conveyor) {
    worst = sample.worst(points_of(each.layout), F64(each.sizing.fewest))
    expect (conveyor.belt.strength - newtons(each.peak)).is_near(worst.strength, rounding)
  }
}

test "a layout passes with just the plates that pass every condition written out" (sample: Sample) {
  alone = sample.mornings().map(morning => compare(description.parse(morning.written_out())))
  for each in compare(description.parse(sample.description())) {
    sizings = alone.flat_map(designs => {
      designs
        .filter(other => points_of(other.layout) == points_of(each.layout))
        .map(other => other.sizing)
    })

    expect sizings.size == alone.size
    expect sizings.map(sizing => sizing.fewest).max() == each.sizing.fewest
    expect sizings.map(sizing => sizing.most).min() == each.sizing.most

    // Not even a micronewton differs.
    expect sizings.map(sizing => sizing.most_pull).min() == each.sizing.most_pull
    named = each.sizing.governing
    expect sizings[named.condition].governing.limit.pull == named.limit.pull
  }
}
