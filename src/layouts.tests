import ./description
import ./loading { newtons }
import ./model { Placing, Sample, Small, rounding }
import ./samples { ramp }

// Gives each design's drives, take-up and plates.
fn summary(text: Str) -> List<Text> {
  compare(description.parse(text)).map(each => {
    drives = each.layout.drives.map(place => place.pulley.name).join("+")
    plates = if each.sizing.works() { "{each.sizing.fewest}" } else { "none" }
    "{drives} {each.layout.take_up.pulley.name} {plates}"
  })
}

// By hand, with 98.07 N for a plate and 147.1 N for the carriage:
// - With the drive at the head, the tail needs 3064.6 N against sag. Braking leaves it 30 N above
//   the pull, which comes to 29.4 plates.
// - With the drive at the tail and a full belt starting, the foot of the climb is 4769.5 + 60 N
//   below the pull, which comes to 78.997 plates.
test "a climb is better pulled from the top" {
  expect summary(ramp) == ["head tail 30", "tail head 79"]
}

// The tail then needs 6129.2 N, which comes to 60.7 and 110.2 plates.
test "half the sag takes more plates" {
  expect summary(ramp.replace("brake=", "sag=1% brake=")) == ["head tail 61", "tail head 111"]
}

// At 2% of sag, the plates lead to 7918.6 N and 7954.3 N at the top of the climb or just after it.
test "a layout is ruled out if its plates would break the belt" {
  expect summary(ramp.replace("20kN", "7.955kN")) == ["head tail 30", "tail head 79"]
  expect summary(ramp.replace("20kN", "7.954kN")) == ["head tail 30", "tail head none"]
  expect summary(ramp.replace("20kN", "7.918kN")) == ["head tail none", "tail head none"]
}

// The carriage pulls with 9807 N. A take-up at the tail puts the climb's 4769.5 N on top of that.
test "of two layouts with the same plates, the one with the lower peak comes first" {
  heavy =
    ramp.replace("30kg", "2000kg").replace("at=tail,head", each("at=tail,head", "at=head,tail"))
  expect summary(heavy) == ["tail head 0", "head tail 0"]
}

test "layouts that also tie on the peak keep the order of the at lists, the take-up's first" {
  text = """
    belt speed=1m/s mass=1kg/m strength=9kN start=1s brake=1s friction=0 rollers=0kg/m spacing=0m
    pulley a wrap=180deg
    pulley b wrap=180deg
    pulley c wrap=180deg
    run a b length=1m
    run b c length=1m
    run c a length=1m
    drive main at=c,b,a grip=0.3 efficiency=90%
    takeup at=b,c,a plate=1kg carriage=90kg
    """
  expect summary(text) == ["c b 0", "a b 0", "b c 0", "a c 0", "c a 0", "b a 0"]
}

// The loop's halves are the same, so its layouts tie whether they work or not.
test "writing a run as two never changes the order of layouts that tie" {
  (length, kilonewtons) = (each(20, 30, 40), each(20, 1))
  (first, places) = (each(1..length), each(["east", "west"], ["west", "east"]))
  ranked = compare(description.parse("""
    belt speed=1m/s mass=10kg/m strength={kilonewtons}kN start=4s brake=4s friction=0.03 rollers=5kg/m spacing=1m
    pulley east wrap=180deg
    pulley west wrap=180deg
    run east west length={length}m bags=30kg/m
    run west mid length={first}m bags=30kg/m
    run mid east length={length - first}m bags=30kg/m
    drive main at=east,west grip=0.35 efficiency=80%
    takeup at={places.join(",")} plate=20kg
    """))
  expect ranked.map(each => each.layout.take_up.pulley.name).join(",") == places.join(",")
}

// Its peak is on a grid of 0.0005 N or a micronewton above, so that ties often chain, or just miss.
data Entrant { works: Bool, has_plate: Bool, peak: Small }

fn Entrant.class(self) -> (Bool, Bool) { (not @works, @has_plate) }
fn Entrant.force(self) -> Force { 500 * (@peak / 2) + @peak % 2 }

test "each place goes to the first layout that ties with the best of those left" (
  entrants: List<Entrant>,
) {
  any_design = compare(description.parse(ramp))[0]
  designs = List.filled_by(entrants.size, at => Design {
    ..any_design,
    sizing: Sizing {
      ..any_design.sizing,
      fewest: if entrants[at].has_plate { 1 } else { 0 },
      most: if entrants[at].works { 1 } else { -1 },
    },
    peak: entrants[at].force(),
    to_hang: at,  // This only tells them apart.
  })

  var left = List.filled_by(entrants.size, at => (at, entrants[at]))
  for ranked in rank(designs) {
    (_, best) = left.min_by(((_, each)) => (each.class(), each.force())) else panic("none is left")
    next = left.find_where(((_, each)) => {
      each.class() == best.class() and each.force() - best.force() <= 1000
    }) else panic("the best ties with itself")

    expect ranked.to_hang == left.remove(next).0
  }

  expect left.is_empty()
}

// Starting full, the belt enters the head 4829.5 N above the pull and leaves it 260 N above. Wet,
// it grips at 1.391 to 1, which takes a pull of 11,433 N, or 16.6 plates.
test "a condition can change which layout is best" {
  heavy = ramp.replace("30kg", "2000kg")
  expect summary(heavy) == ["tail head 0", "head tail 0"]
  expect summary(heavy + "\ncondition wet grip=30%")[0] == "head tail 17"
}

test "every choice of free pulleys is tried once" {
  text = ramp
      .replace("run head tail length=25m", "run head bend length=1m\nrun bend tail length=24m")
      .replace("at=tail,head", "at=tail,bend")
    + "\npulley bend wrap=180deg\ndrive extra at=head,bend,tail grip=0.3 efficiency=90%"
  expect summary(text).map(each => each.cut_last(' ').0 + "").sorted()
    == ["head+bend tail", "head+tail bend", "tail+head bend"]
}

test "a drive and the take-up can't share a pulley" {
  expect summary(ramp.replace("head,tail", "head").replace("tail,head", "head")) fails Problem {
    line: none,
    ..,
  }
}

// The model's points for a layout of its conveyor.
pub fn points_of(layout: Layout) -> Placing {
  Placing { take_up: point_of(layout.take_up), drives: layout.drives.map(point_of) }
}

pub fn point_of(place: Place) -> Int {
  place.pulley.name.to_int() else panic("not the model's pulley")
}

test "each of the model's six layouts gets one design" (sample: Sample) {
  placings = compare(description.parse(sample.description())).map(each => points_of(each.layout))
  expect placings.size == 6 and Set.of(placings).size == 6
}

test "every layout's plates are the fewest that pass in the model, and work if they can" (
  sample: Sample,
) {
  set_time_limit(120s)
  for each in compare(description.parse(sample.description())) {
    (placing, plates) = (points_of(each.layout), F64(each.sizing.fewest))
    worst = sample.worst(placing, plates)
    expect worst.grip_or_sag() > -rounding
    expect plates == 0.0 or sample.worst(placing, plates - 1.0).grip_or_sag() < rounding
    expect if each.sizing.works() { worst.strength > -rounding } else { worst.strength < rounding }
  }
}

test "every layout's peak is the model's highest tension" (sample: Sample) {
  set_time_limit(120s)
  conveyor = description.parse(sample.description())
  for each in compare(conveyor) {
    worst = sample.worst(points_of(each.layout), F64(each.sizing.fewest))
    expect (conveyor.belt.strength - newtons(each.peak)).is_near(worst.strength, rounding)
  }
}

test "a layout passes with just the plates that pass every condition written out" (sample: Sample) {
  alone = sample.mornings().map(morning => compare(description.parse(morning.written_out())))
  for each in compare(description.parse(sample.description())) {
    sizings = alone.flat_map(designs => {
      designs
        .filter(other => points_of(other.layout) == points_of(each.layout))
        .map(other => other.sizing)
    })

    expect sizings.size == alone.size
    expect sizings.map(sizing => sizing.fewest).max() == each.sizing.fewest
    expect sizings.map(sizing => sizing.most).min() == each.sizing.most

    // Not even a micronewton differs.
    expect sizings.map(sizing => sizing.most_pull).min() == each.sizing.most_pull
    named = each.sizing.governing
    expect sizings[named.condition].governing.limit.pull == named.limit.pull
  }
}
