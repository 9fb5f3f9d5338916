import ./description
import ./samples { ramp }

// Gives each design's drives, take-up and plates.
fn summary(text: Str) -> List<Text> {
  compare(description.parse(text)).map(each => {
    drives = each.layout.drives.map(place => place.pulley.name).join("+")
    plates = if each.sizing.works() { "{each.sizing.fewest}" } else { "none" }
    "{drives} {each.layout.take_up.pulley.name} {plates}"
  })
}

// By hand, with 98.07 N for a plate and 147.1 N for the carriage:
// - With the drive at the head, the tail needs 3064.6 N against sag. Braking leaves it 30 N above
//   the pull, which comes to 29.4 plates.
// - With the drive at the tail and a full belt starting, the foot of the climb is 4769.5 + 60 N
//   below the pull, which comes to 78.997 plates.
test "a climb is better pulled from the top" {
  expect summary(ramp) == ["head tail 30", "tail head 79"]
}

// Those plates lead to 7918.6 N and 7954.3 N at the top of the climb or just after it.
test "a layout is ruled out if its plates would break the belt" {
  expect summary(ramp.replace("20kN", "7.955kN")) == ["head tail 30", "tail head 79"]
  expect summary(ramp.replace("20kN", "7.954kN")) == ["head tail 30", "tail head none"]
  expect summary(ramp.replace("20kN", "7.918kN")) == ["head tail none", "tail head none"]
}

test "every choice of free pulleys is tried once" {
  text = ramp
      .replace("run head tail length=25m", "run head bend length=1m\nrun bend tail length=24m")
      .replace("at=tail,head", "at=tail,bend")
    + "\npulley bend wrap=180deg\ndrive extra at=head,bend,tail grip=0.3 efficiency=90%"
  expect summary(text).map(each => each.cut_last(' ').0 + "").sorted()
    == ["head+bend tail", "head+tail bend", "tail+head bend"]
}

test "a drive and the take-up can't share a pulley" {
  expect summary(ramp.replace("head,tail", "head").replace("tail,head", "head")) fails Problem {
    line: none,
    ..,
  }
}
