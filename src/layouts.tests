import ./description
import ./model { Placing, Sample }
import ./ranking { compare, summary }
import ./samples { ramp }
import ./statement { Problem }

test "every choice of free pulleys is tried once" {
  text = ramp
      .replace("run head tail length=25m", "run head bend length=1m\nrun bend tail length=24m")
      .replace("at=tail,head", "at=tail,bend")
    + "\npulley bend wrap=180deg\ndrive extra at=head,bend,tail grip=0.3 efficiency=90%"
  expect summary(text).map(each => each.cut_last(' ').0 + "").sorted()
    == ["head+bend tail", "head+tail bend", "tail+head bend"]
}

test "a drive and the take-up can't share a pulley" {
  expect summary(ramp.replace("head,tail", "head").replace("tail,head", "head")) fails Problem {
    line: none,
    ..,
  }
}

// The model's points for a layout of its conveyor.
pub fn points_of(layout: Layout) -> Placing {
  Placing { take_up: point_of(layout.take_up), drives: layout.drives.map(point_of) }
}

pub fn point_of(place: Place) -> Int {
  place.pulley.name.to_int() else panic("not the model's pulley")
}

test "each of the model's six layouts gets one design" (sample: Sample) {
  placings = compare(description.parse(sample.description())).map(each => points_of(each.layout))
  expect placings.size == 6 and Set.of(placings).size == 6
}
