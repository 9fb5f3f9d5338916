import ./counterweight { Sizing }
import ./description
import ./model { Small }
import ./samples { ramp }

// Gives each design's drives, take-up and plates.
pub fn summary(text: Str) -> List<Text> {
  compare(description.parse(text)).map(each => {
    drives = each.layout.drives.map(place => place.pulley.name).join("+")
    plates = if each.sizing.works() { "{each.sizing.fewest}" } else { "none" }
    "{drives} {each.layout.take_up.pulley.name} {plates}"
  })
}

// The carriage pulls with 9807 N. A take-up at the tail puts the climb's 4769.5 N on top of that.
test "of two layouts with the same plates, the one with the lower peak comes first" {
  heavy =
    ramp.replace("30kg", "2000kg").replace("at=tail,head", each("at=tail,head", "at=head,tail"))
  expect summary(heavy) == ["tail head 0", "head tail 0"]
}

// Starting full, the belt enters the head 4829.5 N above the pull and leaves it 260 N above. Wet,
// it grips at 1.391 to 1, which takes a pull of 11,433 N, or 16.6 plates.
test "a condition can change which layout is best" {
  heavy = ramp.replace("30kg", "2000kg")
  expect summary(heavy) == ["tail head 0", "head tail 0"]
  expect summary(heavy + "\ncondition wet grip=30%")[0] == "head tail 17"
}

test "layouts that also tie on the peak keep the order of the at lists, the take-up's first" {
  text = """
    belt speed=1m/s mass=1kg/m strength=9kN start=1s brake=1s friction=0 rollers=0kg/m spacing=0m
    pulley a wrap=180deg
    pulley b wrap=180deg
    pulley c wrap=180deg
    run a b length=1m
    run b c length=1m
    run c a length=1m
    drive main at=c,b,a grip=0.3 efficiency=90%
    takeup at=b,c,a plate=1kg carriage=90kg
    """
  expect summary(text) == ["c b 0", "a b 0", "b c 0", "a c 0", "c a 0", "b a 0"]
}

// The loop's halves are the same, so its layouts tie whether they work or not.
test "writing a run as two never changes the order of layouts that tie" {
  (length, kilonewtons) = (each(20, 30, 40), each(20, 1))
  (first, places) = (each(1..length), each(["east", "west"], ["west", "east"]))
  ranked = compare(description.parse("""
    belt speed=1m/s mass=10kg/m strength={kilonewtons}kN start=4s brake=4s friction=0.03 rollers=5kg/m spacing=1m
    pulley east wrap=180deg
    pulley west wrap=180deg
    run east west length={length}m bags=30kg/m
    run west mid length={first}m bags=30kg/m
    run mid east length={length - first}m bags=30kg/m
    drive main at=east,west grip=0.35 efficiency=80%
    takeup at={places.join(",")} plate=20kg
    """))
  expect ranked.map(each => each.layout.take_up.pulley.name).join(",") == places.join(",")
}

// Its peak is on a grid of 0.0005 N or a micronewton above, so that ties often chain, or just miss.
data Entrant { works: Bool, has_plate: Bool, peak: Small }

fn Entrant.class(self) -> (Bool, Bool) { (not @works, @has_plate) }
fn Entrant.force(self) -> Force { 500 * (@peak / 2) + @peak % 2 }

test "each place goes to the first layout that ties with the best of those left" (
  entrants: List<Entrant>,
) {
  any_design = compare(description.parse(ramp))[0]
  designs = List.filled_by(entrants.size, at => Design {
    ..any_design,
    sizing: Sizing {
      ..any_design.sizing,
      fewest: if entrants[at].has_plate { 1 } else { 0 },
      most: if entrants[at].works { 1 } else { -1 },
    },
    peak: entrants[at].force(),
    to_hang: at,  // This only tells them apart.
  })

  var left = List.filled_by(entrants.size, at => (at, entrants[at]))
  for ranked in rank(designs) {
    (_, best) = left.min_by(((_, each)) => (each.class(), each.force())) else panic("none is left")
    next = left.find_where(((_, each)) => {
      each.class() == best.class() and each.force() - best.force() <= 1000
    }) else panic("the best ties with itself")

    expect ranked.to_hang == left.remove(next).0
  }

  expect left.is_empty()
}
