// Belts that are built to sit exactly at a limit, so that the right answer is known. The slow model
// can't judge these, since it allows for rounding either way.
//
// They are worked out in exact decimals, with forces in kilograms. Each belt starts and stops at a
// tenth of gravity, so that inertia comes out in kilograms too.
import ./amount { Amount }
import ./coasting
import ./counterweight { Sizing }
import ./description
import ./model { Small }
import ./ranking
import ./rigging { rigs_of }
import ./state { Direction, State }

const motion = "speed=0.980665m/s start=1s brake=1s"

// Missing a limit by this many kilograms isn't rounding.
const hair: Amount = 0.01

fn times(a: Amount, b: Amount) -> Amount {
  product = a.mul(b, :down) else panic("too large")
  if a.mul(b, :up) != product { panic("{a} * {b} isn't exact") }
  product
}

// A level belt, which goes from the take-up along a slider bed, and then over a metre of loaded
// span to the drive. Its way back is too short to matter.
data Level {
  mass: Small,
  bags: Small,
  length: Small,
  friction: Small,
  sag: Small,
  spacing: Small,
  plate: Small,
  wrap: Wrap,
}

// A strand's tension is only a round share of the counterweight at these wraps.
table Wrap | degrees: Int | strands: Int {
  narrow   | 60           | 1
  half     | 180          | 2
  wide     | 300          | 1
}

fn Level.belt_mass(self) -> Amount { Amount(0.7) * (6 + @mass) }
fn Level.loaded_mass(self) -> Amount { @belt_mass() + Amount(5) * @bags }
fn Level.metres(self) -> Int { 10 + 3 * @length }
fn Level.bed_friction(self) -> Amount { Amount(0.005) * @friction }
fn Level.plate_mass(self) -> Amount { Amount(1.25) * (1 + @plate) }

// What the bed adds to the tension, at an acceleration that's a share of gravity.
fn Level.bed_drag(self, acceleration: Amount) -> Amount {
  times(@belt_mass() * @metres(), @bed_friction() + acceleration)
}

// The whole plates and the carriage that give this pull, with at least a hair in the carriage.
fn Level.counterweight(self, pull: Amount) -> (Int, Amount) {
  hanging = pull * @wrap.strands
  plates = (hanging - hair).units / @plate_mass().units
  (plates, hanging - @plate_mass() * plates)
}

// The spacing is chosen so that the span needs the weight of `@spacing` metres of itself.
fn Level.sizing(self, carriage: Amount, kilonewtons: Amount) -> Sizing {
  percent = Amount(0.5) * (1 + @sag)
  conveyor = description.parse("""
    belt {motion} mass={@belt_mass()}kg/m strength={kilonewtons}kN sag={percent}% rollers=0kg/m spacing=0m
    pulley tail wrap={@wrap.degrees}deg
    pulley head wrap=359deg
    run tail half length={Amount(0.5) * @metres()}m friction={@bed_friction()}
    run half span length={Amount(0.5) * @metres()}m friction={@bed_friction()}
    run span head length=1m friction=0.3 bags={5 * @bags}kg/m spacing={times(percent, 0.08) * @spacing}m
    run head tail length=0.001m friction=0
    drive main at=head grip=1 efficiency=90%
    takeup at=tail plate={@plate_mass()}kg carriage={carriage}kg
    """)
  ranking.compare(conveyor)[0].sizing
}

// The belt is slackest where the span begins, while it brakes.
test "a belt exactly at its sag limit passes, and a hair past it doesn't" (level: Level) {
  (plates, carriage) =
    level.counterweight(level.loaded_mass() * level.spacing - level.bed_drag(-0.1))
  expect level.sizing(carriage, 100).fewest == plates
  expect level.sizing(carriage - hair, 100).fewest == plates + 1
}

// It is tightest where the span ends, while it starts full. 20 kg weigh 0.196133 kN.
test "a belt exactly at its strength passes, and a hair past it doesn't" (
  level: Level,
  strength: Small,
) {
  twenties = 10 + 7 * strength
  drag = level.bed_drag(0.1) + times(level.loaded_mass(), 0.4)
  (plates, carriage) = level.counterweight(Amount(20) * twenties - drag)
  kilonewtons = Amount(0.196133) * twenties
  expect level.sizing(carriage, kilonewtons).most == plates
  expect level.sizing(carriage + hair, kilonewtons).most == plates - 1
}

// A level belt that has bags on a vertical metre, which has no friction itself.
fn Level.with_lift(self, direction: Direction, hold: Amount, bags: Amount) -> Text {
  rise = if direction is :backward { 1 } else { -1 }
  """
    belt {motion} mass={@belt_mass()}kg/m strength=9kN hold={hold * 100}% friction={@bed_friction()} rollers=0kg/m spacing=0m
    pulley a wrap=180deg
    run a b length=1m rise={rise}m bags={bags}kg/m
    run b c length={@metres()}m
    run c d length=1m rise={-rise}m
    run d a length={2 * @metres()}m
    drive main at=a grip=1 efficiency=90%
    takeup at=a plate=1kg
    """
}

fn Level.slides(self, direction: Direction, hold: Amount, bags: Amount) -> Bool {
  conveyor = description.parse(@with_lift(direction, hold, bags))
  coasting.warning(conveyor, direction) is not none
}

test "a belt that its friction exactly holds stays, and with a hair more it slides" (
  level: Level,
  direction: Direction,
  trust: Small,
) {
  hold = Amount(0.1) * (1 + trust)
  held = times(level.bed_drag(0) * 3, hold)
  expect not level.slides(direction, hold, held)
  expect level.slides(direction, hold, held + hair)
}

// Whether the same belt is checked at rest, with a drive whose pulley has this drag. The take-up's
// pulley has 20 kg of drag, which needs no grip.
fn Level.is_checked(self, direction: Direction, hold: Amount, bags: Amount, drag: Int) -> Bool {
  text = @with_lift(direction, hold, bags)
    .replace("pulley a ", "pulley c wrap=180deg drag=196.133N\npulley a drag={drag}N ")
    .replace("takeup at=a", "takeup at=c")
  conveyor = description.parse(text)
  layout = ranking.compare(conveyor)[0].layout
  rigs_of(layout, conveyor)[0].circuits.has(:stopped(direction))
}

test "a belt that's exactly held without its drive isn't checked at rest, and a hair more is" (
  level: Level,
  direction: Direction,
  trust: Small,
  drag: u16,
) {
  hold = Amount(0.1) * (1 + trust)
  held = times(level.bed_drag(0) * 3 + 20, hold)
  expect not level.is_checked(direction, hold, held, drag)
  expect level.is_checked(direction, hold, held + hair, drag)
}

// The state that governs a descent whose slope is 7 in 25. Its friction is 0.192 of its weight, and
// it brakes at 0.096 of gravity, which takes away as much as trusting half of the friction does.
fn Level.governing_state(self, hold: Amount) -> State {
  (length, rise) = (Amount(1.25) * @metres(), Amount(0.35) * @metres())
  conveyor = description.parse("""
    belt speed=9.414384m/s start=1000s brake=10s mass={@belt_mass()}kg/m strength=100kN hold={hold}% friction=0.2 rollers=0kg/m spacing=0m
    pulley top wrap={@wrap.degrees}deg
    pulley foot wrap=180deg
    run top foot length={length}m rise={-rise}m bags={@loaded_mass() * 3}kg/m
    run foot top length={length}m rise={rise}m
    drive main at=foot grip=0.35 efficiency=90%
    takeup at=top plate={@plate_mass()}kg
    """)
  ranking.compare(conveyor)[0].sizing.governing.limit.case.state
}

test "a moving case that asks for exactly as much as a stopped one is named" (level: Level) {
  expect level.governing_state(50) == :moving(:braking)
  expect level.governing_state(50 - hair) == :stopped(:forward)
}
