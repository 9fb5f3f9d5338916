// A slow model of a conveyor, in floats, which shares no code with the program. It loads each half
// of each run separately, and walks around the loop under every one of those loadings.

const g = 9.80665
const speed = 2.0
const belt_mass = 8.0
const rollers = 4.0
const accelerations = [0.0, 0.5, -1.0]

pub type Small = Int where 0 <= it <= 9

// A point, and the run that leaves it. Points 0, 1 and 2 are pulleys.
pub data Station { height: Small, extra: Small, bags: Small, friction: Small, wrap: Small }
pub data Sample { stations: [Station; 4], has_booster: Bool, strength: Small }

// The points that have the take-up and each drive.
pub data Placing { take_up: Int, drives: List<Int> }

fn Station.length(self) -> Int { 10 + 7 * @extra }
fn Station.degrees(self) -> Int { 90 + 20 * @wrap }
fn Sample.rise(self, at: Int) -> Int { @stations[(at + 1) % 4].height - @stations[at].height }
fn Sample.kilonewtons(self) -> Int { 5 + 6 * @strength }

pub fn Sample.description(self) -> Text {
  var text = "belt speed=2m/s mass=8kg/m strength={@kilonewtons()}kN start=4s brake=2s"
  text.add(" rollers=4kg/m spacing=0.4m\n")
  for at, station in @stations {
    if at < 3 {
      text.add("pulley {at} wrap={station.degrees()}deg drag=80N mass=30kg\n")
    }

    text.add("run {at} {(at + 1) % 4} length={station.length()}m rise={@rise(at)}m")
    text.add(" bags={6 * station.bags}kg/m friction=0.{station.friction}e-1\n")
  }

  text.add("takeup at=0,1,2 plate=10kg carriage=15kg\n")
  text.add("drive main at=0,1,2 grip=0.4 efficiency=80% share=3\n")
  if @has_booster { text.add("drive booster at=0,1,2 grip=0.3 efficiency=90%\n") }
  text
}

// The forces on half of a run.
data Half { friction: F64, lift: F64, mass: F64 }

// `loading` has a bit for each half.
fn Sample.half(self, index: Int, loading: Int) -> Half {
  station = @stations[index / 2]
  length = F64(station.length()) / 2.0
  slope = (F64(@rise(index / 2)) / F64(station.length())).asin()
  weight = belt_mass + F64(((loading >> index) & 1) * 6 * station.bags)
  Half {
    friction: F64(station.friction) / 100.0 * g * length * (rollers + weight * slope.cos()),
    lift: g * length * weight * slope.sin(),
    mass: length * (weight + rollers),
  }
}

// The most that any loading pushes backward without power, beyond half of the friction.
pub fn Sample.backward_push(self) -> F64 {
  var most = -F64.infinity()
  for loading in 0..256 {
    var push = -0.5 * 3.0 * 80.0
    for index in 0..8 {
      half = @half(index, loading)
      push += half.lift - 0.5 * half.friction
    }

    most = max(most, push)
  }

  most
}

// The worst of every motion and loading, in newtons. A margin is negative if its rule is broken.
pub data Worst {
  grip_or_sag: F64 = F64.infinity(),
  strength: F64 = F64.infinity(),
  pulley_loads: [F64; 3] = [0.0; 3],
  running_force: F64 = 0.0,
}

pub fn Sample.worst(self, placing: Placing, plates: F64) -> Worst {
  var worst = Worst {}
  for acceleration in accelerations {
    for loading in 0..256 { @walk(placing, plates, acceleration, loading, edit worst) }
  }

  worst
}

fn Sample.walk(
  self,
  placing: Placing,
  plates: F64,
  acceleration: F64,
  loading: Int,
  edit worst: Worst,
) {
  pulley_drag = 80.0 + 30.0 * acceleration
  var drags = [0.0; 8], total = 3.0 * pulley_drag
  for index in 0..8 {
    half = @half(index, loading)
    drags[index] = half.friction + half.lift + half.mass * acceleration
    total += drags[index]
  }

  if acceleration == 0.0 { worst.running_force = max(worst.running_force, total) }
  hanging = F64(@stations[placing.take_up].degrees()).to_radians()
  both_strands = (15.0 + 10.0 * plates) * g / (hanging / 2.0).sin()
  var tension = (both_strands - pulley_drag) / 2.0
  for turn in 0..4 {
    at = (placing.take_up + turn) % 4
    station = @stations[at]
    if at < 3 {
      wrap = F64(station.degrees()).to_radians()
      entering = tension
      tension += pulley_drag
      if placing.drives.find(at) is some(drive) {
        tension -= total * if not @has_booster { 1.0 } else { [0.75, 0.25][drive] }
        ratio = ([0.4, 0.3][drive] * wrap).exp()
        worst.grip_or_sag =
          min(worst.grip_or_sag, min(entering, tension) * ratio - max(entering, tension))
      }

      square = entering * entering + tension * tension - 2.0 * entering * tension * wrap.cos()
      worst.pulley_loads[at] = max(worst.pulley_loads[at], square.sqrt())
    }

    // Sag, as a share of the spacing, is weight * spacing / (8 * tension).
    against_sag = (belt_mass + F64(6 * station.bags)) * g * 0.4 / (8.0 * 0.02)
    for drag in [0.0, drags[2 * at], drags[2 * at + 1]] {
      tension += drag
      worst.grip_or_sag = min(worst.grip_or_sag, tension - against_sag)
      worst.strength = min(worst.strength, F64(@kilonewtons()) * 1000.0 - tension)
    }
  }
}
