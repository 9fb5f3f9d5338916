// A slow model of a conveyor, in floats, which shares no code with the program. It loads each half
// of each run separately, and walks around the loop under every one of those loadings.

const g = 9.80665

// The program rounds each force to a micronewton, and a drive's grip down by up to a millionth.
pub const rounding = 0.25

pub type Small = Int where 0 <= it <= 9

// A point, and the run that leaves it. Points 0, 1 and 2 are pulleys. A setting that's none is left
// out of the description.
pub data Station {
  height: Small,
  extra: Small,
  bags: Small,
  friction: Small,
  is_rough: Bool,
  rollers: Small?,
  spacing: Small?,
  wrap: Small,
  drag: Small,
  is_stiff: Bool,
  mass: Small,
}

pub data BeltLine {
  speed: Small,
  mass: Small,
  strength: Small,
  start: Small,
  brake: Small,
  is_abrupt: Bool,
  rollers: Small,
  spacing: Small,
  sag: Small?,
  hold: Small?,
}

// In the order of `Sample.drives`.
pub const drive_names: List<Text> = ["main", "booster"]

pub data DriveLine { grip: Small, efficiency: Small, share: Small? }

pub data ConditionLine { friction: Small?, grip: Small? }
pub type ConditionLines = List<ConditionLine> where it.size <= 2

// The program refuses a run that's more than twice as long as the others together.
pub type Stations = [Station; 4]
  where it.all(long => 3 * long.length() <= 2 * it.sum(each => each.length()))

pub data Sample {
  stations: Stations,
  belt: BeltLine,
  main: DriveLine,
  booster: DriveLine?,
  plate: Small,
  carriage: Small,
  spare: Small?,
  conditions: ConditionLines,
}

// The points that have the take-up and each drive.
pub data Placing { take_up: Int, drives: List<Int> }

fn Station.length(self) -> Int { 10 + 7 * @extra }
fn Station.degrees(self) -> Int { 90 + 20 * @wrap }
fn Station.radians(self) -> F64 { F64(@degrees()).to_radians() }

fn Station.resistance(self) -> F64 {
  F64(@friction * if @is_rough { 5 } else { 1 }) / 100.0
}

pub fn Sample.rise(self, at: Int) -> Int { @stations[(at + 1) % 4].height - @stations[at].height }
fn Sample.kilonewtons(self) -> Int { 5 + 6 * @belt.strength }
fn Sample.belt_mass(self) -> F64 { F64(4 + 2 * @belt.mass) }

fn Sample.seconds(self, ramp: Small) -> Int {
  (2 + ramp) * if @belt.is_abrupt { 1 } else { 10 }
}

fn DriveLine.friction(self) -> F64 { F64(25 + 5 * @grip) / 100.0 }
pub fn DriveLine.percent(self) -> F64 { F64(55 + 5 * @efficiency) }
pub fn Sample.speed(self) -> F64 { 0.5 + 0.25 * F64(@belt.speed) }
fn Sample.trusted(self) -> F64 { F64(@belt.hold.map(hold => 11 * hold) else 50) / 100.0 }
pub fn Sample.kilograms(self, plates: F64) -> F64 { F64(5 * @carriage) + plates * F64(5 + @plate) }
pub fn Sample.spare_plates(self) -> Int { @spare.map(spare => spare * spare) else 0 }

pub fn Sample.drives(self) -> List<DriveLine> {
  if @booster is some(booster) { [@main, booster] } else { [@main] }
}

// The part of the driving and braking that a drive does.
pub fn Sample.share(self, drive: Int) -> F64 {
  shares = @drives().map(line => F64(1 + (line.share else 0)))
  shares[drive] / shares.sum()
}

// The sample in one condition, whose friction and grip are these percentages of its own.
pub data Morning { sample: Sample, name: Text, friction: Int = 100, grip: Int = 100 }

pub fn Sample.mornings(self) -> List<Morning> {
  var mornings: List<Morning> = [Morning { sample: self, name: "usual" }]
  for index, line in @conditions {
    mornings.push(Morning {
      sample: self,
      name: ["wet", "cold"][index],
      friction: line.friction.map(friction => 20 + 20 * friction) else 100,
      grip: line.grip.map(grip => 50 + 10 * grip) else 100,
    })
  }

  mornings
}

fn Morning.resistance(self, at: Int) -> F64 {
  @sample.stations[at].resistance() * F64(@friction) / 100.0
}

// A stiff pulley can hold a loaded slope by itself.
fn Morning.drag(self, at: Int) -> F64 {
  station = @sample.stations[at]
  F64(station.drag * @friction * if station.is_stiff { 500 } else { 20 }) / 100.0
}

fn Morning.drive_grip(self, drive: Int) -> F64 {
  @sample.drives()[drive].friction() * F64(@grip) / 100.0
}

pub fn Sample.description(self) -> Text {
  mornings = @mornings()
  var text = mornings[0].written_out()
  for index, line in @conditions {
    morning = mornings[1 + index]
    text.add("\ncondition {morning.name}")
    if line.friction is not none { text.add(" friction={morning.friction}%") }
    if line.grip is not none { text.add(" grip={morning.grip}%") }
  }

  text
}

// A description of this condition alone, with no condition line.
pub fn Morning.written_out(self) -> Text {
  sample = @sample
  var text =
    "belt speed={sample.speed()}m/s mass={sample.belt_mass()}kg/m strength={sample.kilonewtons()}kN"
  text.add(" start={sample.seconds(sample.belt.start)}s brake={sample.seconds(sample.belt.brake)}s")
  text.add(" rollers={sample.belt.rollers}kg/m spacing=0.{sample.belt.spacing}m")
  if sample.belt.sag is some(sag) { text.add(" sag={1 + sag}%") }
  if sample.belt.hold is some(hold) { text.add(" hold={11 * hold}%") }
  for at, station in sample.stations {
    if at < 3 {
      text.add("\npulley {at} wrap={station.degrees()}deg")
      text.add(" drag={@drag(at)}N mass={10 * station.mass}kg")
    }

    text.add("\nrun {at} {(at + 1) % 4} length={station.length()}m rise={sample.rise(at)}m")
    text.add(" bags={6 * station.bags}kg/m friction={@resistance(at).to_fixed(6)}")
    if station.rollers is some(rollers) { text.add(" rollers={rollers}kg/m") }
    if station.spacing is some(spacing) { text.add(" spacing=0.{spacing}m") }
  }

  text.add("\ntakeup at=0,1,2 plate={5 + sample.plate}kg carriage={5 * sample.carriage}kg")
  if sample.spare is not none { text.add(" spare={sample.spare_plates()}") }
  for index, drive in sample.drives() {
    text.add("\ndrive {drive_names[index]} at=0,1,2")
    text.add(" grip={@drive_grip(index).to_fixed(6)} efficiency={drive.percent()}%")
    if drive.share is some(share) { text.add(" share={1 + share}") }
  }

  text
}

// The forces on half of a run.
data Half { friction: F64, lift: F64, mass: F64 }

// `loading` has a bit for each half.
fn Morning.half(self, index: Int, loading: Int) -> Half {
  station = @sample.stations[index / 2]
  length = F64(station.length()) / 2.0
  slope = (F64(@sample.rise(index / 2)) / F64(station.length())).asin()
  weight = @sample.belt_mass() + F64(((loading >> index) & 1) * 6 * station.bags)
  is_slider_bed = (station.spacing else @sample.belt.spacing) == 0
  rollers = F64(station.rollers else if is_slider_bed { 0 } else { @sample.belt.rollers })
  Half {
    friction: @resistance(index / 2) * g * length * (rollers + weight * slope.cos()),
    lift: g * length * weight * slope.sin(),
    mass: length * (weight + rollers),
  }
}

// How hard a loading pushes the belt without power, beyond the friction that's trusted.
pub fn Morning.push(self, is_backward: Bool, loading: Int) -> F64 {
  var lift = 0.0, friction = @drag(0) + @drag(1) + @drag(2)
  for index in 0..8 {
    half = @half(index, loading)
    lift += half.lift
    friction += half.friction
  }

  (if is_backward { lift } else { -lift }) - @sample.trusted() * friction
}

pub fn Morning.hardest_push(self, is_backward: Bool) -> F64 {
  var most = -F64.infinity()
  for loading in 0..256 { most = max(most, @push(is_backward, loading)) }
  most
}

pub fn Sample.hardest_push(self, is_backward: Bool) -> F64 {
  @mornings().map(morning => morning.hardest_push(is_backward)).max() else panic("no morning")
}

// The same morning, if the drives' pulleys had no drag.
pub fn Morning.with_free_drives(self, placing: Placing) -> Morning {
  var free = self
  for at in placing.drives { free.sample.stations[at].drag = 0 }
  free
}

// Forces that cancel can leave a trace in floats, which isn't a push.
pub fn Morning.needs_grip(self, placing: Placing, is_backward: Bool) -> Bool {
  @with_free_drives(placing).hardest_push(is_backward) > 1e-6
}

pub type Pace = running | starting | braking

// The tension at each point and halfway along the run that leaves it, and the force that the drives
// give together.
pub data Walk { entering: [F64; 4], leaving: [F64; 4], halfway: [F64; 4], force: F64 }

pub fn Morning.walk(self, placing: Placing, plates: F64, pace: Pace, loading: Int) -> Walk {
  acceleration = match pace {
    :running => 0.0
    :starting => @sample.speed() / F64(@sample.seconds(@sample.belt.start))
    :braking => -@sample.speed() / F64(@sample.seconds(@sample.belt.brake))
  }

  @walk_with(placing, plates, acceleration, 1.0, loading)
}

// The belt is still, and the friction that's trusted acts against a slide.
pub fn Morning.stopped(
  self,
  placing: Placing,
  plates: F64,
  is_backward: Bool,
  loading: Int,
) -> Walk {
  @walk_with(
    placing,
    plates,
    0.0,
    if is_backward { -@sample.trusted() } else { @sample.trusted() },
    loading,
  )
}

// Every friction is multiplied by `friction`.
fn Morning.walk_with(
  self,
  placing: Placing,
  plates: F64,
  acceleration: F64,
  friction: F64,
  loading: Int,
) -> Walk {
  var pulleys = [0.0; 4], halves = [0.0; 8]
  for at in 0..3 {
    pulleys[at] = friction * @drag(at) + F64(10 * @sample.stations[at].mass) * acceleration
  }

  for index in 0..8 {
    half = @half(index, loading)
    halves[index] = friction * half.friction + half.lift + half.mass * acceleration
  }

  force = pulleys.sum() + halves.sum()
  var walk = Walk { entering: [0.0; 4], leaving: [0.0; 4], halfway: [0.0; 4], force }
  both_strands =
    @sample.kilograms(plates) * g / (@sample.stations[placing.take_up].radians() / 2.0).sin()
  var tension = (both_strands - pulleys[placing.take_up]) / 2.0
  for turn in 0..4 {
    at = (placing.take_up + turn) % 4
    walk.entering[at] = tension
    tension += pulleys[at]
    if placing.drives.find(at) is some(drive) { tension -= force * @sample.share(drive) }
    walk.leaving[at] = tension
    walk.halfway[at] = tension + halves[2 * at]
    tension += halves[2 * at] + halves[2 * at + 1]
  }

  walk
}

// The margins are in newtons, and negative if their rule is broken.
pub fn Sample.strength_margin(self, tension: F64) -> F64 { F64(@kilonewtons()) * 1000.0 - tension }

// Sag, as a share of the spacing, is weight * spacing / (8 * tension).
pub fn Sample.sag_margin(self, run: Int, tension: F64) -> F64 {
  station = @stations[run]
  spacing = F64(station.spacing else @belt.spacing) / 10.0
  sag = if @belt.sag is some(sag) { F64(1 + sag) / 100.0 } else { 0.02 }
  tension - (@belt_mass() + F64(6 * station.bags)) * g * spacing / (8.0 * sag)
}

pub fn Morning.grip_margin(self, drive: Int, at: Int, slack: F64, tight: F64) -> F64 {
  slack * (@drive_grip(drive) * @sample.stations[at].radians()).exp() - tight
}

pub fn Sample.pulley_load(self, at: Int, entering: F64, leaving: F64) -> F64 {
  cross = 2.0 * entering * leaving * @stations[at].radians().cos()
  (entering * entering + leaving * leaving - cross).sqrt()
}

// The worst of every motion and loading. The drives' forces are for each pace. Only grip counts a
// stopped belt too.
pub data Worst {
  grip: F64 = F64.infinity(),
  sag: F64 = F64.infinity(),
  strength: F64 = F64.infinity(),
  pulley_loads: [F64; 3] = [0.0; 3],
  driving: [F64; 3] = [0.0; 3],
  holding_back: [F64; 3] = [0.0; 3],
}

pub fn Worst.grip_or_sag(self) -> F64 { min(@grip, @sag) }

// The worst of every condition too.
pub fn Sample.worst(self, placing: Placing, plates: F64) -> Worst {
  var worst = Worst {}
  for morning in @mornings() { worst = morning.worst(placing, plates, worst) }
  worst
}

pub fn Morning.worst(self, placing: Placing, plates: F64, so_far: Worst = Worst {}) -> Worst {
  var worst = so_far
  for pace in Pace.all {
    for loading in 0..256 {
      walk = @walk(placing, plates, pace, loading)
      worst.driving[Int(pace)] = max(worst.driving[Int(pace)], walk.force)
      worst.holding_back[Int(pace)] = max(worst.holding_back[Int(pace)], -walk.force)
      for drive, at in placing.drives {
        (slack, tight) =
          (min(walk.entering[at], walk.leaving[at]), max(walk.entering[at], walk.leaving[at]))
        worst.grip = min(worst.grip, @grip_margin(drive, at, slack, tight))
      }

      for at in 0..3 {
        load = @sample.pulley_load(at, walk.entering[at], walk.leaving[at])
        worst.pulley_loads[at] = max(worst.pulley_loads[at], load)
      }

      for run in 0..4 {
        for tension in [walk.leaving[run], walk.halfway[run], walk.entering[(run + 1) % 4]] {
          worst.sag = min(worst.sag, @sample.sag_margin(run, tension))
          worst.strength = min(worst.strength, @sample.strength_margin(tension))
        }
      }
    }
  }

  for is_backward in [true, false] {
    if not @needs_grip(placing, is_backward) { continue }
    for loading in 0..256 {
      walk = @stopped(placing, plates, is_backward, loading)
      for drive, at in placing.drives {
        (entering, leaving) = (walk.entering[at], walk.leaving[at])
        (slack, tight) = if is_backward { (leaving, entering) } else { (entering, leaving) }
        worst.grip = min(worst.grip, @grip_margin(drive, at, slack, tight))
      }
    }
  }

  worst
}
