// The formulas that turn a conveyor's parts into forces. This is where floats become whole numbers.
import ./amount { float }
import ./condition { Condition }
import ./conveyor { Belt, Part, Pulley, Run, TakeUp }
import ./counterweight { Stack }
import ./loading { Effect, per_newton }
import ./safety { Grip, Tension, grip_unit }
import ./state { Direction, Motion, State }
import ./tension { Ends }

const gravity = 9.80665

// Sag and strength may be missed by this many newtons, so that rounding can't fail a belt that's
// exactly at its limit. Each part and each plate can be out by half a micronewton, so this is
// enough for nearly 20,000 of them.
const leeway = 0.01

fn acceleration(motion: Motion, belt: Belt) -> F64 {
  match motion {
    :running => 0.0
    :starting => belt.speed / belt.start_time
    :braking => -belt.speed / belt.brake_time
  }
}

// What a part's forces are made of, in newtons and kilograms.
data Resistance { friction: F64, belt_lift: F64 = 0.0, bag_lift: F64 = 0.0, mass: F64 }

fn resistance(part: Part, belt: Belt, condition: Condition, is_full: Bool) -> Resistance {
  match part {
    :pulley(pulley) => Resistance { friction: condition.friction(pulley.drag), mass: pulley.mass }
    :run(run) => {
      bags = if is_full { run.bags } else { 0.0 }
      carried = belt.mass + bags
      (length, rise) = (float(run.length), float(run.rise))
      level_length = ((length - rise) * (length + rise)).sqrt()
      Resistance {
        friction: condition.friction(run.friction) * gravity
          * (run.rollers * length + carried * level_length),
        belt_lift: gravity * belt.mass * rise,
        bag_lift: gravity * bags * rise,
        mass: (carried + run.rollers) * length,
      }
    }
  }
}

fn effect(part: Part, belt: Belt, condition: Condition, force: fn(Resistance) -> Int) -> Effect {
  Effect {
    empty: force(resistance(part, belt, condition, false)),
    full: force(resistance(part, belt, condition, true)),
  }
}

// How much the tension rises across a part. At rest, only the friction that's trusted counts, and
// it acts against the slide.
pub fn drag(part: Part, belt: Belt, condition: Condition, state: State) -> Effect {
  (acting, rate) = match state {
    :moving(motion) => (1.0, acceleration(motion, belt))
    :stopped(direction) => (-direction.sign * belt.hold(), 0.0)
  }

  effect(
    part,
    belt,
    condition,
    each => nearest(acting * each.friction + each.belt_lift + each.bag_lift + each.mass * rate),
  )
}

// How hard each part pushes a belt that has no power, beyond what its friction holds. The belt's
// own weight is left out, since it cancels around the loop and would only add rounding. The
// pushes are rounded down, so that those that exactly cancel can't add up to more than 0.
pub fn pushes(
  parts: [Part],
  belt: Belt,
  condition: Condition,
  direction: Direction,
) -> List<Effect> {
  parts.map(part => push(part, belt, condition, direction))
}

fn push(part: Part, belt: Belt, condition: Condition, direction: Direction) -> Effect {
  effect(
    part,
    belt,
    condition,
    each => at_most(direction.sign * each.bag_lift - belt.hold() * each.friction),
  )
}

// What a pulley's drag takes off the pushes, which is the same in both directions.
pub fn held_by(pulley: Pulley, belt: Belt, condition: Condition) -> Tension {
  Tension(-push(:pulley(pulley), belt, condition, :forward).empty)
}

// The tension that keeps a run's sag within the limit. It doesn't depend on the loading, because
// one bag between two rollers is enough to load that span.
pub fn sag_tension(run: Run, belt: Belt) -> Int {
  newtons = (belt.mass + run.bags) * gravity * run.spacing / (8.0 * belt.sag)
  nearest(newtons - leeway)
}

pub fn strength(belt: Belt) -> Tension { Tension(nearest(belt.strength + leeway)) }

// The capstan equation.
pub fn grip(friction: F64, pulley: Pulley) -> Grip {
  Grip(whole(((friction * pulley.wrap).exp() * F64(grip_unit)).floor()))
}

// The resultant of the two strands' tensions on a pulley's bearings, in newtons.
pub fn pulley_load(pulley: Pulley, ends: Ends) -> F64 {
  half = pulley.wrap / 2.0
  ((ends.entering + ends.leaving) * half.sin()).hypot((ends.entering - ends.leaving) * half.cos())
}

// The counterweight hangs along the line that halves the wrap, and both strands hold it up.
pub fn stack(take_up: TakeUp, pulley: Pulley) -> Stack {
  per_kilogram = gravity / (2.0 * (pulley.wrap / 2.0).sin())
  Stack {
    carriage: Tension(nearest(take_up.carriage * per_kilogram)),
    plate: Tension(nearest(take_up.plate * per_kilogram)),
  }
}

// These two give whole micronewtons.
fn nearest(newtons: F64) -> Int { whole((newtons * per_newton).round()) }
fn at_most(newtons: F64) -> Int { whole((newtons * per_newton).floor()) }

fn whole(number: F64) -> Int {
  number.to_int() else panic("a description's ranges bound its forces")
}
