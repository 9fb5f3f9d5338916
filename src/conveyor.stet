// A conveyor as the engineer describes it, in metres, kilograms, seconds, newtons and radians.
// A percentage is held as a fraction, unless its name says otherwise. The numbers that a condition
// scales are exact.
import ./amount { Amount, float }
import ./coasting { Push }
import ./condition { Condition, usual }
import ./loading { Effect }
import ./physics
import ./route { Link, is_closed }
import ./state { Direction }
import ./tension { Share }

pub data Belt {
  speed: F64,
  mass: F64,      // Per metre.
  strength: F64,  // The highest working tension that's allowed.
  sag: F64,       // The most that it may sag, as a fraction of the rollers' spacing.
  start_time: F64,
  brake_time: F64,
  // How much of the friction is trusted to hold it still without power. It's exact, for the report.
  hold_percent: Amount,
}

pub fn Belt.hold(self) -> F64 { float(@hold_percent) / 100.0 }

pub data Pulley { name: Text, wrap: F64, drag: Amount, mass: F64 }

// A stretch of belt with one slope. The masses of its bags and rollers are per metre.
pub data Run {
  from: Text,
  to: Text,
  length: Amount,  // Along the belt. Exact, so that it can be compared with the others'.
  rise: Amount,    // Exact, so that the rises can add up to 0.
  bags: F64,
  friction: Amount,
  rollers: F64,
  spacing: F64,
}

pub type Part = pulley(Pulley) | run(Run)

pub fn Part.length(self) -> Amount {
  if self is :run(run) { run.length } else { 0 }
}

// A pulley that a drive or the take-up could go on, and its position among the conveyor's parts.
pub data Place { at: Size, pulley: Pulley }

pub data Drive { name: Text, places: List<Place>, grip: Amount, efficiency: F64, share: Share }

// `spare` is how many plates are wanted on top of the fewest that work.
pub data TakeUp { places: List<Place>, plate: F64, carriage: F64, spare: Size = 0 }

// The parts are in the order of travel.
pub type Conveyor {
  pub readonly belt: Belt,
  pub readonly parts: List<Part>,
  pub readonly drives: List<Drive>,
  pub readonly take_up: TakeUp,
  pub readonly conditions: List<Condition>,
  // The hardest push in each condition. Every layout and both warnings need these, so they're found
  // just once.
  backward: List<Push>,
  forward: List<Push>,
}
  claim @conditions.size > 0 and @conditions[0] == usual
  claim is_closed_loop(@parts) and lengths_can_meet(@parts)
  claim are_on(@take_up.places, @parts) and every drive in @drives { are_on(drive.places, @parts) }
  claim are_hardest(@backward, @belt, @parts, @conditions, :backward)
  claim are_hardest(@forward, @belt, @parts, @conditions, :forward)

// `others` are the conditions besides the usual one.
pub fn Conveyor.new(
  belt: Belt,
  take parts: List<Part>,
  take drives: List<Drive>,
  take take_up: TakeUp,
  others: [Condition],
) -> Conveyor {
  proved require is_closed_loop(parts) and lengths_can_meet(parts)
  proved require are_on(take_up.places, parts)
    and every drive in drives { are_on(drive.places, parts) }

  conditions = [usual] + others
  backward = find_hardest(belt, parts, conditions, :backward)
  forward = find_hardest(belt, parts, conditions, :forward)
  Conveyor { belt, parts, drives, take_up, conditions, backward, forward }
}

// How hard each part pushes the unpowered belt this way.
pub fn Conveyor.pushes(self, condition: Condition, direction: Direction) -> List<Effect> {
  physics.pushes(@parts, @belt, condition, direction)
}

// The hardest that any loading pushes the unpowered belt this way, in each condition.
pub fn Conveyor.hardest_pushes(self, direction: Direction) -> [Push] {
  claim are_hardest(result, @belt, @parts, @conditions, direction)

  match direction {
    :backward => @backward
    :forward => @forward
  }
}

fn find_hardest(
  belt: Belt,
  parts: [Part],
  conditions: [Condition],
  direction: Direction,
) -> List<Push> {
  claim are_hardest(result, belt, parts, conditions, direction)

  conditions.map(condition => coasting.hardest(physics.pushes(parts, belt, condition, direction)))
}

pub spec fn are_hardest(
  found: [Push],
  belt: Belt,
  parts: [Part],
  conditions: [Condition],
  direction: Direction,
) -> Bool {
  found.size == conditions.size and every at, condition in conditions {
    found[at].is_hardest(physics.pushes(parts, belt, condition, direction))
  }
}

// The runs go once around a loop, and each pulley is just before the run that leaves it.
pub spec fn is_closed_loop(parts: [Part]) -> Bool {
  is_closed(links_of(parts)) and pulleys_lead_runs(parts)
}

// No run is more than twice as long as all of the others together.
pub spec fn lengths_can_meet(parts: [Part]) -> Bool {
  all = parts.sum(part => part.length().units)
  every part in parts { part.length().units <= 2 * (all - part.length().units) }
}

pub spec fn pulleys_lead_runs(parts: [Part]) -> Bool {
  every at, part in parts {
    if part is :pulley(pulley) {
      at + 1 < parts.size and parts[at + 1] is :run(run) and run.from == pulley.name
    }
  }
}

pub spec fn links_of(parts: [Part]) -> [Link] {
  parts.flat_map(part => match part {
    :run(run) => [Link { from: run.from, to: run.to, rise: run.rise }]
    :pulley(_) => []
  })
}

// Whether each place's pulley really is the part at its position.
pub spec fn are_on(places: [Place], parts: [Part]) -> Bool {
  every place in places { place.is_on(parts) }
}

pub spec fn Place.is_on(self, parts: [Part]) -> Bool {
  @at < parts.size and parts[@at] is :pulley(pulley) and identical(pulley, @pulley)
}
