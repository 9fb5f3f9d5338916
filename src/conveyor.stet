// A conveyor as the engineer describes it, in metres, kilograms, seconds, newtons and radians.
// A percentage is held as a fraction.
import ./tension { Share }

pub data Belt {
  speed: F64,
  mass: F64,      // Per metre.
  strength: F64,  // The highest working tension that's allowed.
  sag: F64,       // The most that it may sag, as a fraction of the rollers' spacing.
  start_time: F64,
  brake_time: F64,
  hold: F64,  // How much of the friction is trusted to hold it still without power.
}

pub data Pulley { name: Text, wrap: F64, drag: F64, mass: F64 }

// A stretch of belt with one slope. The masses of its bags and rollers are per metre.
pub data Run {
  from: Text,
  to: Text,
  length: F64,  // Along the belt.
  rise: F64,
  bags: F64,
  friction: F64,
  rollers: F64,
  spacing: F64,
}

pub type Part = pulley(Pulley) | run(Run)

// A pulley that a drive or the take-up could go on, and its position among the conveyor's parts.
pub data Place { at: Size, pulley: Pulley }

pub data Drive { name: Text, places: List<Place>, grip: F64, efficiency: F64, share: Share }
pub data TakeUp { places: List<Place>, plate: F64, carriage: F64 }

// The parts are in the order of travel.
pub data Conveyor { belt: Belt, parts: List<Part>, drives: List<Drive>, take_up: TakeUp }
