// Forces that depend on where the bags are.

// In micronewtons. Whole numbers keep sums and comparisons exact.
pub type Force = i128
pub const per_newton = 1e6

// Two forces that are really the same can differ by about a micronewton for each part, so those
// that are within 0.001 N tie.
pub const tie_margin = 1000

// The force on one part of the loop with no bags on it, and with all that it can carry.
pub data Effect { empty: Force, full: Force }

// Says for each part of the loop whether it is full.
pub type Loading = List<Bool>

pub fn Effect.least(self) -> Force { min(@empty, @full) }
pub fn Effect.most(self) -> Force { max(@empty, @full) }

pub fn Effect.when(self, is_full: Bool) -> Force {
  if is_full { @full } else { @empty }
}

// Whether some loading gives these forces. A part may be empty, full or anywhere between.
pub spec fn is_possible(effects: [Effect], forces: [Force]) -> Bool {
  forces.size == effects.size and every i in 0..effects.size {
    effects[i].empty <= forces[i] <= effects[i].full
      or effects[i].full <= forces[i] <= effects[i].empty
  }
}

pub spec fn under(effects: [Effect], loading: [Bool]) -> [Force] {
  require loading.size == effects.size

  claim is_possible(effects, result)

  range_list(0, effects.size).map(i => if loading[i] { effects[i].full } else { effects[i].empty })
}

pub fn forces_under(effects: [Effect], loading: [Bool]) -> List<Force> {
  require loading.size == effects.size

  claim result == under(effects, loading)

  List.filled_by(effects.size, i => effects[i].when(loading[i]))
}

pub fn total_under(effects: [Effect], loading: [Bool]) -> Force {
  forces_under(effects, loading).sum()
}

pub fn newtons(force: Force) -> F64 { F64(force) / per_newton }
