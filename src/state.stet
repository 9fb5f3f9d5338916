// What the belt can be doing when it's checked.

// Starting and braking change the speed at a steady rate, whatever the load.
pub type Motion = running | starting | braking

// The way that a belt could slide without power.
pub table Direction | sign: F64 {
  backward          | 1.0
  forward           | -1.0
}

// A stopped belt is held by a brake or a backstop at its drives, against a slide in one direction.
pub type State = moving(Motion) | stopped(Direction)
