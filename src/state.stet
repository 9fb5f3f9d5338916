// What the belt can be doing when it's checked.

// Starting and braking change the speed at a steady rate, whatever the load.
pub type Motion = running | starting | braking

// The way that a belt could slide without power.
pub table Direction | sign: F64 {
  backward          | 1.0
  forward           | -1.0
}

// A stopped belt has to grip its drives against a slide in one direction. What keeps those from
// turning may be brakes, backstops or just their pulleys' own drag.
pub type State = moving(Motion) | stopped(Direction)

// They're checked in this order, so of two cases that ask for the same pull, the earlier is named.
pub const all_states: [State; 5] = [
  :moving(:running),
  :moving(:starting),
  :moving(:braking),
  :stopped(:backward),
  :stopped(:forward),
]
