part of safety

spec fn allows(bound: Bound, pull: Int) -> Bool {
  if bound.case.rule is :strength { pull <= bound.pull } else { pull >= bound.pull }
}

// Whether a case is met under its worst loading.
spec fn Rig.passes(self, case: Case, pull: Int) -> Bool {
  require @circuits.has(case.state), case.step < @demands.size

  check = @check(case) else return true
  circuit = @circuits.of(case.state)
  circuit.floor(check.gauge, pull) >= check.least * circuit.scale
}

// Whether a bound is the last pull at which its case is met.
spec fn Rig.is_exact(self, bound: Bound) -> Bool {
  case = bound.case
  @circuits.has(case.state)
    and case.step < @demands.size
    and @check(case) is some(check)
    and check.gauge == bound.gauge
    and @passes(case, bound.pull)
    and not @passes(case, if case.rule is :strength { bound.pull + 1 } else { bound.pull - 1 })
}

spec fn Rig.covers(self, bounds: [Bound], case: Case) -> Bool {
  @circuits.has(case.state)
    and case.step < @demands.size
    and (@check(case) is none or any bound in bounds { bound.case == case })
}

spec fn Rig.covers_steps(self, bounds: [Bound], state: State, steps: Size) -> Bool {
  every step in 0..steps {
    every rule: Rule { @covers(bounds, Case { state, step, rule }) }
  }
}

spec fn Rig.covers_state(self, bounds: [Bound], state: State) -> Bool {
  not @circuits.has(state) or @covers_steps(bounds, state, @demands.size)
}

proof fn passes_if_allowed(rig: Rig, bound: Bound, pull: Int) {
  require rig.is_exact(bound)

  claim rig.passes(bound.case, pull) == allows(bound, pull)
}

proof fn fails_beyond(rig: Rig, bound: Bound, limit: Limit, pull: Int) {
  require rig.is_exact(bound), not allows(bound, pull), limit.case == bound.case
  require rig.circuits.of(bound.case.state).is_worst(bound.gauge, limit.loading)

  claim rig.fails_as(limit, pull)

  passes_if_allowed(rig, bound, pull)
  worst_reads_floor(rig.circuits.of(bound.case.state), bound.gauge, limit.loading, pull)
}

proof fn is_met(rig: Rig, bounds: [Bound], case: Case, drags: [Force], pull: Int) {
  require rig.circuits.has(case.state), rig.covers(bounds, case)
  require is_possible(rig.circuits.of(case.state).drags, drags)
  require every bound in bounds { rig.is_exact(bound) and allows(bound, pull) }

  claim if rig.check(case) is some(check) {
    rig.circuits.of(case.state).reading(check.gauge, drags, pull)
      >= check.least * rig.circuits.of(case.state).scale
  }

  if bounds.find_where(bound => bound.case == case) is some(at) {
    passes_if_allowed(rig, bounds[at], pull)
    never_below_floor(rig.circuits.of(case.state), bounds[at].gauge, drags, pull)
  }
}

proof fn step_holds(
  rig: Rig,
  bounds: [Bound],
  state: State,
  step: Size,
  drags: [Force],
  pull: Int,
) {
  require rig.circuits.has(state), step < rig.demands.size
  require rig.covers_steps(bounds, state, rig.demands.size)
  require is_possible(rig.circuits.of(state).drags, drags)
  require every bound in bounds { rig.is_exact(bound) and allows(bound, pull) }

  claim rig.holds_at(state, step, drags, pull)

  is_met(rig, bounds, Case { state, step, rule: :sag_entering }, drags, pull)
  is_met(rig, bounds, Case { state, step, rule: :sag_leaving }, drags, pull)
  is_met(rig, bounds, Case { state, step, rule: :grip_pulling }, drags, pull)
  is_met(rig, bounds, Case { state, step, rule: :grip_holding }, drags, pull)
  is_met(rig, bounds, Case { state, step, rule: :strength }, drags, pull)
}

proof fn safe_within(rig: Rig, bounds: [Bound], pull: Int) {
  require every state: State { rig.covers_state(bounds, state) }
  require every bound in bounds { rig.is_exact(bound) and allows(bound, pull) }

  claim rig.is_safe(pull)

  prove every state: State {
    every step in 0..rig.demands.size {
      every drags: List<Force> {
        if rig.circuits.has(state) and is_possible(rig.circuits.of(state).drags, drags) {
          rig.holds_at(state, step, drags, pull)
        }
      }
    }
  } by {
    step_holds(rig, bounds, state, step, drags, pull)
  }
}

// `holds_at` only checks strength where a step begins. That covers where it ends too, even for the
// last step, since the tension comes back to where it began.
pub proof fn never_breaks(rig: Rig, state: State, point: Size, drags: [Force], pull: Int) {
  require rig.is_safe(pull), state is :moving(_), point <= rig.demands.size
  require is_possible(rig.circuits.of(state).drags, drags)

  claim rig.circuits.of(state).tension_at(point, drags, pull)
    <= rig.strength * rig.circuits.of(state).scale

  prove rig.holds_at(state, if point < rig.demands.size { point } else { 0 }, drags, pull)
}

// Nor does a run sag or break between its ends, however its bags are spread along it. The point is
// `gone / length` of the way along, and `behind` is the drag of the stretch that leads up to it.
pub proof fn holds_partway(
  rig: Rig,
  state: State,
  step: Size,
  drags: [Force],
  pull: Int,
  gone: Size,
  length: Size,
  behind: Int,
) {
  require rig.is_safe(pull), state is :moving(_), step < rig.demands.size

  spec circuit = rig.circuits.of(state)

  require is_possible(circuit.drags, drags), circuit.shares[step] == 0, gone <= length, length > 0
  require fits_stretch(circuit.drags[step], behind, gone, length)
  require fits_stretch(circuit.drags[step], drags[step] - behind, length - gone, length)

  spec tension = circuit.tension_at(step, drags, pull) + behind * circuit.scale
  claim if rig.demands[step] is :span(least) {
    least * circuit.scale <= tension <= rig.strength * circuit.scale
  }

  :span(least) = rig.demands[step] else return
  (low, high) = (circuit.drags[step].least(), circuit.drags[step].most())
  ends_hold(rig, state, step, drags, pull, low)
  ends_hold(rig, state, step, drags, pull, high)
  driven = circuit.shares[..step].sum()
  base = circuit.tension_at(step, drags, pull) + driven * drags[step]
  above_both(
    base - least * circuit.scale,
    circuit.scale - driven,
    driven,
    low,
    high,
    behind,
    drags[step] - behind,
    gone,
    length,
  )
  above_both(
    rig.strength * circuit.scale - base,
    circuit.scale - driven,
    driven,
    -high,
    -low,
    -behind,
    behind - drags[step],
    gone,
    length,
  )
}

// Whether a stretch of a run can have this drag.
pub spec fn fits_stretch(run: Effect, drag: Int, stretch: Int, length: Int) -> Bool {
  stretch * run.least() <= length * drag <= stretch * run.most()
}

// What safety says of a span's two ends, if its own drag were `own` and the others stayed the same.
proof fn ends_hold(rig: Rig, state: State, step: Size, drags: [Force], pull: Int, own: Force) {
  require rig.is_safe(pull), state is :moving(_), step < rig.demands.size

  spec circuit = rig.circuits.of(state)

  require is_possible(circuit.drags, drags), circuit.shares[step] == 0
  require circuit.drags[step].least() <= own <= circuit.drags[step].most()

  spec driven = circuit.shares[..step].sum()
  spec entering = circuit.tension_at(step, drags, pull) + driven * (drags[step] - own)
  spec leaving = entering + circuit.scale * own
  claim max(entering, leaving) <= rig.strength * circuit.scale
  claim if rig.demands[step] is :span(least) { min(entering, leaving) >= least * circuit.scale }

  changed = drags.with_item_at(step, own)
  prove is_possible(circuit.drags, changed)
  prove changed[..step] == drags[..step]
  prove rig.holds_at(state, step, changed, pull)
  never_breaks(rig, state, step + 1, changed, pull)
}

// A margin partway along a run is at least a weighted mean of the worst margins at its two ends.
proof fn above_both(
  base: Int,
  up: Int,
  down: Int,
  low: Int,
  high: Int,
  behind: Int,
  ahead: Int,
  gone: Int,
  length: Int,
) {
  require up >= 0, down >= 0, 0 <= gone <= length, length > 0
  require length * behind >= gone * low, length * ahead <= (length - gone) * high
  require base + up * low >= 0, base - down * high >= 0

  claim base + up * behind - down * ahead >= 0

  // The leaving end has the weight `gone`, and the entering end has the rest.
  prove up * (length * behind) >= up * (gone * low)
  prove down * (length * ahead) <= down * ((length - gone) * high)  // The stretch ahead.
  prove gone * (base + up * low) >= 0  // The leaving end's margin, by its weight.
  prove (length - gone) * (base - down * high) >= 0  // The entering end's margin, by its weight.
}
