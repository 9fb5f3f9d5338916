part of safety

spec fn allows(bound: Bound, pull: Int) -> Bool {
  if bound.case.rule is :strength { pull <= bound.pull } else { pull >= bound.pull }
}

// Whether a case is met under its worst loading.
spec fn Rig.passes(self, case: Case, pull: Int) -> Bool {
  require case.motion < @circuits.size, case.step < @demands.size

  check = @check(case) else return true
  circuit = @circuits[case.motion]
  circuit.floor(check.gauge, pull) >= check.least * circuit.scale
}

// Whether a bound is the last pull at which its case is met.
spec fn Rig.is_exact(self, bound: Bound) -> Bool {
  case = bound.case
  case.motion < @circuits.size
    and case.step < @demands.size
    and @check(case) is some(check)
    and check.gauge == bound.gauge
    and @passes(case, bound.pull)
    and not @passes(case, if case.rule is :strength { bound.pull + 1 } else { bound.pull - 1 })
}

spec fn Rig.covers(self, bounds: [Bound], case: Case) -> Bool {
  case.step < @demands.size and (@check(case) is none or any bound in bounds { bound.case == case })
}

spec fn Rig.covers_steps(self, bounds: [Bound], motion: Size, steps: Size) -> Bool {
  every step in 0..steps {
    every rule: Rule { @covers(bounds, Case { motion, step, rule }) }
  }
}

proof fn passes_if_allowed(rig: Rig, bound: Bound, pull: Int) {
  require rig.is_exact(bound)

  claim rig.passes(bound.case, pull) == allows(bound, pull)
}

proof fn fails_beyond(rig: Rig, bound: Bound, limit: Limit, pull: Int) {
  require rig.is_exact(bound), not allows(bound, pull), limit.case == bound.case
  require rig.circuits[bound.case.motion].is_worst(bound.gauge, limit.loading)

  claim rig.fails_as(limit, pull)

  passes_if_allowed(rig, bound, pull)
  worst_reads_floor(rig.circuits[bound.case.motion], bound.gauge, limit.loading, pull)
}

proof fn is_met(rig: Rig, bounds: [Bound], case: Case, drags: [Force], pull: Int) {
  require case.motion < rig.circuits.size, rig.covers(bounds, case)
  require is_possible(rig.circuits[case.motion].drags, drags)
  require every bound in bounds { rig.is_exact(bound) and allows(bound, pull) }

  claim if rig.check(case) is some(check) {
    rig.circuits[case.motion].reading(check.gauge, drags, pull)
      >= check.least * rig.circuits[case.motion].scale
  }

  if bounds.find_where(bound => bound.case == case) is some(at) {
    passes_if_allowed(rig, bounds[at], pull)
    never_below_floor(rig.circuits[case.motion], bounds[at].gauge, drags, pull)
  }
}

proof fn step_holds(
  rig: Rig,
  bounds: [Bound],
  motion: Size,
  step: Size,
  drags: [Force],
  pull: Int,
) {
  require motion < rig.circuits.size, step < rig.demands.size
  require rig.covers_steps(bounds, motion, rig.demands.size)
  require is_possible(rig.circuits[motion].drags, drags)
  require every bound in bounds { rig.is_exact(bound) and allows(bound, pull) }

  claim rig.holds_at(motion, step, drags, pull)

  is_met(rig, bounds, Case { motion, step, rule: :sag_entering }, drags, pull)
  is_met(rig, bounds, Case { motion, step, rule: :sag_leaving }, drags, pull)
  is_met(rig, bounds, Case { motion, step, rule: :grip_pulling }, drags, pull)
  is_met(rig, bounds, Case { motion, step, rule: :grip_holding }, drags, pull)
  is_met(rig, bounds, Case { motion, step, rule: :strength }, drags, pull)
}

proof fn safe_within(rig: Rig, bounds: [Bound], pull: Int) {
  require every motion in 0..rig.circuits.size {
    rig.covers_steps(bounds, motion, rig.demands.size)
  }

  require every bound in bounds { rig.is_exact(bound) and allows(bound, pull) }

  claim rig.is_safe(pull)

  prove every motion in 0..rig.circuits.size {
    every step in 0..rig.demands.size {
      every drags: List<Force> {
        if is_possible(rig.circuits[motion].drags, drags) {
          rig.holds_at(motion, step, drags, pull)
        }
      }
    }
  } by {
    step_holds(rig, bounds, motion, step, drags, pull)
  }
}
