// Finds how hard the counterweight may pull for grip, sag and strength to hold in every case.
import ./loading { Force, Loading, is_possible, under }
import ./tension { Circuit, Gauge }

// The most that a drive's tight side may be as a multiple of its slack side, in millionths.
pub const grip_unit = 1_000_000
pub type Grip = Int where it > grip_unit

// What a step asks of the tension at both of its ends. A span asks for at least some tension.
pub type Demand = span(Force) | driven(Grip) | idle

// One layout, with a circuit for each motion.
pub type Rig {
  pub readonly circuits: List<Circuit>,
  pub readonly demands: List<Demand>,
  pub readonly strength: Force,
}
  claim @circuits.size > 0 and @demands.any(demand => demand is not :idle)
  claim every circuit in @circuits { circuit.drags.size == @demands.size }

pub fn Rig.new(take circuits: List<Circuit>, take demands: List<Demand>, strength: Force) -> Rig {
  require circuits.size > 0, demands.any(demand => demand is not :idle)
  require circuits.all(circuit => circuit.drags.size == demands.size)

  Rig { circuits, demands, strength }
}

// Whether the belt neither breaks, sags nor slips at a step, in one motion under one loading.
pub spec fn Rig.holds_at(self, motion: Int, step: Int, drags: [Force], pull: Int) -> Bool {
  require 0 <= motion < @circuits.size, 0 <= step < @demands.size, drags.size == @demands.size

  circuit = @circuits[motion]
  entering = circuit.tension_at(step, drags, pull)
  leaving = circuit.tension_at(step + 1, drags, pull)
  entering <= @strength * circuit.scale and match @demands[step] {
    :span(least) => entering >= least * circuit.scale and leaving >= least * circuit.scale
    :driven(grip) =>
      entering * grip_unit <= leaving * grip and leaving * grip_unit <= entering * grip
    :idle => true
  }
}

// Whether it holds at every step, in every motion, however the bags lie.
pub spec fn Rig.is_safe(self, pull: Int) -> Bool {
  every motion in 0..@circuits.size {
    every step in 0..@demands.size {
      every drags: List<Force> {
        if is_possible(@circuits[motion].drags, drags) { @holds_at(motion, step, drags, pull) }
      }
    }
  }
}

// A drive can slip while it pulls the belt, or while it holds the belt back.
pub type Rule = sag_entering | sag_leaving | grip_pulling | grip_holding | strength

pub data Case { motion: Size, step: Size, rule: Rule }

// A rule is met when its gauge reads at least this.
data Check { gauge: Gauge, least: i128 }

// Returns none if the rule doesn't apply to the step.
fn Rig.check(self, case: Case) -> Check? {
  require case.motion < @circuits.size, case.step < @demands.size

  step = case.step
  scale = @circuits[case.motion].scale
  match (case.rule, @demands[step]) {
    (:sag_entering, :span(least)) => Check {
      gauge: Gauge { step, entering: 1, leaving: 0 },
      least: least * scale,
    }
    (:sag_leaving, :span(least)) => Check {
      gauge: Gauge { step, entering: 0, leaving: 1 },
      least: least * scale,
    }
    (:grip_pulling, :driven(grip)) => Check {
      gauge: Gauge { step, entering: -grip_unit, leaving: grip },
      least: 0,
    }
    (:grip_holding, :driven(grip)) => Check {
      gauge: Gauge { step, entering: grip, leaving: -grip_unit },
      least: 0,
    }
    (:strength, _) => Check {
      gauge: Gauge { step, entering: -1, leaving: 0 },
      least: -@strength * scale,
    }
    else => none
  }
}

// The most pull that a case allows if its rule is strength, and otherwise the least that it needs.
data Bound { case: Case, gauge: Gauge, pull: Force }

fn Rig.bound(self, case: Case) -> Bound? {
  require case.motion < @circuits.size, case.step < @demands.size

  Check { gauge, least } = try @check(case)
  circuit = @circuits[case.motion]
  spare = circuit.lowest(gauge) - least
  slope = (gauge.entering + gauge.leaving) * circuit.scale
  Bound {
    case,
    gauge,
    pull: if slope > 0 { -spare.floor_div(slope) } else { spare.floor_div(-slope) },
  }
}

// One end of the range of safe pulls, with the case and the loading that fail first beyond it.
pub data Limit { pull: Force, case: Case, loading: Loading }

// If `least` is above `most`, no pull is safe.
pub data Window { least: Limit, most: Limit }

pub fn Rig.window(self) -> Window {
  var least: Bound? = none, most: Bound? = none
  for motion in 0..@circuits.size {
    for step in 0..@demands.size {
      for rule in Rule.all {
        bound = @bound(Case { motion, step, rule }) else continue
        if rule is :strength {
          if most is not some(other) or bound.pull < other.pull { most = bound }
        } else if least is not some(other) or bound.pull > other.pull {
          least = bound
        }
      }
    }
  }

  Window {
    least: @limit(least else panic("some step has a demand")),
    most: @limit(most else panic("every step has a strength")),
  }
}

fn Rig.limit(self, bound: Bound) -> Limit {
  loading = @circuits[bound.case.motion].worst_loading(bound.gauge)
  Limit { pull: bound.pull, case: bound.case, loading }
}
