// Finds how hard the counterweight may pull for grip, sag and strength to hold in every case.
import ./loading { Effect, Force, Loading, is_possible, under }
import ./state { State, all_states }
import ./tension { Circuit, Gauge, never_below_floor, worst_reads_floor }

part proofs/safety

// The most that a drive's tight side may be as a multiple of its slack side, in millionths.
pub const grip_unit = 1_000_000
pub type Grip = Int where it > grip_unit

pub type Tension = Int where it >= 0  // In micronewtons.

// What a step asks of the tension at both of its ends. A span asks for at least some
// micronewtons, which on a slider bed is just below 0.
pub type Demand = span(Int) | driven(Grip) | idle

// A circuit for each state that the belt is checked in. That's every motion, and at rest, only the
// directions in which it leans on its drives.
pub data Circuits {
  running: Circuit,
  starting: Circuit,
  braking: Circuit,
  stopped_backward: Circuit? = none,
  stopped_forward: Circuit? = none,
}

pub fn Circuits.has(self, state: State) -> Bool {
  match state {
    :moving(_) => true
    :stopped(:backward) => @stopped_backward is not none
    :stopped(:forward) => @stopped_forward is not none
  }
}

pub fn Circuits.of(self, state: State) -> read Circuit {
  require @has(state)

  match state {
    :moving(:running) => @running
    :moving(:starting) => @starting
    :moving(:braking) => @braking
    :stopped(:backward) => @stopped_backward else panic("it has this state")
    :stopped(:forward) => @stopped_forward else panic("it has this state")
  }
}

// Whether a step does this share of the driving in every state.
pub spec fn Circuits.all_give(self, step: Int, share: Int) -> Bool {
  every state: State {
    if @has(state) { @of(state).shares.get(step) is some(own) and own == share }
  }
}

// One layout in one condition.
pub type Rig {
  pub readonly circuits: Circuits,
  pub readonly demands: List<Demand>,
  pub readonly strength: Tension,
}
  claim @demands.any(demand => demand is not :idle)
  claim every state: State {
    if @circuits.has(state) { @circuits.of(state).drags.size == @demands.size }
  }

pub fn Rig.new(take circuits: Circuits, take demands: List<Demand>, strength: Tension) -> Rig {
  require demands.any(demand => demand is not :idle)
  require all_states.all(state => {
    not circuits.has(state) or circuits.of(state).drags.size == demands.size
  })

  Rig { circuits, demands, strength }
}

// Whether the belt neither breaks, sags nor slips at a step, in one state under one loading. A
// stopped belt only has to grip, and only against its own slide.
pub spec fn Rig.holds_at(self, state: State, step: Int, drags: [Force], pull: Int) -> Bool {
  require @circuits.has(state), 0 <= step < @demands.size, drags.size == @demands.size

  circuit = @circuits.of(state)
  entering = circuit.tension_at(step, drags, pull)
  leaving = circuit.tension_at(step + 1, drags, pull)
  if state is :stopped(direction) {
    :driven(grip) = @demands[step] else return true
    return match direction {
      :backward => entering * grip_unit <= leaving * grip
      :forward => leaving * grip_unit <= entering * grip
    }
  }

  entering <= @strength * circuit.scale and match @demands[step] {
    :span(least) => entering >= least * circuit.scale and leaving >= least * circuit.scale
    :driven(grip) =>
      entering * grip_unit <= leaving * grip and leaving * grip_unit <= entering * grip
    :idle => true
  }
}

// Whether it holds at every step, in every state, however the bags lie. `never_breaks` and
// `holds_partway` show that this covers the rest of the belt too.
pub spec fn Rig.is_safe(self, pull: Int) -> Bool {
  every state: State {
    every step in 0..@demands.size {
      every drags: List<Force> {
        if @circuits.has(state) and is_possible(@circuits.of(state).drags, drags) {
          @holds_at(state, step, drags, pull)
        }
      }
    }
  }
}

// A drive can slip while it pulls the belt, or while it holds the belt back.
pub type Rule = sag_entering | sag_leaving | grip_pulling | grip_holding | strength

table applies(rule: Rule, state: State) -> Bool {
  _             | :moving(_)          => true
  :grip_pulling | :stopped(:backward) => true
  :grip_holding | :stopped(:forward)  => true
  _             | :stopped(_)         => false
}

pub data Case { state: State, step: Size, rule: Rule }

// A rule is met when its gauge reads at least this, before scaling.
data Check { gauge: Gauge, least: Int }

// Returns none if the rule doesn't apply to the state or the step.
fn Rig.check(self, case: Case) -> Check? {
  require case.step < @demands.size

  if not applies(case.rule, case.state) { return none }
  (entering, leaving, least) = match (case.rule, @demands[case.step]) {
    (:sag_entering, :span(tension)) => (1, 0, tension)
    (:sag_leaving, :span(tension)) => (0, 1, tension)
    (:grip_pulling, :driven(grip)) => (-grip_unit, Int(grip), 0)
    (:grip_holding, :driven(grip)) => (Int(grip), -grip_unit, 0)
    (:strength, _) => (-1, 0, -@strength)
    else => return none
  }

  Check { gauge: Gauge { step: case.step, entering, leaving }, least }
}

// The most pull that a case allows if its rule is strength, and otherwise the least that it needs.
data Bound { case: Case, gauge: Gauge, pull: Force }

fn Rig.bound(self, case: Case) -> Bound? {
  require @circuits.has(case.state), case.step < @demands.size

  claim (result is none) == (@check(case) is none)
  claim if result is some(bound) { bound.case == case and @is_exact(bound) }

  Check { gauge, least } = try @check(case)
  circuit = @circuits.of(case.state)
  margin = circuit.lowest(gauge) - i128(least) * circuit.scale
  slope = (gauge.entering + gauge.leaving) * circuit.scale
  pull = if case.rule is :strength { margin.floor_div(-slope) } else { -margin.floor_div(slope) }
  Bound { case, gauge, pull }
}

fn Rig.bounds(self) -> List<Bound> {
  claim every bound in result { @is_exact(bound) }
  claim every state: State { @covers_state(result, state) }

  var bounds = List<Bound>()
  for at, state in all_states {
    if not @circuits.has(state) { continue }
    for step in 0..@demands.size {
      invariant every done in 0..at { @covers_state(bounds, all_states[done]) }
      invariant @covers_steps(bounds, state, step)

      for tried, rule in Rule.all {
        invariant every done in 0..at { @covers_state(bounds, all_states[done]) }
        invariant @covers_steps(bounds, state, step)
        invariant every done in 0..tried {
          @covers(bounds, Case { state, step, rule: Rule.all[done] })
        }

        if @bound(Case { state, step, rule }) is some(bound) { bounds.push(bound) }
      }
    }
  }

  bounds
}

// One end of the range of safe pulls, with the case and the loading that fail first beyond it.
pub data Limit { pull: Force, case: Case, loading: Loading }

// If `least` is above `most`, no pull is safe. `moving` is the moving case that asks for the most,
// which is `least` unless a stopped one asks for more.
pub data Window { least: Limit, most: Limit, moving: Limit }

pub spec fn Rig.fails_as(self, limit: Limit, pull: Int) -> Bool {
  Case { state, step, .. } = limit.case
  @circuits.has(state)
    and step < @demands.size
    and limit.loading.size == @demands.size
    and not @holds_at(state, step, under(@circuits.of(state).drags, limit.loading), pull)
}

pub proof fn a_failure_is_unsafe(rig: Rig, limit: Limit, pull: Int) {
  claim if rig.fails_as(limit, pull) { not rig.is_safe(pull) }
}

pub fn Rig.window(self) -> Window {
  claim every pull: Force {
    if result.least.pull <= pull <= result.most.pull { @is_safe(pull) }
  }

  claim every pull: Force {
    if pull < result.least.pull { @fails_as(result.least, pull) }
  }

  claim every pull: Force {
    if pull > result.most.pull { @fails_as(result.most, pull) }
  }

  claim every pull: Force {
    if pull < result.moving.pull { @fails_as(result.moving, pull) }
  }

  bounds = @bounds()
  needs = bounds.filter(bound => bound.case.rule is not :strength)
  least = needs.max_by(bound => bound.pull) else panic("some step has a demand")
  most = bounds.filter(bound => bound.case.rule is :strength).min_by(bound => bound.pull)
    else panic("a moving belt has a strength")
  prove every pull: Force {
    if least.pull <= pull <= most.pull { @is_safe(pull) }
  } by {
    safe_within(self, bounds, pull)
  }

  moving = if least.case.state is :stopped(_) {
    needs.filter(bound => bound.case.state is :moving(_)).max_by(bound => bound.pull)
      else panic("a moving belt has a demand")
  } else {
    least
  }

  Window { least: @limit(least), most: @limit(most), moving: @limit(moving) }
}

// The least pull that grip needs, the least that sag needs and the most that strength allows, each
// as if the other two weren't checked.
pub data Separately { grip: Force, sag: Force, strength: Force }

pub fn Rig.separately(self) -> Separately {
  bounds = @bounds()
  Separately {
    grip: pulls(bounds, [:grip_pulling, :grip_holding]).max() else panic("a belt has a drive"),
    sag: pulls(bounds, [:sag_entering, :sag_leaving]).max() else panic("a belt has a run"),
    strength: pulls(bounds, [:strength]).min() else panic("a moving belt has a strength"),
  }
}

fn pulls(bounds: [Bound], rules: [Rule]) -> List<Force> {
  bounds.filter(bound => rules.has(bound.case.rule)).map(bound => bound.pull)
}

fn Rig.limit(self, bound: Bound) -> Limit {
  proved require @is_exact(bound)

  claim result.pull == bound.pull
  claim every pull: Force {
    if not allows(bound, pull) { @fails_as(result, pull) }
  }

  loading = @circuits.of(bound.case.state).worst_loading(bound.gauge)
  limit = Limit { pull: bound.pull, case: bound.case, loading }
  prove every pull: Force {
    if not allows(bound, pull) { @fails_as(limit, pull) }
  } by {
    fails_beyond(self, bound, limit, pull)
  }

  limit
}
