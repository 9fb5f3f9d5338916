part of tension

// No loading makes a gauge read below its floor.
pub proof fn never_below_floor(circuit: Circuit, gauge: Gauge, drags: [Force], pull: Int) {
  require gauge.step < circuit.drags.size, is_possible(circuit.drags, drags)

  claim circuit.reading(gauge, drags, pull) >= circuit.floor(gauge, pull)

  step = gauge.step
  reading_by_arcs(circuit, gauge, drags, pull)
  arc_is_above_floor(circuit.leverage_of(step - 1, gauge), circuit.drags[..step], drags[..step])
  arc_is_above_floor(
    circuit.leverage_of(step + 1, gauge),
    circuit.drags[step + 1..],
    drags[step + 1..],
  )
}

// The worst loading makes it read exactly that.
pub proof fn worst_reads_floor(circuit: Circuit, gauge: Gauge, loading: [Bool], pull: Int) {
  require circuit.is_worst(gauge, loading)

  claim circuit.reading(gauge, under(circuit.drags, loading), pull) == circuit.floor(gauge, pull)

  step = gauge.step
  drags = under(circuit.drags, loading)
  reading_by_arcs(circuit, gauge, drags, pull)
  arc_is_at_floor(circuit.leverage_of(step - 1, gauge), circuit.drags[..step], drags[..step])
  arc_is_at_floor(
    circuit.leverage_of(step + 1, gauge),
    circuit.drags[step + 1..],
    drags[step + 1..],
  )
}

proof fn reading_by_arcs(circuit: Circuit, gauge: Gauge, drags: [Force], pull: Int) {
  require drags.size == circuit.shares.size, gauge.step < drags.size

  claim circuit.reading(gauge, drags, pull)
    == (gauge.entering + gauge.leaving) * circuit.scale * (pull + circuit.offset)
      + circuit.leverage_of(gauge.step - 1, gauge) * drags[..gauge.step].sum()
      + circuit.leverage_of(gauge.step, gauge) * drags[gauge.step]
      + circuit.leverage_of(gauge.step + 1, gauge) * drags[gauge.step + 1..].sum()
}

proof fn arc_is_above_floor(leverage: Int, arc: [Effect], drags: [Force]) {
  require is_possible(arc, drags)

  claim leverage * drags.sum() >= arc_floor(leverage, arc)

  if arc.size > 0 {
    arc_is_above_floor(leverage, arc[..arc.size - 1], drags[..arc.size - 1])
  }
}

proof fn arc_is_at_floor(leverage: Int, arc: [Effect], drags: [Force]) {
  require drags.size == arc.size
  require every i in 0..arc.size { leverage * drags[i] == step_floor(leverage, arc[i]) }

  claim leverage * drags.sum() == arc_floor(leverage, arc)

  if arc.size > 0 {
    arc_is_at_floor(leverage, arc[..arc.size - 1], drags[..arc.size - 1])
  }
}
