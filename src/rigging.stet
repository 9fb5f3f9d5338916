// Builds a layout's rigs, which hold the forces and limits that its belt is checked with.
import ./at_rest { leans_on_drives, needs_grip }
import ./condition { Condition }
import ./conveyor { Conveyor }
import ./layouts { Layout }
import ./physics
import ./safety { Circuits, Demand, Rig }
import ./state { Direction, State }
import ./steps { by_step, part_at }
import ./tension { Circuit, Share }

// A rig for each condition.
pub fn rigs_of(layout: Layout, conveyor: Conveyor) -> List<Rig> {
  claim result.size == conveyor.conditions.size
  claim every nth, each in result { identical(each, rig_of(layout, conveyor, nth)) }

  List.filled_by(conveyor.conditions.size, nth => rig_of(layout, conveyor, nth))
}

// The rig in the conveyor's nth condition.
pub fn rig_of(layout: Layout, conveyor: Conveyor, nth: Size) -> Rig {
  require nth < conveyor.conditions.size

  spec count = conveyor.parts.size
  spec circuits = result.circuits
  claim result.strength == physics.strength(conveyor.belt) and result.demands.size == count
  claim every direction: Direction {
    circuits.has(:stopped(direction))
      == needs_grip(layout, conveyor, conveyor.conditions[nth], direction)
  }

  // Each step has the drag of its own part, in its circuit's state.
  claim every state: State {
    if circuits.has(state) {
      every step, drag in circuits.of(state).drags {
        drag == physics.drag(
          conveyor.parts[part_at(layout, step, count)],
          conveyor.belt,
          conveyor.conditions[nth],
          state,
        )
      }
    }
  }

  claim every state: State {
    if circuits.has(state) {
      circuits.of(state).offset == circuits.of(state).drags[count - 1].empty / 2
    }
  }

  // Every run is checked for sag.
  spec is_offered = layout.is_offered(conveyor.take_up, conveyor.drives)
  claim every step, demand in result.demands {
    if is_offered and conveyor.parts[part_at(layout, step, count)] is :run(run) {
      demand is :span(least) and least == physics.sag_tension(run, conveyor.belt)
    }
  }

  // Each drive is checked for grip on the pulley that it has here, and does its share there.
  claim every step, demand in result.demands {
    every index, drive in conveyor.drives {
      if is_offered and layout.drives[index].at == part_at(layout, step, count) {
        demand is :driven(grip)
          and grip
            == physics.grip(conveyor.conditions[nth].grip(drive.grip), layout.drives[index].pulley)
          and circuits.all_give(step, drive.share)
      }
    }
  }

  // No other pulley is checked for grip, and no other part drives.
  claim every step, demand in result.demands {
    if not any place in layout.drives { place.at == part_at(layout, step, count) } {
      (demand is :idle or conveyor.parts[part_at(layout, step, count)] is :run(_))
        and circuits.all_give(step, 0)
    }
  }

  (belt, condition) = (conveyor.belt, conveyor.conditions[nth])
  var shares: List<Share> = List.filled(conveyor.parts.size, 0)
  var demands: List<Demand> = conveyor.parts.map(part => match part {
    :run(run) => Demand.span(physics.sag_tension(run, belt))
    :pulley(_) => Demand.idle
  })

  for index, drive in conveyor.drives {
    invariant shares.size == count and demands.size == count
    invariant index <= layout.drives.size
    invariant every at, part in conveyor.parts {
      if is_offered and part is :run(run) {
        demands[at] is :span(least) and least == physics.sag_tension(run, belt)
      }
    }

    invariant every done in 0..index {
      if is_offered {
        demands[layout.drives[done].at] is :driven(grip)
          and grip
            == physics.grip(condition.grip(conveyor.drives[done].grip), layout.drives[done].pulley)
          and shares[layout.drives[done].at] == conveyor.drives[done].share
      }
    }

    invariant every at, part in conveyor.parts {
      (any place in layout.drives { place.at == at })
        or (shares[at] == 0 and (demands[at] is :idle or part is :run(_)))
    }

    place = layout.drives[index]
    shares[place.at] = drive.share
    demands[place.at] = :driven(physics.grip(condition.grip(drive.grip), place.pulley))
  }

  Rig(circuits_of(layout, conveyor, nth, shares), by_step(layout, demands), physics.strength(belt))
}

fn circuits_of(layout: Layout, conveyor: Conveyor, nth: Size, shares: [Share]) -> Circuits {
  condition = conveyor.conditions[nth]
  Circuits {
    running: circuit_of(layout, conveyor, condition, shares, :moving(:running)),
    starting: circuit_of(layout, conveyor, condition, shares, :moving(:starting)),
    braking: circuit_of(layout, conveyor, condition, shares, :moving(:braking)),
    stopped_backward: if leans_on_drives(layout, conveyor, nth, :backward) {
      circuit_of(layout, conveyor, condition, shares, :stopped(:backward))
    } else {
      none
    },
    stopped_forward: if leans_on_drives(layout, conveyor, nth, :forward) {
      circuit_of(layout, conveyor, condition, shares, :stopped(:forward))
    } else {
      none
    },
  }
}

fn circuit_of(
  layout: Layout,
  conveyor: Conveyor,
  condition: Condition,
  shares: [Share],
  state: State,
) -> Circuit {
  drags = conveyor.parts.map(part => physics.drag(part, conveyor.belt, condition, state))

  // The pull is the mean of the take-up's two strands, which differ by that pulley's own drag.
  Circuit(by_step(layout, drags), by_step(layout, shares), drags[layout.take_up.at].empty / 2)
}
