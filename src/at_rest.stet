// Decides in which directions a layout's stopped belt has to grip its drives.
import ./coasting { can_slide }
import ./condition { Condition }
import ./conveyor { Conveyor }
import ./layouts { Layout }
import ./loading { Force, is_possible }
import ./physics
import ./state { Direction }

// Whether some loading would run the belt this way if the drives' pulleys had no drag. Their drag
// only holds the belt through their grip, just as a brake does.
pub spec fn needs_grip(
  layout: Layout,
  conveyor: Conveyor,
  condition: Condition,
  direction: Direction,
) -> Bool {
  held = layout.drives.sum(place => physics.held_by(place.pulley, conveyor.belt, condition))
  any forces: List<Force> {
    is_possible(conveyor.pushes(condition, direction), forces) and forces.sum() + held > 0
  }
}

// Whether a layout's stopped belt is checked against a slide this way, in the conveyor's nth
// condition.
pub fn leans_on_drives(
  layout: Layout,
  conveyor: Conveyor,
  nth: Size,
  direction: Direction,
) -> Bool {
  require nth < conveyor.conditions.size

  claim result == needs_grip(layout, conveyor, conveyor.conditions[nth], direction)

  // So a belt that's warned of is always checked.
  claim if can_slide(conveyor, conveyor.conditions[nth], direction) { result }

  condition = conveyor.conditions[nth]
  held = layout.drives.sum(place => i128(physics.held_by(place.pulley, conveyor.belt, condition)))
  conveyor.hardest_pushes(direction)[nth].force + held > 0
}
