// Finds the counterweight for one layout.
import ./conveyor { Conveyor }
import ./counterweight { Sizing, Stack }
import ./layouts { Layout }
import ./loading { Force }
import ./physics
import ./rigging { rig_of, rigs_of }

// A layout with the fewest plates that stop it slipping and sagging, and the highest tension that
// they lead to. `to_hang` includes the spares, and `pull` is that of those plates.
pub data Design { layout: Layout, sizing: Sizing, peak: Force, to_hang: i128, pull: Force }

pub fn stack_of(layout: Layout, conveyor: Conveyor) -> Stack {
  physics.stack(conveyor.take_up, layout.take_up.pulley)
}

// Whether the belt never slips, sags or breaks in this layout, with this many plates, in any
// condition.
pub spec fn is_safe(layout: Layout, conveyor: Conveyor, plates: Int) -> Bool {
  opaque
  every nth in 0..conveyor.conditions.size {
    rig_of(layout, conveyor, nth).is_safe(stack_of(layout, conveyor).pull_of(plates))
  }
}

// Whether its plates, its governing cases and its pull are those of its own layout.
pub spec fn Design.is_sized_for(self, conveyor: Conveyor) -> Bool {
  opaque
  stack = stack_of(@layout, conveyor)
  @sizing.is_exact(rigs_of(@layout, conveyor), stack) and @pull == stack.pull_of(@to_hang)
}

// Whether the plates to hang are safe, and leave off a spare only if it wouldn't be.
pub spec fn Design.has_safe_spares(self, conveyor: Conveyor) -> Bool {
  opaque
  wanted = @sizing.fewest + conveyor.take_up.spare
  is_safe(@layout, conveyor, @to_hang)
    and @sizing.fewest <= @to_hang <= wanted
    and every plates: Size {
      if @to_hang < plates <= wanted { not is_safe(@layout, conveyor, plates) }
    }
}

pub fn design(conveyor: Conveyor, layout: Layout) -> Design {
  claim identical(result.layout, layout) and result.is_sized_for(conveyor)
  claim every plates: Size {
    is_safe(layout, conveyor, plates) == (result.sizing.fewest <= plates <= result.sizing.most)
  }

  // That range only covers counts that fit in a Size, and the fewest plates are an i128.
  claim if result.sizing.works() { is_safe(layout, conveyor, result.sizing.fewest) }
  claim if result.sizing.works() { result.has_safe_spares(conveyor) }

  rigs = rigs_of(layout, conveyor)
  stack = stack_of(layout, conveyor)
  sizing = counterweight.size(rigs, stack)
  peak = peak_tension(stack.pull(sizing.fewest), sizing.most_pull, physics.strength(conveyor.belt))
  to_hang = sizing.with_spare(conveyor.take_up.spare)
  Design { layout, sizing, peak, to_hang, pull: stack.pull(to_hang) }
}

// The moving belt's highest tension with this pull. At `most_pull` that's exactly its strength, and
// a change of pull changes every tension by the same amount, so it needs no search of its own.
fn peak_tension(pull: Force, most_pull: Force, strength: Force) -> Force {
  strength + (pull - most_pull)
}
