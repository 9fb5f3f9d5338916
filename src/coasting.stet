// Finds whether some loading would move the belt by itself when the power is off.
import ./loading { Effect, Force, Loading, is_possible, total_under, under }

// A loading that moves the belt, and the force that it has to spare.
pub data Slide { loading: Loading, excess: Force }

// Each push is gravity's force on one part in the direction that's asked about, less its friction.
// Returns the loading that pushes hardest, or none if the belt stays put under every loading.
pub fn worst_slide(pushes: [Effect]) -> Slide? {
  claim every forces: List<Force> {
    if is_possible(pushes, forces) and forces.sum() > 0 {
      result is some(slide) and slide.excess >= forces.sum()
    }
  }

  claim if result is some(slide) {
    slide.loading.size == pushes.size
      and slide.excess == under(pushes, slide.loading).sum()
      and slide.excess > 0
  }

  loading = pushes.map(push => push.full > push.empty)
  excess = total_under(pushes, loading)
  prove every forces: List<Force> {
    if is_possible(pushes, forces) { forces.sum() <= excess }
  }

  if excess > 0 { Slide { loading, excess } } else { none }
}
