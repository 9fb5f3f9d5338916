// Finds whether some loading would move the belt by itself when the power is off.
import ./loading { Effect, Force, Loading, is_possible, tie_margin, total_under, under }

// A loading that moves the belt, and the force that it has to spare.
pub data Slide { loading: Loading, excess: Force }

// The most that the pushes add up to under any loading, which is negative if friction has some to
// spare. Each push is gravity's force on one part in the direction that's asked about, less its
// friction.
pub fn hardest(pushes: [Effect]) -> Force {
  claim every forces: List<Force> {
    if is_possible(pushes, forces) { forces.sum() <= result }
  }

  claim any forces: List<Force> { is_possible(pushes, forces) and forces.sum() == result }

  pushes.map(push => push.most()).sum()
}

// Returns the loading that pushes hardest, or none if the belt stays put under every loading.
pub fn worst_slide(pushes: [Effect]) -> Slide? {
  claim every forces: List<Force> {
    if is_possible(pushes, forces) and forces.sum() > 0 {
      result is some(slide) and slide.excess >= forces.sum()
    }
  }

  claim if result is some(slide) {
    slide.loading.size == pushes.size
      and slide.excess == under(pushes, slide.loading).sum()
      and slide.excess > 0
  }

  loading = pushes.map(push => push.full > push.empty)
  excess = total_under(pushes, loading)
  prove every forces: List<Force> {
    if is_possible(pushes, forces) { forces.sum() <= excess }
  }

  if excess > 0 { Slide { loading, excess } } else { none }
}

// The most force that any condition has to spare, and the condition and loading that are named.
pub data Warning { force: Force, condition: Size, loading: Loading }

// Takes each condition's pushes. Of the conditions that slide and tie, the first is named.
pub fn warning(pushes: [List<Effect>]) -> Warning? {
  // No loading in any condition takes a stronger brake.
  claim every each in pushes {
    every forces: List<Force> {
      if is_possible(each, forces) and forces.sum() > 0 {
        result is some(found) and found.force >= forces.sum()
      }
    }
  }

  // The loading that's named really moves the belt in its condition, with about that force.
  claim if result is some(found) {
    found.condition < pushes.size
      and found.loading.size == pushes[found.condition].size
      and under(pushes[found.condition], found.loading).sum() > 0
      and under(pushes[found.condition], found.loading).sum() >= found.force - tie_margin
  }

  slides = pushes.map(each => worst_slide(each))
  force = try slides.filter_map(slide => slide?.excess).max()
  for condition, found in slides {
    if found is some(slide) and force - slide.excess <= tie_margin {
      return Warning { force, condition, loading: slide.loading }
    }
  }

  panic("some condition slides with that force")
}
