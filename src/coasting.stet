// Finds how hard a loading can push the belt when the power is off, and whether that moves it.
import ./condition { Condition }
import ./conveyor { Conveyor }
import ./loading { Effect, Force, Loading, is_possible, tie_margin, total_under, under }
import ./state { Direction }

// A loading, and how hard it pushes the belt one way beyond what friction holds. The belt only
// slides if that force is above 0.
pub data Push { loading: Loading, force: Force }

// Whether a push's loading really gives its force, and no other loading gives more.
pub spec fn Push.is_hardest(self, effects: [Effect]) -> Bool {
  @loading.size == effects.size
    and @force == under(effects, @loading).sum()
    and every forces: List<Force> {
      if is_possible(effects, forces) { forces.sum() <= @force }
    }
}

// Each effect is gravity's force on one part in the direction that's asked about, less its
// friction.
pub fn hardest(effects: [Effect]) -> Push {
  claim result.is_hardest(effects)

  loading = effects.map(effect => effect.full > effect.empty)
  Push { loading, force: total_under(effects, loading) }
}

// Whether some loading pushes the belt this way harder than its friction holds it.
pub spec fn can_slide(conveyor: Conveyor, condition: Condition, direction: Direction) -> Bool {
  any forces: List<Force> {
    is_possible(conveyor.pushes(condition, direction), forces) and forces.sum() > 0
  }
}

pub spec fn ever_slides(conveyor: Conveyor, direction: Direction) -> Bool {
  any condition in conveyor.conditions { can_slide(conveyor, condition, direction) }
}

// The hardest push of any condition, and the condition and loading that are named.
pub data Warning { force: Force, condition: Size, loading: Loading }

// Whether its loading really moves the belt, with about its force.
pub spec fn Warning.is_borne_out(self, effects: [Effect]) -> Bool {
  @loading.size == effects.size
    and under(effects, @loading).sum() > 0
    and under(effects, @loading).sum() >= @force - tie_margin
}

// Returns none if the belt stays put under every loading, in every condition.
pub fn warning(conveyor: Conveyor, direction: Direction) -> Warning? {
  claim (result is not none) == ever_slides(conveyor, direction)

  // No loading in any condition takes a stronger brake.
  claim every condition in conveyor.conditions {
    every forces: List<Force> {
      if is_possible(conveyor.pushes(condition, direction), forces) and forces.sum() > 0 {
        result is some(found) and found.force >= forces.sum()
      }
    }
  }

  // The loading that's named belongs to the condition that's named.
  claim if result is some(found) {
    conveyor.conditions.get(found.condition) is some(condition)
      and found.is_borne_out(conveyor.pushes(condition, direction))
  }

  warning_for(conveyor.hardest_pushes(direction))
}

// Takes each condition's hardest push. Of the conditions that slide and tie, the first is named.
fn warning_for(pushes: [Push]) -> Warning? {
  force = try pushes.map(push => push.force).filter(each => each > 0).max()
  condition = pushes.find_where(push => push.force > 0 and force - push.force <= tie_margin)
    else panic("some condition slides with that force")
  Warning { force, condition, loading: pushes[condition].loading }
}
