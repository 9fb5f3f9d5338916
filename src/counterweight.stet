// Turns the range of safe pulls into whole plates.
import ./loading { Force }
import ./safety { Limit, Rig, Tension, a_failure_is_unsafe }

// The pull of the bare carriage, and what each plate adds to it.
pub data Stack { carriage: Tension, plate: Tension } where plate > 0

pub spec fn Stack.pull_of(self, plates: Int) -> Int { @carriage + plates * @plate }

pub fn Stack.pull(self, plates: i128) -> Force {
  claim result == @pull_of(plates)

  plates * @plate + @carriage
}

// The numbers of plates that work are `fewest..=most`, which may be empty. `most` is negative if
// the bare carriage is already too heavy. `governing` fails with fewer plates, and `breaking` with
// more.
pub data Sizing { fewest: i128, most: i128, governing: Limit, breaking: Limit }

pub fn Sizing.works(self) -> Bool { @fewest <= @most }

// All that `size` claims, for its callers to pass on.
pub spec fn Sizing.is_exact(self, rig: Rig, stack: Stack) -> Bool {
  @fewest >= 0
    and (if @fewest <= @most { rig.is_safe(stack.pull_of(@fewest)) })
    and every plates: Size {
      pull = stack.pull_of(plates)
      rig.is_safe(pull) == (@fewest <= plates <= @most)
        and (plates >= @fewest or rig.fails_as(@governing, pull))
        and (plates <= @most or rig.fails_as(@breaking, pull))
    }
}

pub fn size(rig: Rig, stack: Stack) -> Sizing {
  claim result.fewest >= 0
  claim if result.works() { rig.is_safe(stack.pull_of(result.fewest)) }

  // So nothing lighter would do, and if `works` is false, nothing at all would.
  claim every plates: Size {
    rig.is_safe(stack.pull_of(plates)) == (result.fewest <= plates <= result.most)
  }

  // With too few plates or too many, the case and loading that are reported really do fail.
  claim every plates: Size {
    if plates < result.fewest { rig.fails_as(result.governing, stack.pull_of(plates)) }
  }

  claim every plates: Size {
    if plates > result.most { rig.fails_as(result.breaking, stack.pull_of(plates)) }
  }

  window = rig.window()
  fewest = max(-(stack.carriage - window.least.pull).floor_div(stack.plate), 0)
  most = (window.most.pull - stack.carriage).floor_div(stack.plate)

  // Each end of the window is rounded inward, and past either end its own case fails.
  prove every plates: Size {
    rig.is_safe(stack.pull_of(plates)) == (fewest <= plates <= most)
  } by {
    prove (fewest <= plates) == (window.least.pull <= stack.pull_of(plates))
    prove (plates <= most) == (stack.pull_of(plates) <= window.most.pull)
    a_failure_is_unsafe(rig, window.least, stack.pull_of(plates))
    a_failure_is_unsafe(rig, window.most, stack.pull_of(plates))
  }

  // A moving case is named ahead of a stopped one that it ties with, if it needs every plate too.
  governing = match window.tied {
    some(tied) if fewest == 0 or stack.pull(fewest - 1) < tied.pull => tied
    else => window.least
  }

  Sizing { fewest, most, governing, breaking: window.most }
}
