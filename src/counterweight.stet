// Turns the range of safe pulls into whole plates, which have to suit every condition.
import ./loading { Force, tie_margin }
import ./safety { Limit, Rig, Tension, Window, a_failure_is_unsafe }

// The pull of the bare carriage, and what each plate adds to it.
pub data Stack { carriage: Tension, plate: Tension } where plate > 0

pub spec fn Stack.pull_of(self, plates: Int) -> Int { @carriage + plates * @plate }

pub fn Stack.pull(self, plates: i128) -> Force {
  claim result == @pull_of(plates)

  plates * @plate + @carriage
}

// The plates that it takes to reach a pull, which are never below 0.
pub fn Stack.fewest_for(self, pull: Force) -> i128 {
  claim result >= 0
  claim every plates: Size { (result <= plates) == (pull <= @pull_of(plates)) }

  max(-(@carriage - pull).floor_div(@plate), 0)
}

// The most plates that stay within a pull. It's negative if the bare carriage doesn't.
pub fn Stack.most_for(self, pull: Force) -> i128 {
  claim every plates: Size { (plates <= result) == (@pull_of(plates) <= pull) }

  (pull - @carriage).floor_div(@plate)
}

// A limit of one of the rigs. `condition` is that rig's position.
pub data Cause { condition: Size, limit: Limit }

pub spec fn Cause.fails_with(self, rigs: [Rig], pull: Int) -> Bool {
  @condition < rigs.size and rigs[@condition].fails_as(@limit, pull)
}

pub spec fn are_safe(rigs: [Rig], pull: Int) -> Bool {
  every rig in rigs { rig.is_safe(pull) }
}

// The numbers of plates that work are `fewest..=most`, which may be empty. `most` is negative if
// the bare carriage is already too heavy. `governing` fails with fewer plates, and `breaking` with
// more. `most_pull` is what strength allows, which a tie can put just below `breaking`'s.
pub data Sizing { fewest: i128, most: i128, most_pull: Force, governing: Cause, breaking: Cause }

pub fn Sizing.works(self) -> Bool { @fewest <= @most }

// The fewest plates, and as many of the spares as the belt's strength allows.
pub fn Sizing.with_spare(self, spare: Size) -> i128 {
  room = if @works() { @most - @fewest } else { 0 }
  @fewest + min(room, spare)
}

// Whether just these numbers of plates are safe. So nothing lighter would do, and if `works` is
// false, nothing at all would. With too few plates or too many, the case, loading and condition
// that are reported really do fail.
pub spec fn Sizing.is_exact(self, rigs: [Rig], stack: Stack) -> Bool {
  @fewest >= 0
    // The range below only covers counts that fit in a Size, and the fewest plates are an i128.
    and (if @fewest <= @most { are_safe(rigs, stack.pull_of(@fewest)) })
    and every plates: Size {
      pull = stack.pull_of(plates)
      are_safe(rigs, pull) == (@fewest <= plates <= @most)
        and (plates >= @fewest or @governing.fails_with(rigs, pull))
        and (plates <= @most or @breaking.fails_with(rigs, pull))
    }
}

// The rigs are those of one layout, in each condition.
pub fn size(rigs: [Rig], stack: Stack) -> Sizing {
  require rigs.size > 0

  claim result.is_exact(rigs, stack)

  // The plates with their spares needn't fit in a Size either, so they have a claim of their own.
  claim every spare: Size {
    if result.works() { are_safe(rigs, stack.pull_of(result.with_spare(spare))) }
  }

  windows = rigs.map(rig => rig.window())
  least_pull = windows.map(window => window.least.pull).max() else panic("there's a rig")
  most_pull = windows.map(window => window.most.pull).min() else panic("there's a rig")

  // Past either end of the pulls that the windows share, some condition's own case fails.
  prove every pull: Force { are_safe(rigs, pull) == (least_pull <= pull <= most_pull) } by {
    prove every at, rig in rigs {
      rig.is_safe(pull) == (windows[at].least.pull <= pull <= windows[at].most.pull)
    } by {
      a_failure_is_unsafe(rig, windows[at].least, pull)
      a_failure_is_unsafe(rig, windows[at].most, pull)  // The same goes for the other end.
    }
  }

  Sizing {
    fewest: stack.fewest_for(least_pull),
    most: stack.most_for(most_pull),
    most_pull,
    governing: governing(windows, stack, least_pull),
    breaking: breaking(windows, stack, most_pull),
  }
}

// Of the cases that ask for this pull, a moving one is named ahead of a stopped one, and then the
// first condition's.
fn governing(windows: [Window], stack: Stack, pull: Force) -> Cause {
  if windows.find_where(window => stack.asks_as_much(window.moving, pull)) is some(condition) {
    return Cause { condition, limit: windows[condition].moving }
  }

  condition = windows.find_where(window => stack.asks_as_much(window.least, pull))
    else panic("some condition asks for this pull")
  Cause { condition, limit: windows[condition].least }
}

fn breaking(windows: [Window], stack: Stack, pull: Force) -> Cause {
  condition = windows.find_where(window => stack.allows_as_little(window.most, pull))
    else panic("some condition allows only this pull")
  Cause { condition, limit: windows[condition].most }
}

// A case only ties if it comes to the same plates too, so that the one that's named really fails.
fn Stack.asks_as_much(self, limit: Limit, pull: Force) -> Bool {
  pull - limit.pull <= tie_margin and @fewest_for(limit.pull) == @fewest_for(pull)
}

fn Stack.allows_as_little(self, limit: Limit, pull: Force) -> Bool {
  limit.pull - pull <= tie_margin
    and (@most_for(limit.pull) == @most_for(pull) or limit.pull < @carriage)
}
