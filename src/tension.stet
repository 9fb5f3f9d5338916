// Adds up tension around the loop, for one layout in one motion.
//
// The loop is a list of steps in the direction of travel, which begins just after the take-up,
// where the counterweight sets the tension. Each step's drag raises the tension, and the drives
// take the total back out in proportion to their shares. Point p is where the belt enters step p.
//
// So that nothing is rounded, a tension here is *scaled*: multiplied by the sum of the shares.
import ./loading { Effect, Force, forces_under, newtons }

// A step's share of the driving, which is 0 unless the step is a driven pulley.
pub type Share = Int where 0 <= it <= 100

// The tension at point 0 is `bare + plates * per_plate`.
pub data Preload { bare: Force, per_plate: Force } where per_plate > 0

pub type Circuit {
  pub readonly drags: List<Effect>,
  pub readonly shares: List<Share>,
  pub readonly scale: Int,
  pub readonly preload: Preload,
}
  claim @shares.size == @drags.size
  claim @scale == @shares.sum() and @scale > 0

pub fn Circuit.new(
  take drags: List<Effect>,
  take shares: List<Share>,
  preload: Preload,
) -> Circuit {
  require shares.size == drags.size, shares.sum() > 0

  scale = shares.sum()
  Circuit { drags, shares, scale, preload }
}

// The scaled tension at a point, when the steps have these drags.
pub spec fn Circuit.tension_at(self, point: Int, drags: [Force], plates: Int) -> Int {
  require drags.size == @shares.size, 0 <= point <= drags.size

  start = @preload.bare + plates * @preload.per_plate
  @scale * (start + drags[..point].sum()) - @shares[..point].sum() * drags.sum()
}

// Gives the tension at each point, and last of all at point 0 again.
fn Circuit.scaled_tensions(self, drags: [Force], plates: i128) -> List<Force> {
  require drags.size == @drags.size

  claim result.size == drags.size + 1
  claim every point in 0..result.size { result[point] == @tension_at(point, drags, plates) }

  // The tension comes back to where it began.
  claim result[drags.size] == result[0]

  total = drags.sum()
  var tension = i128(@scale) * (@preload.bare + plates * @preload.per_plate)
  var tensions: List<Force> = [tension]
  for step, drag in drags {
    invariant tensions.size == step + 1 and tension == @tension_at(step, drags, plates)
    invariant every point in 0..=step { tensions[point] == @tension_at(point, drags, plates) }

    tension += drag * @scale - total * @shares[step]
    tensions.push(tension)
  }

  tensions
}

// The same, in newtons.
pub fn Circuit.tensions(self, loading: [Bool], plates: i128) -> List<F64> {
  drags = forces_under(@drags, loading)
  @scaled_tensions(drags, plates).map(scaled => newtons(scaled) / F64(@scale))
}
