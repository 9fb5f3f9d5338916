// Adds up tension around the loop, for one layout in one state.
//
// The loop is a list of steps in the direction of travel, which begins just after the take-up,
// where the counterweight's *pull* sets the tension. Each step's drag raises the tension, and the
// drives take the total back out in proportion to their shares. Point p is where the belt enters
// step p.
//
// So that nothing is rounded, a tension here is *scaled*: multiplied by the sum of the shares.
import ./loading { Effect, Force, Loading, forces_under, is_possible, newtons, under }

part proofs/tension

// A step's share of the driving, which is 0 unless the step is a driven pulley.
pub type Share = Int where 0 <= it <= 100

// Running totals of the steps before a point: their least and most drag, and their shares.
data Totals { least: Force, most: Force, shares: Int }

spec fn adds_up(totals: Totals, drags: [Effect], shares: [Share]) -> Bool {
  totals.least == drags.sum(drag => drag.least())
    and totals.most == drags.sum(drag => drag.most())
    and totals.shares == shares.sum()
}

pub type Circuit {
  pub readonly drags: List<Effect>,
  pub readonly shares: List<Share>,
  pub readonly scale: Int,
  pub readonly offset: Force,  // The tension at point 0, less the pull.
  totals: List<Totals>,
}
  claim @shares.size == @drags.size and @totals.size == @drags.size + 1
  claim every point in 0..@totals.size {
    adds_up(@totals[point], @drags[..point], @shares[..point])
  }
  claim @scale == @shares.sum() and @scale > 0

pub fn Circuit.new(take drags: List<Effect>, take shares: List<Share>, offset: Force) -> Circuit {
  require shares.size == drags.size, shares.sum() > 0

  claim result.drags == old drags and result.shares == old shares and result.offset == offset

  var sum = Totals { least: 0, most: 0, shares: 0 }
  var totals: List<Totals> = [sum]
  for step, drag in drags {
    // `sum` is the totals of the steps before this one.
    invariant totals.size == step + 1 and adds_up(sum, drags[..step], shares[..step])

    sum.least += drag.least()
    sum.most += drag.most()
    sum.shares += shares[step]
    totals.push(sum)
  }

  Circuit { drags, shares, scale: sum.shares, offset, totals }
}

// The scaled tension at a point, when the steps have these drags.
pub spec fn Circuit.tension_at(self, point: Int, drags: [Force], pull: Int) -> Int {
  require drags.size == @shares.size, 0 <= point <= drags.size

  @scale * (pull + @offset + drags[..point].sum()) - @shares[..point].sum() * drags.sum()
}

// Gives the tension at each point, and last of all at point 0 again.
fn Circuit.scaled_tensions(self, drags: [Force], pull: Force) -> List<Force> {
  require drags.size == @drags.size

  claim result.size == drags.size + 1
  claim every point in 0..result.size { result[point] == @tension_at(point, drags, pull) }

  // The tension comes back to where it began.
  claim result[drags.size] == result[0]

  total = drags.sum()
  var tension = (pull + @offset) * @scale
  var tensions: List<Force> = [tension]
  for step, drag in drags {
    invariant tensions.size == step + 1 and tension == @tension_at(step, drags, pull)

    tension += drag * @scale - total * @shares[step]
    tensions.push(tension)
  }

  tensions
}

// The same, in newtons.
pub fn Circuit.tensions(self, loading: [Bool], pull: Force) -> List<F64> {
  drags = forces_under(@drags, loading)
  @scaled_tensions(drags, pull).map(scaled => @unscaled(scaled))
}

// The tensions on either side of a step, in newtons.
pub data Ends { entering: F64, leaving: F64 }

// A step's tensions when the drag before it, at it and after it are each at their least or most.
// Every loading's lie between these, so a tension or a pulley's load is highest at one of them.
pub fn Circuit.corners(self, step: Size, pull: Force) -> List<Ends> {
  require step < @drags.size

  (before, through, all) = (@totals[step], @totals[step + 1], @totals[@drags.size])
  var corners = List<Ends>()
  for earlier in [before.least, before.most] {
    for own in [@drags[step].empty, @drags[step].full] {
      for later in [all.least - through.least, all.most - through.most] {
        total = earlier + own + later
        entering = (pull + @offset + earlier) * @scale - total * before.shares
        leaving = entering + own * @scale - total * @shares[step]
        corners.push(Ends { entering: @unscaled(entering), leaving: @unscaled(leaving) })
      }
    }
  }

  corners
}

fn Circuit.unscaled(self, tension: Force) -> F64 { newtons(tension) / F64(@scale) }

// A weighted sum of the tensions entering and leaving one step. Grip, sag and strength each ask
// that some gauge doesn't read too low.
pub data Gauge { step: Size, entering: i128, leaving: i128 }

pub spec fn Circuit.reading(self, gauge: Gauge, drags: [Force], pull: Int) -> Int {
  require drags.size == @shares.size, gauge.step < drags.size

  gauge.entering * @tension_at(gauge.step, drags, pull)
    + gauge.leaving * @tension_at(gauge.step + 1, drags, pull)
}

// How much a unit of drag moves a gauge. That depends only on whether the drag comes before the
// gauge's step, at it or after it, which is why the worst loading needs no search.
data Leverage { before: i128, at: i128, after: i128 }

fn Circuit.leverage(self, gauge: Gauge) -> Leverage {
  require gauge.step < @drags.size

  claim result.before == @leverage_of(gauge.step - 1, gauge)
  claim result.at == @leverage_of(gauge.step, gauge)
  claim result.after == @leverage_of(gauge.step + 1, gauge)

  driven =
    gauge.entering * @totals[gauge.step].shares + gauge.leaving * @totals[gauge.step + 1].shares
  Leverage {
    before: (gauge.entering + gauge.leaving) * @scale - driven,
    at: gauge.leaving * @scale - driven,
    after: -driven,
  }
}

spec fn Circuit.leverage_of(self, step: Int, gauge: Gauge) -> Int {
  require gauge.step < @shares.size

  entering = (if step < gauge.step { @scale } else { 0 }) - @shares[..gauge.step].sum()
  leaving = (if step <= gauge.step { @scale } else { 0 }) - @shares[..gauge.step + 1].sum()
  gauge.entering * entering + gauge.leaving * leaving
}

// The least that a gauge can read, as `never_below_floor` and `worst_reads_floor` show.
pub spec fn Circuit.floor(self, gauge: Gauge, pull: Int) -> Int {
  require gauge.step < @drags.size

  step = gauge.step
  (gauge.entering + gauge.leaving) * @scale * (pull + @offset)
    + arc_floor(@leverage_of(step - 1, gauge), @drags[..step])
    + step_floor(@leverage_of(step, gauge), @drags[step])
    + arc_floor(@leverage_of(step + 1, gauge), @drags[step + 1..])
}

spec fn step_floor(leverage: Int, drag: Effect) -> Int {
  leverage * if leverage >= 0 { drag.least() } else { drag.most() }
}

spec fn arc_floor(leverage: Int, arc: [Effect]) -> Int {
  leverage
    * if leverage >= 0 { arc.sum(drag => drag.least()) } else { arc.sum(drag => drag.most()) }
}

// The lowest that a gauge can read with no pull, however the bags lie.
pub fn Circuit.lowest(self, gauge: Gauge) -> i128 {
  require gauge.step < @drags.size

  claim result == @floor(gauge, 0)

  leverage = @leverage(gauge)
  (before, through, all) = (@totals[gauge.step], @totals[gauge.step + 1], @totals[@drags.size])
  own = @drags[gauge.step]
  (gauge.entering + gauge.leaving) * @scale * @offset
    + lowest_product(leverage.before, before.least, before.most)
    + lowest_product(leverage.at, own.least(), own.most())
    + lowest_product(leverage.after, all.least - through.least, all.most - through.most)
}

fn lowest_product(leverage: i128, least: Force, most: Force) -> i128 {
  leverage * if leverage >= 0 { least } else { most }
}

// The loading under which a gauge reads lowest. Where bags make no difference they are left off,
// except on the gauge's own step.
pub fn Circuit.worst_loading(self, gauge: Gauge) -> Loading {
  require gauge.step < @drags.size

  claim @is_worst(gauge, result)

  leverage = @leverage(gauge)
  List.filled_by(@drags.size, step => {
    by_bags = @drags[step].full - @drags[step].empty
    if step < gauge.step {
      leverage.before * by_bags < 0
    } else if step == gauge.step {
      leverage.at * by_bags <= 0
    } else {
      leverage.after * by_bags < 0
    }
  })
}

// Whether each step pulls the gauge as far down as it can.
pub spec fn Circuit.is_worst(self, gauge: Gauge, loading: [Bool]) -> Bool {
  gauge.step < @drags.size and loading.size == @drags.size and every step in 0..@drags.size {
    leverage = @leverage_of(step, gauge)
    leverage * @drags[step].when(loading[step]) == step_floor(leverage, @drags[step])
  }
}
