fn drag(empty: Int, full: Int) -> Effect {
  Effect { empty: empty * 1_000_000, full: full * 1_000_000 }
}

// A climb, a head pulley, the way back down, and a tail pulley.
fn incline(head: Share, tail: Share) -> Circuit {
  drags: List<Effect> = [drag(300, 900), drag(20, 20), drag(-100, -100), drag(20, 20)]
  Circuit(drags, [0, head, 0, tail], 50_000_000)
}

const no_bags = [false; 4]
const all_bags = [true; 4]

test "a drive takes out all that the loop adds" {
  expect incline(1, 0).tensions(no_bags, 200_000_000) == [250.0, 550.0, 330.0, 230.0, 250.0]
  expect incline(1, 0).tensions(all_bags, 200_000_000) == [250.0, 1150.0, 330.0, 230.0, 250.0]
}

test "two drives take it out by their shares" {
  expect incline(3, 1).tensions(all_bags, 200_000_000) == [250.0, 1150.0, 540.0, 440.0, 250.0]
}

test "more pull adds the same tension everywhere" {
  expect incline(3, 1).tensions(all_bags, 300_000_000) == [350.0, 1250.0, 640.0, 540.0, 350.0]
}

test "tension before a drive is lowest with bags on the descent and none on the climb" {
  drags: List<Effect> = [drag(300, 900), drag(-50, -400), drag(20, 20), drag(10, 10)]
  circuit = Circuit(drags, [0, 0, 1, 0], 0)
  tight_side = Gauge { step: 2, entering: 1, leaving: 0 }
  expect circuit.worst_loading(tight_side)[..2] == [false, true]
  expect circuit.lowest(tight_side) == -100_000_000
}

test "bags that make no difference are only put on the gauge's own step" {
  run = drag(300, 900)
  circuit = Circuit([run, run, drag(0, 0), run, run, drag(0, 0)], [0, 0, 1, 0, 0, 0], 0)

  // The take-up alone sets the tension on either side of it.
  expect circuit.worst_loading(Gauge { step: 0, entering: 1, leaving: 0 })
    == [true, false, false, false, false, false]
  expect circuit.worst_loading(Gauge { step: 4, entering: 0, leaving: 1 })
    == [false, false, false, false, true, false]
}

data Sample { empty: i8, full: i8, share: Share }

test "a gauge's lowest reading is the lowest of every loading" (
  samples: [Sample; 5],
  entering: i8,
  leaving: i8,
  pull: u8,
) {
  var shares = samples.map(sample => sample.share)
  if shares.sum() == 0 { shares[3] = 1 }
  drags = samples.map(sample => drag(sample.empty, sample.full))
  circuit = Circuit(drags, shares, 70)
  for step in 0..5 {
    gauge = Gauge { step, entering, leaving }
    readings = List.filled_by(32, bits => {
      read_gauge(circuit, gauge, List.filled_by(5, i => ((bits >> i) & 1) == 1), pull)
    })

    slope = (gauge.entering + gauge.leaving) * circuit.scale
    expect readings.min() == circuit.lowest(gauge) + slope * pull
    expect readings.min() == read_gauge(circuit, gauge, circuit.worst_loading(gauge), pull)
  }
}

test "any mix of a step's two tensions is highest at one of its corners" (
  samples: [Sample; 5],
  entering: i8,
  leaving: i8,
) {
  var shares = samples.map(sample => sample.share)
  if shares.sum() == 0 { shares[3] = 1 }
  circuit = Circuit(samples.map(sample => drag(sample.empty, sample.full)), shares, 70)
  walks = List.filled_by(
    32,
    bits => circuit.tensions(List.filled_by(5, i => ((bits >> i) & 1) == 1), 900),
  )
  for step in 0..5 {
    of_loadings = walks.map(walk => F64(entering) * walk[step] + F64(leaving) * walk[step + 1])
    of_corners = circuit.corners(step, 900)
      .map(ends => F64(entering) * ends.entering + F64(leaving) * ends.leaving)

    // Two loadings that tie can differ in the last bits of a float.
    expect (of_corners.max() else panic("no corners")).is_near(
      of_loadings.max() else panic("no loadings"),
      1e-9,
    )
  }
}

fn read_gauge(circuit: Circuit, gauge: Gauge, loading: [Bool], pull: Int) -> i128 {
  tensions = circuit.scaled_tensions(forces_under(circuit.drags, loading), pull)
  gauge.entering * tensions[gauge.step] + gauge.leaving * tensions[gauge.step + 1]
}
