import ./loading { Effect }

fn circuit_of(newtons: [(Int, Int)]) -> Circuit {
  drags = newtons.map(((empty, full)) => Effect { empty: empty * 1000, full: full * 1000 })
  Circuit(drags, [0, 1, 0, 0], 0)
}

// A carrying run, a drive whose tight side may be 3 times its slack side, a return and a take-up.
fn rig_of(circuits: [Circuit], sag: Int) -> Rig {
  Rig(circuits, [:span(sag * 1000), :driven(3 * grip_unit), :span(10_000), :idle], 5_000_000)
}

fn climbing() -> Circuit { circuit_of([(300, 900), (0, 0), (100, 100), (0, 0)]) }

test "grip governs when the belt is stiff" {
  // The tight side is pull + 900 and the slack side is pull - 100, so the pull has to be 600.
  least = rig_of([climbing()], 50).window().least
  expect least.pull == 600_000
  expect least.case == Case { state: 0, step: 1, rule: :grip_pulling }
  expect least.loading[0]
}

test "sag governs when a span needs more than grip does" {
  least = rig_of([climbing()], 700).window().least
  expect least.pull == 700_000
  expect least.case == Case { state: 0, step: 0, rule: :sag_entering }
}

test "a drive can also slip while it brakes" {
  // The belt leaves the drive at pull + 200 and enters at pull - 2000, so the pull has to be 3100.
  braking = circuit_of([(-500, -2000), (0, 0), (-200, -200), (0, 0)])
  least = rig_of([climbing(), braking], 50).window().least
  expect least.pull == 3_100_000
  expect least.case == Case { state: 1, step: 1, rule: :grip_holding }
}

test "strength is used up first where the tension is highest" {
  most = rig_of([climbing()], 50).window().most
  expect most.pull == 4_100_000
  expect most.case == Case { state: 0, step: 1, rule: :strength }
}
