import ./loading { Effect }

fn circuit_of(newtons: [(Int, Int)]) -> Circuit {
  drags = newtons.map(((empty, full)) => Effect { empty: empty * 1000, full: full * 1000 })
  Circuit(drags, [0, 1, 0, 0], 0)
}

// A belt that starts and brakes so gently that it might as well be running.
pub fn steady(circuit: Circuit) -> Circuits {
  Circuits { running: circuit, starting: circuit, braking: circuit }
}

// A carrying run, a drive whose tight side may be 3 times its slack side, a return and a take-up.
fn rig_of(circuits: Circuits, sag: Int) -> Rig {
  Rig(circuits, [:span(sag * 1000), :driven(3 * grip_unit), :span(10_000), :idle], 5_000_000)
}

fn climbing() -> Circuits { steady(circuit_of([(300, 900), (0, 0), (100, 100), (0, 0)])) }

test "grip governs when the belt is stiff" {
  // The tight side is pull + 900 and the slack side is pull - 100, so the pull has to be 600.
  least = rig_of(climbing(), 50).window().least
  expect least.pull == 600_000
  expect least.case == Case { state: :moving(:running), step: 1, rule: :grip_pulling }
  expect least.loading[0]
}

test "sag governs when a span needs more than grip does" {
  least = rig_of(climbing(), 700).window().least
  expect least.pull == 700_000
  expect least.case == Case { state: :moving(:running), step: 0, rule: :sag_entering }
}

test "a drive can also slip while it brakes" {
  // The belt leaves the drive at pull + 200 and enters at pull - 2000, so the pull has to be 3100.
  braking = circuit_of([(-500, -2000), (0, 0), (-200, -200), (0, 0)])
  least = rig_of(Circuits { ..climbing(), braking }, 50).window().least
  expect least.pull == 3_100_000
  expect least.case == Case { state: :moving(:braking), step: 1, rule: :grip_holding }
}

test "strength is used up first where the tension is highest" {
  most = rig_of(climbing(), 50).window().most
  expect most.pull == 4_100_000
  expect most.case == Case { state: :moving(:running), step: 1, rule: :strength }
}

test "a stopped belt has to grip against its own slide, and not against the other" {
  // These need a pull of 3100 to grip against a forward slide, and 1300 against a backward one.
  descent = circuit_of([(-500, -2000), (0, 0), (-200, -200), (0, 0)])
  climb = circuit_of([(500, 2000), (0, 0), (200, 200), (0, 0)])
  forward = rig_of(Circuits { ..climbing(), stopped_forward: descent }, 50).window().least
  expect (forward.pull, forward.case)
    == (3_100_000, Case { state: :stopped(:forward), step: 1, rule: :grip_holding })
  backward = rig_of(Circuits { ..climbing(), stopped_backward: climb }, 50).window().least
  expect (backward.pull, backward.case)
    == (1_300_000, Case { state: :stopped(:backward), step: 1, rule: :grip_pulling })
  expect rig_of(Circuits { ..climbing(), stopped_forward: climb }, 50).window().least.pull
    == 600_000
}

test "a stopped belt may droop, and may be tighter than its strength" {
  // The carrying run ends 1000 below the pull, or 4000 above it.
  slack = circuit_of([(-1000, -1000), (0, 0), (0, 0), (0, 0)])
  tight = circuit_of([(4000, 4000), (0, 0), (0, 0), (0, 0)])
  moving = rig_of(climbing(), 50).window()
  expect rig_of(Circuits { ..climbing(), stopped_backward: slack }, 50).window() == moving
  expect rig_of(Circuits { ..climbing(), stopped_forward: tight }, 50).window() == moving
}

test "grip, sag and strength each have a limit of their own, and grip's counts a stopped belt" {
  expect rig_of(climbing(), 700).separately()
    == Separately { grip: 600_000, sag: 700_000, strength: 4_100_000 }
  descent = circuit_of([(-500, -2000), (0, 0), (-200, -200), (0, 0)])
  expect rig_of(Circuits { ..climbing(), stopped_forward: descent }, 700).separately()
    == Separately { grip: 3_100_000, sag: 700_000, strength: 4_100_000 }
}
