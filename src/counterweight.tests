import ./loading { Effect }
import ./tension { Circuit }

// A loop whose pull has to be from 600 to `strength` - 900.
fn rig_of(strength: Tension) -> Rig {
  drags = [(300, 900), (0, 0), (100, 100), (0, 0)].map(((empty, full)) => Effect { empty, full })
  circuit = Circuit(drags, [0, 1, 0, 0], 0)
  Rig([:moving(:running)], [circuit], [:span(50), :driven(3_000_000), :span(10), :idle], strength)
}

fn plates(strength: Tension, carriage: Tension, plate: Tension) -> (i128, i128) {
  sizing = size(rig_of(strength), Stack { carriage, plate })
  (sizing.fewest, sizing.most)
}

test "the plates are rounded up, unless they are exactly enough" {
  expect plates(2000, 0, 100) == (6, 11)
  expect plates(2000, 0, 99) == (7, 11)
  expect plates(2000, 1, 100) == (6, 10)
}

test "a heavy carriage needs no plates, and a heavier one can't be used" {
  expect plates(2000, 1000, 100) == (0, 1)
  expect plates(2000, 1101, 100) == (0, -1)
}

// Whether the stopped case governs, when it asks for a pull of 600 + `more` and the moving one 600.
fn is_stopped_named(more: Int, carriage: Tension) -> Bool {
  moving = rig_of(9000)
  circuit = moving.circuits[0]
  stopped = Circuit(circuit.drags, circuit.shares, -more)
  rig = Rig([:moving(:running), :stopped(:backward)], [circuit, stopped], moving.demands, 9000)
  size(rig, Stack { carriage, plate: 5000 }).governing.case.state == 1
}

test "a stopped case that's ahead only by rounding isn't named, unless it alone needs a plate" {
  expect not is_stopped_named(each(0, 1, 1000), each(0, 7000))
  expect is_stopped_named(1001, 0)
  expect is_stopped_named(1, 600)
}

test "a range of safe pulls can fall between two whole plates" {
  expect size(rig_of(1600), Stack { carriage: 0, plate: 350 }).works()
  expect not size(rig_of(1600), Stack { carriage: 0, plate: 400 }).works()
}
