import ./loading { Effect }
import ./safety { Circuits, steady }
import ./tension { Circuit }

// A loop whose pull has to be from 600 to `strength` - 900.
fn rig_of(strength: Tension) -> Rig {
  drags = [(300, 900), (0, 0), (100, 100), (0, 0)].map(((empty, full)) => Effect { empty, full })
  circuit = Circuit(drags, [0, 1, 0, 0], 0)
  Rig(steady(circuit), [:span(50), :driven(3_000_000), :span(10), :idle], strength)
}

fn plates(strength: Tension, carriage: Tension, plate: Tension) -> (i128, i128) {
  sizing = size([rig_of(strength)], Stack { carriage, plate })
  (sizing.fewest, sizing.most)
}

test "the plates are rounded up, unless they are exactly enough" {
  expect plates(2000, 0, 100) == (6, 11)
  expect plates(2000, 0, 99) == (7, 11)
  expect plates(2000, 1, 100) == (6, 10)
}

test "a heavy carriage needs no plates, and a heavier one can't be used" {
  expect plates(2000, 1000, 100) == (0, 1)
  expect plates(2000, 1101, 100) == (0, -1)
}

test "spares are added up to the most plates that work, and no further" {
  stack = Stack { carriage: 0, plate: 100 }
  expect [0, 1, 5, 6, 100].map(spare => size([rig_of(2000)], stack).with_spare(spare))
    == [6, 7, 11, 11, 11]
  expect size([rig_of(each(1000, 1500))], stack).with_spare(3) == 6
}

// A loop that asks for a pull of 600 + `moving`, and of 600 + `stopped` at rest. It allows
// 8100 + `moving`.
fn asking(moving: Int, stopped: Int = -1) -> Rig {
  plain = rig_of(9000)
  (drags, shares) = (plain.circuits.running.drags, plain.circuits.running.shares)
  circuits = Circuits {
    ..steady(Circuit(drags, shares, -moving)),
    stopped_backward: Circuit(drags, shares, -stopped),
  }

  Rig(circuits, plain.demands, 9000)
}

fn sized(rigs: [Rig], carriage: Tension = 0) -> Sizing {
  size(rigs, Stack { carriage, plate: 5000 })
}

// The governing condition, and whether its case is the stopped one.
fn named(rigs: [Rig], carriage: Tension = 0) -> (Int, Bool) {
  cause = sized(rigs, carriage).governing
  (cause.condition, cause.limit.case.state is :stopped(_))
}

fn is_stopped_named(more: Int, carriage: Tension) -> Bool { named([asking(0, more)], carriage).1 }

test "a stopped case that's ahead only by rounding isn't named, unless it alone needs a plate" {
  expect not is_stopped_named(each(0, 1, 1000), each(0, 7000))
  expect is_stopped_named(1001, 0)
  expect is_stopped_named(1, 600)
}

test "a range of safe pulls can fall between two whole plates" {
  expect size([rig_of(1600)], Stack { carriage: 0, plate: 350 }).works()
  expect not size([rig_of(1600)], Stack { carriage: 0, plate: 400 }).works()
}

test "the plates suit every condition, and each limit is named with its own" {
  sizing = size([rig_of(9000), asking(150), rig_of(2000)], Stack { carriage: 0, plate: 100 })
  expect (sizing.fewest, sizing.governing.condition) == (8, 1)
  expect (sizing.most, sizing.breaking.condition) == (11, 2)
}

test "conditions that each work alone may have no plates in common" {
  expect sized([asking(0)]).works() and sized([asking(9000)]).works()
  expect not sized([asking(0), asking(9000)]).works()
}

test "of conditions that ask for as much, the first is named, unless it needs fewer plates" {
  expect named([asking(0), asking(each(0, 1, 1000))]) == (0, false)
  expect named([asking(0), asking(1001)]) == (1, false)
  expect named([asking(0), asking(600), asking(1200)]) == (1, false)
  expect named([asking(0), asking(1)], 600) == (1, false)
  expect named([asking(0, 2000), asking(0, 3000)]) == (0, true)
  expect named([asking(0, 2000), asking(0, 3001)]) == (1, true)
}

test "a moving case goes before a stopped one that ties with it in an earlier condition" {
  expect named([asking(0, 3000), asking(2000)]) == (1, false)
  expect named([asking(0, 3000), asking(2000, 2500)]) == (1, false)
  expect named([asking(0, 3000), asking(1999)]) == (0, true)
}

test "of conditions that allow as little, the first is named, unless it allows more plates" {
  tied = sized([asking(1000), asking(0)])
  expect (tied.breaking.condition, tied.most_pull) == (0, 8100)
  expect sized([asking(1001), asking(0)]).breaking.condition == 1
  expect sized([asking(1), asking(0)], each(3101, 8101)).breaking.condition == 1

  // The bare carriage breaks both, however many plates too heavy it is.
  expect sized([asking(1), asking(0)], 13_101).breaking.condition == 0
}
