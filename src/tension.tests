fn drag(empty: Int, full: Int) -> Effect { Effect { empty: empty * 1000, full: full * 1000 } }

// A climb, a head pulley, the way back down, and a tail pulley. Each plate adds 100 N.
fn incline(head: Share, tail: Share) -> Circuit {
  drags: List<Effect> = [drag(300, 900), drag(20, 20), drag(-100, -100), drag(20, 20)]
  Circuit(drags, [0, head, 0, tail], Preload { bare: 50_000, per_plate: 100_000 })
}

const no_bags = [false; 4]
const all_bags = [true; 4]

test "a drive takes out all that the loop adds" {
  expect incline(1, 0).tensions(no_bags, 2) == [250.0, 550.0, 330.0, 230.0, 250.0]
  expect incline(1, 0).tensions(all_bags, 2) == [250.0, 1150.0, 330.0, 230.0, 250.0]
}

test "two drives take it out by their shares" {
  expect incline(3, 1).tensions(all_bags, 2) == [250.0, 1150.0, 540.0, 440.0, 250.0]
}

test "a plate adds the same tension everywhere" {
  expect incline(3, 1).tensions(all_bags, 3) == [350.0, 1250.0, 640.0, 540.0, 350.0]
}
