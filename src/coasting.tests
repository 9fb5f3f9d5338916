import ./description
import ./loading { newtons }
import ./model { Sample, rounding }
import ./physics
import ./state { Direction }

const climb = Effect { empty: -10, full: 50 }
const level = Effect { empty: -10, full: -60 }

test "a belt that holds when it's empty and when it's full can still slide when it's part loaded" {
  expect worst_slide([climb, level]) == Slide { loading: [true, false], excess: 40 }
}

test "a push that friction just matches doesn't move the belt" {
  expect worst_slide([climb, Effect { empty: -50, full: -60 }]) is none
}

test "bags that make no difference are left out of the worst loading" {
  expect worst_slide([climb, Effect { empty: 0, full: 0 }])
    == Slide { loading: [true, false], excess: 50 }
}

// Each condition has one part, which pushes this hard when it's full.
fn warning_of(fulls: [Force]) -> Warning? {
  warning(fulls.map(full => [Effect { empty: -1, full }]))
}

test "a warning has the most force of any condition" {
  expect warning_of([0, -5]) is none
  expect warning_of([0, 5000, 9000, 7000]) == Warning { force: 9000, condition: 2, loading: [true] }
}

test "of conditions that tie, a warning names the first that really slides" {
  expect warning_of([8000, 9000]) == Warning { force: 9000, condition: 0, loading: [true] }
  expect warning_of([7999, 9000])?.condition == 1
  expect warning_of([0, 1])?.condition == 1
}

test "the warning for each direction agrees with the model" (sample: Sample) {
  for direction in Direction.all {
    pushes = physics.all_pushes(description.parse(sample.description()), direction)
    excess = newtons(warning(pushes)?.force else 0)
    expect excess.is_near(max(sample.hardest_push(direction == :backward), 0.0), rounding)
  }
}
