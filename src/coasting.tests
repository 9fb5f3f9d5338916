import ./description
import ./loading { newtons }
import ./model { Sample, rounding }

const climb = Effect { empty: -10, full: 50 }
const level = Effect { empty: -10, full: -60 }

test "a belt that holds when it's empty and when it's full can still slide when it's part loaded" {
  expect hardest([climb, level]) == Push { loading: [true, false], force: 40 }
}

test "a push that friction just matches doesn't move the belt" {
  push = hardest([climb, Effect { empty: -50, full: -60 }])
  expect push.force == 0 and warning_for([push]) is none
}

test "bags that make no difference are left out of the worst loading" {
  expect hardest([climb, Effect { empty: 0, full: 0 }])
    == Push { loading: [true, false], force: 50 }
}

// Each condition has one part, which pushes this hard when it's full.
fn warning_of(fulls: [Force]) -> Warning? {
  warning_for(fulls.map(full => hardest([Effect { empty: -1, full }])))
}

test "a warning has the most force of any condition" {
  expect warning_of([0, -5]) is none
  expect warning_of([0, 5000, 9000, 7000]) == Warning { force: 9000, condition: 2, loading: [true] }
}

test "of conditions that tie, a warning names the first that really slides" {
  expect warning_of([8000, 9000]) == Warning { force: 9000, condition: 0, loading: [true] }
  expect warning_of([7999, 9000])?.condition == 1
  expect warning_of([0, 1])?.condition == 1
}

test "the warning for each direction agrees with the model" (sample: Sample) {
  for direction in Direction.all {
    force = newtons(warning(description.parse(sample.description()), direction)?.force else 0)
    expect force.is_near(max(sample.hardest_push(direction == :backward), 0.0), rounding)
  }
}
