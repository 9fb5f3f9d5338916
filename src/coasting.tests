const climb = Effect { empty: -10, full: 50 }
const level = Effect { empty: -10, full: -60 }

test "a belt that holds when it's empty and when it's full can still slide when it's part loaded" {
  expect worst_slide([climb, level]) == Slide { loading: [true, false], excess: 40 }
}

test "a push that friction just matches doesn't move the belt" {
  expect worst_slide([climb, Effect { empty: -50, full: -60 }]) is none
}

test "bags that make no difference are left out of the worst loading" {
  expect worst_slide([climb, Effect { empty: 0, full: 0 }])
    == Slide { loading: [true, false], excess: 50 }
}
