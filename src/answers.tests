const tolerance = Tolerance { lift: 0.01, drag: 0.001 }

fn shown_lifts(lifts: [Number]) -> List<Number> {
  tolerance.to_show(lifts.map(lift => Answer { lift, drag: 0 })).map(answer => answer.lift)
}

test "a difference of exactly the tolerance is agreement" {
  expect shown_lifts([0.5, 0.51]) == [0.5]
  expect shown_lifts([0.5, 0.510000001]) == [0.5, 0.510000001]
}

test "drag alone can disagree" {
  both = [Answer { lift: 1, drag: 0.02 }, Answer { lift: 1, drag: 0.022 }]
  expect tolerance.to_show(both) == both
}

test "each cluster is shown by its first answer" {
  expect shown_lifts([1.4, 0.9, 1.401, 0.899]) == [1.4, 0.9]
}

test "an answer in the middle doesn't hide two that disagree" {
  expect shown_lifts([0.5, 0.508, 0.492]) == [0.5, 0.508, 0.492]
}

test "a case with no answers shows none" { expect shown_lifts([]).is_empty() }

test "the largest values can be compared" { expect shown_lifts([9e9, -9e9]) == [9e9, -9e9] }

test "the ends of a run of near answers are both shown, in any order" {
  expect shown_lifts([0, 0.01, 0.02]) == [0, 0.02]
  expect shown_lifts([0.02, 0.01, 0]) == [0.02, 0]
  expect shown_lifts([0.01, 0.01, 0, 0.02]) == [0.01, 0, 0.02]
}
