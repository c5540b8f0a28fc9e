import ./samples { made_up_trial }

const limits = Limits {
  min_moisture_percent: 18.0,
  max_moisture_percent: 25.0,
  max_fruit_celsius: 68.0,
}

test "the limits themselves are allowed" {
  expect is_workable(limits, made_up_trial(40, [18.0, 25.0], 68.0))
}

test "one size just outside a limit spoils an interval" {
  expect not is_workable(limits, made_up_trial(40, [20.0, each(17.999, 25.001, F64.nan()), 22.0]))
  expect not is_workable(limits, made_up_trial(40, [20.0], each(68.001, F64.nan())))
}

test "a tunnel that never settled isn't recommended" {
  expect recommend(limits, [Trial { ..made_up_trial(40, [20.0]), is_steady: false }]) is none
}

test "the shortest workable interval wins, in whatever order they come" {
  trials = [
    made_up_trial(50, [19.0]),
    made_up_trial(30, [26.0]),
    made_up_trial(40, [22.0]),
    made_up_trial(35, [24.0], 70.0),
  ]
  expect recommend(limits, trials)?.minutes == 40
  expect recommend(limits, []) is none
}
