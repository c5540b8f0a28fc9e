import ./plan { Celsius, PartialPercent }
import ./samples { example_plan, made_up_trial }

fn advice_for(trials: [Trial]) -> Advice? { suggest(example_plan(), trials) }

fn wet(minutes: Minutes) -> Trial { made_up_trial(minutes, [24.0, 26.0]) }
fn dry(minutes: Minutes) -> Trial { made_up_trial(minutes, [17.0, 19.0]) }
fn hot(minutes: Minutes) -> Trial { made_up_trial(minutes, [20.0, 22.0], 70.0) }

expect advice_for([wet(30), wet(40)]) == :try_longer
expect advice_for([dry(30), dry(40)]) == :try_shorter
expect advice_for([wet(20), wet(30), dry(40), dry(50)]) == :try_between(30, 40)
expect advice_for([wet(30), made_up_trial(40, [17.0, 26.0]), dry(50)]) == :sort_the_sizes
expect advice_for([wet(30), hot(40), dry(50)]) == :try_between_or_cool(30, 40)
expect advice_for([hot(40), dry(50)]) == :cool_the_air

test "there's no advice where no minute is left to try, or nothing settled" {
  expect advice_for([wet(30), dry(31)]) is none
  expect advice_for([Trial { ..wet(30), is_steady: false }]) is none
}

test "a hot row calls for cooler air ahead of an earlier row's advice, unless it never settled" {
  uneven = made_up_trial(30, [17.0, 26.0])
  hot_and_wet = made_up_trial(40, [20.0, 26.0], 70.0)
  expect advice_for([uneven, hot_and_wet]) == :cool_the_air
  expect advice_for([uneven, Trial { ..hot_and_wet, is_steady: false }]) == :sort_the_sizes
  expect advice_for([wet(30), Trial { ..hot_and_wet, is_steady: false }]) == :try_longer
}

test "smaller steps go between the first hot row and the settled row before it" {
  expect advice_for([wet(20), wet(30), hot(32), hot(50)]) == :try_between_or_cool(30, 32)
  expect advice_for([wet(20), Trial { ..hot(30), is_steady: false }, hot(40)])
    == :try_between_or_cool(20, 40)
  expect advice_for([hot(20), wet(30), hot(40)]) == :cool_the_air
}

test "smaller steps need a minute between a row that's only wet and one that's only hot" {
  expect advice_for([wet(30), hot(31)]) == :cool_the_air
  expect advice_for([wet(30), made_up_trial(40, [20.0, 26.0], 70.0), hot(50)]) == :cool_the_air
  expect advice_for([wet(20), each(dry(30), made_up_trial(30, [17.0, 26.0])), hot(40)])
    == :cool_the_air
}

test "smaller steps go in the shortest gap from too wet to too dry that has a minute to try" {
  expect advice_for([wet(20), dry(30), wet(40), dry(50)]) == :try_between(20, 30)
  expect advice_for([wet(20), dry(21), wet(40), dry(50)]) == :try_between(40, 50)
  expect advice_for([wet(20), Trial { ..wet(30), is_steady: false }, dry(40)])
    == :try_between(20, 40)
}

test "the order of the trials makes no difference" {
  trials = [wet(20), wet(30), each(wet(40), dry(40), hot(40)), each(wet(50), dry(50), hot(50))]
  expect advice_for(trials.reversed()) == advice_for(trials)
}

fn at_limit(trial: Trial) -> Trial { Trial { ..trial, is_burner_at_limit: true } }

test "the longest row that settled says whether the burner is at its limit" {
  expect advice_for([wet(30), at_limit(wet(40))]) == :try_stronger_burner
  expect advice_for([at_limit(wet(30)), wet(40)]) == :try_longer

  unsettled = Trial { ..wet(40), is_steady: false }
  expect advice_for([at_limit(wet(30)), unsettled]) == :try_stronger_burner
  expect advice_for([wet(30), at_limit(unsettled)]) == :try_longer
}

test "a burner at its limit changes no other advice" {
  trials = [
    each(wet(30), dry(30)),
    each(dry(40), made_up_trial(40, [17.0, 26.0]), made_up_trial(40, [20.0, 26.0], 70.0)),
  ]

  expect advice_for(trials.map(at_limit)) == advice_for(trials)
}

// The example's limits are 68 °C and 18%.
fn going_in_at(celsius: Celsius, moisture_percent: PartialPercent) -> Plan {
  var changed = example_plan()
  changed.outside.celsius = celsius
  changed.fruit.start_moisture_percent = moisture_percent
  changed
}

test "fruit that goes in too hot, or else too dry, is named even if no row settled" {
  trial = each(wet(30), dry(30), made_up_trial(30, [20.0, 22.0], 70.0))
  trials = [Trial { ..trial, is_steady: each(true, false) }]
  expect suggest(going_in_at(68.001, 45.0), trials) == :goes_in_too_hot
  expect suggest(going_in_at(68.001, 17.999), trials) == :goes_in_too_hot
  expect suggest(going_in_at(68.0, 17.999), trials) == :goes_in_too_dry
  expect suggest(going_in_at(68.0, 18.0), trials) == advice_for(trials)
}
