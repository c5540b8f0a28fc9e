import ./samples { example_plan, made_up_trial }
import ./trial { Exit }

test "each row names the sizes that are at fault" {
  trials = [
    made_up_trial(30, [24.0, 26.0, 28.0]),
    made_up_trial(60, [18.0, 20.0, 25.0]),
    made_up_trial(90, [17.0, 20.0, 26.0], 70.0),
    Trial { ..made_up_trial(120, [20.0, 20.0, 20.0]), is_steady: false },
  ]

  expect write(example_plan(), trials, trials[1]) == """
    Push  Stay    small   medium    large  Peak  Output    Fuel  Fuel  Verdict
     min     h  % water  % water  % water    °C  kg/day  m3/day  m3/t
      30   5.0     24.0     26.0     28.0  60.0    9600   480.0  50.0  too wet: medium, large
      60  10.0     18.0     20.0     25.0  60.0    4800   240.0  50.0  workable
      90  15.0     17.0     20.0     26.0  70.0    3200   160.0  50.0  too wet: large; too dry: small; too hot: small, medium, large
     120  20.0     20.0     20.0     20.0  60.0    2400   120.0  50.0  never settled

    Recommended: push a cart every 60 minutes.
    That gives 4800 kg of dried fruit a day, for 240.0 m3 of fuel.
    Each cart loses 100.00 kg of water, and the air carries off 100.00 kg.

    """
}

test "each figure is in its own place, in the plan's unit of fuel" {
  var plan = example_plan()
  plan.tunnel.places = 90
  plan.heat.fuel_unit = "kg"
  trial = Trial { ..made_up_trial(1, [19.0, 20.0, 21.0]), lost_kg: 99.99, vented_kg: 100.01 }
  expect write(plan, [trial], trial) == """
    Push  Stay    small   medium    large  Peak  Output     Fuel  Fuel  Verdict
     min     h  % water  % water  % water    °C  kg/day   kg/day  kg/t
       1   1.5     19.0     20.0     21.0  60.0  288000  14400.0  50.0  workable

    Recommended: push a cart every 1 minute.
    That gives 288000 kg of dried fruit a day, for 14400.0 kg of fuel.
    Each cart loses 99.99 kg of water, and the air carries off 100.01 kg.

    """
}

test "the peak is that of the hottest size" {
  var trial = made_up_trial(60, [20.0, 20.0, 20.0])
  trial.sizes[each(0..3)].peak_celsius = 66.6
  expect comparison_row(example_plan(), trial)[5] == "66.6"
}

test "if nothing works, the report says what to try" {
  trials = [made_up_trial(30, [24.0, 25.0, 26.0]), made_up_trial(60, [17.0, 18.0, 19.0])]
  expect write(example_plan(), trials, none)
    .ends_with("is workable.\nTry smaller steps between 30 and 60 minutes.\n")
}

// Each of these is at a limit of the example's, or just outside it.
table Moisture | percent: F64 {
  below        | 17.9
  lowest       | 18.0
  highest      | 25.0
  above        | 25.1
}

table Peak | celsius: F64 {
  highest  | 68.0
  above    | 68.1
}

data Row { is_steady: Bool, sizes: [(Moisture, Peak); 3] }

fn trials_for(rows: [Row]) -> List<Trial> {
  var trials = List<Trial>()
  for at, row in rows {
    sizes = row.sizes.map(((moisture, peak)) => Exit {
      moisture_percent: moisture.percent,
      peak_celsius: peak.celsius,
    })

    trials.push(Trial { ..made_up_trial(10 * (at + 1), [20.0]), is_steady: row.is_steady, sizes })
  }

  trials
}

fn figure(line: Str, column: Int) -> F64 {
  line.words().get(column)?.to_float() else panic("the table has a number there")
}

// The claims end at the table's cells. This reads the lines that they're laid out in.
test "the recommendation is the first row whose printed figures meet the limits" (
  rows: List<Row>,
  made_workable: Set<u8>,
) {
  // Few generated rows are workable, so some are made so.
  var trials = trials_for(rows)
  for at, edit trial in trials {
    if made_workable.has(u8.wrap(at)) {
      trial = made_up_trial(trial.minutes, [18.0, 21.0, 25.0], 68.0)
    }
  }

  plan = example_plan()
  report = write(plan, trials, verdict.recommend(plan.limits, trials))
  lines = report.lines()
  var first_fit: Int? = none
  for at, trial in trials {
    line = lines[2 + at]
    fits = trial.is_steady
      and [2, 3, 4].all(column => 18.0 <= figure(line, column) <= 25.0)
      and figure(line, 5) <= 68.0
    expect figure(line, 0) == F64(trial.minutes)
    expect line.ends_with("  workable") == fits
    if fits and first_fit is none { first_fit = trial.minutes }
  }

  expect lines[3 + trials.size]
    == if first_fit is some(minutes) {
      "Recommended: push a cart every {minutes.with_commas()} minutes."
    } else {
      "No interval that was tried is workable."
    }
}

test "the advice agrees with what the table says is too hot" (rows: List<Row>) {
  trials = trials_for(rows)
  plan = example_plan()
  unworkable = trials.filter(trial => not verdict.is_workable(plan.limits, trial))
  report = write(plan, unworkable, none)
  hot_rows = report.lines().filter(line => line.contains("too hot:"))
  advises_cooling = report.ends_with("The fruit overheats by the time it's dry. Try cooler air.\n")
  expect advises_cooling == hot_rows.any(line => not line.contains("too dry:"))
  if not hot_rows.is_empty() {
    expect not report.contains("more heat") and not report.contains("longer")
  }
}
