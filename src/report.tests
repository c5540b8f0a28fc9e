import ./samples { example_plan, made_up_trial }
import ./plan { Minutes }

test "each row names the sizes that are at fault" {
  trials = [
    made_up_trial(30, [24.0, 26.0, 28.0]),
    made_up_trial(60, [18.0, 20.0, 25.0]),
    made_up_trial(90, [17.0, 20.0, 26.0], 70.0),
    Trial { ..made_up_trial(120, [20.0, 20.0, 20.0]), is_steady: false },
  ]

  expect write(example_plan(), trials) == """
    Push  Stay    small   medium    large  Peak  Output    Fuel  Fuel  Verdict
     min     h  % water  % water  % water    °C  kg/day  m3/day  m3/t
      30   5.0     24.0     26.0     28.0  60.0    9600   480.0  50.0  too wet: medium, large
      60  10.0     18.0     20.0     25.0  60.0    4800   240.0  50.0  workable
      90  15.0     17.0     20.0     26.0  70.0    3200   160.0  50.0  too wet: large; too dry: small; too hot: small, medium, large
     120  20.0     20.0     20.0     20.0  60.0    2400   120.0  50.0  never settled

    Recommended: push a cart every 60 minutes.
    That gives 4800 kg of dried fruit a day, for 240.0 m3 of fuel.
    Each cart loses 100.00 kg of water, and the air carries off 100.00 kg.

    """
}

test "each figure is in its own place, in the plan's unit of fuel" {
  var plan = example_plan()
  plan.tunnel.places = 90
  plan.heat.fuel_unit = "kg"
  trial = Trial { ..made_up_trial(1, [19.0, 20.0, 21.0]), lost_kg: 99.99, vented_kg: 100.01 }
  expect write(plan, [trial]) == """
    Push  Stay    small   medium    large  Peak  Output     Fuel  Fuel  Verdict
     min     h  % water  % water  % water    °C  kg/day   kg/day  kg/t
       1   1.5     19.0     20.0     21.0  60.0  288000  14400.0  50.0  workable

    Recommended: push a cart every 1 minute.
    That gives 288000 kg of dried fruit a day, for 14400.0 kg of fuel.
    Each cart loses 99.99 kg of water, and the air carries off 100.01 kg.

    """
}

test "the peak is that of the hottest size" {
  var trial = made_up_trial(60, [20.0, 20.0, 20.0])
  trial.sizes[each(0..3)].peak_celsius = 66.6
  expect comparison_row(example_plan(), trial)[5] == "66.6"
}

test "only a recommended interval gets the warning, and only if the air is above the limit" {
  var plan = example_plan()
  (celsius, warns) = each((67.999, false), (68.0, false), (68.001, true))
  plan.heat.air_celsius = celsius
  trial = made_up_trial(60, [20.0, 20.0, 20.0])
  expect write(plan, [trial]).ends_with("may overheat. Check with --lot.\n") == warns

  wet = made_up_trial(60, [26.0, 26.0, 26.0])
  expect not write(plan, [wet]).contains("may overheat")
  expect not write_lot(plan, [trial], made_up_schedule(60, [trial.sizes])).contains("may overheat")
}

test "if nothing works, the report says what to try" {
  trials = [made_up_trial(30, [24.0, 25.0, 26.0]), made_up_trial(60, [17.0, 18.0, 19.0])]
  expect write(example_plan(), trials)
    .ends_with("is workable.\nTry smaller steps between 30 and 60 minutes.\n")
}

// Each of these is at a limit of the example's, or just outside it.
table Moisture | percent: F64 {
  below        | 17.9
  lowest       | 18.0
  highest      | 25.0
  above        | 25.1
}

table Peak | celsius: F64 {
  highest  | 68.0
  above    | 68.1
}

data Row { is_steady: Bool, sizes: [(Moisture, Peak); 3] }

fn trials_for(rows: [Row]) -> List<Trial> {
  var trials = List<Trial>()
  for at, row in rows {
    sizes = row.sizes.map(((moisture, peak)) => Exit {
      moisture_percent: moisture.percent,
      peak_celsius: peak.celsius,
    })

    trials.push(Trial { ..made_up_trial(10 * (at + 1), [20.0]), is_steady: row.is_steady, sizes })
  }

  trials
}

fn figure(line: Str, column: Int) -> F64 {
  line.words().get(column)?.to_float() else panic("the table has a number there")
}

// The claims end at the table's cells. This reads the lines that they're laid out in.
test "the recommendation is the first row whose printed figures meet the limits" (
  rows: List<Row>,
  made_workable: Set<u8>,
) {
  // Few generated rows are workable, so some are made so.
  var trials = trials_for(rows)
  for at, edit trial in trials {
    if made_workable.has(u8.wrap(at)) {
      trial = made_up_trial(trial.minutes, [18.0, 21.0, 25.0], 68.0)
    }
  }

  plan = example_plan()
  report = write(plan, trials)
  lines = report.lines()
  var first_fit: Int? = none
  for at, trial in trials {
    line = lines[2 + at]
    fits = trial.is_steady
      and [2, 3, 4].all(column => 18.0 <= figure(line, column) <= 25.0)
      and figure(line, 5) <= 68.0
    expect figure(line, 0) == F64(trial.minutes)
    expect line.ends_with("  workable") == fits
    if fits and first_fit is none { first_fit = trial.minutes }
  }

  expect lines[3 + trials.size]
    == if first_fit is some(minutes) {
      "Recommended: push a cart every {minutes.with_commas()} minutes."
    } else {
      "No interval that was tried is workable."
    }
}

test "the advice agrees with what the table says is too hot" (rows: List<Row>) {
  trials = trials_for(rows)
  plan = example_plan()
  unworkable = trials.filter(trial => not verdict.is_workable(plan.limits, trial))
  report = write(plan, unworkable)
  hot_rows = report.lines().filter(line => line.contains("too hot:"))
  advises_cooling = report.ends_with("The fruit overheats by the time it's dry. Try cooler air.\n")
  advises_steps = report.contains("from too wet to too hot")
  settled =
    report.lines()[2..2 + unworkable.size].filter(line => not line.contains("never settled"))
  first_hot =
    settled.find_where(line => line.contains("too hot:") and not line.contains("too dry:"))

  // A verdict with one fault has no semicolon, and these rows are at least 10 minutes apart.
  has_room = first_hot is some(at)
    and at > 0
    and settled[at - 1].contains("too wet:")
    and not settled[at - 1].contains(";")
    and not settled[at].contains(";")
  expect advises_steps == has_room
  expect advises_cooling == (first_hot is not none and not has_room)
  if not hot_rows.is_empty() {
    expect not report.contains("more heat") and not report.contains("longer")
  }
}

// Carts go in as the interval says, and each stays for 245 minutes.
fn made_up_schedule(interval: Minutes, carts: [Exits]) -> Schedule {
  stays = List.filled_by(carts.size, number => Stay {
    number,
    load_kg: 300.0,
    in_minute: number * interval,
    out_minute: number * interval + 245,
    sizes: carts[number],
    dried_kg: 200.0,
    carried_off_kj: 0.0,
  })

  Schedule { interval, stays, fuel: 12.34, air_gained_kg: 101.0, air_gained_kj: 0.0 }
}

fn exits(moistures: [F64], peak: F64 = 60.0) -> Exits { made_up_trial(1, moistures, peak).sizes }

test "each cart's row names the sizes at fault, and hours go on past 24" {
  var plan = example_plan()
  plan.heat.fuel_unit = "kg"
  trials = [made_up_trial(700, [20.0, 20.0, 20.0])]
  schedule = made_up_schedule(700, [
    exits([18.0, 20.0, 25.0], 68.0),
    exits([20.0, 22.0, 25.04]),
    exits([17.0, 20.0, 26.0], 70.0),
  ])

  expect write_lot(plan, trials, schedule) == comparison(plan, trials) + """

    Cart   Load     In    Out    small   medium    large  Peak  Verdict
             kg   h:mm   h:mm  % water  % water  % water    °C
       1  300.0   0:00   4:05     18.0     20.0     25.0  68.0  workable
       2  300.0  11:40  15:45     20.0     22.0     25.0  60.0  too wet: large
       3  300.0  23:20  27:25     17.0     20.0     26.0  70.0  too wet: large; too dry: small; too hot: small, medium, large

    This lot is not workable. Carts outside the limits: 2 of 3.
    The lot takes 27 h 25 min, and gives 600 kg of dried fruit for 12.3 kg of fuel.
    The fruit loses 300 kg of water, and the air gains 101 kg.
    Some carts overheat. Try cooler air.

    """
}

test "a lot's interval is worded as in the comparison" {
  (interval, words) = each((1, "1 minute"), (1200, "1,200 minutes"))
  expect lot_ending(example_plan(), made_up_schedule(interval, [exits([20.0, 20.0, 20.0])]))
    .starts_with("Recommended: push a cart every {words}, and take each out at its time.\n")
}

test "a lot that starts with several carts says how many, if it's workable" {
  (moisture, first_line) = each(
    (20.0, "Recommended: start with 2 carts, and put each in and take it out at its time.\n"),
    (26.0, "This lot is not workable. Carts outside the limits: 3 of 3.\n"),
  )
  var schedule = made_up_schedule(40, List.filled(3, exits([20.0, 20.0, moisture])))
  schedule.stays[1].in_minute = 0
  expect lot_ending(example_plan(), schedule).starts_with(first_line)
}

test "a smaller start is advised just if some cart is too wet, and several went in at 0:00" {
  moisture = each(17.9, 25.0, 25.04)
  together = each(1..=3)
  var schedule = made_up_schedule(40, List.filled(3, exits([20.0, 20.0, 20.0])))
  schedule.stays[each(0..3)].sizes[1].moisture_percent = moisture
  for edit stay in schedule.stays[..together] { stay.in_minute = 0 }

  advice = "Some carts stay too wet. Try starting with fewer than {together} carts."
  expect lot_ending(example_plan(), schedule).lines()[3..].join("\n")
    == if moisture > 25.0 and together > 1 { advice } else { "" }
}

expect [whole(-0.3), whole(0.3), whole(-10.26)] == ["0", "0", "-10"]

type CartRows = List<Row> where not it.is_empty()

test "a lot is recommended just if every cart's printed figures meet the limits" (
  rows: CartRows,
  workable_carts: u8,
) {
  // Few generated carts are workable, so the first ones are made so.
  var carts = trials_for(rows).map(trial => trial.sizes)
  for at in 0..min(Int(workable_carts), carts.size) { carts[at] = exits([18.0, 21.0, 25.0], 68.0) }

  report = write_lot(example_plan(), [], made_up_schedule(40, carts))
  lines = report.lines()
  var outside = 0, overheats = false
  for line in lines[5..5 + carts.size] {
    is_hot = figure(line, 7) > 68.0
    fits = [4, 5, 6].all(column => 18.0 <= figure(line, column) <= 25.0) and not is_hot
    expect line.ends_with("  workable") == fits
    if not fits { outside += 1 }
    overheats = overheats or is_hot
  }

  expect report.contains("Recommended") == (outside == 0)
  expect report.contains("outside the limits: {outside} of {carts.size}.\n") == (outside > 0)
  expect report.ends_with("Some carts overheat. Try cooler air.\n") == overheats
}
