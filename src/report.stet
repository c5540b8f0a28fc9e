// Words the comparison for the operator.
part lot_report

import unicode
import ./advice
import ./load { Exit, Exits }
import ./plan { Plan }
import ./schedule { Schedule, Stay }
import ./trial { Trial }
import ./verdict { Fault }

pub fn write(plan: Plan, trials: [Trial]) -> Text {
  claim is_truthful(result, plan, trials)

  "{comparison(plan, trials)}\n{comparison_ending(plan, trials)}"
}

// The report is the table, a blank line, and then either the shortest interval that meets the
// limits and any warning, or if there's none, a line that says so and any advice. If the fruit goes
// in too hot or too dry, the packer is told that and nothing else, whatever the rows show.
pub spec fn is_truthful(report: [u8], plan: Plan, trials: [Trial]) -> Bool {
  top = comparison(plan, trials).bytes + "\n"
  report.starts_with(top) and is_true_ending(report[top.size..], plan, trials)
}

spec fn is_true_ending(ending: [u8], plan: Plan, trials: [Trial]) -> Bool {
  if any trial in trials { verdict.meets_limits(plan.limits, trial) } {
    warns_of_hot_air(ending) == (plan.heat.air_celsius > plan.limits.max_fruit_celsius)
      and any best in trials {
        verdict.is_shortest_workable(plan.limits, trials, best) and recommends(ending, best)
      }
  } else if plan.outside.celsius > plan.limits.max_fruit_celsius {
    ending
      == "No interval that was tried is workable.\n"
        + "The fruit goes in hotter than its limit. Check the outside temperature and the limits.\n"
  } else if plan.fruit.start_moisture_percent < plan.limits.min_moisture_percent {
    ending
      == "No interval that was tried is workable.\n"
        + "The fruit goes in drier than the range. Check its starting moisture and the limits.\n"
  } else if advice.suggest(plan, trials) is some(found) {
    ending == "No interval that was tried is workable.\n" + found.sentence().bytes + "\n"
  } else {
    ending == "No interval that was tried is workable.\n"
  }
}

spec fn recommends(ending: [u8], trial: Trial) -> Bool {
  noun = if trial.minutes == 1 { " minute.\n" } else { " minutes.\n" }
  ending.starts_with("Recommended: push a cart every " + decimal_with_commas(trial.minutes) + noun)
}

spec fn warns_of_hot_air(ending: [u8]) -> Bool {
  ending.ends_with(
    "\nThe air is hotter than the fruit's limit, so the first and last carts of a run may overheat. Check with --lot.\n"
  )
}

fn comparison(plan: Plan, trials: [Trial]) -> Text {
  claim any unicode.format_table(cells, _) returned laid_out {
    result == laid_out
      and cells.size == 2 + trials.size
      and (every at, size in plan.fruit.sizes { cells[0].get(2 + at) == size.name })
      and every at, trial in trials { is_row_for(cells[2 + at], plan, trial) }
  }

  unit = plan.heat.fuel_unit
  lay_out(
    plan,
    before: [("Push", "min"), ("Stay", "h")],
    after: [("Output", "kg/day"), ("Fuel", "{unit}/day"), ("Fuel", "{unit}/t")],
    rows: trials.map(trial => comparison_row(plan, trial)),
  )
}

// A column's title and its unit.
type Heading = (Text, Text)

// Every table has its own columns `before` and `after` those of `fruit_cells`, and then the
// verdict.
fn lay_out(plan: Plan, before: [Heading], after: [Heading], rows: [List<Text>]) -> Text {
  var headings: List<Heading> = copy before
  for size in plan.fruit.sizes { headings.push((size.name, "% water")) }
  headings.push(("Peak", "°C"))
  headings.extend(after)

  // The verdict has no unit, and is the only column that's aligned left.
  titles: List<Text> = headings.map(heading => heading.0) + ["Verdict"]
  units = headings.map(heading => heading.1)
  unicode.format_table([titles, units] + rows, List.filled(headings.size, unicode.Align.right))
}

// The row has the trial's interval, then each size's moisture, and ends with its verdict.
spec fn is_row_for(row: [Text], plan: Plan, trial: Trial) -> Bool {
  row.size == trial.sizes.size + 7
    and row[0] == signed_decimal(trial.minutes)
    and (every at, exit in trial.sizes { row[2 + at] == exit.moisture_percent.to_fixed(1) })
    and row[row.size - 1] == true_verdict(plan, trial)
}

fn comparison_row(plan: Plan, trial: Trial) -> List<Text> {
  claim is_row_for(result, plan, trial)

  stay_hours = F64(trial.minutes) * F64(plan.tunnel.places) / 60.0
  var row: List<Text> = ["{trial.minutes}", stay_hours.to_fixed(1)]
  row.append(fruit_cells(trial.sizes))
  row.extend([
    trial.dried_kg_per_day().to_fixed(0),
    trial.fuel_per_day().to_fixed(1),
    trial.fuel_per_tonne().to_fixed(1),
    verdict_words(plan, trial),
  ])
  row
}

// Each size's moisture, and then the peak of the hottest.
fn fruit_cells(sizes: Exits) -> List<Text> {
  hottest = sizes.max_by(exit => exit.peak_celsius) else panic("a plan has at least one size")
  sizes.map(exit => exit.moisture_percent.to_fixed(1)) + [hottest.peak_celsius.to_fixed(1)]
}

fn verdict_words(plan: Plan, trial: Trial) -> Text {
  claim result == true_verdict(plan, trial)

  // The packer never reads "workable" beside fruit that isn't, whatever the sizes are called.
  claim (result == "workable") == verdict.meets_limits(plan.limits, trial)

  if trial.is_steady { cart_words(plan, trial.sizes) } else { "never settled" }
}

// Such as "too wet: medium, large; too hot: small".
fn cart_words(plan: Plan, sizes: [Exit]) -> Text {
  claim result == true_cart_verdict(plan, sizes)
  claim (result == "workable") == verdict.are_within(plan.limits, sizes)

  if verdict.has_no_fault(plan.limits, sizes) { return "workable" }

  var parts = List<Text>()
  for at, fault in Fault.all {
    invariant parts == complaints(plan, sizes, Fault.all[..at])

    names = sizes_at_fault(plan, sizes, fault)
    if not names.is_empty() { parts.push("{fault.words}: {names.join(", ")}") }
  }

  parts.join("; ")
}

fn sizes_at_fault(plan: Plan, sizes: [Exit], fault: Fault) -> List<Text> {
  claim result == names_outside(plan, sizes, fault)

  var names = List<Text>()
  for at, exit in sizes {
    if verdict.has_fault(plan.limits, exit, fault) { names.push(plan.fruit.sizes[at].name) }
  }

  names
}

// What a row's verdict has to say. None of this is worded from `has_fault` or `Fault.words`.
spec fn true_verdict(plan: Plan, trial: Trial) -> [u8] {
  if not trial.is_steady { return "never settled" }
  true_cart_verdict(plan, trial.sizes)
}

spec fn true_cart_verdict(plan: Plan, sizes: [Exit]) -> [u8] {
  if verdict.are_within(plan.limits, sizes) { return "workable" }
  complaints(plan, sizes, [:too_wet, :too_dry, :too_hot]).join("; ")
}

spec fn complaints(plan: Plan, sizes: [Exit], faults: [Fault]) -> [[u8]] {
  fault = faults.last() else return []
  names = names_outside(plan, sizes, fault)
  label = match fault {
    :too_wet => "too wet: "
    :too_dry => "too dry: "
    :too_hot => "too hot: "
  }

  earlier = complaints(plan, sizes, faults[..faults.size - 1])
  if names.is_empty() { earlier } else { earlier + [label + names.join(", ")] }
}

// The names of the sizes that are outside one of the limits, in the plan's order.
spec fn names_outside(plan: Plan, exits: [Exit], fault: Fault) -> [[u8]] {
  exit = exits.last() else return []
  is_inside = match fault {
    :too_wet => exit.moisture_percent <= plan.limits.max_moisture_percent
    :too_dry => exit.moisture_percent >= plan.limits.min_moisture_percent
    :too_hot => exit.peak_celsius <= plan.limits.max_fruit_celsius
  }

  earlier = names_outside(plan, exits[..exits.size - 1], fault)
  name = plan.fruit.sizes.get(exits.size - 1)?.name.bytes else ""
  if is_inside { earlier } else { earlier + [name] }
}

fn comparison_ending(plan: Plan, trials: [Trial]) -> Text {
  claim is_true_ending(result, plan, trials)

  best = verdict.recommend(plan.limits, trials) else return next_steps(plan, trials)
  recommendation(plan, best)
}

fn recommendation(plan: Plan, trial: Trial) -> Text {
  claim recommends(result, trial)
  claim warns_of_hot_air(result) == (plan.heat.air_celsius > plan.limits.max_fruit_celsius)

  figures = """
    Recommended: push a cart every {trial.minutes.with_noun("minute", "minutes")}.
    That gives {trial.dried_kg_per_day().to_fixed(0)} kg of dried fruit a day, for {trial.fuel_per_day().to_fixed(1)} {plan.heat.fuel_unit} of fuel.
    Each cart loses {trial.lost_kg.to_fixed(2)} kg of water, and the air carries off {trial.vented_kg.to_fixed(2)} kg.

    """

  // The rows are for steady running. Fewer carts cool the air less, as a tunnel fills or empties.
  warning = if plan.heat.air_celsius > plan.limits.max_fruit_celsius {
    "The air is hotter than the fruit's limit, so the first and last carts of a run may overheat. Check with --lot.\n"
  } else {
    ""
  }

  "{figures}{warning}"
}

fn next_steps(plan: Plan, trials: [Trial]) -> Text {
  var text = "No interval that was tried is workable.\n"
  if advice.suggest(plan, trials) is some(found) { text.add("{found.sentence()}\n") }
  text
}
