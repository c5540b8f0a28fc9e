// Words the comparison for the operator.
import unicode
import ./advice
import ./plan { Plan }
import ./trial { Trial }
import ./verdict { Fault }

pub fn write(plan: Plan, trials: [Trial], chosen: Trial?) -> Text {
  ending = if chosen is some(best) { recommendation(plan, best) } else { next_steps(plan, trials) }
  "{comparison(plan, trials)}\n{ending}"
}

fn comparison(plan: Plan, trials: [Trial]) -> Text {
  unit = plan.heat.fuel_unit
  var titles: List<Text> = ["Push", "Stay"], units: List<Text> = ["min", "h"]
  for size in plan.fruit.sizes {
    titles.push(size.name)
    units.push("% water")
  }

  titles.extend(["Peak", "Output", "Fuel", "Fuel", "Verdict"])
  units.extend(["°C", "kg/day", "{unit}/day", "{unit}/t"])
  rows = trials.map(trial => comparison_row(plan, trial))
  unicode.format_table([titles, units] + rows, List.filled(units.size, unicode.Align.right))
}

fn comparison_row(plan: Plan, trial: Trial) -> List<Text> {
  stay_hours = F64(trial.minutes) * F64(plan.tunnel.places) / 60.0
  hottest = trial.sizes.max_by(exit => exit.peak_celsius) else panic("a plan has at least one size")
  var row: List<Text> = ["{trial.minutes}", stay_hours.to_fixed(1)]
  for exit in trial.sizes { row.push(exit.moisture_percent.to_fixed(1)) }
  row.extend([
    hottest.peak_celsius.to_fixed(1),
    trial.dried_kg_per_day().to_fixed(0),
    trial.fuel_per_day().to_fixed(1),
    trial.fuel_per_tonne().to_fixed(1),
    verdict_words(plan, trial),
  ])
  row
}

// Such as "too wet: medium, large; too hot: small".
fn verdict_words(plan: Plan, trial: Trial) -> Text {
  if verdict.is_workable(plan.limits, trial) { return "workable" }
  if not trial.is_steady { return "never settled" }

  var parts = List<Text>()
  for fault in Fault.all {
    var names = List<Text>()
    for at, exit in trial.sizes {
      if verdict.has_fault(plan.limits, exit, fault) { names.push(plan.fruit.sizes[at].name) }
    }

    if not names.is_empty() { parts.push("{fault.words}: {names.join(", ")}") }
  }

  parts.join("; ")
}

fn recommendation(plan: Plan, trial: Trial) -> Text {
  """
    Recommended: push a cart every {trial.minutes.with_noun("minute", "minutes")}.
    That gives {trial.dried_kg_per_day().to_fixed(0)} kg of dried fruit a day, for {trial.fuel_per_day().to_fixed(1)} {plan.heat.fuel_unit} of fuel.
    Each cart loses {trial.lost_kg.to_fixed(2)} kg of water, and the air carries off {trial.vented_kg.to_fixed(2)} kg.

    """
}

fn next_steps(plan: Plan, trials: [Trial]) -> Text {
  var text = "No interval that was tried is workable.\n"
  if advice.suggest(plan.limits, trials) is some(found) { text.add("{found.sentence()}\n") }
  text
}
