// Words a lot's schedule, which follows the comparison in place of its usual ending.
part of report

pub fn write_lot(plan: Plan, trials: [Trial], schedule: Schedule) -> Text {
  claim is_truthful_of_lot(result, plan, trials, schedule)

  "{comparison(plan, trials)}\n{timetable(plan, schedule)}\n{lot_ending(plan, schedule)}"
}

pub spec fn is_truthful_of_lot(
  report: [u8],
  plan: Plan,
  trials: [Trial],
  schedule: Schedule,
) -> Bool {
  top = comparison(plan, trials).bytes + "\n" + timetable(plan, schedule).bytes + "\n"
  report.starts_with(top) and is_true_lot_ending(report[top.size..], plan, schedule)
}

// The ending recommends the lot, or else counts the carts that are outside the limits. Then come
// the totals, cooler air just if some fruit overheats, and a smaller start just if some stays too
// wet and the start could be smaller.
spec fn is_true_lot_ending(ending: [u8], plan: Plan, schedule: Schedule) -> Bool {
  outside = schedule.stays.count(stay => not verdict.are_within(plan.limits, stay.sizes))
  noun = if schedule.interval == 1 { " minute" } else { " minutes" }
  together = schedule.stays.count(stay => stay.in_minute == 0)
  first = if schedule.meets_limits(plan.limits) and together > 1 {
    "Recommended: start with "
      + signed_decimal(together)
      + " carts, and put each in and take it out at its time.\n"
  } else if schedule.meets_limits(plan.limits) {
    "Recommended: push a cart every "
      + decimal_with_commas(schedule.interval)
      + noun
      + ", and take each out at its time.\n"
  } else {
    "This lot is not workable. Carts outside the limits: "
      + signed_decimal(outside)
      + " of "
      + signed_decimal(schedule.stays.size)
      + ".\n"
  }

  stays_cool = every stay in schedule.stays {
    every exit in stay.sizes { exit.peak_celsius <= plan.limits.max_fruit_celsius }
  }

  gets_dry = every stay in schedule.stays {
    every exit in stay.sizes { exit.moisture_percent <= plan.limits.max_moisture_percent }
  }

  on_heat = if stays_cool { "" } else { "Some carts overheat. Try cooler air.\n" }
  on_start = if gets_dry or together <= 1 {
    ""
  } else {
    "Some carts stay too wet. Try starting with fewer than "
      + signed_decimal(together)
      + " carts.\n"
  }

  ending == first + lot_totals(plan, schedule).bytes + on_heat + on_start
}

fn timetable(plan: Plan, schedule: Schedule) -> Text {
  claim any unicode.format_table(cells, _) returned laid_out {
    result == laid_out
      and cells.size == 2 + schedule.stays.size
      and (every at, size in plan.fruit.sizes { cells[0].get(4 + at) == size.name })
      and every at, stay in schedule.stays { is_row_for_cart(cells[2 + at], plan, stay) }
  }

  lay_out(
    plan,
    before: [("Cart", ""), ("Load", "kg"), ("In", "h:mm"), ("Out", "h:mm")],
    after: [],
    rows: schedule.stays.map(stay => cart_row(plan, stay)),
  )
}

// The row has the cart's number, load and times, then each size's moisture, and ends with its
// verdict.
spec fn is_row_for_cart(row: [Text], plan: Plan, stay: Stay) -> Bool {
  row.size == stay.sizes.size + 6
    and row[0] == signed_decimal(stay.number + 1)
    and row[1] == stay.load_kg.to_fixed(1)
    and row[2] == clock(stay.in_minute)
    and row[3] == clock(stay.out_minute)
    and (every at, exit in stay.sizes { row[4 + at] == exit.moisture_percent.to_fixed(1) })
    and row[row.size - 1] == true_cart_verdict(plan, stay.sizes)
}

fn cart_row(plan: Plan, stay: Stay) -> List<Text> {
  claim is_row_for_cart(result, plan, stay)

  var row: List<Text> = [
    "{stay.number + 1}",
    stay.load_kg.to_fixed(1),
    clock(stay.in_minute),
    clock(stay.out_minute),
  ]

  row.append(fruit_cells(stay.sizes))
  row.push(cart_words(plan, stay.sizes))
  row
}

// Such as "4:05". Hours go on past 24.
fn clock(minutes: Int) -> Text { "{minutes / 60}:{(minutes % 60).zero_pad(2)}" }

fn lot_ending(plan: Plan, schedule: Schedule) -> Text {
  claim is_true_lot_ending(result, plan, schedule)

  outside = schedule.carts_outside(plan.limits)
  together = schedule.stays.count(stay => stay.in_minute == 0)
  first = if outside == 0 and together > 1 {
    "Recommended: start with {together} carts, and put each in and take it out at its time.\n"
  } else if outside == 0 {
    interval = schedule.interval.with_noun("minute", "minutes")
    "Recommended: push a cart every {interval}, and take each out at its time.\n"
  } else {
    "This lot is not workable. Carts outside the limits: {outside} of {schedule.stays.size}.\n"
  }

  var ending = "{first}{lot_totals(plan, schedule)}"
  if some_cart_is(plan, schedule, :too_hot) { ending.add("Some carts overheat. Try cooler air.\n") }
  if some_cart_is(plan, schedule, :too_wet) and together > 1 {
    ending.add("Some carts stay too wet. Try starting with fewer than {together} carts.\n")
  }

  ending
}

fn some_cart_is(plan: Plan, schedule: Schedule, fault: Fault) -> Bool {
  schedule.stays.any(stay => stay.sizes.any(exit => verdict.has_fault(plan.limits, exit, fault)))
}

fn lot_totals(plan: Plan, schedule: Schedule) -> Text {
  """
    The lot takes {schedule.minutes() / 60} h {schedule.minutes() % 60} min, and gives {whole(schedule.dried_kg())} kg of dried fruit for {schedule.fuel.to_fixed(1)} {plan.heat.fuel_unit} of fuel.
    The fruit loses {whole(schedule.lost_kg())} kg of water, and the air gains {whole(schedule.air_gained_kg)} kg.

    """
}

// Fruit that takes up a little water loses 0 kg, and not -0.
fn whole(kg: F64) -> Text {
  text = kg.to_fixed(0)
  if text == "-0" { "0" } else { text }
}
