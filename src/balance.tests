import ./samples { example_plan }

// Its heat scale is a million kJ.
fn exact(span: Span) -> Balance {
  Balance {
    span,
    load_kg: 100.0,
    fruit_lost_kg: 30.0,
    air_gained_kg: 30.0,
    heat_kj: 749_900.0,
    found_kj: 749_900.0,
  }
}

test "each side may be out by its span's tolerance, either way, and no more" {
  (span, slack_kg, slack_kj) =
    each((Span.cycle, 1e-4, 1.0), (Span.steady_interval, 1e-3, 100.0), (Span.lot, 1e-4, 1.0))
  (share, is_found) = each((-1.01, false), (-0.99, true), (0.99, true), (1.01, false))
  water_out = Balance { ..exact(span), air_gained_kg: 30.0 + share * slack_kg }
  expect water_out.finds_its_water() == is_found and water_out.finds_its_heat()

  heat_out = Balance { ..exact(span), found_kj: 749_900.0 + share * slack_kj }
  expect heat_out.finds_its_heat() == is_found and heat_out.finds_its_water()
}

test "a figure that isn't a number never balances" {
  lost = Balance { ..exact(each(Span.all)), air_gained_kg: F64.nan(), found_kj: F64.nan() }
  expect lost.check_water() fails WaterUnbalanced { .. }
  expect lost.check_heat() fails HeatUnbalanced { .. }
}

test "fuel pays for its heat, less the burner's losses" {
  expect heat_from_fuel_kj(example_plan().heat, 10.0).is_near(81.6 * 3600.0, 1e-6)
}
