# Notes

## Open questions about the spec
None.

## Rules that must always hold
1. Carts leave in the order that they went in.
2. The tunnel never holds more carts than it has places.
3. An interval is never recommended if any size of fruit leaves too wet or too dry, or gets too hot.
4. If any interval that was compared works, the shortest such one is recommended. With `--lot`, the lot
   runs at that interval and no other, and rule 12 decides whether it's recommended.
5. The water that the fruit loses is the water that the air gains, within tolerance.
6. The fuel that's reported pays for all the heat that leaves in the air and the fruit.
7. The advice is never to add heat or lengthen the interval when a row that settled is too hot.
8. The advice is never to look between two intervals when the shorter is too hot and has no size too
   dry.
9. No plan is simulated that's beyond the limits in README.md on places, sizes, minutes, intervals and
   reuse. Nothing is simulated for a lot that's under 1 kg, or fills more than 1000 carts.
10. No plan is simulated that has two sizes of one name.
11. When nothing works and the fruit goes in too hot or too dry, the advice says that, and never to
    change the interval or the heat.
12. A lot is recommended only if every size on every cart leaves within the moisture range without
    overheating.
13. Every cart of a lot goes in once and comes out once, in order.
14. Over a lot, the air gains the water that the fruit loses, and the fuel pays for all the heat.
15. Each row of a lot gives the times at which that cart went in and came out in the simulation.
16. With `--start N`, a lot's first N carts go in at 0:00, and another after each interval, except
    where that would break rule 2. A cart never goes in before its turn, and only waits for a place.
17. Nothing is simulated if N isn't a whole number of at least 1, or is given without `--lot`.
18. Without `--lot`, a recommendation warns that carts may overheat exactly when `air_celsius` is above
    `max_fruit_celsius`.
19. No plan is simulated whose `reused_percent`, `relative_humidity_percent` or `efficiency_percent` is
    above 0 and below 1, or whose `pressure_kpa` is below 50 or above 110.
20. The advice is never more heat or more fresh air when the burner is at its limit: that is, when it
    gave its full `max_output_kw` throughout the last interval of the longest row that settled.

## Other rules
The owner has settled these:
- An interval is judged on steady running alone. A tunnel that's filling or emptying has drier and
  warmer air, so the carts at both ends of a run can get hotter. Only `--lot` judges those carts.
- Each cart of a lot gets `cart_load_kg`, and the last gets what's left, unless that's under a gram.
- A lot's cart comes out at the first whole minute at which none of its sizes is too wet and every cart
  ahead has left, or else after its full stay. Carts leave before one goes in, and the fan and the
  burner run until the last has left, even while the tunnel is empty.
- A lot's cart that's too dry doesn't wait to take up water. So fruit that goes in below the range
  comes out after a minute, and the lot isn't workable, even if humid air would wet it enough in steady
  running. Rule 11 isn't applied there, since an interval works.
- The air runs against the carts by default, so that the hottest air meets the driest fruit. The
  operator can choose the other way.
- Heat is the temperature that the burner holds, with an optional limit on its power.
- If several intervals work, the shortest wins, since it dries the most carts in a day.
- The moisture range applies to the mean of each size, as a share of its wet weight. The core of a
  fruit is wetter than that, and its skin drier.
- A peak that's over the limit by any amount is too hot, even if only by rounding.
- The error that's left from the time step is acceptable, so long as README.md says to leave a margin.
- A cart whose turn comes while the tunnel is full waits for a place, and the carts behind it keep their
  own turns. Only its time in the In column shows that it waited.
- An N above the tunnel's places counts as the number of places. That many carts go in at 0:00, and the
  next one's turn is an interval later.
- A dot is always a decimal point, so `--lot 5.000` is 5 kg.
- Two names that only look the same count as different, such as one written with combining marks.
- `--help` may exit with 101 if its output is on a full disk.

The rest:
- The limits are inclusive, and are applied before rounding. So 25.04% is too wet for a limit of 25,
  though it prints as 25.0.
- Both ends of the range of intervals are tried, even if the last step is short. Nothing between the
  steps is tried.
- The shares of the sizes have to add up to 100, give or take 0.1, and are then scaled to fill the cart.
- Any Unicode space at either end of a size's name is ignored when names are compared, such as a
  no-break space. Spaces inside a name count. Names print as they were written.
- Temperatures in the plan have to be from 0 to 200 °C, where the formulas for water hold.
- A number that's too small for a float, such as 1e-999, is read as 0, and isn't refused as a fraction.
- An unknown field in the plan is an error, so that a misspelling can't fall back on a default.
- The burner never cools. Air that's already above the set temperature goes in as it is.
- A `max_output_kw` of 0 is always at its limit, even if the air needs no heat.
- Fruit that's cold or very dry takes up water from humid air. That warms it, so its peak can be
  above the set temperature, by several degrees if most of the air is reused. The water that a cart
  loses can be negative.
- A push takes no time, and lets no heat out.
- Running is steady once a whole tunnel's worth of carts leave alike, to 0.002 points of moisture and
  0.002 °C, and the last one's water and heat balance as README.md says. If that hasn't happened after
  200 tunnels' worth, the row says "never settled", shows the last cart, and isn't recommended.
- A plan so extreme that rounding upsets the balance of water or heat is refused as bad input. That
  can begin at around ten billion m³ of air an hour for each kg on a cart.
- When no interval is workable, the advice is the first of these that applies:
  1. That the fruit goes in too hot, if the outside temperature is above `max_fruit_celsius`.
  2. That it goes in too dry, if its starting moisture is below `min_moisture_percent`.
  3. Cooler air, if any row that settled has some size too hot and none too dry, whether or not one is
     still too wet. A row that's too hot and has a size too dry doesn't call for it, since a shorter
     interval may work. Smaller steps are advised ahead of it, between two rows, if the shortest row that
     calls for it has no size too wet, and the settled row just before is too wet and nothing else, and
     they're more than a minute apart.
  4. Whatever else the rows that settled point to. There's no advice if none settled, or if the fruit
     goes from too wet to too dry in one minute.
- The first two depend on the plan alone, so they're given even if no row settled. Such a plan is still
  simulated, and if an interval works, it's recommended with no advice.
- KG is written as a decimal number, and may have an exponent, as in `5e3`. If `--lot` is given twice,
  the last counts. A remainder of just a gram gets a cart, though its load prints as 0.0.
- N is written in digits, and may have a `+`, so `4.0` and `1e1` are refused. It can be as large as
  you like. If `--start` is given twice, the last counts. Even `--start 1` is refused without `--lot`.
- If several carts leave in one minute, as many as were waiting for those places go in together.
- A lot's totals are rounded to whole kg, and a small gain of water prints as 0 and not as -0.
