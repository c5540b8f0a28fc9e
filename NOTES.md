# Notes

## Open questions about the spec
None.

## Rules that must always hold
Comments in src/ cite these by number.

1. Every cart goes in once and comes out once, and carts leave in the order that they went in.
2. The tunnel never holds more carts than it has places.
3. Neither an interval nor a lot is recommended if any size of fruit leaves too wet or too dry, or gets
   too hot. An interval is judged on steady running alone, and a lot on every one of its carts.
4. If any interval that was compared works, the shortest such one is recommended. With `--lot`, the lot
   runs at that interval and no other, and rule 3 decides whether it's recommended.
5. In steady running and over a lot, the air gains the water that the fruit loses, and the fuel that's
   reported pays for all the heat that leaves in the air and the fruit, both within tolerance.
6. Nothing is simulated for input that README.md says is refused:
   - a plan that's beyond the limits on places, sizes, minutes, intervals or reuse, has two sizes of one
     name, or has one of the values that look like the wrong unit;
   - a lot that's under 1 kg, or fills more than 1000 carts;
   - a start that isn't a whole number of at least 1, or is given without `--lot`.
7. With `--start N`, a lot's first N carts go in at 0:00, and another after each interval, except
   where that would break rule 2. A cart never goes in before its turn, and only waits for a place.
8. Each row of a lot gives the times at which that cart went in and came out in the simulation.
9. Without `--lot`, a recommendation warns that carts may overheat exactly when `air_celsius` is above
   `max_fruit_celsius`.
10. When no interval works, the advice is never:
    - to change the interval or the heat, if the fruit goes in too hot or too dry. It says that instead;
    - to add heat or lengthen the interval, if a row that settled is too hot;
    - to look between two intervals, if the shorter is too hot and has no size too dry;
    - more heat or more fresh air, if the burner is at its limit: that is, if it gave its full
      `max_output_kw` throughout the last interval of the longest row that settled.

## Other rules

### Input
- An unknown field in the plan is an error, so that a misspelling can't fall back on a default.
- Temperatures in the plan have to be from 0 to 200 °C, where the formulas for water hold.
- The shares of the sizes have to add up to 100, give or take 0.1, and are then scaled to fill the cart.
- When names are compared, any Unicode space at either end is ignored, such as a no-break space. Spaces
  inside a name count, and so do differences that don't show, such as combining marks. Names print as
  they were written.
- A number that's too small for a float, such as 1e-999, is read as 0, and isn't refused as a fraction.
- A plan so extreme that rounding upsets the balance of water or heat is refused as bad input. That
  can begin at around ten billion m³ of air an hour for each kg on a cart.
- KG may have an exponent, as in `5e3`. A dot in it is a decimal point, so `5.000` is 5 kg.
- N is written in digits, and may have a `+`, so `4.0` and `1e1` are refused. It can be as large as
  you like.
- If `--lot` or `--start` is given twice, the last counts.
- `--help` may exit with 101, and not 3, if its output can't be written.

### The tunnel
- The burner never cools. Air that's already above the set temperature goes in as it is.
- Fruit that's cold or very dry takes up water from humid air. That warms it, so its peak can be
  above the set temperature, by several degrees if most of the air is reused. The water that a cart
  loses can be negative.
- A push takes no time, and lets no heat out.

### Judging
- Both ends of the range of intervals are tried, even if the last step is short. Nothing between the
  steps is tried.
- The moisture range applies to the mean of each size. The core of a fruit is wetter, and its skin drier.
- The limits are inclusive, and are applied before rounding. So 25.04% is too wet for a limit of 25,
  though it prints as 25.0, and a peak that's over by any amount is too hot.
- Running is steady once a whole tunnel's worth of carts leave alike, to 0.002 points of moisture and
  0.002 °C, and the last one's water and heat balance as README.md says. If that hasn't happened after
  200 tunnels' worth, the row says "never settled", shows the last cart, and isn't recommended.

### Advice
When no interval is workable, the advice is the first of these that applies. The first two go by the
plan alone, though it's still simulated, and an interval that works is recommended with no advice. The
others go by the rows that settled.
- That the fruit goes in too hot, if the outside temperature is above `max_fruit_celsius`.
- That it goes in too dry, if its starting moisture is below `min_moisture_percent`.
- Cooler air, if any row has some size too hot and none too dry, whether or not one is still too wet.
  Smaller steps are advised ahead of it if the shortest such row is only too hot, the row just before
  is only too wet, and they're more than a minute apart.
- Drying the sizes apart, if a row has one size too wet and another too dry.
- Smaller steps, if a row is too wet, the next is too dry, and they're more than a minute apart. The
  shortest such pair is named.
- Longer intervals, if every row is too wet. That comes with more heat or more fresh air, or with a
  stronger burner if it's at its limit. A `max_output_kw` of 0 always is, even if the air needs no heat.
- Shorter intervals or less heat, if every row is too dry.

So there's no advice from the rows if none settled, or if they go from too wet to too dry in one minute.

### Lots
- A cart that's too dry doesn't wait to take up water. So fruit that goes in below the range comes out
  after a minute, and the lot isn't workable, even if humid air would wet it enough in steady running.
  Since an interval works, there's no advice that it goes in too dry.
- If several carts leave in one minute, as many as were waiting for those places go in together.
- A remainder of just a gram gets a cart, though its load prints as 0.0.
- The totals of weight are rounded to whole kg, and a small gain of water prints as 0 and not as -0.
