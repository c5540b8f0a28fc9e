# Apricot drying tunnel

Simulates carts of apricots moving through a warm air tunnel, where each cart dampens the air for the
next. It compares push intervals, and recommends the shortest at which every size of fruit leaves
within your moisture range without overheating. It can also schedule a whole lot, from an empty tunnel
to an empty one.

## Running it

    stet build
    tmp/main examples/malatya.json

```text
Push  Stay    small   medium    large  Peak  Output    Fuel  Fuel  Verdict
 min     h  % water  % water  % water    °C  kg/day  m3/day  m3/t
  30   5.0     24.9     27.3     29.2  60.7   10879   382.5  35.2  too wet: medium, large
  35   5.8     22.1     24.7     26.9  61.5    9009   367.3  40.8  too wet: large
  40   6.7     19.6     22.4     24.8  62.1    7650   353.2  46.2  workable
  45   7.5     17.4     20.4     22.8  62.5    6624   340.4  51.4  too dry: small
  50   8.3     15.5     18.5     21.1  62.9    5825   328.7  56.4  too dry: small
  55   9.2     13.8     16.8     19.4  63.2    5188   318.2  61.3  too dry: small, medium
  60  10.0     12.3     15.2     17.9  63.5    4670   308.7  66.1  too dry: small, medium, large

Recommended: push a cart every 40 minutes.
That gives 7650 kg of dried fruit a day, for 353.2 m3 of fuel.
Each cart loses 87.50 kg of water, and the air carries off 87.50 kg.
```

The figures are for steady running, round the clock. Peak is the hottest that any fruit gets, output
is dried fruit, and `m3/t` is fuel for a tonne of it. If no interval works, it usually suggests what
to try, or says that the fruit is already too hot or too dry as it goes in. If the fruit stays too wet
though the burner gives its full `max_output_kw` throughout the longest interval that settled, it
suggests longer intervals or a stronger burner.

The first and last carts of a run can get far hotter than Peak. So if `air_celsius` is above
`max_fruit_celsius`, a recommendation without `--lot` ends with this line, and still exits with 0:

```text
The air is hotter than the fruit's limit, so the first and last carts of a run may overheat. Check with --lot.
```

The warning goes by those two numbers alone, so its absence is no guarantee.

It exits with 0 if it makes a recommendation, 1 if it can't, 2 for bad input, and 3 if it can't
write the report. Give `-` in place of the file to read standard input.

The example takes under a second. A tunnel of 100 places, with 12 sizes and 100 intervals, takes about
150 seconds on four cores. Reusing more than 75% of the air calls for shorter time steps, so a plan
takes up to 2.5 times as long at 90%, and up to 25 times at 99%.

## Scheduling a lot
A tunnel that's filling or emptying dries its carts faster than in steady running. `--lot KG` says when
to take each one out. KG is the lot's weight as it goes in, a number of at least 1.

    tmp/main --lot 685 examples/malatya.json

The table of intervals is then followed by:

```text
Cart   Load    In   Out    small   medium    large  Peak  Verdict
         kg  h:mm  h:mm  % water  % water  % water    °C
   1  300.0  0:00  4:53     19.7     22.6     25.0  61.7  workable
   2  300.0  0:40  5:45     19.7     22.6     25.0  61.6  workable
   3   85.0  1:20  6:25     19.7     22.6     25.0  61.9  workable

Recommended: push a cart every 40 minutes, and take each out at its time.
The lot takes 6 h 25 min, and gives 486 kg of dried fruit for 51.6 m3 of fuel.
The fruit loses 199 kg of water, and the air gains 199 kg.
```

- Each cart gets `cart_load_kg`, and the last gets what's left, with the same shares of sizes. A
  remainder under a gram is ignored. A lot may fill at most 1000 carts. A larger one, or any other bad
  KG, is refused at once, as bad input.
- The lot runs at the shortest workable interval, and no other. If there's none, the report and the
  exit code are the same as without `--lot`.
- Cart 1 goes in at 0:00, and another after each interval, unless you use `--start`. Hours go on past 24.
- Carts are checked at each whole minute, from a minute after they go in. One comes out as soon as none
  of its sizes is too wet and every cart ahead has left. After its full stay, which is the places times
  the interval, it comes out even if it's too wet. Within a minute, carts leave before one goes in.
- The fan and the burner run until the last cart leaves, even while the tunnel is empty.
- If any cart is outside the limits, the report counts those carts in place of a recommendation, and
  the exit code is 1. If any is too hot, it suggests cooler air.

A cart comes out with its wettest size just under `max_moisture_percent`, so put any margin in that
limit. A lot of 1000 carts adds about 5 seconds to the example, or 20 with 100 places and 12 sizes.

### Starting with several carts
With one cart at 0:00, the burner heats a nearly empty tunnel for hours. `--start N` puts the first N
carts in together, with cart 1 nearest the exit.

    tmp/main --lot 3000 --start 4 examples/malatya.json

That takes 10 h 7 min and 118.4 m3 of fuel, where starting with one cart takes 11 h 53 min and 128.9.
If the lot is workable and more than one cart goes in at 0:00, the ending says how many did:

```text
Recommended: start with 4 carts, and put each in and take it out at its time.
```

- N is a whole number of at least 1, and the default is 1. Any other N is refused at once, as bad
  input, and so is `--start` without `--lot`.
- If the lot has fewer than N carts, they all go in. If the tunnel has fewer places, as many go in as fit.
- The next cart's turn is one interval later, and another's after each interval.
- **If the tunnel is full at a cart's turn, that cart waits,** and goes in at the minute that a place is
  free. Later carts keep their own turns. So go by the In column, and not by the interval.
- The interval is chosen, and carts come out and are judged, as above. A cart's full stay counts from
  when it goes in. Too large a start leaves some carts too wet after it, and the lot isn't workable.
- If some cart leaves too wet and more than one went in at 0:00, the last line suggests starting with
  fewer than went in then. It follows any line about overheating.

## The plan
Copy examples/malatya.json and change it. Its constants are plausible but not measured, so fit them
to your own fruit before you rely on the answer. All moisture percentages are of the wet weight.

| Section | Field | Meaning |
|-|-|-|
| `tunnel` | `places`, `cart_load_kg` | How many carts fit, and the fruit on each as it goes in |
| | `air_direction` | `against_carts` (the default) or `with_carts` |
| `fruit` | `start_moisture_percent` | Moisture on entry |
| | `sizes` | Each has a `name`, a `diameter_mm` and a `share_percent` of the load's weight |
| | `density_kg_per_m3` | On entry. The default is 1200 |
| `drying` | `diffusivity_m2_per_s`, `measured_at_celsius` | How fast water moves in the flesh, and at what temperature |
| | `activation_kj_per_mol` | How much that speeds up with heat (Arrhenius) |
| | `heat_transfer_w_per_m2_k` | From air to skin, at your airflow. It isn't rescaled if you change the flow |
| | `oswin_a`, `oswin_b` | In air of relative humidity r, fruit settles at a·(r/(1−r))^b kg of water per dry kg |
| `air` | `flow_m3_per_hour`, `reused_percent` | The fan's flow before the burner, and the share of that volume that's exhaust |
| `outside` | `celsius`, `relative_humidity_percent` | The fresh air. Fruit goes in at this temperature too |
| | `pressure_kpa` | The default is 101.325 |
| `heat` | `air_celsius` | The temperature that the burner holds |
| | `max_output_kw` | The most heat that it can put in the air. The default is no limit |
| | `efficiency_percent`, `fuel_unit`, `kwh_per_fuel_unit` | For turning heat into fuel |
| `limits` | `min_moisture_percent`, `max_moisture_percent`, `max_fruit_celsius` | What every size has to meet |
| `intervals` | `from_minutes`, `to_minutes`, `step_minutes` | The intervals to compare, in whole minutes |

A plan may have at most:
- 100 places;
- 12 sizes;
- 10080 minutes (a week) in each of `from_minutes`, `to_minutes` and `step_minutes`;
- 100 intervals to compare, counting both ends. So 1 to 199 by 2 is accepted, and 1 to 200 by 2 isn't;
- 99 in `reused_percent`.

One that's beyond a limit is refused at once, as bad input. So is one in which two sizes have the same
name, ignoring spaces at either end. "small" and "Small" differ.

These are refused too, since they look like values in the wrong unit:
- a `reused_percent`, `relative_humidity_percent` or `efficiency_percent` that's above 0 and below 1.
  Write 75% as 75, and not 0.75;
- a `pressure_kpa` below 50 or above 110. Write 905 hPa as 90.5.

Other slips of unit may pass, so check each value against its field's name.

## The model
Each fruit is a sphere of 32 shells, through which water diffuses to the skin. It has one
temperature, no stone, and doesn't shrink. Each size lies on its own trays. Air trades heat and water
with one cart after another, and then part of it is mixed with fresh air and reheated. It takes one
time step to go round. Walls and carts take no heat, so expect a real tunnel to burn somewhat more.
The burner's fumes stay out of the air.

## How far to trust it
The proofs take each cart's moisture and peak temperature as given. That those figures are right, and
come from the right cart, is only tested. So is the way that a table is printed: rounding its numbers,
writing a time as h:mm, and lining up its columns.

**Proved,** if the command runs to its end:
- No plan is simulated that's beyond the limits above on places, sizes, minutes, intervals and reuse,
  that has two sizes of the same name, or that has one of the values listed there as in the wrong unit.
- Shares that add up to between 99.9 and 100.1 pass the test of their total, and no others do, give or
  take rounding.
- Carts leave in the order that they went in, and the tunnel never holds more than the plan's places.
- The intervals that are simulated are just those that you asked for, once each and in order. Each
  has a result for every size in the plan, and no step of drying lowers a size's peak temperature.
- An interval counts as settled only if a whole tunnel's worth of carts left alike, and its water and
  heat balanced as described below.
- Each row has its own interval, each size's moisture in that size's column, and a verdict. The verdict
  is "never settled" if it didn't settle, and "workable" if it settled within your limits. Otherwise it
  names just the sizes that are too wet, too dry or too hot.
- Without `--lot`, the shortest workable interval is recommended, and the exit code is 0. If there's
  none, the report says so, and the code is 1. That recommendation ends with the warning exactly when
  the air is set above the fruit's limit.
- With or without `--lot`, an error in the simulation gives no report and the code 2. A report that
  couldn't be written gives 3.

**Proved of the advice,** when no interval works:
- If the outside air is above the fruit's limit, the only advice is that the fruit goes in too hot.
  Failing that, if it starts below the moisture range, the only advice is that it goes in too dry.
  Neither is said of any other plan.
- For any other plan, the advice includes cooler air exactly when a row that settled has some size too
  hot and none too dry. It first suggests smaller steps, between the shortest such row and the settled
  row before it, exactly when the earlier is only too wet, the later is only too hot, and they're more
  than a minute apart.
- It never says "more heat" or "longer" if a row that settled is too hot. It never says to look
  between two intervals if the shorter is too hot with no size too dry.
- It never says "more heat" or "fresh air" if the longest row that settled is marked as having its
  burner at the limit, and says that the burner is at its limit only if that row is. That the mark
  comes from the row's last interval is only tested.
- Other advice is only given if the rows show its reason, such as a wet row and a longer, dry one to
  look between. That it's given whenever they do, and which comes first, are only tested.

**Proved of a lot:**
- It has at most 1000 carts, and all but the last are full. That their loads add up to the weight that
  you gave is only tested.
- It runs once, at the shortest workable interval, with time steps no longer than that interval's. If
  there's none, it doesn't run, the report is the usual one, and the exit code is 1.
- It runs with the start that you gave, or else with 1. Nothing is simulated if the start isn't a
  whole number of at least 1, or is given without `--lot`.
- Every cart goes in at its turn, or if the tunnel is full then, at the minute that a place is free. With
  a start of 1, none ever waits.
- Each cart comes out once, in order, from a minute to a full stay after it went in. None comes out too
  wet before its full stay is up.
- When the carts are checked, the front one stays in only if it's too wet and has time left. That
  they're checked every minute is only tested.
- Each minute is simulated with just the carts that the rows say are inside, until the last comes out.
- Each cart has a row with its own number, load, times, moistures and verdict.
- The lot is recommended, with exit code 0, exactly when every size on every cart leaves within the
  moisture range without overheating. Otherwise the report counts the carts that don't, and the code
  is 1. It suggests cooler air exactly when some cart is too hot, and a smaller start exactly when some
  cart is too wet and more than one went in at 0:00.
- The recommendation gives the number of carts that went in at 0:00 if that's more than one, and the
  interval otherwise.

**Checked on every run:**
- Between any two pushes, the water that the fruit loses matches what the air gains, to a millionth
  of a cart's load. The burner's heat matches what's vented or kept in the fruit and the duct, to a
  millionth of the heat scale. If either doesn't, the command stops with an error and prints no report.
- An interval counts as settled only if the water that a cart lost matches the water vented in one
  interval, to a hundred-thousandth of the load. The fuel that's reported also has to match the heat that
  the vented air and the cart carry off, to a ten-thousandth of the heat scale. A row that says "never
  settled" may miss both.
- Over a lot, the water that the fruit loses matches what's vented or still in the duct, to a millionth
  of the lot's weight. The fuel that's reported matches the heat in that air and in the carts that
  left, to a millionth of the fuel's heat plus enough to evaporate the lot's weight of water. Each
  minute also has the first check above. If any of them fails, there's an error and no report.

The heat scale is the burner's heat in one interval, plus enough to evaporate a cart's load of water.

**Only tested:**
- Diffusion, against the exact solution for a sphere, and moist air, against published values.
- The whole tunnel, against a second simulation that uses other numerical methods. In eleven cases
  they agree to 0.1 points of moisture, 0.1 °C and 0.5% of fuel. Both make the assumptions above, and
  neither has been compared with a real tunnel.
- A lot, against that second simulation. In sixteen cases, six of which start with several carts, they
  agree as closely, and to 2 minutes in each cart's stay. A cart that waits for a place may differ by 2
  more in its time in.
- That shorter time steps change little, up to 99% reuse: in the plans tested, under 0.1 points
  of moisture, 0.5 °C and 0.5% of fuel. That's no bound for other plans. The peak tends to come out
  low, and so does the moisture if nearly all the air is reused, so leave some margin in your limits.
- That the air reaches every cart, in the plan's direction, and leaves each load on its own cart.
- That the vented heat in those checks is measured rightly.
- The columns for the stay, peak, output and fuel, and the totals at the end of a report.
- That ordinary plans settle, and pass the checks.
- Reading the plan and the command line. That includes accepting a good plan, weight or start, even one
  that's just at a limit, refusing a bad weight, and a refusal's words and exit code.
