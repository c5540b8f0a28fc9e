# Apricot drying tunnel

This command helps a packer decide how often to push a cart of wet apricots into a drying tunnel. Each
push sends the oldest cart out at the far end, so the time between pushes, called the interval, sets how
long the fruit dries.

You describe your tunnel, your fruit and your limits in a JSON file, called a plan. The command simulates
each interval that the plan lists, with every cart dampening the air for the next. It recommends the
shortest at which every size of fruit leaves within your moisture range without overheating. It can also
schedule a whole lot, from an empty tunnel to an empty one.

The rules by which it chooses are proved, but its physics is only tested, and has never been compared with
a real tunnel. [How far to trust it](#how-far-to-trust-it) says more.

## Comparing intervals
Build the command, and run it on the example plan:

    stet build
    tmp/main examples/malatya.json

```text
Push  Stay    small   medium    large  Peak  Output    Fuel  Fuel  Verdict
 min     h  % water  % water  % water    °C  kg/day  m3/day  m3/t
  30   5.0     24.9     27.3     29.2  60.7   10879   382.5  35.2  too wet: medium, large
  35   5.8     22.1     24.7     26.9  61.5    9009   367.3  40.8  too wet: large
  40   6.7     19.6     22.4     24.8  62.1    7650   353.2  46.2  workable
  45   7.5     17.4     20.4     22.8  62.5    6624   340.4  51.4  too dry: small
  50   8.3     15.5     18.5     21.1  62.9    5825   328.7  56.4  too dry: small
  55   9.2     13.8     16.8     19.4  63.2    5188   318.2  61.3  too dry: small, medium
  60  10.0     12.3     15.2     17.9  63.5    4670   308.7  66.1  too dry: small, medium, large

Recommended: push a cart every 40 minutes.
That gives 7650 kg of dried fruit a day, for 353.2 m3 of fuel.
Each cart loses 87.50 kg of water, and the air carries off 87.50 kg.
```

Each row is one interval in steady running, round the clock. Stay is a cart's time in the tunnel, and
the next columns give each size's moisture as it leaves. Peak is the hottest that any fruit gets, Output
is dried fruit, and `m3/t` is the fuel for a tonne of it. If no interval works, the report says so, and
usually suggests what to try. NOTES.md says how that advice is chosen.

The first and last carts of a run can get far hotter than Peak. So if `air_celsius` is above
`max_fruit_celsius`, a recommendation without `--lot` ends with this line, and still exits with 0:

```text
The air is hotter than the fruit's limit, so the first and last carts of a run may overheat. Check with --lot.
```

The warning goes by those two numbers alone, so its absence is no guarantee.

The command exits with 0 if it makes a recommendation, 1 if it can't, 2 for bad input, and 3 if it can't
write the report. Give `-` in place of the file to read standard input.

## The plan
Copy examples/malatya.json and change it. Its constants are plausible but not measured, so fit them
to your own fruit before you rely on the answer. All moisture percentages are of the wet weight.

| Section | Field | Meaning |
|-|-|-|
| `tunnel` | `places`, `cart_load_kg` | How many carts fit, and the fruit on each as it goes in |
| | `air_direction` | `against_carts` (the default) or `with_carts` |
| `fruit` | `start_moisture_percent` | Moisture on entry |
| | `sizes` | Each has a `name`, a `diameter_mm` and a `share_percent` of the load's weight |
| | `density_kg_per_m3` | On entry. The default is 1200 |
| `drying` | `diffusivity_m2_per_s`, `measured_at_celsius` | How fast water moves in the flesh, and at what temperature |
| | `activation_kj_per_mol` | How much that speeds up with heat (Arrhenius) |
| | `heat_transfer_w_per_m2_k` | From air to skin, at your airflow. It isn't rescaled if you change the flow |
| | `oswin_a`, `oswin_b` | In air of relative humidity r, fruit settles at a·(r/(1−r))^b kg of water per dry kg |
| `air` | `flow_m3_per_hour`, `reused_percent` | The fan's flow before the burner, and the share of that volume that's exhaust |
| `outside` | `celsius`, `relative_humidity_percent` | The fresh air. Fruit goes in at this temperature too |
| | `pressure_kpa` | The default is 101.325 |
| `heat` | `air_celsius` | The temperature that the burner holds |
| | `max_output_kw` | The most heat that it can put in the air. The default is no limit |
| | `efficiency_percent`, `fuel_unit`, `kwh_per_fuel_unit` | For turning heat into fuel |
| `limits` | `min_moisture_percent`, `max_moisture_percent`, `max_fruit_celsius` | What every size has to meet |
| `intervals` | `from_minutes`, `to_minutes`, `step_minutes` | The intervals to compare, in whole minutes |

A plan may have at most:
- 100 places;
- 12 sizes;
- 10080 minutes (a week) in each of `from_minutes`, `to_minutes` and `step_minutes`;
- 100 intervals to compare, counting both ends. So 1 to 199 by 2 is accepted, and 1 to 200 by 2 isn't;
- 99 in `reused_percent`.

One that's beyond a limit is refused at once, as bad input. So is one in which two sizes have the same
name, ignoring spaces at either end. "small" and "Small" differ.

These are refused too, since they look like values in the wrong unit:
- a `reused_percent`, `relative_humidity_percent` or `efficiency_percent` that's above 0 and below 1.
  Write 75% as 75, and not 0.75;
- a `pressure_kpa` below 50 or above 110. Write 905 hPa as 90.5.

Other slips of unit may pass, so check each value against its field's name.

## Scheduling a lot
A tunnel that's filling or emptying dries its carts faster than in steady running. `--lot KG` says when
to take each one out. KG is the lot's weight as it goes in, a number of at least 1.

    tmp/main --lot 685 examples/malatya.json

The table of intervals is then followed by:

```text
Cart   Load    In   Out    small   medium    large  Peak  Verdict
         kg  h:mm  h:mm  % water  % water  % water    °C
   1  300.0  0:00  4:53     19.7     22.6     25.0  61.7  workable
   2  300.0  0:40  5:45     19.7     22.6     25.0  61.6  workable
   3   85.0  1:20  6:25     19.7     22.6     25.0  61.9  workable

Recommended: push a cart every 40 minutes, and take each out at its time.
The lot takes 6 h 25 min, and gives 486 kg of dried fruit for 51.6 m3 of fuel.
The fruit loses 199 kg of water, and the air gains 199 kg.
```

- Each cart gets `cart_load_kg`, and the last gets what's left, with the same shares of sizes. A
  remainder under a gram is ignored. A lot may fill at most 1000 carts. A larger one, or any other bad
  KG, is refused at once, as bad input.
- The lot runs at the shortest workable interval, and no other. If there's none, the report and the
  exit code are the same as without `--lot`.
- Cart 1 goes in at 0:00, and another after each interval, unless you use `--start`. Hours go on past 24.
- Carts are checked at each whole minute, from a minute after they go in. One comes out as soon as none
  of its sizes is too wet and every cart ahead has left. After its full stay, which is the places times
  the interval, it comes out even if it's too wet. Within a minute, carts leave before one goes in.
- The fan and the burner run until the last cart leaves, even while the tunnel is empty.
- If any cart is outside the limits, the report counts those carts in place of a recommendation, and
  the exit code is 1. If any is too hot, it suggests cooler air.

A cart comes out with its wettest size just under `max_moisture_percent`, so put any margin in that
limit.

### Starting with several carts
With one cart at 0:00, the burner heats a nearly empty tunnel for hours. `--start N` puts the first N
carts in together, with cart 1 nearest the exit.

    tmp/main --lot 3000 --start 4 examples/malatya.json

That takes 10 h 7 min and 118.4 m3 of fuel, where starting with one cart takes 11 h 53 min and 128.9.
If the lot is workable and more than one cart goes in at 0:00, the ending says how many did:

```text
Recommended: start with 4 carts, and put each in and take it out at its time.
```

- N is a whole number of at least 1, and the default is 1. Any other N is refused at once, as bad
  input, and so is `--start` without `--lot`.
- If the lot has fewer than N carts, they all go in. If the tunnel has fewer places, as many go in as fit.
- The next cart's turn is one interval later, and another's after each interval.
- **If the tunnel is full at a cart's turn, that cart waits,** and goes in at the minute that a place is
  free. Later carts keep their own turns. So go by the In column, and not by the interval.
- The interval is chosen, and carts come out and are judged, as above. A cart's full stay counts from
  when it goes in. Too large a start leaves some carts too wet after it, and the lot isn't workable.
- If some cart leaves too wet and more than one went in at 0:00, the last line suggests starting with
  fewer than went in then. It follows any line about overheating.

## How long it takes
The example takes under a second. A tunnel of 100 places, with 12 sizes and 100 intervals, takes about
150 seconds on four cores. Reusing more than 75% of the air calls for shorter time steps, so a plan
takes up to 2.5 times as long at 90%, and up to 25 times at 99%. A lot of 1000 carts adds about 5 seconds
to the example, or 20 with 100 places and 12 sizes.

## The model
Each fruit is a sphere of 32 shells, through which water diffuses to the skin. It has one
temperature, no stone, and doesn't shrink. Each size lies on its own trays. Air trades heat and water
with one cart after another, and then part of it is mixed with fresh air and reheated. It takes one
time step to go round. Walls and carts take no heat, so expect a real tunnel to burn somewhat more.
The burner's fumes stay out of the air.

## How far to trust it
You can trust the choice more than the figures. Given each cart's moisture and peak temperature, it's
proved that nothing outside your limits is recommended, that carts leave in order, and that the tunnel is
never overfull. Water and heat are checked on every run. But the figures themselves are only tested,
against a second simulation and never a real tunnel, so **leave some margin in your limits.**

### What is proved
These hold for every input, if the command runs to its end.
- **Input.** No plan is simulated that's beyond the limits above, has two sizes of one name, or has one of
  the values listed as in the wrong unit. Nothing is simulated for a bad `--start`, and no lot has over
  1000 carts.
- **Carts.** They leave in the order that they went in, and the tunnel never holds more than its places.
- **Intervals.** Just those that you asked for are simulated. One counts as settled only if a whole tunnel's
  worth of carts left alike, and its water and heat balanced.
- **The recommendation.** Without `--lot`, it's the shortest interval that settled within your limits, and
  the exit code is 0. If there's none, the report says so, and the code is 1. A recommendation ends with
  the warning exactly when the air is set above the fruit's limit.
- **The tables.** Each row has its own interval, or its own cart's load and times, with each size's moisture
  in that size's column. Its verdict names just the sizes at fault, unless the row never settled.
- **Advice.** When no interval works, fruit that goes in too hot or too dry is named as that. Otherwise
  cooler air is advised exactly when a settled row has some size too hot and none too dry, and other advice
  only if the rows show its reason. It's never more heat or time if a settled row is too hot, or more heat
  or fresh air if the longest one is marked as having its burner at the limit.
- **A lot's times.** It runs at the shortest workable interval, with the start that you gave. Each cart goes
  in at its turn, or as soon after as a place is free. It comes out once, within a full stay, and never
  too wet before that stay is up. Each minute is simulated with just the carts that the rows say are inside.
- **A lot's verdict.** It's recommended, with exit code 0, exactly when every size on every cart is within
  your limits. Otherwise the report counts the carts that aren't, and gives the advice described above.
- **Errors.** An error in the simulation gives no report and the code 2. A report that couldn't be written
  gives 3.

### What is checked on every run
The water that the fruit loses has to match what the air gains, and the burner's heat has to be found in
the air and the fruit. For a steady interval and a lot, that heat is worked out from the reported fuel.

| Over | Water, as a share of the load | Heat, as a share of the heat scale | If either misses |
|-|-|-|-|
| The time between two pushes, or a lot's minute | a millionth | a millionth | There's an error, and no report |
| A steady interval | a hundred-thousandth | a ten-thousandth | The interval hasn't settled |
| A whole lot | a millionth | a millionth | There's an error, and no report |

The load is one cart's, or in the last row the lot's. The heat scale is the burner's heat, plus enough to
evaporate that weight of water.

### What is only tested
- Diffusion is tested against the exact solution for a sphere, and moist air against published values.
- Eleven steady runs and sixteen lots agree with a second simulation, which makes the same assumptions but
  uses other numerical methods. They agree to 0.1 points of moisture, 0.1 °C, 0.5% of fuel, and 2 minutes
  in a cart's stay or its wait for a place.
- Shorter time steps change the plans tested by under 0.1 points of moisture, 0.5 °C and 0.5% of fuel, up to
  99% reuse. That's no bound for other plans. The peak tends to come out low, and so does the moisture if
  nearly all the air is reused.

These have tests too, and no proof:
- The air reaches every cart in the plan's direction, and each cart keeps its own fruit and figures.
- Vented heat is measured rightly, and ordinary plans settle and pass the checks.
- A lot's loads add up to its weight, and its carts are checked every minute.
- A burner's mark comes from its row's last interval, and the other advice is given whenever it applies.
- The stay, peak, output, fuel and totals are right, and so are a report's rounding and layout.
- The plan and the command line are read rightly. Good input is accepted, a bad weight is refused, and a
  refusal has the right words and exit code.

To check all of this, run `stet prove --thorough` and `stet test --thorough --scripts`. The largest plan
takes minutes, so it has a script of its own, slow/largest.sh.
