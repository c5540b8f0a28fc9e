#!/bin/sh
# Runs the built program, $PROGRAM, on a plan with the most places, sizes and intervals allowed,
# and then on the largest lot in that tunnel.
# That takes minutes, so it isn't in test/. Run it as: PROGRAM=tmp/main slow/largest.sh
set -eu

sizes=''
for diameter in 19 20 21 22 23 24 25 26 27 28 29 30; do
  sizes="$sizes${sizes:+,}{\"name\": \"d$diameter\", \"diameter_mm\": $diameter, \"share_percent\": 8.33}"
done

plan=$(cat <<END
{
  "tunnel": { "places": 100, "cart_load_kg": 300 },
  "fruit": { "start_moisture_percent": 45, "sizes": [$sizes] },
  "drying": {
    "diffusivity_m2_per_s": 8e-10, "measured_at_celsius": 60, "activation_kj_per_mol": 30,
    "heat_transfer_w_per_m2_k": 30, "oswin_a": 0.16, "oswin_b": 0.65
  },
  "air": { "flow_m3_per_hour": 180000, "reused_percent": 75 },
  "outside": { "celsius": 28, "relative_humidity_percent": 30, "pressure_kpa": 90.5 },
  "heat": { "air_celsius": 65, "efficiency_percent": 85, "fuel_unit": "m3", "kwh_per_fuel_unit": 9.6 },
  "limits": { "min_moisture_percent": 10, "max_moisture_percent": 25, "max_fruit_celsius": 68 },
  "intervals": { "from_minutes": 1, "to_minutes": 199, "step_minutes": 2 }
}
END
)

report=$(echo "$plan" | "$PROGRAM" -)

# It has ten times the example's places and air, so it needs about 4 minutes. 5 is the next one tried.
echo "$report" | grep -F 'Recommended: push a cart every 5 minutes.'
[ "$(echo "$report" | grep -c '^ *[0-9]')" = 100 ]

# The comparison takes most of the time, so the lot is given only the interval that won.
plan=$(echo "$plan" | sed 's/1, "to_minutes": 199/5, "to_minutes": 5/')
report=$(echo "$plan" | "$PROGRAM" --lot 300000 -)
echo "$report" | grep -F 'Recommended: push a cart every 5 minutes, and take each out at its time.'
[ "$(echo "$report" | grep -c ':[0-9][0-9] .* workable$')" = 1000 ]

# With the largest start, the tunnel is full from 0:00, and the last of those carts leave too wet.
code=0
report=$(echo "$plan" | "$PROGRAM" --lot 300000 --start 1000 -) || code=$?
[ "$code" = 1 ]
echo "$report" | grep -F 'This lot is not workable.'
[ "$(echo "$report" | grep -c '300.0  *0:00 ')" = 100 ]
[ "$(echo "$report" | grep -c ':[0-9][0-9] ')" = 1000 ]
