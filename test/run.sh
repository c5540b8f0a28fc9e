#!/bin/sh
# Tests the output and exit codes of the built program, $PROGRAM. It runs in an empty folder.
set -eu

# Runs a command, saves what it prints in the files out and err, and checks its exit code.
expect_exit() {
  expected_code=$1
  shift
  code=0
  "$@" > out 2> err || code=$?
  if [ "$code" != "$expected_code" ]; then
    echo "$*: expected exit code $expected_code, but got $code: $(cat err)"
    exit 1
  fi
}

expect_text() {
  grep -qF -- "$2" "$1" || { echo "expected '$2' in $1, but got: $(cat "$1")"; exit 1; }
}

# A long tunnel with eight sizes, at 25 intervals.
sizes=''
for diameter in 23 24 25 26 27 28 29 30; do
  sizes="$sizes${sizes:+,}{\"name\": \"d$diameter\", \"diameter_mm\": $diameter, \"share_percent\": 12.5}"
done

cat > plan.json <<END
{
  "tunnel": { "places": 30, "cart_load_kg": 300 },
  "fruit": { "start_moisture_percent": 45, "sizes": [$sizes] },
  "drying": {
    "diffusivity_m2_per_s": 8e-10, "measured_at_celsius": 60, "activation_kj_per_mol": 30,
    "heat_transfer_w_per_m2_k": 30, "oswin_a": 0.16, "oswin_b": 0.65
  },
  "air": { "flow_m3_per_hour": 54000, "reused_percent": 75 },
  "outside": { "celsius": 28, "relative_humidity_percent": 30, "pressure_kpa": 90.5 },
  "heat": { "air_celsius": 65, "efficiency_percent": 85, "fuel_unit": "m3", "kwh_per_fuel_unit": 9.6 },
  "limits": { "min_moisture_percent": 16, "max_moisture_percent": 25, "max_fruit_celsius": 68 },
  "intervals": { "from_minutes": 6, "to_minutes": 30, "step_minutes": 1 }
}
END

# It has three times the example's places and air, so it should be pushed about three times as often.
expect_exit 0 "$PROGRAM" plan.json
expect_text out 'Recommended: push a cart every 14 minutes.'
[ "$(grep -c '^ *[0-9]' out)" = 25 ]

sed 's/"from_minutes": 6/"from_minutes": 30/' plan.json > too-long.json
expect_exit 1 "$PROGRAM" - < too-long.json
expect_text out 'No interval that was tried is workable.'

# The most intervals, up to the longest, and then one more. slow/largest.sh has every limit at once.
sed -e 's/"places": 30/"places": 1/' \
  -e 's/6, "to_minutes": 30, "step_minutes": 1/180, "to_minutes": 10080, "step_minutes": 100/' \
  plan.json > most.json
expect_exit 0 "$PROGRAM" most.json
[ "$(grep -c '^ *[0-9]' out)" = 100 ]

sed 's/"from_minutes": 180/"from_minutes": 179/' most.json > too-many.json
expect_exit 2 "$PROGRAM" too-many.json
expect_text err 'more than 100 intervals'

# The most carts, and then a gram more. slow/largest.sh has them in the longest tunnel.
sed 's/6, "to_minutes": 30/14, "to_minutes": 14/' plan.json > lot.json
expect_exit 0 "$PROGRAM" --lot 300000 lot.json
expect_text out 'Recommended: push a cart every 14 minutes, and take each out at its time.'
expect_text out '1000  300.0  233:06'
[ "$(grep -c ':[0-9][0-9] .* workable$' out)" = 1000 ]

expect_exit 2 "$PROGRAM" --lot 300000.001 lot.json
expect_text err "--lot can't fill more than 1000 carts"

# A report that can't be written mustn't pass for an answer.
expect_exit 3 sh -c '"$PROGRAM" too-long.json > /dev/full'
expect_text err 'the report is incomplete'
expect_exit 3 sh -c '"$PROGRAM" --lot 500 lot.json > /dev/full'
expect_text err 'the report is incomplete'

expect_exit 2 "$PROGRAM" missing
expect_text err 'no such file or folder'

expect_exit 0 "$PROGRAM" --help
expect_text out usage
expect_text out '--lot KG'
expect_text out '--start N'
