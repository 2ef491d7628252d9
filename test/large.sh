#!/bin/sh
# Runs both commands on a rulebook that is far larger than any country's: 1,000 categories in one
# chain of implications, each a kilogram heavier than the last, up to the largest weight.
set -eu

top=1000000000
{
  printf '{"categories": {"K0": {"min_age": 0, "vehicle": ["vehicle_max <= %s"]}' $((top - 1000))
  i=1
  while [ $i -lt 1000 ]; do
    printf ', "K%s": {"min_age": %s, "vehicle": ["vehicle_max <= %s"], "implies": ["K%s"]}' \
      $i $((i % 256)) $((top - 1000 + i)) $((i - 1))
    i=$((i + 1))
  done
  printf '}}'
} > rules.json

cat > trip.json <<END
{
  "date": "9999-12-31",
  "driver": {"born": "0000-01-01", "license": [{"category": "K999", "issued": "0000-01-01"}]},
  "vehicle": {"max_kg": 2000, "empty_kg": 1, "load_kg": 0, "passenger_seats": 65535}
}
END

"$PROGRAM" check rules.json trip.json > out
grep -qx 'Verdict: allowed' out

"$PROGRAM" pairs rules.json trip.json > out
grep -qF '999,999,999 kg  allowed' out
grep -qF '1,000,000,000 kg  not covered by the license' out
