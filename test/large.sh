#!/bin/sh
# Runs each command on three rulebooks that are far larger than any country's: one has 1,000
# categories, one has 1,000 earlier ages, and one has 100 medical codes.
set -eu
. "$(dirname "$0")/expect.sh"

top=1000000000

# The first rulebook has 1,000 categories in one chain of implications, each a kilogram heavier than
# the last, up to the largest weight.
{
  printf '{"categories": {"K0": {"min_age": 0, "vehicle": ["vehicle_max <= %s"]}' $((top - 1000))
  i=1
  while [ $i -lt 1000 ]; do
    printf ', "K%s": {"min_age": %s, "vehicle": ["vehicle_max <= %s"], "implies": ["K%s"]}' \
      $i $((i % 256)) $((top - 1000 + i)) $((i - 1))
    i=$((i + 1))
  done
  printf '}}'
} > rules.json

cat > trip.json <<END
{
  "date": "9999-12-31",
  "driver": {"born": "0000-01-01", "license": [{"category": "K999", "issued": "0000-01-01"}]},
  "vehicle": {"max_kg": 2000, "empty_kg": 1, "load_kg": 0, "passenger_seats": 65535}
}
END

expect_exit 0 "$PROGRAM" check rules.json trip.json
grep -qx 'Verdict: allowed' out

expect_exit 0 "$PROGRAM" pairs rules.json trip.json
expect_text out '999,999,999 kg  allowed'
expect_text out '1,000,000,000 kg  not covered by the license'

# With no license, K500 is the least that would do, and K512 the least that needs no wait.
cat > trip.json <<END
{
  "date": "0100-01-01",
  "driver": {"born": "0000-01-01", "license": []},
  "vehicle": {"max_kg": $((top - 500)), "empty_kg": 1, "load_kg": $top, "passenger_seats": 2}
}
END

expect_exit 1 "$PROGRAM" advise rules.json trip.json
[ "$(grep '^  - ' out)" = '  - get K512
  - wait until 0244-01-01, get K500' ]
expect_text out 'carry 999,999,499 kg in the vehicle, leaving 501 kg behind.'

# The heaviest loads, with all that the plates allow marked as fixed, and then a kilogram more.
write_fixed_trip() {
  cat > trip.json <<END
{
  "date": "0100-01-01",
  "driver": {"born": "0000-01-01", "license": []},
  "vehicle": {"max_kg": $top, "empty_kg": 1, "load_kg": $top, "fixed_kg": $((top - 1)),
    "passenger_seats": 2, "tows_braked_kg": $top},
  "trailer": {"max_kg": $top, "empty_kg": 1, "load_kg": $top, "fixed_kg": $1, "has_brakes": true}
}
END
}

write_fixed_trip $((top - 1))
expect_exit 1 "$PROGRAM" advise rules.json trip.json
expect_text out '999,999,999 kg in the vehicle and 999,999,999 kg on the trailer, leaving 2 kg'

write_fixed_trip $top
expect_exit 1 "$PROGRAM" advise rules.json trip.json
expect_text out 'No load passes the load test: even with only the fixed load'

expect_exit 0 "$PROGRAM" pairs rules.json trip.json
expect_text out 'There is no teaching pair for the load test'

# The second has 1,000 earlier ages for one category: 18 in each even year, and 20 in each odd one.
{
  printf '{"categories": {"C": {"min_age": 21, "vehicle": ["vehicle_max <= 1000"]},'
  printf '"C-old": {"min_age": 21, "vehicle": []}}, "older_rules": ['
  year=1000
  while [ $year -lt 2000 ]; do
    printf '{"name": "%s", "holders_of": "C", "issued_from": "%s-01-01",' $year $year
    printf '"issued_before": "%s-01-01", "min_age": %s, "grants": [{"category": "C"}]},' \
      $((year + 1)) $((18 + year % 2 * 2))
    year=$((year + 1))
  done
  printf '{"name": "lorries", "holders_of": "C", "issued_before": "2000-01-01",'
  printf '"grants": [{"category": "C-old"}]}]}'
} > rules.json

cat > trip.json <<END
{
  "date": "2027-01-08",
  "driver": {"born": "1500-06-01", "license": [{"category": "C", "issued": "1519-07-01"}]},
  "vehicle": {"max_kg": 2000, "empty_kg": 1, "load_kg": 0, "passenger_seats": 2}
}
END

expect_exit 1 "$PROGRAM" check rules.json trip.json
grep -qx 'Verdict: not covered by the license' out
expect_text out 'old enough for C when it was issued: 19 against 20'

expect_exit 0 "$PROGRAM" pairs rules.json trip.json
expect_text out '1518-12-31  allowed'
expect_text out '1520-01-01  allowed'

# This driver turns 18 in a year that asks for 20, and so has to wait for the next.
cat > trip.json <<END
{
  "date": "1500-06-01",
  "driver": {"born": "1499-06-01", "license": []},
  "vehicle": {"max_kg": 1000, "empty_kg": 1, "load_kg": 0, "passenger_seats": 2}
}
END

expect_exit 1 "$PROGRAM" advise rules.json trip.json
[ "$(grep '^  - ' out)" = '  - wait until 1518-01-01, get C
  - wait until 1520-06-01, get C-old' ]

# The third has 100 medical codes, each on a license line of its own, and the vehicle has no braked
# limit. The only way is to have all that the codes need, since no new category sheds one.
codes='"0": {"meaning": "", "medical": true, "needs": ["aid 0"]}'
license='{"category": "B", "issued": "2020-01-01", "codes": ["0"]}'
i=1
while [ $i -lt 100 ]; do
  codes="$codes, \"$i\": {\"meaning\": \"\", \"medical\": true, \"needs\": [\"aid $i\"]}"
  license="$license, {\"category\": \"B\", \"issued\": \"2020-01-01\", \"codes\": [\"$i\"]}"
  i=$((i + 1))
done

cat > rules.json <<END
{"categories": {"B": {"min_age": 17, "vehicle": [], "trailers": [[]]}}, "codes": {$codes}}
END

cat > trip.json <<END
{
  "date": "2027-01-08",
  "driver": {"born": "2000-01-01", "license": [$license]},
  "vehicle": {"max_kg": $top, "empty_kg": 1, "load_kg": 0, "passenger_seats": 2,
    "tows_unbraked_kg": $((top - 1))},
  "trailer": {"max_kg": $top, "empty_kg": $top, "load_kg": 0, "has_brakes": true}
}
END

expect_exit 1 "$PROGRAM" check rules.json trip.json
[ "$(grep -c 'NO  by code' out)" = 100 ]

expect_exit 1 "$PROGRAM" advise rules.json trip.json
[ "$(grep -c '^  - ' out)" = 1 ]
[ "$(grep -o 'have "aid' out | wc -l)" -eq 100 ]

expect_exit 0 "$PROGRAM" pairs rules.json trip.json
expect_text out 'a trailer with brakes (now 999,999,999 kg)'
tail -n 1 out | grep -qF 'There is no teaching pair for the license test'
